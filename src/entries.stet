// A crew's paperwork. Each slip or report is an entry, whose lines are movements of parts.
import error
import format
import json { Json }
import sql { Row }
import server/db { Page, Tx }
import server/http
import server/verbs { Verbs }
import ./access { Books, EntryKind, LockedBooks }
import ./bills { Substitution, Tally }
import ./fields { Added, Paging }
import ./in_hand
import ./ledger { Amount, Kind, Movement }
import ./loading
import ./plan { Job }
import ./truck

pub fn add_routes(edit router: http.Router<Text>) {
  router.query("GET /crews/:crew_id/entries", list_entries)
  router.query("GET /crews/:crew_id/entries/:entry_id", show_entry)
}

// ## Recording

pub data NewEntry {
  kind: EntryKind,
  job_id: Int?,
  at: Moment,
  slip: Text? = none,
  pole_id: Int? = none,
  reason: Text? = none,
}

pub data Item is Json, Row { part: Text, kind: Kind, quantity: Amount }

data MovementRow is Row { entry_id: Int, crew_id: Int, item: Item }

pub fn items_of(kind: Kind, parts: fields.Parts) -> List<Item> {
  parts.map((part, quantity) => Item { part, kind, quantity })
}

// Every entry is saved here.
pub fn record(locked: LockedBooks, edit tx: Tx, new: NewEntry, items: [Item]) -> Added {
  books = locked.books
  entries = access.editable_entries(locked, new.kind)
  if items.is_empty() { fail error.bad_request("it has to list at least one part") }
  check_not_in_future(new.at)
  if new.job_id is some(job_id) and tx.find<Job>(access.jobs(books.user), job_id) is none {
    fail fields.invalid("job_id", "names no job")
  }

  added = tx.execute_one<Added>("""
    insert into {entries} (crew_id, job_id, kind, at, slip, pole_id, reason, recorded_by)
    values ({books.crew_id}, {new.job_id}, {new.kind}, {new.at}, {new.slip}, {new.pole_id},
      {new.reason}, {books.user.id})
    on conflict do nothing returning id
    """)

  // A slip is known by its number, and a report by its crew, its pole and its time.
  entry = added else fail fields.taken(if new.slip is none { "at" } else { "slip" })
  check_credits(books, edit tx, entry.id, new, items)

  rows = items.map(item => MovementRow { entry_id: entry.id, crew_id: books.crew_id, item })
  _ = tx.insert_all(access.editable_movements(locked, new.kind), rows)
  entry
}

pub fn check_not_in_future(at: Moment) {
  if at > Clock.now() { fail fields.invalid("at", "is in the future") }
}

fn check_credits(books: Books, edit tx: Tx, entry_id: Int, new: NewEntry, items: [Item]) {
  credits = items.filter(item => item.kind.is_credit()).map(Item { part, kind, quantity } => {
    Movement {
      entry_id,
      crew_id: books.crew_id,
      job_id: new.job_id,
      part,
      kind,
      at: new.at,
      quantity,
    }
  })

  if credits.is_empty() { return }

  // If the job's account refuses any of the parts, that's the reason that's given.
  by_part = loading.books_by_part(books, edit tx, credits.map(credit => copy credit.part))
  for credit in credits { check_charged(by_part.get(credit.part) else [], credit) }
  for credit in credits { check_in_hand(by_part.get(credit.part) else [], credit) }

  check_not_returned(books, edit tx, credits.filter(credit => {
    credit.kind is :written_off and not truck.unplaced(by_part[credit.part]).is_empty()
  }))
}

// A truck return is never refused for this.
fn check_charged(book: [Movement], credit: Movement) {
  if credit.job_id is none { return }
  account = book.filter(movement => movement.job_id == credit.job_id)
  refusal = ledger.refusal(account, credit) else return
  problem = match refusal {
    :more_than_charged(charged) => error.conflict(
      "the crew is only charged with {charged} on this job",
      code: "more_than_charged",
    )
    :not_yet_drawn => error.conflict(
      "the crew didn't have that many to give up at that time",
      code: "not_yet_drawn",
    )
  }

  list = if credit.kind is :returned { "new" } else { "parts" }
  fail error.with_field(problem, "{list}.{credit.part}")
}

// A write-off is never refused for this.
fn check_in_hand(book: [Movement], credit: Movement) {
  if credit.kind is :returned and in_hand.raises_doubt(book, credit) {
    problem = error.conflict(
      "the crew would have returned more new stock than it had in hand at the time",
      code: "not_in_hand",
    )
    fail error.with_field(problem, "new.{credit.part}")
  }
}

// Unplaced stock is still charged, so its job's account alone would let it be written off.
fn check_not_returned(books: Books, edit tx: Tx, losses: [Movement]) {
  if losses.is_empty() { return }
  by_part = loading.unsettled_books(books, edit tx, losses.map(loss => copy loss.part))
  for loss in losses {
    book = by_part[loss.part]
    if truck.shortfall(book + [loss]) > truck.shortfall(book) {
      problem = error.conflict(
        "the crew's poles and truck returns need those parts",
        code: "already_returned",
      )
      fail error.with_field(problem, "parts.{loss.part}")
    }
  }
}

// ## Reading

// Whether a job's returns, write-offs and placings of a slip's parts are covered, now that the slip
// has been voided or corrected.
pub fn are_credits_backed(books: Books, edit tx: Tx, issue_id: Int, job_id: Int?) -> Bool {
  parts = tx.all<Text>("select part from {access.movements_in(books, issue_id)}")
  loading.books_by_part(books, edit tx, parts).all((_, book) => {
    ledger.are_credits_backed(book.filter(movement => movement.job_id == job_id))
  })
}

data Entry is Json, Row {
  id: Int,
  kind: EntryKind,
  job_id: Int?,
  at: Moment,
  slip: Text?,
  pole_id: Int?,
  reason: Text?,
  recorded_by: Int,
  recorded_at: Moment,
  voided_by: Int?,
  voided_at: Moment?,
  void_reason: Text?,
}

fn list_entries(books: Books, edit tx: Tx, paging: Paging) -> Page<Entry> {
  tx.page<Entry>(access.entries(books), "id", paging.page())
}

data Built is Row { assembly: Text, count: Int }

data Correction is Json {
  from: Moment,
  to: Moment,
  reason: Text,
  recorded_by: Int,
  recorded_at: Moment,
}

Correction is Row {
  from as "from_at"
  to as "to_at"
}

data EntryInFull is Json {
  entry: format.Flat<Entry>,
  movements: List<Item>,
  assemblies: Tally,
  substitutions: List<Substitution>,
  corrections: List<Correction>,
}

fn show_entry(books: Books, edit tx: Tx, entry_id: Int) -> EntryInFull {
  entry = error.found(tx.find<Entry>(access.entries(books), entry_id))
  built = tx.all<Built>(
    "select * from {access.work(books)} where entry_id = {entry_id} order by assembly"
  )
  EntryInFull {
    entry: format.Flat(entry),
    movements: tx.all<Item>(
      "select * from {access.movements_in(books, entry_id)} order by part, kind"
    ),
    assemblies: Map.of(built, work => (copy work.assembly, work.count)),
    substitutions: tx.all<Substitution>("""
      select * from {access.substitutions(books)}
      where entry_id = {entry_id} order by part, substitute
      """),
    corrections: tx.all<Correction>(
      "select * from {access.corrections(books)} where entry_id = {entry_id} order by id"
    ),
  }
}
