// A crew's paperwork. Each slip or report is an entry, whose lines are movements of parts.
import error
import format
import json { Json }
import sql { Row }
import server/db { Page, Tx }
import server/http
import server/verbs { Verbs }
import ./access { Books, EntryKind }
import ./bills { Substitution, Tally }
import ./fields { Added, Paging }
import ./ledger { Amount, Kind, Movement }
import ./plan { Job }

pub fn add_routes(edit router: http.Router<Text>) {
  router.query("GET /crews/:crew_id/entries", list_entries)
  router.query("GET /crews/:crew_id/entries/:entry_id", show_entry)
}

// ## Recording

pub data NewEntry {
  kind: EntryKind,
  job_id: Int,
  at: Moment,
  slip: Text? = none,
  pole_id: Int? = none,
  reason: Text? = none,
}

pub data Item is Json, Row { part: Text, kind: Kind, quantity: Amount }

data MovementRow is Row { entry_id: Int, crew_id: Int, item: Item }

pub fn items_of(kind: Kind, parts: fields.Parts) -> List<Item> {
  parts.map((part, quantity) => Item { part, kind, quantity })
}

// Every entry is saved here.
pub fn record(books: Books, edit tx: Tx, new: NewEntry, items: [Item]) -> Added {
  entries = access.editable_entries(books, new.kind)
  if items.is_empty() { fail error.bad_request("it has to list at least one part") }
  if new.at > Clock.now() { fail fields.invalid("at", "is in the future") }
  if tx.find<Job>(access.jobs(books.user), new.job_id) is none {
    fail fields.invalid("job_id", "names no job")
  }

  added = tx.execute_one<Added>("""
    insert into {entries} (crew_id, job_id, kind, at, slip, pole_id, reason, recorded_by)
    values ({books.crew_id}, {new.job_id}, {new.kind}, {new.at}, {new.slip}, {new.pole_id},
      {new.reason}, {books.user.id})
    on conflict do nothing returning id
    """)

  // A slip is known by its number, and a report by its crew, its pole and its time.
  entry = added else fail fields.taken(if new.slip is none { "at" } else { "slip" })
  check_credits(books, edit tx, entry.id, new, items)

  rows = items.map(item => MovementRow { entry_id: entry.id, crew_id: books.crew_id, item })
  _ = tx.insert_all(access.editable_movements(books, new.kind), rows)
  entry
}

fn check_credits(books: Books, edit tx: Tx, entry_id: Int, new: NewEntry, items: [Item]) {
  credits = items.filter(item => item.kind.is_credit())
  if credits.is_empty() { return }

  accounts = accounts_of(books, edit tx, new.job_id, credits.map(item => copy item.part))
  for Item { part, kind, quantity } in credits {
    credit = Movement {
      entry_id,
      crew_id: books.crew_id,
      job_id: new.job_id,
      part,
      kind,
      at: new.at,
      quantity,
    }

    refusal = ledger.refusal(accounts.get(part) else [], credit) else continue
    problem = match refusal {
      :more_than_charged(charged) => error.conflict(
        "the crew is only charged with {charged} on this job",
        code: "more_than_charged",
      )
      :not_yet_drawn => error.conflict(
        "the crew didn't have that many to give up at that time",
        code: "not_yet_drawn",
      )
    }

    fail error.with_field(problem, "{if kind is :returned { "new" } else { "parts" }}.{part}")
  }
}

// ## Reading

// All that the ledger counts for a crew.
pub fn movements(books: Books) -> sql.Rows<Movement> {
  """
    select entry_id, entry.crew_id, job_id, part, movement.kind, at, quantity,
      (select coalesce(sum(transfer.quantity), 0)::bigint from {access.transfers(books)}
       where transfer.part = movement.part and transfer.voided_at is null
         and ((movement.kind = 'issued' and issue_id = movement.entry_id)
           or (movement.kind = 'installed' and build_id = movement.entry_id))) as transferred
    from {access.movements(books)} join {access.entries(books)} on entry.id = movement.entry_id
    where entry.voided_at is null
    """
}

// The crew's movements of each part, in order of the parts' codes.
pub fn books_by_part(books: Books, edit tx: Tx) -> Map<Text, List<Movement>> {
  tx.all<Movement>("select * from {movements(books)} order by part")
    .group_by(movement => copy movement.part)
}

// The movements on one job of each of `parts` that has any.
pub fn accounts_of(
  books: Books,
  edit tx: Tx,
  job_id: Int,
  parts: [Text],
) -> Map<Text, List<Movement>> {
  tx.all<Movement>(
    "select * from {movements(books)} where job_id = {job_id} and part = any({parts})"
  ).group_by(movement => copy movement.part)
}

data Entry is Json, Row {
  id: Int,
  kind: EntryKind,
  job_id: Int,
  at: Moment,
  slip: Text?,
  pole_id: Int?,
  reason: Text?,
  recorded_by: Int,
  recorded_at: Moment,
  voided_by: Int?,
  voided_at: Moment?,
  void_reason: Text?,
}

fn list_entries(books: Books, edit tx: Tx, paging: Paging) -> Page<Entry> {
  tx.page<Entry>(access.entries(books), "id", paging.page())
}

data Built is Row { assembly: Text, count: Int }

data EntryInFull is Json {
  entry: format.Flat<Entry>,
  movements: List<Item>,
  assemblies: Tally,
  substitutions: List<Substitution>,
}

fn show_entry(books: Books, edit tx: Tx, entry_id: Int) -> EntryInFull {
  entry = error.found(tx.find<Entry>(access.entries(books), entry_id))
  built = tx.all<Built>(
    "select * from {access.work(books)} where entry_id = {entry_id} order by assembly"
  )
  EntryInFull {
    entry: format.Flat(entry),
    movements: tx.all<Item>("""
      select part, kind, quantity from {access.movements(books)}
      where entry_id = {entry_id} order by part, kind
      """),
    assemblies: Map.of(built, work => (copy work.assembly, work.count)),
    substitutions: tx.all<Substitution>("""
      select * from {access.substitutions(books)}
      where entry_id = {entry_id} order by part, substitute
      """),
  }
}
