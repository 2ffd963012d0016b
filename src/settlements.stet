// A settlement records all of a crew's transfers and placings at once. Its draft isn't stored: the
// same books always give the same one.
import error
import format
import json { Json }
import sql { Row }
import server/db { Page, Tx }
import server/http { Created }
import server/row
import server/verbs { Verbs }
import ./access { Books, LockedBooks }
import ./fields { Added, Paging }
import ./ledger { Movement }
import ./loading
import ./moves { Moves, settled }
import ./placings { Placing }
import ./settling
import ./statements { Unaccounted }
import ./transfers { Proposal, TransferRow, proposal_of }
import ./truck
import ./voids

pub fn add_routes(edit router: http.Router<Text>) {
  router.with(loading.more_cpu_time, group => {
    group.query("GET /crews/:crew_id/draft-settlement", show_draft)
    group.change("POST /crews/:crew_id/settlements", accept_draft)
  })

  router.query("GET /crews/:crew_id/settlements", list_settlements)
  router.query("GET /crews/:crew_id/settlements/:settlement_id", show_settlement)
  router.change("POST /crews/:crew_id/settlements/:settlement_id/void", void_settlement)
}

// ## Drafts

data Draft { transfers: List<Proposal> = [], placings: List<Placing> = [] }

// What's shown and what's recorded both come from here, so a settlement is recorded as drafted.
// `on_part` gets each part with its book and its moves, which are too large to keep.
fn draft_of(books: Books, edit tx: Tx, on_part: fn(Str, [Movement], Moves)) -> Draft {
  var draft = Draft {}
  for part, book in loading.unsettled_books(books, edit tx) {
    drafted = settling.draft(book)
    draft.transfers.append(drafted.transfers.map(proposal_of))
    draft.placings.extend(drafted.placings)
    on_part(part, book, drafted)
  }

  draft
}

// A draft, and what would come of accepting it.
data DraftInFull is Json {
  version: Text,
  transfers: List<Proposal>,
  placings: List<Placing>,
  unaccounted: List<Unaccounted>,
  is_cleared: Bool,
  blocking_transfers: List<Int>,
}

fn show_draft(books: Books, edit tx: Tx) -> DraftInFull {
  var after = Map<Text, List<Movement>>(), blocked_parts = List<Text>()
  draft = draft_of(books, edit tx, (part, book, drafted) => {
    after[part] = settled(book, drafted)
    if truck.is_blocked_by_transfers(book) { blocked_parts.push(part) }
  })

  statement = statements.statement_of(after)
  DraftInFull {
    version: version_of(books, edit tx),
    transfers: take draft.transfers,
    placings: take draft.placings,
    unaccounted: statement.unaccounted,
    is_cleared: statement.is_cleared,
    blocking_transfers: tx.all<Int>("""
      select id from {access.transfers(books)}
      where part = any({blocked_parts}) and settlement_id is null and voided_at is null order by id
      """),
  }
}

// Nothing is deleted and a void is final, so this count rises with each change to the crew's books.
// The greatest id wouldn't do, since rows aren't always committed in the order of their ids.
fn version_of(books: Books, edit tx: Tx) -> Text {
  changes = row.required(tx.one<Int>("""
    select (select count(*) + count(voided_at) from {access.entries(books)})
      + (select count(*) + count(voided_at) from {access.transfers(books)})
      + (select count(*) + count(voided_at) from {access.settlements(books)})
      + (select count(*) from {access.corrections(books)})
    """))

  "{books.crew_id}-{changes}"
}

// ## Recording

data Acceptance is Json { version: Text }

fn accept_draft(locked: LockedBooks, edit tx: Tx, accepted: Acceptance) -> Created<Added> {
  books = locked.books
  settlements = access.editable_settlements(locked)
  if accepted.version != version_of(books, edit tx) {
    fail error.conflict("the crew's books have changed since that draft", code: "books_changed")
  }

  draft = draft_of(books, edit tx, (_, _, _) => {})
  live_id = tx.one<Int>("select id from {settlements} where voided_at is null")
  if draft.transfers.is_empty() and draft.placings.is_empty() and live_id is none {
    fail error.conflict("the draft has no transfers or placings", code: "nothing_to_settle")
  }

  if live_id is some(id) { void_whole(locked, edit tx, id, "replaced") }
  added = row.required(tx.execute_one<Added>("""
    insert into {settlements} (crew_id, recorded_by) values ({books.crew_id}, {books.user.id})
    returning id
    """))

  record_moves(locked, edit tx, added.id, draft)
  Created(added)
}

// Each table gets one statement, since the database reads a job's whole account to check each.
fn record_moves(locked: LockedBooks, edit tx: Tx, settlement_id: Int, draft: Draft) {
  (books, moved, placed) = (locked.books, draft.transfers, draft.placings)
  tx.execute("""
    insert into {access.editable_transfers(locked)}
      (settlement_id, crew_id, part, quantity, issue_id, build_id, recorded_by)
    select {settlement_id}, {books.crew_id},
      unnest({moved.map(one => copy one.part)}::text[]),
      unnest({moved.map(one => one.quantity)}::bigint[]),
      unnest({moved.map(one => one.issue_id)}::bigint[]),
      unnest({moved.map(one => one.build_id)}::bigint[]),
      {books.user.id}
    """)

  tx.execute("""
    insert into {access.editable_placings(locked)}
      (settlement_id, crew_id, part, quantity, return_id, job_id)
    select {settlement_id}, {books.crew_id},
      unnest({placed.map(one => copy one.part)}::text[]),
      unnest({placed.map(one => Int(one.quantity))}::bigint[]),
      unnest({placed.map(one => one.return_id)}::bigint[]),
      unnest({placed.map(one => one.job_id)}::bigint[])
    """)
}

// ## Voiding

// This only gives parts back to their slips, so nothing can rest on it.
fn void_settlement(locked: LockedBooks, edit tx: Tx, settlement_id: Int, why: voids.Why) {
  settlement = error.found(tx.find<Settlement>(access.editable_settlements(locked), settlement_id))
  if settlement.voided_at is not none { fail voids.already_void() }
  void_whole(locked, edit tx, settlement_id, why.reason)
}

// Its placings need no mark, since they're void when it is.
fn void_whole(locked: LockedBooks, edit tx: Tx, id: Int, reason: Str) {
  settlement = access.editable_settlements(locked).where("id = {id}")
  its_transfers = access.editable_transfers(locked).where("settlement_id = {id}")
  voids.mark_void(settlement, edit tx, locked.books.user, reason)
  voids.mark_void(its_transfers, edit tx, locked.books.user, reason)
}

// ## Reading

data Settlement is Json, Row {
  id: Int,
  recorded_by: Int,
  recorded_at: Moment,
  voided_by: Int?,
  voided_at: Moment?,
  void_reason: Text?,
}

fn list_settlements(books: Books, edit tx: Tx, paging: Paging) -> Page<Settlement> {
  tx.page<Settlement>(access.settlements(books), "id", paging.page())
}

// A transfer on record, with the jobs and the times that its slip and its report have now.
data TransferInFull is Json {
  transfer: format.Flat<TransferRow>,
  from_job_id: Int?,
  to_job_id: Int?,
  drawn_at: Moment,
  used_at: Moment,
}

// A transfer's slip or report. A settlement can name thousands, so this has only what's shown.
data End is Row { id: Int, job_id: Int?, at: Moment }

data SettlementInFull is Json {
  settlement: format.Flat<Settlement>,
  transfers: List<TransferInFull>,
  placings: List<Placing>,
}

fn show_settlement(books: Books, edit tx: Tx, settlement_id: Int) -> SettlementInFull {
  settlement = error.found(tx.find<Settlement>(access.settlements(books), settlement_id))
  SettlementInFull {
    settlement: format.Flat(settlement),
    transfers: transfers_in(books, edit tx, settlement_id),
    placings: tx.all<Placing>("""
      select * from {access.placings(books)}
      where settlement_id = {settlement_id} order by part, return_id, job_id
      """),
  }
}

fn transfers_in(books: Books, edit tx: Tx, settlement_id: Int) -> List<TransferInFull> {
  rows = tx.all<TransferRow>(
    "select * from {access.transfers(books)} where settlement_id = {settlement_id} order by id"
  )
  named = Set.of(rows.flat_map(one => [one.issue_id, one.build_id])).keys()
  ends = Map.of(
    tx.all<End>("select * from {access.entries(books)} where id = any({named})"),
    end => (end.id, end),
  )

  rows.map(one => TransferInFull {
    transfer: format.Flat(one),
    from_job_id: ends[one.issue_id].job_id,
    to_job_id: ends[one.build_id].job_id,
    drawn_at: ends[one.issue_id].at,
    used_at: ends[one.build_id].at,
  })
}
