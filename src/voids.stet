// Mistakes are voided and entered again. What's void no longer counts, but stays on record.
import error
import json { Json }
import sql { Row }
import server/db { Tx }
import server/http
import server/verbs { Verbs }
import ./access { Books, EntryKind, LockedBooks }
import ./credits
import ./fields { Reason }
import ./loading

pub fn add_routes(edit router: http.Router<Text>) {
  router.with(loading.more_cpu_time, group => {
    group.change("POST /crews/:crew_id/entries/:entry_id/void", void_entry)
  })

  router.change("POST /crews/:crew_id/transfers/:transfer_id/void", void_transfer)
  router.change("POST /crews/:crew_id/settlements/:settlement_id/void", void_settlement)
}

data Why is Json { reason: Reason }

data Entry is Row { id: Int, kind: EntryKind, job_id: Int?, voided_at: Moment? }

// Whoever may record an entry of its kind may void it.
fn void_entry(locked: LockedBooks, edit tx: Tx, entry_id: Int, why: Why) {
  books = locked.books
  entry = error.found(tx.find<Entry>(access.entries(books), entry_id))
  editable = access.editable_entries(locked, entry.kind)
  if entry.voided_at is not none { fail already_void() }

  check_not_named(books, edit tx, entry_id)
  tx.must_change("""
    update {editable} set voided_by = {books.user.id}, voided_at = now(), void_reason = {why.reason}
    where id = {entry_id}
    """)

  if entry.kind is :issue_slip { check_credits_still_backed(books, edit tx, entry) }
}

fn check_not_named(books: Books, edit tx: Tx, entry_id: Int) {
  transfer = tx.one<Transfer>("""
    select * from {access.transfers(books)}
    where {entry_id} in (issue_id, build_id) and voided_at is null order by id limit 1
    """)
  if transfer is some(Transfer { id, settlement_id, .. }) {
    check_in_no_settlement(settlement_id)
    fail error.conflict("void transfer {id} first", code: "in_use")
  }

  check_in_no_settlement(
    tx.one<Int>(
      "select settlement_id from {access.live_placings(books)} where return_id = {entry_id} limit 1"
    )
  )
}

fn check_in_no_settlement(settlement_id: Int?) {
  if settlement_id is some(id) {
    fail error.conflict("void settlement {id} first", code: "in_use")
  }
}

fn check_credits_still_backed(books: Books, edit tx: Tx, voided: Entry) {
  if not credits.are_still_covered(books, edit tx, voided.id, voided.job_id) {
    fail error.conflict(
      "void the returns and write-offs of its parts first, and any settlement that places them",
      code: "in_use",
    )
  }
}

data Transfer is Row { id: Int, settlement_id: Int?, voided_at: Moment? }

fn void_transfer(locked: LockedBooks, edit tx: Tx, transfer_id: Int, why: Why) {
  transfers = access.editable_transfers(locked)
  transfer = error.found(tx.find<Transfer>(transfers, transfer_id))
  if transfer.voided_at is not none { fail already_void() }
  check_in_no_settlement(transfer.settlement_id)

  tx.must_change("""
    update {transfers} set voided_by = {locked.books.user.id}, voided_at = now(), void_reason = {why.reason}
    where id = {transfer_id}
    """)
}

data Settlement is Row { id: Int, voided_at: Moment? }

// This only gives parts back to their slips, so nothing can rest on it.
fn void_settlement(locked: LockedBooks, edit tx: Tx, settlement_id: Int, why: Why) {
  settlement = error.found(tx.find<Settlement>(access.editable_settlements(locked), settlement_id))
  if settlement.voided_at is not none { fail already_void() }
  _ = void_live_settlement(locked, edit tx, why.reason)
}

// Returns whether the crew had one.
pub fn void_live_settlement(locked: LockedBooks, edit tx: Tx, reason: Str) -> Bool {
  settlement_id = tx.execute_one<Int>("""
    update {access.editable_settlements(locked)}
    set voided_by = {locked.books.user.id}, voided_at = now(), void_reason = {reason}
    where voided_at is null returning id
    """)
    else return false

  _ = tx.execute("""
    update {access.editable_transfers(locked)}
    set voided_by = {locked.books.user.id}, voided_at = now(), void_reason = {reason}
    where settlement_id = {settlement_id}
    """)

  true
}

pub fn already_void() -> error.Error { error.conflict("it's void already", code: "already_void") }
