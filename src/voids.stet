// Mistakes are voided and entered again. What's void no longer counts, but stays on record.
import error
import json { Json }
import sql { Row }
import server/db { Tx }
import server/http
import server/verbs { Verbs }
import ./access { Books, LockedBooks }
import ./credits
import ./entries
import ./fields { Reason }
import ./loading
import ./transfers { TransferRow }

pub fn add_routes(edit router: http.Router<Text>) {
  router.with(loading.more_cpu_time, group => {
    group.change("POST /crews/:crew_id/entries/:entry_id/void", void_entry)
  })

  router.change("POST /crews/:crew_id/transfers/:transfer_id/void", void_transfer)
  router.change("POST /crews/:crew_id/settlements/:settlement_id/void", void_settlement)
}

data Why is Json { reason: Reason }

// Whoever may record an entry of its kind may void it.
fn void_entry(locked: LockedBooks, edit tx: Tx, entry_id: Int, why: Why) {
  books = locked.books
  entry = entries.find(books, edit tx, entry_id)
  editable = access.editable_entries(locked, entry.kind)
  if entry.voided_at is not none { fail already_void() }

  check_not_named(books, edit tx, entry_id)
  tx.must_change("""
    update {editable} set voided_by = {books.user.id}, voided_at = now(), void_reason = {why.reason}
    where id = {entry_id}
    """)

  if entry.kind is :issue_slip and not credits.are_still_covered(books, edit tx, entry) {
    fail error.conflict(
      "void the returns and write-offs of its parts first, and any settlement that places them",
      code: "in_use",
    )
  }
}

fn check_not_named(books: Books, edit tx: Tx, entry_id: Int) {
  transfer = tx.one<TransferRow>("""
    select * from {access.transfers(books)}
    where {entry_id} in (issue_id, build_id) and voided_at is null order by id limit 1
    """)
  if transfer is some(TransferRow { id, settlement_id, .. }) {
    check_in_no_settlement(settlement_id)
    fail error.conflict("void transfer {id} first", code: "in_use")
  }

  check_in_no_settlement(
    tx.one<Int>(
      "select settlement_id from {access.live_placings(books)} where return_id = {entry_id} limit 1"
    )
  )
}

fn check_in_no_settlement(settlement_id: Int?) {
  if settlement_id is some(id) {
    fail error.conflict("void settlement {id} first", code: "in_use")
  }
}

fn void_transfer(locked: LockedBooks, edit tx: Tx, transfer_id: Int, why: Why) {
  transfers = access.editable_transfers(locked)
  transfer = error.found(tx.find<TransferRow>(transfers, transfer_id))
  if transfer.voided_at is not none { fail already_void() }
  check_in_no_settlement(transfer.settlement_id)

  tx.must_change("""
    update {transfers} set voided_by = {locked.books.user.id}, voided_at = now(), void_reason = {why.reason}
    where id = {transfer_id}
    """)
}

data Settlement is Row { id: Int, voided_at: Moment? }

// This only gives parts back to their slips, so nothing can rest on it.
fn void_settlement(locked: LockedBooks, edit tx: Tx, settlement_id: Int, why: Why) {
  settlement = error.found(tx.find<Settlement>(access.editable_settlements(locked), settlement_id))
  if settlement.voided_at is not none { fail already_void() }
  _ = void_live_settlement(locked, edit tx, why.reason)
}

// Returns whether the crew had one.
pub fn void_live_settlement(locked: LockedBooks, edit tx: Tx, reason: Str) -> Bool {
  settlement_id = tx.execute_one<Int>("""
    update {access.editable_settlements(locked)}
    set voided_by = {locked.books.user.id}, voided_at = now(), void_reason = {reason}
    where voided_at is null returning id
    """)
    else return false

  _ = tx.execute("""
    update {access.editable_transfers(locked)}
    set voided_by = {locked.books.user.id}, voided_at = now(), void_reason = {reason}
    where settlement_id = {settlement_id}
    """)

  true
}

pub fn already_void() -> error.Error { error.conflict("it's void already", code: "already_void") }
