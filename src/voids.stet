// Mistakes are voided and entered again. What's void no longer counts, but stays on record.
// settlements.stet voids a settlement, since it also does that to replace one.
import error
import json { Json }
import sql
import server/db { Tx }
import server/http
import server/verbs { Verbs }
import ./access { Books, Editable, LockedBooks, User }
import ./credits
import ./entries
import ./fields { Reason }
import ./loading
import ./transfers { TransferRow }

pub fn add_routes(edit router: http.Router<Text>) {
  router.with(loading.more_cpu_time, group => {
    group.change("POST /crews/:crew_id/entries/:entry_id/void", void_entry)
  })

  router.change("POST /crews/:crew_id/transfers/:transfer_id/void", void_transfer)
}

pub data Why is Json { reason: Reason }

// Whoever may record an entry of its kind may void it.
fn void_entry(locked: LockedBooks, edit tx: Tx, entry_id: Int, why: Why) {
  books = locked.books
  entry = entries.find(books, edit tx, entry_id)
  editable = access.editable_entries(locked, entry.kind)
  if entry.voided_at is not none { fail already_void() }

  check_not_named(books, edit tx, entry_id)
  mark_void(editable.where("id = {entry_id}"), edit tx, books.user, why.reason)
  if entry.kind is :issue_slip and not credits.are_still_covered(books, edit tx, entry) {
    fail error.conflict(
      "void the returns and write-offs of its parts first, and any settlement that places them",
      code: "in_use",
    )
  }
}

fn check_not_named(books: Books, edit tx: Tx, entry_id: Int) {
  transfer = tx.one<TransferRow>("""
    select * from {access.transfers(books)}
    where {entry_id} in (issue_id, build_id) and voided_at is null order by id limit 1
    """)
  if transfer is some(TransferRow { id, settlement_id, .. }) {
    check_in_no_settlement(settlement_id)
    fail error.conflict("void transfer {id} first", code: "in_use")
  }

  check_in_no_settlement(
    tx.one<Int>(
      "select settlement_id from {access.live_placings(books)} where return_id = {entry_id} limit 1"
    )
  )
}

fn check_in_no_settlement(settlement_id: Int?) {
  if settlement_id is some(id) {
    fail error.conflict("void settlement {id} first", code: "in_use")
  }
}

fn void_transfer(locked: LockedBooks, edit tx: Tx, transfer_id: Int, why: Why) {
  transfers = access.editable_transfers(locked)
  transfer = error.found(tx.find<TransferRow>(transfers, transfer_id))
  if transfer.voided_at is not none { fail already_void() }
  check_in_no_settlement(transfer.settlement_id)
  mark_void(transfers.where("id = {transfer_id}"), edit tx, locked.books.user, why.reason)
}

pub fn mark_void<T: sql.Named>(rows: Editable<T>, edit tx: Tx, user: User, reason: Str) {
  tx.execute("update {rows} set voided_by = {user.id}, voided_at = now(), void_reason = {reason}")
}

pub fn already_void() -> error.Error { error.conflict("it's void already", code: "already_void") }
