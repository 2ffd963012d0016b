// An issue slip's time can be corrected in place. Each time that it has had stays on record.
import error
import json { Json }
import server/db { Tx }
import server/http
import server/verbs { Verbs }
import ./access { Books, LockedBooks }
import ./credits
import ./entries
import ./fields { Reason }
import ./loading
import ./voids

pub fn add_routes(edit router: http.Router<Text>) {
  router.with(loading.more_cpu_time, group => {
    group.change("POST /crews/:crew_id/entries/:entry_id/correct-time", correct_time)
  })
}

data NewTime is Json { at: Moment, reason: Reason }

fn correct_time(locked: LockedBooks, edit tx: Tx, entry_id: Int, new: NewTime) {
  books = locked.books
  slips = access.editable_entries(locked, :issue_slip)
  entry = entries.find(books, edit tx, entry_id)
  if entry.kind is not :issue_slip {
    fail error.conflict("only an issue slip's time can be corrected", code: "not_an_issue")
  }

  if entry.voided_at is not none { fail voids.already_void() }
  fields.check_not_in_future(new.at)
  if new.at == entry.at { fail fields.invalid("at", "is the slip's time already") }

  check_still_drawn_before_use(books, edit tx, entry_id, new.at)
  tx.must_change("update {slips} set at = {new.at} where id = {entry_id}")
  if not credits.are_still_covered(books, edit tx, entry) {
    fail error.conflict(
      "a return, a write-off or a placing on its job would come before its parts were drawn",
      code: "in_use",
    )
  }

  tx.must_change("""
    insert into {access.editable_corrections(locked)}
      (crew_id, entry_id, from_at, to_at, reason, recorded_by)
    values ({books.crew_id}, {entry_id}, {entry.at}, {new.at}, {new.reason}, {books.user.id})
    """)
}

fn check_still_drawn_before_use(books: Books, edit tx: Tx, issue_id: Int, at: Moment) {
  too_early = tx.one<Int>("""
    select transfer.id from {access.transfers(books)}
    where issue_id = {issue_id} and voided_at is null
      and (select entry.at from {access.entries(books)} where entry.id = transfer.build_id) <= {at}
    order by transfer.id limit 1
    """)
  if too_early is some(id) {
    fail error.conflict(
      "transfer {id}'s parts have to be drawn before they're used",
      code: "in_use",
    )
  }
}
