// Judges a crew's *credits*, which are its returns of new stock and its write-offs. Each check goes
// through all of a slip's lines before the next begins, which decides the refusal that it gets.
import error
import server/db { Tx }
import ./access { Books }
import ./entries { Entry }
import ./in_hand
import ./ledger { Movement }
import ./loading
import ./truck

// `returned` is the new stock on a return that isn't in the books yet.
pub fn check_return(books: Books, edit tx: Tx, returned: [Movement]) {
  if returned.is_empty() { return }  // It's all salvage.
  by_part = loading.books_by_part(books, edit tx, parts_of(returned))

  // No job's account limits a truck return.
  for line in returned {
    if line.job_id is not none { check_charged(by_part.get(line.part) else [], line, "new") }
  }

  for line in returned { check_in_hand(by_part.get(line.part) else [], line) }
}

// `lost` is the lines of a write-off that isn't in the books yet. Unlike a return, it's taken even
// if the crew had nothing in hand.
pub fn check_write_off(books: Books, edit tx: Tx, lost: [Movement]) {
  by_part = loading.books_by_part(books, edit tx, parts_of(lost))
  for line in lost { check_charged(by_part.get(line.part) else [], line, "parts") }

  // Unplaced stock is still charged, so its job's account alone would let it be written off.
  maybe_returned = lost.filter(line => not truck.unplaced(by_part[line.part]).is_empty())
  if maybe_returned.is_empty() { return }
  unsettled = loading.unsettled_books(books, edit tx, parts_of(maybe_returned))
  for line in maybe_returned { check_not_returned(unsettled[line.part], line) }
}

// Whether a job's returns, write-offs and placings of a slip's parts are covered, now that the slip
// has been voided or corrected.
pub fn are_still_covered(books: Books, edit tx: Tx, slip: Entry) -> Bool {
  parts = tx.all<Text>("select part from {access.movements_in(books, slip.id)}")
  loading.books_by_part(books, edit tx, parts)
    .all((_, book) => { ledger.are_credits_backed(on_job(book, slip.job_id)) })
}

fn parts_of(lines: [Movement]) -> List<Text> { lines.map(line => copy line.part) }

fn on_job(book: [Movement], job_id: Int?) -> List<Movement> {
  book.filter(movement => movement.job_id == job_id)
}

// `field` is the member of the request that lists the part.
fn check_charged(book: [Movement], line: Movement, field: Str) {
  refusal = ledger.refusal(on_job(book, line.job_id), line) else return
  problem = match refusal {
    :more_than_charged(charged) => error.conflict(
      "the crew is only charged with {charged} on this job",
      code: "more_than_charged",
    )
    :not_yet_drawn => error.conflict(
      "the crew didn't have that many to give up at that time",
      code: "not_yet_drawn",
    )
  }

  fail error.with_field(problem, "{field}.{line.part}")
}

fn check_in_hand(book: [Movement], line: Movement) {
  if in_hand.raises_doubt(book, line) {
    problem = error.conflict(
      "the crew would have returned more new stock than it had in hand at the time",
      code: "not_in_hand",
    )
    fail error.with_field(problem, "new.{line.part}")
  }
}

fn check_not_returned(book: [Movement], line: Movement) {
  if truck.shortfall(book + [line]) > truck.shortfall(book) {
    problem = error.conflict(
      "the crew's poles and truck returns need those parts",
      code: "already_returned",
    )
    fail error.with_field(problem, "parts.{line.part}")
  }
}
