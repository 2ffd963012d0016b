// What new stock a crew had in hand when it made each return. A *book* is one crew's movements of
// one part, on all of its jobs.
import ./ledger { Movement }

// What a movement adds to the crew's stock. A transfer only moves parts between its jobs.
spec fn gain(movement: Movement) -> Int {
  match movement.kind {
    :issued => movement.quantity
    :installed | :written_off | :returned => -movement.quantity
    :reused | :salvaged => 0
  }
}

spec fn gain_between(book: [Movement], since: Moment, until: Moment) -> Int {
  book.sum(movement => if since <= movement.at <= until { gain(movement) } else { 0 })
}

// In some stretch of time that ends at `at`, the crew drew all that it put up, lost and returned.
spec fn is_covered(book: [Movement], at: Moment) -> Bool {
  any since: Moment { since <= at and gain_between(book, since, at) >= 0 }
}

// The crew had all that it returned as new. This doesn't depend on the order of the paperwork.
pub spec fn had_all_it_returned(book: [Movement]) -> Bool {
  every movement in book {
    if movement.kind == :returned and movement.quantity > 0 { is_covered(book, movement.at) }
  }
}
