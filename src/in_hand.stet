// What new stock a crew had in hand when it made each return. A *book* is one crew's movements of
// one part, on all of its jobs.
import json { Json }
import ./ledger { Kind, Movement }

// What a return lists as new, beyond what was then in hand.
pub data Doubtful { entry_id: Int, part: Text, quantity: Int }
pub Doubtful is Json

// What a movement adds to the crew's stock. A transfer only moves parts between its jobs.
spec fn gain(movement: Movement) -> Int {
  match movement.kind {
    :issued => movement.quantity
    :installed | :written_off | :returned => -movement.quantity
    :reused | :salvaged => 0
  }
}

spec fn gain_between(book: [Movement], since: Moment, until: Moment) -> Int {
  book.sum(movement => if since <= movement.at <= until { gain(movement) } else { 0 })
}

// In some stretch of time that ends at `at`, the crew drew all that it put up, lost and returned.
spec fn is_covered(book: [Movement], at: Moment) -> Bool {
  any since: Moment { since <= at and gain_between(book, since, at) >= 0 }
}

// The crew had all that it returned as new. This doesn't depend on the order of the paperwork.
pub spec fn had_all_it_returned(book: [Movement]) -> Bool {
  every movement in book {
    if movement.kind == :returned and movement.quantity > 0 { is_covered(book, movement.at) }
  }
}

// What comes first at one moment.
table turn(kind: Kind) -> Int {
  :issued   => 0
  :installed or :written_off or :reused or :salvaged => 1
  :returned => 2
}

pub fn doubtful_returns(book: [Movement]) -> List<Doubtful> {
  var held = 0, doubtful = List<Doubtful>()
  for movement in book.sorted_by(
    movement => (movement.at, turn(movement.kind), movement.entry_id)
  ) {
    Movement { entry_id, part, kind, quantity, .. } = movement
    if kind is :returned and quantity > held {
      doubtful.push(Doubtful { entry_id, part, quantity: quantity - held })
    }

    match kind {
      :issued => held += quantity
      :installed | :written_off | :returned => held = max(held - quantity, 0)
      :reused | :salvaged => {}
    }
  }

  doubtful
}

// Whether more would be doubtful with `new`, on itself or on a later return.
pub fn raises_doubt(book: [Movement], new: Movement) -> Bool {
  total_doubtful(book + [new]) > total_doubtful(book)
}

fn total_doubtful(book: [Movement]) -> Int {
  doubtful_returns(book).sum(doubtful => doubtful.quantity)
}
