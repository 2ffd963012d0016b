// A settlement says which jobs the new stock on a truck return came from.
import json { Json }
import sql { Row }
import ./in_hand { gain_between, had_all_it_returned }
import ./ledger { Amount, Movement }

pub data Placing { return_id: Int, job_id: Int, part: Text, quantity: Amount }
pub Placing is Json
pub Placing is Row

pub fn is_unplaced(movement: Movement) -> Bool {
  movement.kind is :returned and movement.job_id is none
}

spec fn has_return_at(book: [Movement], at: Moment) -> Bool {
  book.any(movement => movement.kind == :returned and movement.quantity > 0 and movement.at == at)
}

// Over all of the crew's jobs, the same parts come and go at the same times.
spec fn is_same_stock(one: [Movement], other: [Movement]) -> Bool {
  every since: Moment, until: Moment {
    gain_between(one, since, until) == gain_between(other, since, until)
  } and every at: Moment { has_return_at(one, at) == has_return_at(other, at) }
}

spec fn returned_by(book: [Movement], job_id: Int, at: Moment) -> Int {
  book.sum(line => if line.kind == :returned and line.job_id == job_id and line.at <= at {
    line.quantity
  } else {
    0
  })
}

spec fn placed_from(placings: [Placing], return_id: Int, job_id: Int) -> Int {
  placings.sum(one => if one.return_id == return_id and one.job_id == job_id {
    one.quantity
  } else {
    0
  })
}

// What's placed on a job from the truck returns that were made by `at`.
spec fn placed_by(book: [Movement], placings: [Placing], job_id: Int, at: Moment) -> Int {
  book.sum(line => {
    if line.kind == :returned and line.job_id is none and line.at <= at {
      placed_from(placings, line.entry_id, job_id)
    } else {
      0
    }
  })
}

// Takes each placing off its truck return, and makes it a return on its job at the same time. The
// book and the placings are all of one part.
pub fn with_placings(book: [Movement], placings: [Placing]) -> List<Movement> {
  // Each job gets just what's placed on it, as a return at that time.
  claim every job_id: Int, at: Moment {
    returned_by(result, job_id, at)
      == returned_by(book, job_id, at) + placed_by(book, placings, job_id, at)
  }

  // Placing a return never makes it doubtful, or lets a crew off one that is.
  claim had_all_it_returned(result) == had_all_it_returned(book)
  claim result.filter(movement => movement.kind != :returned)
    == book.filter(movement => movement.kind != :returned)

  by_return = placings.group_by(placing => placing.return_id)
  var placed = List<Movement>()
  for index, movement in book {
    invariant is_same_stock(placed, book[..index])
    invariant placed.filter(line => line.kind != :returned)
      == book[..index].filter(line => line.kind != :returned)

    if is_unplaced(movement) {
      own = by_return.get(movement.entry_id) else []
      prove every job_id: Int {
        placed_from(own, movement.entry_id, job_id)
          == placed_from(placings, movement.entry_id, job_id)
      }

      placed.append(split(movement, own))
    } else {
      placed.push(movement)
    }
  }

  placed
}

fn split(truck_return: Movement, placings: [Placing]) -> List<Movement> {
  claim is_same_stock(result, [truck_return])

  claim every movement in result {
    movement == Movement { ..truck_return, job_id: movement.job_id, quantity: movement.quantity }
  }

  claim every job_id: Int, at: Moment {
    if is_unplaced(truck_return) {
      returned_by(result, job_id, at) == placed_by([truck_return], placings, job_id, at)
    }
  }

  own = placings.filter(placing => placing.return_id == truck_return.entry_id)
  unplaced = truck_return.quantity - own.sum(placing => placing.quantity)
  own.map(Placing { job_id, quantity, .. } => Movement { ..truck_return, job_id, quantity })
    + [Movement { ..truck_return, quantity: unplaced }]
}
