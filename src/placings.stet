// A settlement says which jobs the new stock on a truck return came from.
import json { Json }
import sql { Row }
import ./ledger { Amount, Movement }

pub data Placing { return_id: Int, job_id: Int, part: Text, quantity: Amount }
pub Placing is Json
pub Placing is Row

pub fn is_unplaced(movement: Movement) -> Bool {
  movement.kind is :returned and movement.job_id is none
}

// Takes each placing off its truck return, and makes it a return on its job at the same time. The
// book and the placings are all of one part.
pub fn with_placings(book: [Movement], placings: [Placing]) -> List<Movement> {
  var placed = List<Movement>()
  for movement in book {
    if is_unplaced(movement) {
      placed.append(split(movement, placings))
    } else {
      placed.push(movement)
    }
  }

  placed
}

fn split(truck_return: Movement, placings: [Placing]) -> List<Movement> {
  own = placings.filter(placing => placing.return_id == truck_return.entry_id)
  unplaced = truck_return.quantity - own.sum(placing => placing.quantity)
  own.map(Placing { job_id, quantity, .. } => Movement { ..truck_return, job_id, quantity })
    + [Movement { ..truck_return, quantity: unplaced }]
}
