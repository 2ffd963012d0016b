// Lots of parts, and how one job's needs use up the lots that it drew.
import ./ledger { Amount, Kind, Movement }

// Some of the parts in a movement.
pub data Lot { movement: Movement, quantity: Amount }

// The movements that a claim is about.
pub type Lines = on_job(Int) | in_entry(Int)

pub spec fn is_among(movement: Movement, lines: Lines) -> Bool {
  match lines {
    :on_job(job_id) => movement.job_id == job_id
    :in_entry(entry_id) => movement.entry_id == entry_id
  }
}

pub spec fn parts_in(lots: [Lot], lines: Lines) -> Int {
  lots.sum(lot => if is_among(lot.movement, lines) { lot.quantity } else { 0 })
}

// How many parts those lines of one kind list, less what's been transferred from or to them.
pub spec fn untransferred_in(book: [Movement], kind: Kind, lines: Lines) -> Int {
  book.sum(movement => {
    if movement.kind == kind and is_among(movement, lines) {
      movement.quantity - movement.transferred
    } else {
      0
    }
  })
}

pub spec fn are_from(lots: [Lot], book: [Movement]) -> Bool {
  every lot in lots { book.has(lot.movement) }
}

// `kept` has nothing that `lots` didn't.
spec fn are_within(kept: [Lot], lots: [Lot]) -> Bool {
  every part in kept { lots.any(lot => lot.movement == part.movement) }
    and every lines: Lines { parts_in(kept, lines) <= parts_in(lots, lines) }
}

pub proof fn all_on_one_job(lots: [Lot], job_id: Int) {
  require every lot in lots { lot.movement.job_id == job_id }

  claim every other: Int {
    parts_in(lots, :on_job(other))
      == if other == job_id { lots.sum(lot => lot.quantity) } else { 0 }
  }
}

pub fn untransferred(account: [Movement], kind: Kind) -> List<Lot> {
  claim are_from(result, account)
  claim every lines: Lines {
    parts_in(result, lines) == untransferred_in(account, kind, lines)
  }

  in_order(
    account
      .filter(movement => movement.kind == kind and movement.transferred < movement.quantity)
      .map(movement => Lot { movement, quantity: movement.quantity - movement.transferred })
  )
}

pub fn credits(account: [Movement]) -> List<Lot> {
  account
    .filter(movement => movement.kind.is_credit())
    .map(movement => Lot { movement, quantity: movement.quantity })
}

pub fn in_order(lots: [Lot]) -> List<Lot> {
  lots.sorted_by(lot => (lot.movement.at, lot.movement.entry_id))
}

// Takes each of `needs` in turn from the lots in hand, and returns what they lacked.
pub fn meet(edit in_hand: List<Lot>, needs: [Lot]) -> List<Lot> {
  claim are_within(in_hand, old in_hand) and are_within(result, needs)

  var short = List<Lot>()
  for index, need in needs {
    invariant are_within(in_hand, old in_hand) and are_within(short, needs[..index])

    quantity = use_up(edit in_hand, need.movement.at, need.quantity)
    if quantity > 0 { short.push(Lot { movement: need.movement, quantity }) }
  }

  short
}

// Takes `wanted` parts from the latest lots that were drawn by `at`, and returns how many it
// lacked.
fn use_up(edit in_hand: List<Lot>, at: Moment, wanted: Amount) -> Amount {
  claim are_within(in_hand, old in_hand) and result <= wanted

  var lacking = wanted, index = in_hand.partition_point(lot => lot.movement.at <= at)
  while lacking > 0 and index > 0 {
    index -= 1
    taken = min(lacking, in_hand[index].quantity)
    lacking -= taken
    in_hand[index].quantity -= taken
    if in_hand[index].quantity == 0 { _ = in_hand.remove(index) }
  }

  lacking
}

// The lots that hold the first `count` parts.
pub fn first_parts(lots: [Lot], count: Int) -> List<Lot> {
  claim are_within(result, lots)
  claim result.sum(lot => lot.quantity) <= max(count, 0)

  var kept = List<Lot>(), room = count
  for lot in lots {
    if room <= 0 { break }
    quantity = min(room, lot.quantity)
    kept.push(Lot { movement: lot.movement, quantity })
    room -= quantity
  }

  kept
}
