// What new stock a crew had in hand when it made each return.
part lemmas/in_hand

import json { Json }
import ./ledger { Kind, Movement }

// What a return lists as new, beyond what was then in hand.
pub data Doubtful { entry_id: Int, part: Text, quantity: Int }
pub Doubtful is Json

// What a movement adds to the crew's stock. A transfer only moves parts between its jobs.
pub spec fn gain(movement: Movement) -> Int {
  match movement.kind {
    :issued => movement.quantity
    :installed | :written_off | :returned => -movement.quantity
    :reused | :salvaged => 0
  }
}

pub spec fn gain_between(book: [Movement], since: Moment, until: Moment) -> Int {
  book.sum(movement => if since <= movement.at <= until { gain(movement) } else { 0 })
}

// In some stretch of time that ends at `at`, the crew drew all that it put up, lost and returned.
pub spec fn is_covered(book: [Movement], at: Moment) -> Bool {
  any since: Moment { since <= at and gain_between(book, since, at) >= 0 }
}

// The crew had all that it returned as new. This doesn't depend on the order of the paperwork.
pub spec fn had_all_it_returned(book: [Movement]) -> Bool {
  every movement in book {
    if movement.kind == :returned and movement.quantity > 0 { is_covered(book, movement.at) }
  }
}

// What comes first at one moment.
table turn(kind: Kind) -> Int {
  :issued   => 0
  :installed or :written_off or :reused or :salvaged => 1
  :returned => 2
}

spec fn is_in_order(history: [Movement]) -> Bool {
  every later in 0..history.size {
    every earlier in 0..later { may_precede(history[earlier], history[later]) }
  }
}

// At the same moment, issues come first and returns last, in the order entered.
spec fn may_precede(first: Movement, second: Movement) -> Bool {
  if first.at != second.at { return first.at < second.at }
  if first.kind == :returned {
    return second.kind == :returned and first.entry_id <= second.entry_id
  }

  first.kind == :issued or second.kind != :issued
}

fn in_order(book: [Movement]) -> List<Movement> {
  claim is_in_order(result) and is_permutation(result, book)

  book.sorted_by(movement => (movement.at, turn(movement.kind), movement.entry_id))
}

spec fn held_after(history: [Movement]) -> Int {
  claim result >= 0

  last = history.last() else return 0
  max(held_after(history[..history.size - 1]) + gain(last), 0)
}

// How much of the movement at this place is doubtful.
spec fn doubt_at(history: [Movement], place: Int) -> Int {
  movement = history.get(place) else return 0
  if movement.kind == :returned {
    max(movement.quantity - held_after(history[..place]), 0)
  } else {
    0
  }
}

spec fn is_doubt_at(row: Doubtful, history: [Movement], place: Int) -> Bool {
  history.get(place) is some(movement)
    and row.entry_id == movement.entry_id
    and row.part == movement.part
    and row.quantity == doubt_at(history, place)
}

pub fn doubtful_returns(book: [Movement]) -> List<Doubtful> {
  claim result.is_empty() == had_all_it_returned(book)
  claim every row in result { row.quantity > 0 }

  history = in_order(book)
  proof no_doubt_if_covered(history)
  proof covered_in_any_order(history, book)
  by_return(doubts_in(history))
}

spec fn doubt_on(rows: [Doubtful], entry_id: Int) -> Int {
  rows.sum(row => if row.entry_id == entry_id { row.quantity } else { 0 })
}

// A truck return has a movement for each job that it's placed on, and those are next to each other.
fn by_return(rows: [Doubtful]) -> List<Doubtful> {
  claim result.is_empty() == rows.is_empty()
  claim every entry_id: Int { doubt_on(result, entry_id) == doubt_on(rows, entry_id) }

  var merged = List<Doubtful>()
  for row in rows {
    if merged.last()?.entry_id == row.entry_id {
      merged[merged.size - 1].quantity += row.quantity
    } else {
      merged.push(row)
    }
  }

  merged
}

fn doubts_in(history: [Movement]) -> List<Doubtful> {
  // There's a row for each return that's doubtful, and it says by how much.
  claim every row in result {
    row.quantity > 0 and any place in 0..history.size { is_doubt_at(row, history, place) }
  }

  claim every place in 0..history.size {
    doubt_at(history, place) == 0 or result.any(row => is_doubt_at(row, history, place))
  }

  var held = 0, doubtful = List<Doubtful>()
  for place, Movement { entry_id, part, kind, quantity, .. } in history {
    invariant held == held_after(history[..place])

    if kind is :returned and quantity > held {
      doubtful.push(Doubtful { entry_id, part, quantity: quantity - held })
    }

    match kind {
      :issued => held += quantity
      :installed | :written_off | :returned => held = max(held - quantity, 0)
      :reused | :salvaged => {}
    }
  }

  doubtful
}

// Whether more would be doubtful with `new`, on itself or on a later return.
pub fn raises_doubt(book: [Movement], new: Movement) -> Bool {
  // A crew whose returns were all in hand can make any that leaves them so, and no other.
  claim if had_all_it_returned(book) { result == not had_all_it_returned(book + [new]) }

  total_doubtful(book + [new]) > total_doubtful(book)
}

fn total_doubtful(book: [Movement]) -> Int {
  claim result >= 0 and (result == 0) == had_all_it_returned(book)

  doubtful_returns(book).sum(doubtful => doubtful.quantity)
}
