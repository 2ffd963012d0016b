// Lemmas for the claims in in_hand.stet.
part of in_hand

spec fn ends_by(history: [Movement], until: Moment) -> Bool {
  every movement in history { movement.at <= until }
}

// When the crew last drew parts with none in hand.
spec fn restocked_at(history: [Movement]) -> Moment {
  last = history.last() else return Moment.epoch()
  before = history[..history.size - 1]
  if held_after(before) == 0 { last.at } else { restocked_at(before) }
}

// It has gained all that it has since then.
proof fn gained_what_it_holds(history: [Movement], until: Moment) {
  require is_in_order(history), ends_by(history, until), held_after(history) > 0

  claim restocked_at(history) <= until
  claim gain_between(history, restocked_at(history), until) >= held_after(history)

  if history.last() is some(last) {
    before = history[..history.size - 1]
    if held_after(before) > 0 { gained_what_it_holds(before, until) }
  }
}

proof fn last_return_is_covered(history: [Movement], last: Movement) {
  require is_in_order(history), history.last() == last
  require last.kind == :returned and last.quantity > 0

  claim is_covered(history, last.at) == (doubt_at(history, history.size - 1) == 0)

  before = history[..history.size - 1]

  if held_after(before) >= last.quantity {
    gained_what_it_holds(before, last.at)
  } else {
    // A crew has at least what it has gained since any moment.
    prove every since: Moment { gain_between(before, since, last.at) < last.quantity }
  }
}

// Only another return can follow one at the same moment, so nothing else changes whether it's
// covered.
proof fn one_more_movement(history: [Movement], before: [Movement], last: Movement) {
  require history == before + [last]
  require every movement in before { may_precede(movement, last) }

  claim had_all_it_returned(history)
    == (had_all_it_returned(before)
      and (last.kind != :returned or last.quantity == 0 or is_covered(history, last.at)))
}

proof fn no_doubt_if_covered(history: [Movement]) {
  require is_in_order(history)

  claim had_all_it_returned(history)
    == every place in 0..history.size { doubt_at(history, place) == 0 }

  if history.last() is some(last) {
    before = history[..history.size - 1]
    no_doubt_if_covered(before)
    one_more_movement(history, before, last)
    if last.kind == :returned and last.quantity > 0 { last_return_is_covered(history, last) }
  }
}

proof fn covered_in_any_order(history: [Movement], book: [Movement]) {
  require is_permutation(history, book)

  claim had_all_it_returned(history) == had_all_it_returned(book)
}
