// Lemmas for the claims in in_hand.stet.
part of in_hand

spec fn ends_by(history: [Movement], until: Moment) -> Bool {
  every movement in history { movement.at <= until }
}

// A crew has at least what it has gained since any moment.
proof fn holds_what_it_gained(history: [Movement], since: Moment, until: Moment) {
  require is_in_order(history), ends_by(history, until)

  claim held_after(history) >= gain_between(history, since, until)

  if history.last() is some(last) {
    holds_what_it_gained(history[..history.size - 1], since, until)
    if last.at < since {
      prove every movement in history { movement.at < since }
    }
  }
}

// When the crew last drew parts with none in hand.
spec fn restocked_at(history: [Movement]) -> Moment {
  last = history.last() else return Moment.epoch()
  before = history[..history.size - 1]
  if held_after(before) == 0 { last.at } else { restocked_at(before) }
}

// It has gained all that it has since then.
proof fn gained_what_it_holds(history: [Movement], until: Moment) {
  require is_in_order(history), ends_by(history, until), held_after(history) > 0

  claim restocked_at(history) <= until
  claim gain_between(history, restocked_at(history), until) >= held_after(history)

  if history.last() is some(last) {
    before = history[..history.size - 1]
    if held_after(before) > 0 {
      gained_what_it_holds(before, until)
    } else {
      prove every movement in before { movement.at < last.at or movement.kind == :issued }
      prove gain_between(before, last.at, until) >= 0
    }
  }
}

proof fn last_return_is_covered(history: [Movement], last: Movement) {
  require is_in_order(history), history.last() == last
  require last.kind == :returned and last.quantity > 0

  claim is_covered(history, last.at) == (doubt_at(history, history.size - 1) == 0)

  before = history[..history.size - 1]
  prove ends_by(before, last.at)
  prove every since: Moment {
    if since <= last.at {
      gain_between(history, since, last.at) == gain_between(before, since, last.at) - last.quantity
    }
  }

  if held_after(before) >= last.quantity {
    gained_what_it_holds(before, last.at)
    prove gain_between(history, restocked_at(before), last.at) >= 0
  } else {
    prove every since: Moment { gain_between(before, since, last.at) < last.quantity } by {
      holds_what_it_gained(before, since, last.at)
    }
  }
}

// Only another return can follow one at the same moment, so nothing else changes whether it's
// covered.
proof fn one_more_movement(history: [Movement], before: [Movement], last: Movement) {
  require history == before + [last]
  require every movement in before { may_precede(movement, last) }

  claim had_all_it_returned(history)
    == (had_all_it_returned(before)
      and (last.kind != :returned or last.quantity == 0 or is_covered(history, last.at)))

  prove every since: Moment, at: Moment {
    gain_between(history, since, at)
      == gain_between(before, since, at) + if since <= last.at <= at { gain(last) } else { 0 }
  }

  prove every at: Moment {
    if at < last.at or gain(last) == 0 { is_covered(history, at) == is_covered(before, at) }
  }

  prove if gain(last) <= 0 and is_covered(history, last.at) { is_covered(before, last.at) }
}

proof fn no_doubt_if_covered(history: [Movement]) {
  require is_in_order(history)

  claim had_all_it_returned(history)
    == every place in 0..history.size { doubt_at(history, place) == 0 }

  if history.last() is some(last) {
    before = history[..history.size - 1]
    no_doubt_if_covered(before)
    one_more_movement(history, before, last)
    prove every place in 0..before.size { doubt_at(history, place) == doubt_at(before, place) }
    if last.kind == :returned and last.quantity > 0 { last_return_is_covered(history, last) }
  }
}

proof fn covered_in_any_order(history: [Movement], book: [Movement]) {
  require is_permutation(history, book)

  claim had_all_it_returned(history) == had_all_it_returned(book)

  prove every since: Moment, at: Moment {
    gain_between(history, since, at) == gain_between(book, since, at)
  }

  prove every at: Moment { is_covered(history, at) == is_covered(book, at) }
}
