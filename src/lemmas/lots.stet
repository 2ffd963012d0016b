// Lemmas for the claims in lots.stet.
part of lots

pub proof fn all_on_one_job(lots: [Lot], job_id: Int) {
  require every lot in lots { lot.movement.job_id == job_id }

  claim parts_in(lots, :on_job(job_id)) == total(lots)
  claim every at: Moment { parts_in(lots, :on_job_by(job_id, at)) == parts_by(lots, at) }
  claim every at: Moment {
    parts_in(lots, :on_job_after(job_id, at)) == total(lots) - parts_by(lots, at)
  }
}

pub proof fn none_on_job(lots: [Lot], job_id: Int) {
  require every lot in lots { lot.movement.job_id != job_id }

  claim parts_in(lots, :on_job(job_id)) == 0
  claim every at: Moment { parts_in(lots, :on_job_by(job_id, at)) == 0 }
  claim every at: Moment { parts_in(lots, :on_job_after(job_id, at)) == 0 }
}

pub proof fn lack_is_needed(left: [Lot], drawn: [Lot], needs: [Lot], lacked: Int) {
  require is_what_is_left(left, drawn, needs, lacked)

  claim lacked == 0 or any at: Moment { margin(drawn, needs, at) <= -lacked }

  prove every at: Moment {
    if parts_by(left, at) == 0 {
      any later: Moment { margin(drawn, needs, later) <= -lacked }
    }
  } by {
    prove is_limited(left, drawn, needs, lacked, at)
  }
}

// Meeting one list of needs and then another is like meeting them as one.
pub proof fn in_two_rounds(
  left: [Lot],
  between: [Lot],
  drawn: [Lot],
  first: [Lot],
  second: [Lot],
  first_lacked: Int,
  second_lacked: Int,
) {
  require is_what_is_left(between, drawn, first, first_lacked)
  require is_what_is_left(left, between, second, second_lacked)
  require every at: Moment { parts_by(left, at) <= parts_by(between, at) }

  claim is_what_is_left(left, drawn, first + second, first_lacked + second_lacked)

  prove every at: Moment {
    parts_by(first + second, at) == parts_by(first, at) + parts_by(second, at)
  }

  prove every at: Moment { parts_by(left, at) >= 0 }
  prove every at: Moment {
    is_limited(left, drawn, first + second, first_lacked + second_lacked, at)
  } by {
    prove is_limited(left, between, second, second_lacked, at)
    prove every later: Moment {
      if later >= at and parts_by(left, at) >= margin(between, second, later) + second_lacked {
        is_limited(left, drawn, first + second, first_lacked + second_lacked, at)
      }
    } by {
      prove is_limited(between, drawn, first, first_lacked, later)
      prove every last: Moment {
        if last >= later { parts_by(second, later) <= parts_by(second, last) }
      }
    }
  }
}

proof fn one_more_need(
  after: [Lot],
  before: [Lot],
  drawn: [Lot],
  needs: [Lot],
  need: Lot,
  lacked: Int,
  lacking: Int,
) {
  require is_what_is_left(before, drawn, needs, lacked)
  require lacking == max(need.quantity - parts_by(before, need.movement.at), 0)
  require is_used_up(after, before, need.movement.at, need.quantity - lacking)

  claim is_what_is_left(after, drawn, needs + [need], lacked + lacking)

  prove every at: Moment {
    parts_by(needs + [need], at)
      == parts_by(needs, at) + if need.movement.at <= at { need.quantity } else { 0 }
  }

  prove every at: Moment { parts_by(before, at) >= 0 }
  prove every at: Moment {
    is_limited(after, drawn, needs + [need], lacked + lacking, at)
  } by {
    prove is_limited(before, drawn, needs, lacked, at)
    prove is_limited(before, drawn, needs, lacked, need.movement.at)
  }

  prove if lacking > 0 { parts_by(after, need.movement.at) == 0 }
}

// The lot at `index` is the last that was drawn by `at`.
proof fn none_between(lots: [Lot], index: Int, at: Moment) {
  require 0 <= index < lots.size and is_oldest_first(lots) and lots[index].movement.at <= at
  require every after in index + 1..lots.size { lots[after].movement.at > at }

  claim every other: Moment {
    if other < lots[index].movement.at {
      parts_by(lots, other) <= parts_by(lots, at) - lots[index].quantity
    }
  }

  claim every other: Moment {
    if lots[index].movement.at <= other <= at { parts_by(lots, other) == parts_by(lots, at) }
  }
}

proof fn first_are_by(lots: [Lot], index: Int) {
  require 0 <= index < lots.size and is_oldest_first(lots)

  claim total(lots[..index]) + lots[index].quantity <= parts_by(lots, lots[index].movement.at)

  prove parts_by(lots[..index], lots[index].movement.at) == total(lots[..index])
}

pub proof fn only_one_of_entry(lots: [Lot], entry_id: Int) {
  require lots_of_entry(lots, entry_id) <= 1

  claim every one in lots {
    every other in lots {
      if one.movement.entry_id == entry_id and other.movement.entry_id == entry_id { one == other }
    }
  }
}

pub proof fn in_reverse(lots: [Lot]) {
  claim are_within(lots.reversed(), lots) and total(lots.reversed()) == total(lots)
  claim every at: Moment { parts_by(lots.reversed(), at) == parts_by(lots, at) }
}
