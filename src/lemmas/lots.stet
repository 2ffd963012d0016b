// Lemmas for the claims in lots.stet.
part of lots

pub proof fn all_on_one_job(lots: [Lot], job_id: Int?) {
  require every lot in lots { lot.movement.job_id == job_id }

  claim parts_in(lots, :on_job(job_id)) == total(lots)
  claim every at: Moment { parts_in(lots, :on_job_by(job_id, at)) == parts_by(lots, at) }
  claim every at: Moment {
    parts_in(lots, :on_job_after(job_id, at)) == total(lots) - parts_by(lots, at)
  }
}

pub proof fn none_on_job(lots: [Lot], job_id: Int?) {
  require every lot in lots { lot.movement.job_id != job_id }

  claim parts_in(lots, :on_job(job_id)) == 0
  claim every at: Moment { parts_in(lots, :on_job_by(job_id, at)) == 0 }
  claim every at: Moment { parts_in(lots, :on_job_after(job_id, at)) == 0 }
}

pub proof fn lack_is_needed(left: [Lot], drawn: [Lot], needs: [Lot], lacked: Int) {
  require is_what_is_left(left, drawn, needs, lacked)

  claim lacked == 0 or any at: Moment { margin(drawn, needs, at) <= -lacked }
}

// Meeting one list of needs and then another is like meeting them as one.
pub proof fn in_two_rounds(
  left: [Lot],
  between: [Lot],
  drawn: [Lot],
  first: [Lot],
  second: [Lot],
  first_lacked: Int,
  second_lacked: Int,
) {
  require is_what_is_left(between, drawn, first, first_lacked)
  require is_what_is_left(left, between, second, second_lacked)
  require every at: Moment { parts_by(left, at) <= parts_by(between, at) }

  claim is_what_is_left(left, drawn, first + second, first_lacked + second_lacked)

  prove every at: Moment {
    is_limited(left, drawn, first + second, first_lacked + second_lacked, at)
  } by {
    prove every later: Moment {
      if later >= at and parts_by(left, at) >= margin(between, second, later) + second_lacked {
        is_limited(left, drawn, first + second, first_lacked + second_lacked, at)
      }
    }
  }
}

proof fn one_more_need(
  after: [Lot],
  before: [Lot],
  drawn: [Lot],
  needs: [Lot],
  need: Lot,
  lacked: Int,
  lacking: Int,
) {
  require is_what_is_left(before, drawn, needs, lacked)
  require lacking == max(need.quantity - parts_by(before, need.movement.at), 0)
  require is_used_up(after, before, need.movement.at, need.quantity - lacking)

  claim is_what_is_left(after, drawn, needs + [need], lacked + lacking)

  prove every at: Moment {
    parts_by(needs + [need], at)
      == parts_by(needs, at) + if need.movement.at <= at { need.quantity } else { 0 }
  }

  prove every at: Moment {
    is_limited(after, drawn, needs + [need], lacked + lacking, at)
  } by {
    prove is_limited(before, drawn, needs, lacked, need.movement.at)
  }
}

pub proof fn only_one_of_entry(lots: [Lot], entry_id: Int) {
  require lots_of_entry(lots, entry_id) <= 1

  claim every one in lots {
    every other in lots {
      if one.movement.entry_id == entry_id and other.movement.entry_id == entry_id { one == other }
    }
  }
}

pub proof fn in_reverse(lots: [Lot]) {
  claim are_within(lots.reversed(), lots) and total(lots.reversed()) == total(lots)
  claim every at: Moment { parts_by(lots.reversed(), at) == parts_by(lots, at) }
}
