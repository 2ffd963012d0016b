// Lemmas for the claims in borrowing.stet.
part of borrowing

proof fn no_ends(all: LooseEnds, book: [Movement], job_id: Int?) {
  require every movement in book { movement.job_id != job_id }
  require every lot in all.spare + all.short { lot.movement.job_id != job_id }

  claim are_ends_of_job(all, account_of(book, job_id), job_id)
}

proof fn one_more_job(
  all: LooseEnds,
  before: LooseEnds,
  ends: LooseEnds,
  book: [Movement],
  done: [Int?],
  job_id: Int?,
) {
  require all.spare == before.spare + ends.spare and all.short == before.short + ends.short
  require not done.has(job_id)
  require every lot in before.spare + before.short { done.has(lot.movement.job_id) }
  require every other in done { are_ends_of_job(before, account_of(book, other), other) }
  require are_within(before, on_jobs(book, done))
  require are_within(ends, account_of(book, job_id))
    and are_ends_of_job(ends, account_of(book, job_id), job_id)

  claim every lot in all.spare + all.short { (done + [job_id]).has(lot.movement.job_id) }
  claim every other in done + [job_id] { are_ends_of_job(all, account_of(book, other), other) }
  claim are_within(all, on_jobs(book, done + [job_id]))

  prove every kind: Kind, id: Int {
    lines_of_entry(on_jobs(book, done + [job_id]), kind, id)
      == lines_of_entry(on_jobs(book, done), kind, id)
        + lines_of_entry(account_of(book, job_id), kind, id)
  }

  prove every kind: Kind, lines: Lines {
    untransferred_in(on_jobs(book, done + [job_id]), kind, lines)
      == untransferred_in(on_jobs(book, done), kind, lines)
        + untransferred_in(account_of(book, job_id), kind, lines)
  }

  prove every lines: Lines {
    parts_in(all.spare, lines) == parts_in(before.spare, lines) + parts_in(ends.spare, lines)
  }

  prove every lines: Lines {
    parts_in(all.short, lines) == parts_in(before.short, lines) + parts_in(ends.short, lines)
  }

  prove every movement in on_jobs(book, done) { on_jobs(book, done + [job_id]).has(movement) }
  prove every movement in account_of(book, job_id) { on_jobs(book, done + [job_id]).has(movement) }
  prove are_ends_of_job(all, account_of(book, job_id), job_id) by {
    lots.none_on_job(before.spare, job_id)
    lots.none_on_job(before.short, job_id)
  }

  prove every other in done { are_ends_of_job(all, account_of(book, other), other) } by {
    lots.none_on_job(ends.spare, other)
    lots.none_on_job(ends.short, other)
  }
}

proof fn held_in_the_end(account: [Movement], at: Moment) {
  claim any later: Moment {
    later >= at and held_at(account, later) == account.sum(effect)
  }

  spec end = if account.max_by(movement => movement.at) is some(last) and last.at > at {
    last.at
  } else {
    at
  }

  prove held_at(account, end) == account.sum(effect)
}

spec fn are_lots_of(account: [Movement], drawn: [Lot], credits: [Lot], installs: [Lot]) -> Bool {
  every at: Moment {
    margin(drawn, credits, at) == drawn_by(account, at) - credited_by(account, at)
  }
    and every at: Moment {
      margin(drawn, credits, at) - parts_by(installs, at) == held_at(account, at)
    }
}

// `kept` is what the credits leave of `drawn`, and `left` is what the installs leave of that.
proof fn own_needs_met(
  account: [Movement],
  drawn: [Lot],
  credits: [Lot],
  installs: [Lot],
  kept: [Lot],
  left: [Lot],
  unbacked: [Lot],
  short: [Lot],
) {
  require are_lots_of(account, drawn, credits, installs)
  require lots.is_what_is_left(kept, drawn, credits, total(unbacked))
  require lots.is_what_is_left(left, kept, installs, total(short))
  require every at: Moment { parts_by(left, at) <= parts_by(kept, at) }

  claim if is_backed(account) {
    total(unbacked) == 0 and total(short) >= -account.sum(effect)
  }

  claim every at: Moment { can_lend(account, at, parts_by(left, at)) }
  claim every at: Moment, quantity: Int {
    if has_over_since(account, at, quantity) { parts_by(left, at) >= quantity }
  } by {
    prove lots.is_limited(left, drawn, credits + installs, total(unbacked) + total(short), at)
  }

  lots.in_two_rounds(left, kept, drawn, credits, installs, total(unbacked), total(short))
  lots.lack_is_needed(kept, drawn, credits, total(unbacked))
  lots.lack_is_needed(left, drawn, credits + installs, total(unbacked) + total(short))
  prove every at: Moment {
    margin(drawn, credits + installs, at) == held_at(account, at)
  }

  prove every at: Moment { parts_by(left, at) >= 0 }
  prove if is_backed(account) { total(unbacked) == 0 }
  held_in_the_end(account, Moment.epoch())
}

proof fn early_installs(
  account: [Movement],
  kept: [Lot],
  drawn: [Lot],
  credits: [Lot],
  installs: [Lot],
  until: Moment,
  most: Int,
) {
  require lots.is_what_is_left(kept, drawn, credits, 0)
  require are_lots_of(account, drawn, credits, installs)
  require is_never_short_by_over(without_installs_after(account, until), most)

  claim lots.is_ahead_by_at_most(kept, installs, until, most)

  prove every at: Moment {
    if at <= until { margin(kept, installs, at) >= -most }
  } by {
    prove every later: Moment {
      if later >= at {
        margin(drawn, credits, later) - parts_by(installs, at) >= -most
      }
    } by {
      prove held_at(without_installs_after(account, until), later)
        <= drawn_by(account, later)
          - credited_by(account, later)
          + held_at(account, at)
          - drawn_by(account, at)
          + credited_by(account, at)
    }
  }
}
