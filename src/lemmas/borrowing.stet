// Lemmas for the claims in borrowing.stet.
part of borrowing

proof fn no_ends(all: LooseEnds, book: [Movement], job_id: Int) {
  require every movement in book { movement.job_id != job_id }
  require every lot in all.spare + all.short { lot.movement.job_id != job_id }

  claim are_ends_of_job(all, account_of(book, job_id), job_id)

  prove account_of(book, job_id).size == 0

  lots.none_on_job(all.spare, job_id)
  lots.none_on_job(all.short, job_id)
}

proof fn one_more_job(
  all: LooseEnds,
  before: LooseEnds,
  ends: LooseEnds,
  book: [Movement],
  done: [Int],
  job_id: Int,
) {
  require all.spare == before.spare + ends.spare and all.short == before.short + ends.short
  require not done.has(job_id)
  require every lot in before.spare + before.short { done.has(lot.movement.job_id) }
  require every other in done { are_ends_of_job(before, account_of(book, other), other) }
  require are_within(before, on_jobs(book, done))
  require are_within(ends, account_of(book, job_id))
    and are_ends_of_job(ends, account_of(book, job_id), job_id)

  claim every lot in all.spare + all.short { (done + [job_id]).has(lot.movement.job_id) }
  claim every other in done + [job_id] { are_ends_of_job(all, account_of(book, other), other) }
  claim are_within(all, on_jobs(book, done + [job_id]))

  prove every kind: Kind, lines: Lines {
    untransferred_in(on_jobs(book, done + [job_id]), kind, lines)
      == untransferred_in(on_jobs(book, done), kind, lines)
        + untransferred_in(account_of(book, job_id), kind, lines)
  }

  prove every lines: Lines {
    parts_in(all.spare, lines) == parts_in(before.spare, lines) + parts_in(ends.spare, lines)
  }

  prove every lines: Lines {
    parts_in(all.short, lines) == parts_in(before.short, lines) + parts_in(ends.short, lines)
  }

  prove every lot in ends.spare + ends.short { lot.movement.job_id == job_id }
  prove are_ends_of_job(all, account_of(book, job_id), job_id) by {
    lots.none_on_job(before.spare, job_id)
    lots.none_on_job(before.short, job_id)
  }

  prove every other in done { are_ends_of_job(all, account_of(book, other), other) } by {
    lots.none_on_job(ends.spare, other)
    lots.none_on_job(ends.short, other)
  }
}

proof fn held_in_the_end(account: [Movement], at: Moment) {
  claim any later: Moment {
    later >= at and held_at(account, later) == account.sum(effect)
  }

  spec end = if account.max_by(movement => movement.at) is some(last) and last.at > at {
    last.at
  } else {
    at
  }

  prove held_at(account, end) == account.sum(effect)
}

proof fn early_installs(
  account: [Movement],
  kept: [Lot],
  drawn: [Lot],
  credits: [Lot],
  installs: [Lot],
  until: Moment,
  most: Int,
) {
  require lots.is_what_is_left(kept, drawn, credits, 0)
  require every at: Moment {
    margin(drawn, credits, at) == drawn_by(account, at) - credited_by(account, at)
  }

  require every at: Moment {
    margin(drawn, credits, at) - parts_by(installs, at) == held_at(account, at)
  }

  require is_never_short_by_over(without_installs_after(account, until), most)

  claim lots.is_ahead_by_at_most(kept, installs, until, most)

  prove every at: Moment {
    if at <= until { margin(kept, installs, at) >= -most }
  } by {
    prove lots.is_limited(kept, drawn, credits, 0, at)
    prove every later: Moment {
      if later >= at {
        margin(drawn, credits, later) - parts_by(installs, at) >= -most
      }
    } by {
      prove held_at(without_installs_after(account, until), later)
        <= drawn_by(account, later)
          - credited_by(account, later)
          + held_at(account, at)
          - drawn_by(account, at)
          + credited_by(account, at)
    }
  }
}
