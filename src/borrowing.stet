// Finds where one job's surplus explains another's deficit.
part lemmas/borrowing

import ./ledger {
  Amount, Kind, Movement, account_of, credited_by, drawn_by, effect, held_at, is_backed,
  is_never_short_by_over, surplus,
}
import ./lots {
  Lines, Lot, are_from, in_order, is_among, is_oldest_first, lines_of_entry, lots_of_entry, margin,
  none_is_empty, parts_by, parts_in, total, untransferred_in,
}

// Parts that were drawn by `issue`, for one job, and put up by `install`, on another.
pub data Transfer { issue: Movement, install: Movement, quantity: Amount }

// `spare` was drawn and is still charged. `short` was put up when its job had none in hand.
pub data LooseEnds { spare: List<Lot>, short: List<Lot> }

pub fn can_explain(issue: Movement, install: Movement) -> Bool {
  issue.kind is :issued
    and install.kind is :installed
    and issue.crew_id == install.crew_id
    and issue.part == install.part
    and issue.job_id != install.job_id
    and issue.at < install.at
}

// The same crew drew the same part as new stock, for another job, before it used it.
pub spec fn is_drawn_before_use(transfer: Transfer, book: [Movement]) -> Bool {
  (drawn, used) = (transfer.issue, transfer.install)
  book.has(drawn)
    and drawn.kind == :issued
    and book.has(used)
    and used.kind == :installed
    and drawn.crew_id == used.crew_id
    and drawn.part == used.part
    and drawn.job_id != used.job_id
    and drawn.at < used.at
}

// The job can do without this many of the parts that it had drawn by `at`. Its returns and
// write-offs are still covered then, and it's no shorter then than it ever was anyway.
spec fn can_lend(account: [Movement], at: Moment, quantity: Int) -> Bool {
  (not is_backed(account) or credited_by(account, at) <= drawn_by(account, at) - quantity)
    and every most: Int {
      if is_never_short_by_over(account, most) { held_at(account, at) - quantity >= -most }
    }
}

// The job has had this many parts over, ever since `at`.
spec fn has_over_since(account: [Movement], at: Moment, quantity: Int) -> Bool {
  every later: Moment {
    if later >= at { held_at(account, later) >= quantity }
  }
}

spec fn without_installs_after(account: [Movement], at: Moment) -> [Movement] {
  account.filter(movement => movement.kind != :installed or movement.at <= at)
}

// This much of the job's deficit comes from what it put up after `at`.
spec fn is_short_after(account: [Movement], at: Moment, quantity: Int) -> Bool {
  is_backed(account)
    and is_never_short_by_over(without_installs_after(account, at), -account.sum(effect) - quantity)
}

spec fn is_one_book(book: [Movement]) -> Bool {
  every one in book {
    every other in book { one.crew_id == other.crew_id and one.part == other.part }
  }
}

// How many parts the transfers take from those lines, and how many they bring to them.
pub spec fn lent(transfers: [Transfer], lines: Lines) -> Int {
  transfers.sum(transfer => if is_among(transfer.issue, lines) { transfer.quantity } else { 0 })
}

pub spec fn borrowed(transfers: [Transfer], lines: Lines) -> Int {
  transfers.sum(transfer => if is_among(transfer.install, lines) { transfer.quantity } else { 0 })
}

// Transfers that explain as much of the book's deficits as can be. Each can be accepted whether or
// not the others are.
pub fn propose(book: [Movement]) -> List<Transfer> {
  claim every transfer in result { is_drawn_before_use(transfer, book) }
  claim every transfer in result { transfer.quantity > 0 }

  // Accepting them all leaves no lender short, and no borrower with parts that it never had.
  claim every job_id: Int? {
    lent(result, :on_job(job_id)) <= max(surplus(book, job_id), 0)
  }

  claim every job_id: Int? {
    borrowed(result, :on_job(job_id)) <= max(-surplus(book, job_id), 0)
  }

  // With the transfers that it has already, no slip lends more than it issued, and no report
  // borrows more than it put up.
  claim every id: Int {
    lent(result, :in_entry(id)) <= untransferred_in(book, :issued, :in_entry(id))
  }

  claim every id: Int {
    borrowed(result, :in_entry(id)) <= untransferred_in(book, :installed, :in_entry(id))
  }

  // No job lends a part that it used, returned or wrote off itself.
  claim every job_id: Int?, at: Moment {
    can_lend(account_of(book, job_id), at, lent(result, :on_job_by(job_id, at)))
  }

  // Nothing is missed: if one job has parts over from before another ran short of them, then the
  // first lends that many, or the second is lent that many.
  claim every lender: Int?, borrower: Int?, at: Moment, quantity: Int {
    if is_one_book(book)
        and has_over_since(account_of(book, lender), at, quantity)
        and is_short_after(account_of(book, borrower), at, quantity) {
      lent(result, :on_job_by(lender, at)) >= quantity
        or borrowed(result, :on_job_after(borrower, at)) >= quantity
    }
  }

  ends = loose_ends(book)
  (spare, short) = (in_order(ends.spare), in_order(ends.short))

  // No job both lends and borrows, so any spare lot and any short one are on different jobs.
  prove every lot in ends.spare { surplus(book, lot.movement.job_id) > 0 }
  prove every lot in ends.short { surplus(book, lot.movement.job_id) < 0 }
  prove if is_one_book(book) { only_time_matters(spare, short) }
  prove every lines: Lines {
    parts_in(spare, lines) == parts_in(ends.spare, lines)
      and parts_in(short, lines) == parts_in(ends.short, lines)
  }

  pair_up(spare, short)
}

// The most that can be moved from one issue slip to one build report, if any can.
pub fn largest_transfer(book: [Movement], issue_id: Int, build_id: Int) -> Transfer? {
  claim if result is some(transfer) {
    is_drawn_before_use(transfer, book)
      and transfer.issue.entry_id == issue_id
      and transfer.install.entry_id == build_id
  }

  claim if result is some(transfer) {
    transfer.quantity <= max(surplus(book, transfer.issue.job_id), 0)
      and transfer.quantity <= max(-surplus(book, transfer.install.job_id), 0)
  }

  claim if result is some(transfer) {
    transfer.quantity <= untransferred_in(book, :issued, :in_entry(issue_id))
      and transfer.quantity <= untransferred_in(book, :installed, :in_entry(build_id))
  }

  claim every at: Moment {
    if result is some(transfer) and at >= transfer.issue.at {
      can_lend(account_of(book, transfer.issue.job_id), at, transfer.quantity)
    }
  }

  ends = loose_ends(book)
  spare = try ends.spare.first_where(lot => lot.movement.entry_id == issue_id)
  short = try ends.short.first_where(lot => lot.movement.entry_id == build_id)
  if not can_explain(spare.movement, short.movement) { return none }
  prove every at: Moment {
    if at >= spare.movement.at {
      spare.quantity <= parts_in(ends.spare, :on_job_by(spare.movement.job_id, at))
    }
  }

  Transfer {
    issue: spare.movement,
    install: short.movement,
    quantity: min(spare.quantity, short.quantity),
  }
}

// An engineer can accept any proposal. The database lists a part once in a slip or a report.
pub proof fn each_proposal_can_be_accepted(book: [Movement], proposal: Transfer) {
  require every id: Int { lines_of_entry(book, :issued, id) <= 1 }
  require every id: Int { lines_of_entry(book, :installed, id) <= 1 }
  require propose(book).has(proposal)

  claim largest_transfer(book, proposal.issue.entry_id, proposal.install.entry_id) is some(largest)
    and largest.quantity >= proposal.quantity

  spec ends = loose_ends(book)
  prove ends.spare.any(lot => lot.movement == proposal.issue and lot.quantity >= proposal.quantity)
  prove ends.short.any(
    lot => lot.movement == proposal.install and lot.quantity >= proposal.quantity
  )
  lots.only_one_of_entry(ends.spare, proposal.issue.entry_id)
  lots.only_one_of_entry(ends.short, proposal.install.entry_id)
}

spec fn is_between(transfer: Transfer, spare: [Lot], short: [Lot]) -> Bool {
  can_explain(transfer.issue, transfer.install)
    and spare.any(lot => lot.movement == transfer.issue and lot.quantity >= transfer.quantity)
    and short.any(lot => lot.movement == transfer.install and lot.quantity >= transfer.quantity)
}

spec fn only_time_matters(spare: [Lot], short: [Lot]) -> Bool {
  every from in spare {
    every to in short {
      can_explain(from.movement, to.movement) or from.movement.at >= to.movement.at
    }
  }
}

// Both lists are oldest first. An issue that's early enough for one install is early enough for all
// the later ones, so no other pairing explains more.
fn pair_up(take spare: List<Lot>, short: [Lot]) -> List<Transfer> {
  proved require is_oldest_first(spare)

  claim every transfer in result { is_between(transfer, old spare, short) }
  claim if none_is_empty(old spare) {
    every transfer in result { transfer.quantity > 0 }
  }

  claim every lines: Lines { lent(result, lines) <= parts_in(old spare, lines) }
  claim every lines: Lines { borrowed(result, lines) <= parts_in(short, lines) }
  claim every lender: Int?, borrower: Int?, at: Moment {
    if only_time_matters(old spare, short) {
      lent(result, :on_job_by(lender, at)) == parts_in(old spare, :on_job_by(lender, at))
        or borrowed(result, :on_job_after(borrower, at))
          == parts_in(short, :on_job_after(borrower, at))
    }
  }

  var transfers = List<Transfer>(), next: Size = 0
  for index, lot in short {
    invariant every lines: Lines {
      lent(transfers, lines) + parts_in(spare, lines) == parts_in(old spare, lines)
    }

    invariant every place in 0..spare.size {
      spare[place].movement == (old spare)[place].movement
        and spare[place].quantity <= (old spare)[place].quantity
    }

    invariant every place in 0..next { spare[place].quantity == 0 }
    invariant if none_is_empty(old spare) {
      every place in next..spare.size { spare[place].quantity > 0 }
    }

    invariant every job_id: Int?, at: Moment {
      if only_time_matters(old spare, short)
          and next < spare.size
          and spare[next].movement.at <= at {
        borrowed(transfers, :on_job_after(job_id, at))
          == parts_in(short[..index], :on_job_after(job_id, at))
      }
    }

    var wanted = lot.quantity
    while wanted > 0 and next < spare.size and can_explain(spare[next].movement, lot.movement) {
      invariant wanted <= lot.quantity
      invariant every lines: Lines {
        borrowed(transfers, lines) + (if is_among(lot.movement, lines) { wanted } else { 0 })
          <= parts_in(short[..index + 1], lines)
      }

      invariant every job_id: Int?, at: Moment {
        if only_time_matters(old spare, short)
            and next < spare.size
            and spare[next].movement.at <= at {
          borrowed(transfers, :on_job_after(job_id, at))
              + (if is_among(lot.movement, :on_job_after(job_id, at)) { wanted } else { 0 })
            == parts_in(short[..index + 1], :on_job_after(job_id, at))
        }
      }

      quantity = min(wanted, spare[next].quantity)
      transfers.push(Transfer { issue: spare[next].movement, install: lot.movement, quantity })
      wanted -= quantity
      spare[next].quantity -= quantity
      if spare[next].quantity == 0 { next += 1 }
    }
  }

  // Every lot before `next` is used up, so nothing is missed from before that one was drawn.
  prove every job_id: Int?, at: Moment {
    if next == spare.size or spare[next].movement.at > at {
      parts_in(spare, :on_job_by(job_id, at)) == 0
    }
  }

  transfers
}

// Each lot is part of one of the book's issues or installs, and isn't transferred already.
spec fn are_within(ends: LooseEnds, book: [Movement]) -> Bool {
  are_from(ends.spare, book)
    and are_from(ends.short, book)
    and every lot in ends.spare { lot.movement.kind == :issued }
    and every lot in ends.short { lot.movement.kind == :installed }
    and every id: Int {
      lots_of_entry(ends.spare, id) <= lines_of_entry(book, :issued, id)
    }
    and every id: Int {
      lots_of_entry(ends.short, id) <= lines_of_entry(book, :installed, id)
    }
    and every lines: Lines {
      parts_in(ends.spare, lines) <= untransferred_in(book, :issued, lines)
    }
    and every lines: Lines {
      parts_in(ends.short, lines) <= untransferred_in(book, :installed, lines)
    }
}

// What `ends` has on one job fits that job's account.
spec fn are_ends_of_job(ends: LooseEnds, account: [Movement], job_id: Int?) -> Bool {
  parts_in(ends.spare, :on_job(job_id)) <= max(account.sum(effect), 0)
    and parts_in(ends.short, :on_job(job_id)) <= max(-account.sum(effect), 0)
    and every at: Moment {
      can_lend(account, at, parts_in(ends.spare, :on_job_by(job_id, at)))
    }
    and every lot in ends.spare { lot.movement.job_id != job_id or account.sum(effect) > 0 }
    and every lot in ends.short { lot.movement.job_id != job_id or account.sum(effect) < 0 }
    and every at: Moment, quantity: Int {
      if has_over_since(account, at, quantity) {
        parts_in(ends.spare, :on_job_by(job_id, at)) >= quantity
      }
    }
    and every at: Moment, quantity: Int {
      if is_short_after(account, at, quantity) {
        parts_in(ends.short, :on_job_after(job_id, at)) >= quantity
      }
    }
}

pub fn loose_ends(book: [Movement]) -> LooseEnds {
  claim are_within(result, book) and none_is_empty(result.spare)
  claim every job_id: Int? { are_ends_of_job(result, account_of(book, job_id), job_id) }

  var all = LooseEnds { spare: [], short: [] }
  accounts = ledger.by_job(book)
  spec var done = List<Int?>()
  for job_id, account in accounts {
    invariant every other: Int? {
      done.has(other) == (accounts.has(other) and not _rest.has(other))
    }

    invariant every lot in all.spare + all.short { done.has(lot.movement.job_id) }
    invariant every other in done { are_ends_of_job(all, account_of(book, other), other) }
    invariant are_within(all, on_jobs(book, done))

    ends = loose_ends_of_job(account)
    prove every movement in account { movement.job_id == job_id }
    prove account == account_of(book, job_id)
    spec before = all
    all.spare.extend(ends.spare)
    all.short.extend(ends.short)
    proof one_more_job(all, before, ends, book, done, job_id)
    spec done = done + [job_id]
  }

  prove on_jobs(book, done) == book
  prove every job_id: Int? { are_ends_of_job(all, account_of(book, job_id), job_id) } by {
    if not done.has(job_id) { no_ends(all, book, job_id) }
  }

  all
}

spec fn on_jobs(book: [Movement], job_ids: [Int?]) -> [Movement] {
  book.filter(movement => job_ids.has(movement.job_id))
}

fn loose_ends_of_job(account: [Movement]) -> LooseEnds {
  claim are_within(result, account) and none_is_empty(result.spare)
  claim every job_id: Int? {
    if account.all(movement => movement.job_id == job_id) {
      are_ends_of_job(result, account, job_id)
    }
  }

  // A job that ran short and was issued replacements later has both, and they cancel out.
  left = after_own_needs(account)
  balance = ledger.balance(account)
  ends = LooseEnds {
    spare: lots.first_parts(left.spare, balance.charged),
    short: lots.first_parts(left.short.reversed(), balance.unexplained),
  }

  proof lots.in_reverse(left.short)
  prove are_within(ends, account)
  prove every at: Moment, quantity: Int {
    if has_over_since(account, at, quantity) { parts_by(ends.spare, at) >= quantity }
  } by {
    held_in_the_end(account, at)
  }

  prove every job_id: Int? {
    if account.all(movement => movement.job_id == job_id) { are_ends_of_job(ends, account, job_id) }
  } by {
    lots.all_on_one_job(ends.spare, job_id)
    lots.all_on_one_job(ends.short, job_id)
  }

  ends
}

// A job's own needs come first, and each takes the latest issue that it could have come from. That
// leaves the earliest ones spare, which can explain the most.
fn after_own_needs(account: [Movement]) -> LooseEnds {
  claim are_within(result, account)
    and is_oldest_first(result.spare)
    and none_is_empty(result.spare)
  claim every at: Moment { can_lend(account, at, parts_by(result.spare, at)) }
  claim every at: Moment, quantity: Int {
    if has_over_since(account, at, quantity) { parts_by(result.spare, at) >= quantity }
  }

  claim if is_backed(account) { total(result.short) >= -account.sum(effect) }
  claim every at: Moment, most: Int {
    if is_backed(account) and is_never_short_by_over(without_installs_after(account, at), most) {
      parts_by(result.short, at) <= most
    }
  }

  var in_hand = lots.untransferred(account, :issued)
  (credits, installs) = (lots.credits(account), lots.untransferred(account, :installed))
  spec drawn = in_hand

  // These go before the installs, since they can't have been borrowed.
  _unbacked = lots.meet(edit in_hand, credits)
  spec kept = in_hand
  short = lots.meet(edit in_hand, installs)

  proof own_needs_met(account, drawn, credits, installs, kept, in_hand, _unbacked, short)
  prove every at: Moment, most: Int {
    if is_backed(account) and is_never_short_by_over(without_installs_after(account, at), most) {
      parts_by(short, at) <= most
    }
  } by {
    early_installs(account, kept, drawn, credits, installs, at, most)
  }

  LooseEnds { spare: in_hand, short }
}
