// Finds where one job's surplus explains another's deficit. A *book* here is one crew's movements
// of one part, on all of its jobs.
import ./ledger { Amount, Movement, effect }
import ./lots { Lines, Lot, are_from, in_order, is_among, parts_in, untransferred_in }

// Parts that were drawn by `issue`, for one job, and put up by `install`, on another.
pub data Transfer { issue: Movement, install: Movement, quantity: Amount }

// `spare` was drawn and is still charged. `short` was put up when its job had none in hand.
data LooseEnds { spare: List<Lot>, short: List<Lot> }

fn can_explain(issue: Movement, install: Movement) -> Bool {
  issue.kind is :issued
    and install.kind is :installed
    and issue.crew_id == install.crew_id
    and issue.part == install.part
    and issue.job_id != install.job_id
    and issue.at < install.at
}

// The same crew drew the same part as new stock, for another job, before it used it.
spec fn is_drawn_before_use(transfer: Transfer, book: [Movement]) -> Bool {
  (drawn, used) = (transfer.issue, transfer.install)
  book.has(drawn)
    and drawn.kind == :issued
    and book.has(used)
    and used.kind == :installed
    and drawn.crew_id == used.crew_id
    and drawn.part == used.part
    and drawn.job_id != used.job_id
    and drawn.at < used.at
}

// What a job has over, or if that's negative, what it's short.
spec fn surplus(book: [Movement], job_id: Int) -> Int {
  book.filter(movement => movement.job_id == job_id).sum(effect)
}

// How many parts the transfers take from those lines, and how many they bring to them.
pub spec fn lent(transfers: [Transfer], lines: Lines) -> Int {
  transfers.sum(transfer => if is_among(transfer.issue, lines) { transfer.quantity } else { 0 })
}

spec fn borrowed(transfers: [Transfer], lines: Lines) -> Int {
  transfers.sum(transfer => if is_among(transfer.install, lines) { transfer.quantity } else { 0 })
}

// Transfers that explain as much of the book's deficits as can be. Each can be accepted whether or
// not the others are.
pub fn propose(book: [Movement]) -> List<Transfer> {
  claim every transfer in result { is_drawn_before_use(transfer, book) }

  // Accepting them all leaves no lender short, and no borrower with parts that it never had.
  claim every job_id: Int {
    lent(result, :on_job(job_id)) <= max(surplus(book, job_id), 0)
  }

  claim every job_id: Int {
    borrowed(result, :on_job(job_id)) <= max(-surplus(book, job_id), 0)
  }

  // With the transfers that it has already, no slip lends more than it issued, and no report
  // borrows more than it put up.
  claim every id: Int {
    lent(result, :in_entry(id)) <= untransferred_in(book, :issued, :in_entry(id))
  }

  claim every id: Int {
    borrowed(result, :in_entry(id)) <= untransferred_in(book, :installed, :in_entry(id))
  }

  ends = loose_ends(book)
  pair_up(in_order(ends.spare), in_order(ends.short))
}

// The most that can be moved from one issue slip to one build report, if any can.
pub fn largest_transfer(book: [Movement], issue_id: Int, build_id: Int) -> Transfer? {
  claim if result is some(transfer) {
    is_drawn_before_use(transfer, book)
      and transfer.issue.entry_id == issue_id
      and transfer.install.entry_id == build_id
  }

  claim if result is some(transfer) {
    transfer.quantity <= max(surplus(book, transfer.issue.job_id), 0)
      and transfer.quantity <= max(-surplus(book, transfer.install.job_id), 0)
  }

  claim if result is some(transfer) {
    transfer.quantity <= untransferred_in(book, :issued, :in_entry(issue_id))
      and transfer.quantity <= untransferred_in(book, :installed, :in_entry(build_id))
  }

  ends = loose_ends(book)
  spare = try ends.spare.first_where(lot => lot.movement.entry_id == issue_id)
  short = try ends.short.first_where(lot => lot.movement.entry_id == build_id)
  if not can_explain(spare.movement, short.movement) { return none }
  Transfer {
    issue: spare.movement,
    install: short.movement,
    quantity: min(spare.quantity, short.quantity),
  }
}

// Both lists are oldest first. An issue that's early enough for one install is early enough for all
// the later ones, so no other pairing explains more.
fn pair_up(take spare: List<Lot>, short: [Lot]) -> List<Transfer> {
  claim every transfer in result {
    can_explain(transfer.issue, transfer.install)
      and (old spare).any(lot => lot.movement == transfer.issue)
      and short.any(lot => lot.movement == transfer.install)
  }

  claim every lines: Lines { lent(result, lines) <= parts_in(old spare, lines) }
  claim every lines: Lines { borrowed(result, lines) <= parts_in(short, lines) }

  var transfers = List<Transfer>(), next: Size = 0
  for index, lot in short {
    invariant every lines: Lines {
      lent(transfers, lines) + parts_in(spare, lines) == parts_in(old spare, lines)
    }

    var wanted = lot.quantity
    while wanted > 0 and next < spare.size and can_explain(spare[next].movement, lot.movement) {
      invariant every lines: Lines {
        borrowed(transfers, lines) + (if is_among(lot.movement, lines) { wanted } else { 0 })
          <= parts_in(short[..index + 1], lines)
      }

      quantity = min(wanted, spare[next].quantity)
      transfers.push(Transfer { issue: spare[next].movement, install: lot.movement, quantity })
      wanted -= quantity
      spare[next].quantity -= quantity
      if spare[next].quantity == 0 { next += 1 }
    }
  }

  transfers
}

fn loose_ends(book: [Movement]) -> LooseEnds {
  claim are_from(result.spare, book) and are_from(result.short, book)
  claim every job_id: Int {
    parts_in(result.spare, :on_job(job_id)) <= max(surplus(book, job_id), 0)
  }

  claim every job_id: Int {
    parts_in(result.short, :on_job(job_id)) <= max(-surplus(book, job_id), 0)
  }

  claim every lines: Lines {
    parts_in(result.spare, lines) <= untransferred_in(book, :issued, lines)
  }

  claim every lines: Lines {
    parts_in(result.short, lines) <= untransferred_in(book, :installed, lines)
  }

  var all = LooseEnds { spare: [], short: [] }
  accounts = book.group_by(movement => movement.job_id)
  for job_id, account in accounts {
    invariant every other: Int {
      parts_in(all.spare, :on_job(other))
        <= if _rest.has(other) { 0 } else { max(surplus(book, other), 0) }
    }

    invariant every other: Int {
      parts_in(all.short, :on_job(other))
        <= if _rest.has(other) { 0 } else { max(-surplus(book, other), 0) }
    }

    invariant every lines: Lines {
      parts_in(all.spare, lines)
        <= untransferred_in(book.filter(movement => not _rest.has(movement.job_id)), :issued, lines)
    }

    invariant every lines: Lines {
      parts_in(all.short, lines) <= untransferred_in(
        book.filter(movement => not _rest.has(movement.job_id)),
        :installed,
        lines,
      )
    }

    ends = loose_ends_of_job(account)
    prove every movement in account { movement.job_id == job_id }
    proof lots.all_on_one_job(ends.spare, job_id)
    proof lots.all_on_one_job(ends.short, job_id)
    all.spare.extend(ends.spare)
    all.short.extend(ends.short)
  }

  all
}

// A job's own needs come first, and each takes the latest issue that it could have come from. That
// leaves the earliest ones spare, which can explain the most.
fn loose_ends_of_job(account: [Movement]) -> LooseEnds {
  claim are_from(result.spare, account) and are_from(result.short, account)
  claim result.spare.sum(lot => lot.quantity) <= max(account.sum(effect), 0)
  claim result.short.sum(lot => lot.quantity) <= max(-account.sum(effect), 0)

  claim every lines: Lines {
    parts_in(result.spare, lines) <= untransferred_in(account, :issued, lines)
  }

  claim every lines: Lines {
    parts_in(result.short, lines) <= untransferred_in(account, :installed, lines)
  }

  var in_hand = lots.untransferred(account, :issued)

  // These go before the installs, since they can't have been borrowed.
  _ = lots.meet(edit in_hand, lots.credits(account))
  short = lots.meet(edit in_hand, lots.untransferred(account, :installed))

  // A job that ran short and was issued replacements later has both, and they cancel out.
  balance = ledger.balance(account)
  LooseEnds {
    spare: lots.first_parts(in_hand, balance.charged),
    short: lots.first_parts(short.reversed(), balance.unexplained),
  }
}
