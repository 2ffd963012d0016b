// Finds where one job's surplus explains another's deficit. A *book* here is one crew's movements
// of one part, on all of its jobs.
import ./ledger { Amount, Movement, effect }

// Parts that were drawn by `issue`, for one job, and put up by `install`, on another.
pub data Transfer { issue: Movement, install: Movement, quantity: Amount }

// Some of the parts in a movement.
data Lot { movement: Movement, quantity: Amount }

// `spare` was drawn and is still charged. `short` was put up when its job had none in hand.
data LooseEnds { spare: List<Lot>, short: List<Lot> }

fn can_explain(issue: Movement, install: Movement) -> Bool {
  issue.kind is :issued
    and install.kind is :installed
    and issue.crew_id == install.crew_id
    and issue.part == install.part
    and issue.job_id != install.job_id
    and issue.at < install.at
}

// The same crew drew the same part as new stock, for another job, before it used it.
spec fn is_drawn_before_use(transfer: Transfer, book: [Movement]) -> Bool {
  (drawn, used) = (transfer.issue, transfer.install)
  book.has(drawn)
    and drawn.kind == :issued
    and book.has(used)
    and used.kind == :installed
    and drawn.crew_id == used.crew_id
    and drawn.part == used.part
    and drawn.job_id != used.job_id
    and drawn.at < used.at
}

// What a job has over, or if that's negative, what it's short.
spec fn surplus(book: [Movement], job_id: Int) -> Int {
  book.filter(movement => movement.job_id == job_id).sum(effect)
}

spec fn lent_by(transfers: [Transfer], job_id: Int) -> Int {
  transfers.sum(transfer => if transfer.issue.job_id == job_id { transfer.quantity } else { 0 })
}

spec fn lent_to(transfers: [Transfer], job_id: Int) -> Int {
  transfers.sum(transfer => if transfer.install.job_id == job_id { transfer.quantity } else { 0 })
}

spec fn on_job(lots: [Lot], job_id: Int) -> Int {
  lots.sum(lot => if lot.movement.job_id == job_id { lot.quantity } else { 0 })
}

spec fn are_from(lots: [Lot], book: [Movement]) -> Bool {
  every lot in lots { book.has(lot.movement) }
}

// Transfers that explain as much of the book's deficits as can be. Each can be accepted whether or
// not the others are.
pub fn propose(book: [Movement]) -> List<Transfer> {
  claim every transfer in result { is_drawn_before_use(transfer, book) }

  // Accepting them all leaves no lender short, and no borrower with parts that it never had.
  claim every job_id: Int { lent_by(result, job_id) <= max(surplus(book, job_id), 0) }
  claim every job_id: Int { lent_to(result, job_id) <= max(-surplus(book, job_id), 0) }

  ends = loose_ends(book)
  pair_up(in_order(ends.spare), in_order(ends.short))
}

// The most that can be moved from one issue slip to one build report, if any can.
pub fn largest_transfer(book: [Movement], issue_id: Int, build_id: Int) -> Transfer? {
  claim if result is some(transfer) {
    is_drawn_before_use(transfer, book)
      and transfer.issue.entry_id == issue_id
      and transfer.install.entry_id == build_id
  }

  claim if result is some(transfer) {
    transfer.quantity <= max(surplus(book, transfer.issue.job_id), 0)
      and transfer.quantity <= max(-surplus(book, transfer.install.job_id), 0)
  }

  ends = loose_ends(book)
  spare = try ends.spare.first_where(lot => lot.movement.entry_id == issue_id)
  short = try ends.short.first_where(lot => lot.movement.entry_id == build_id)
  if not can_explain(spare.movement, short.movement) { return none }
  Transfer {
    issue: spare.movement,
    install: short.movement,
    quantity: min(spare.quantity, short.quantity),
  }
}

// Both lists are oldest first. An issue that's early enough for one install is early enough for all
// the later ones, so no other pairing explains more.
fn pair_up(take spare: List<Lot>, short: [Lot]) -> List<Transfer> {
  claim every transfer in result {
    can_explain(transfer.issue, transfer.install)
      and (old spare).any(lot => lot.movement == transfer.issue)
      and short.any(lot => lot.movement == transfer.install)
  }

  claim every job_id: Int { lent_by(result, job_id) <= on_job(old spare, job_id) }
  claim every job_id: Int { lent_to(result, job_id) <= on_job(short, job_id) }

  var transfers = List<Transfer>(), next: Size = 0
  for index, lot in short {
    invariant every job_id: Int {
      lent_by(transfers, job_id) + on_job(spare, job_id) == on_job(old spare, job_id)
    }

    var wanted = lot.quantity
    while wanted > 0 and next < spare.size and can_explain(spare[next].movement, lot.movement) {
      invariant every job_id: Int {
        lent_to(transfers, job_id) + (if lot.movement.job_id == job_id { wanted } else { 0 })
          <= on_job(short[..index + 1], job_id)
      }

      quantity = min(wanted, spare[next].quantity)
      transfers.push(Transfer { issue: spare[next].movement, install: lot.movement, quantity })
      wanted -= quantity
      spare[next].quantity -= quantity
      if spare[next].quantity == 0 { next += 1 }
    }
  }

  transfers
}

fn loose_ends(book: [Movement]) -> LooseEnds {
  claim are_from(result.spare, book) and are_from(result.short, book)
  claim every job_id: Int {
    on_job(result.spare, job_id) <= max(surplus(book, job_id), 0)
  }

  claim every job_id: Int {
    on_job(result.short, job_id) <= max(-surplus(book, job_id), 0)
  }

  var all = LooseEnds { spare: [], short: [] }
  accounts = book.group_by(movement => movement.job_id)
  for job_id, account in accounts {
    invariant every other: Int {
      on_job(all.spare, other) <= if _rest.has(other) { 0 } else { max(surplus(book, other), 0) }
    }

    invariant every other: Int {
      on_job(all.short, other) <= if _rest.has(other) { 0 } else { max(-surplus(book, other), 0) }
    }

    ends = loose_ends_of_job(account)
    prove every movement in account { movement.job_id == job_id }
    proof all_on_one_job(ends.spare, job_id)
    proof all_on_one_job(ends.short, job_id)
    all.spare.extend(ends.spare)
    all.short.extend(ends.short)
  }

  all
}

proof fn all_on_one_job(lots: [Lot], job_id: Int) {
  require every lot in lots { lot.movement.job_id == job_id }

  claim every other: Int {
    on_job(lots, other) == if other == job_id { lots.sum(lot => lot.quantity) } else { 0 }
  }
}

// A job's own needs come first, and each takes the latest issue that it could have come from. That
// leaves the earliest ones spare, which can explain the most.
fn loose_ends_of_job(account: [Movement]) -> LooseEnds {
  claim are_from(result.spare, account) and are_from(result.short, account)
  claim result.spare.sum(lot => lot.quantity) <= max(account.sum(effect), 0)
  claim result.short.sum(lot => lot.quantity) <= max(-account.sum(effect), 0)

  var in_hand = untransferred(account, :issued)

  // These go before the installs, since they can't have been borrowed.
  for credit in account {
    if credit.kind.is_credit() { _ = use_up(edit in_hand, credit.at, credit.quantity) }
  }

  var short = List<Lot>()
  for lot in untransferred(account, :installed) {
    quantity = use_up(edit in_hand, lot.movement.at, lot.quantity)
    if quantity > 0 { short.push(Lot { movement: lot.movement, quantity }) }
  }

  // A job that ran short and was issued replacements later has both, and they cancel out.
  balance = ledger.balance(account)
  LooseEnds {
    spare: first_parts(in_hand, balance.charged),
    short: first_parts(short.reversed(), balance.unexplained),
  }
}

fn untransferred(account: [Movement], kind: ledger.Kind) -> List<Lot> {
  claim are_from(result, account)

  in_order(
    account
      .filter(movement => movement.kind == kind and movement.transferred < movement.quantity)
      .map(movement => Lot { movement, quantity: movement.quantity - movement.transferred })
  )
}

fn in_order(lots: [Lot]) -> List<Lot> {
  lots.sorted_by(lot => (lot.movement.at, lot.movement.entry_id))
}

// Takes `wanted` parts from the latest lots that were drawn by `at`, and returns how many it
// lacked.
fn use_up(edit in_hand: List<Lot>, at: Moment, wanted: Amount) -> Amount {
  claim every lot in in_hand { (old in_hand).any(before => before.movement == lot.movement) }

  var lacking = wanted, index = in_hand.partition_point(lot => lot.movement.at <= at)
  while lacking > 0 and index > 0 {
    index -= 1
    taken = min(lacking, in_hand[index].quantity)
    lacking -= taken
    in_hand[index].quantity -= taken
    if in_hand[index].quantity == 0 { _ = in_hand.remove(index) }
  }

  lacking
}

// The lots that hold the first `count` parts.
fn first_parts(lots: [Lot], count: Int) -> List<Lot> {
  claim every part in result { lots.any(lot => lot.movement == part.movement) }
  claim result.sum(lot => lot.quantity) <= max(count, 0)

  var kept = List<Lot>(), room = count
  for lot in lots {
    if room <= 0 { break }
    quantity = min(room, lot.quantity)
    kept.push(Lot { movement: lot.movement, quantity })
    room -= quantity
  }

  kept
}
