// Finds where one job's surplus explains another's deficit. A *book* here is one crew's movements
// of one part, on all of its jobs.
import ./ledger { Amount, Movement }

// Parts that were drawn by `issue`, for one job, and put up by `install`, on another.
pub data Transfer { issue: Movement, install: Movement, quantity: Amount }

// Some of the parts in a movement.
data Lot { movement: Movement, quantity: Amount }

// `spare` was drawn and is still charged. `short` was put up when its job had none in hand.
data LooseEnds { spare: List<Lot>, short: List<Lot> }

fn can_explain(issue: Movement, install: Movement) -> Bool {
  issue.kind is :issued
    and install.kind is :installed
    and issue.crew_id == install.crew_id
    and issue.part == install.part
    and issue.job_id != install.job_id
    and issue.at < install.at
}

// Transfers that explain as much of the book's deficits as can be. Each can be accepted whether or
// not the others are.
pub fn propose(book: [Movement]) -> List<Transfer> {
  ends = loose_ends(book)
  pair_up(in_order(ends.spare), in_order(ends.short))
}

// The most that can be moved from one issue slip to one build report, if any can.
pub fn largest_transfer(book: [Movement], issue_id: Int, build_id: Int) -> Transfer? {
  ends = loose_ends(book)
  spare = try ends.spare.first_where(lot => lot.movement.entry_id == issue_id)
  short = try ends.short.first_where(lot => lot.movement.entry_id == build_id)
  if not can_explain(spare.movement, short.movement) { return none }
  Transfer {
    issue: spare.movement,
    install: short.movement,
    quantity: min(spare.quantity, short.quantity),
  }
}

// Both lists are oldest first. An issue that's early enough for one install is early enough for all
// the later ones, so no other pairing explains more.
fn pair_up(take spare: List<Lot>, short: [Lot]) -> List<Transfer> {
  var transfers = List<Transfer>(), next: Size = 0
  for lot in short {
    var wanted = lot.quantity
    while wanted > 0 and next < spare.size and can_explain(spare[next].movement, lot.movement) {
      quantity = min(wanted, spare[next].quantity)
      transfers.push(Transfer { issue: spare[next].movement, install: lot.movement, quantity })
      wanted -= quantity
      spare[next].quantity -= quantity
      if spare[next].quantity == 0 { next += 1 }
    }
  }

  transfers
}

fn loose_ends(book: [Movement]) -> LooseEnds {
  var all = LooseEnds { spare: [], short: [] }
  for _, account in book.group_by(movement => movement.job_id) {
    ends = loose_ends_of_job(account)
    all.spare.extend(ends.spare)
    all.short.extend(ends.short)
  }

  all
}

// A job's own needs come first, and each takes the latest issue that it could have come from. That
// leaves the earliest ones spare, which can explain the most.
fn loose_ends_of_job(account: [Movement]) -> LooseEnds {
  var in_hand = untransferred(account, :issued)

  // These go before the installs, since they can't have been borrowed.
  for credit in account {
    if credit.kind.is_credit() { _ = use_up(edit in_hand, credit.at, credit.quantity) }
  }

  var short = List<Lot>()
  for lot in untransferred(account, :installed) {
    quantity = use_up(edit in_hand, lot.movement.at, lot.quantity)
    if quantity > 0 { short.push(Lot { movement: lot.movement, quantity }) }
  }

  // A job that ran short and was issued replacements later has both, and they cancel out.
  balance = ledger.balance(account)
  LooseEnds {
    spare: first_parts(in_hand, balance.charged),
    short: first_parts(short.reversed(), balance.unexplained),
  }
}

fn untransferred(account: [Movement], kind: ledger.Kind) -> List<Lot> {
  in_order(
    account
      .filter(movement => movement.kind == kind and movement.transferred < movement.quantity)
      .map(movement => Lot { movement, quantity: movement.quantity - movement.transferred })
  )
}

fn in_order(lots: [Lot]) -> List<Lot> {
  lots.sorted_by(lot => (lot.movement.at, lot.movement.entry_id))
}

// Takes `wanted` parts from the latest lots that were drawn by `at`, and returns how many it
// lacked.
fn use_up(edit in_hand: List<Lot>, at: Moment, wanted: Amount) -> Amount {
  var lacking = wanted, index = in_hand.partition_point(lot => lot.movement.at <= at)
  while lacking > 0 and index > 0 {
    index -= 1
    taken = min(lacking, in_hand[index].quantity)
    lacking -= taken
    in_hand[index].quantity -= taken
    if in_hand[index].quantity == 0 { _ = in_hand.remove(index) }
  }

  lacking
}

// The lots that hold the first `count` parts.
fn first_parts(lots: [Lot], count: Int) -> List<Lot> {
  var kept = List<Lot>(), room = count
  for lot in lots {
    if room <= 0 { break }
    quantity = min(room, lot.quantity)
    kept.push(Lot { movement: lot.movement, quantity })
    room -= quantity
  }

  kept
}
