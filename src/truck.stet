// A crew keeps every job's stock in one truck, so a job can lend a part that it needs later, if it
// can borrow another by then.
import ./ledger { Amount, Movement }
import ./lots { Lot, Pool, in_order }
import ./placings { is_unplaced }

// Parts of a slip, and the report or the truck return that takes them.
pub data Share { issue: Movement, taker: Movement, quantity: Amount }

// ## What can be found

pub fn unplaced(book: [Movement]) -> List<Lot> {
  lots.untransferred(book.filter(is_unplaced), :returned)
}

// The last moment at which a taker's parts can have been drawn. A report takes what was drawn
// before it, and a truck return what was drawn by then. Times are kept to the microsecond.
fn draw_deadline(taker: Movement) -> Moment {
  if taker.kind is :installed { taker.at - 1us } else { taker.at }
}

// Takes each need in turn from the latest lots that it can, which leaves the most for the others.
// Returns as much of each as it found.
fn take_from(edit pool: Pool, needs: [Lot]) -> List<Lot> {
  proved require lots.is_oldest_first(pool.lots())

  claim lots.is_oldest_first(pool.lots())

  var found = List<Lot>()
  for Lot { movement, quantity } in needs {
    lacked = pool.use_up(draw_deadline(movement), quantity)
    found.push(Lot { movement, quantity: quantity - lacked })
  }

  found
}

// A job's slips, less what's transferred from them and what its own returns and write-offs take.
fn kept(account: [Movement]) -> List<Lot> {
  var drawn = lots.untransferred(account, :issued)
  _ = lots.meet(edit drawn, lots.credits(account))
  drawn
}

fn accounts(book: [Movement]) -> List<List<Movement>> { ledger.by_job(book).values() }

// What the reports and the truck returns can't find, when all of the jobs' stock is pooled.
pub fn shortfall(book: [Movement]) -> Int {
  var pool = Pool { drawn: in_order(accounts(book).flat_map(account => kept(account))) }
  needs = lots.untransferred(book, :installed) + unplaced(book)
  needs.sum(need => need.quantity) - take_from(edit pool, needs).sum(found => found.quantity)
}

// Whether the shortfall would be lower with all of the book's transfers void.
pub fn is_blocked_by_transfers(book: [Movement]) -> Bool {
  book.any(movement => movement.transferred > 0)
    and shortfall(book.map(movement => Movement { ..movement, transferred: 0 })) < shortfall(book)
}

// ## Sharing it out

// The parts that jobs put up from their own earlier slips, and so could lend in the meantime.
//
// This leaves out a slip that only makes up for an earlier pole. Otherwise a job could borrow for a
// later pole, just to count its own slip against one that was built before anything was drawn.
pub fn own_shares(book: [Movement]) -> List<Share> {
  accounts(book)
    .flat_map(account => own_shares_of_job(account))
    .filter(share => share.issue.at < share.taker.at)
}

// As for proposals, each report takes the latest slips that it could have come from.
fn own_shares_of_job(account: [Movement]) -> List<Share> {
  var undrawn = kept(account).reversed(), in_hand = List<Lot>(), shares = List<Share>()
  for need in lots.untransferred(account, :installed) {
    while undrawn.last() is some(next) and next.movement.at <= need.movement.at {
      in_hand.push(undrawn.remove(undrawn.size - 1))
    }

    var wanted = need.quantity
    while wanted > 0 and in_hand.pop() is some(lot) {
      quantity = min(wanted, lot.quantity)
      shares.push(Share { issue: lot.movement, taker: need.movement, quantity })
      wanted -= quantity
      if quantity < lot.quantity {
        in_hand.push(Lot { ..lot, quantity: lot.quantity - quantity })
      }
    }
  }

  shares
}

// Parts on the truck. They're spare, unless they're `kept_for` a report on their own job.
data Stock { issue: Movement, quantity: Amount, kept_for: Movement? }

// Spare parts go first, and then those that their job needs last, so that few jobs have to borrow
// in turn. The ids settle ties, so the order of the book doesn't matter.
fn Stock.turn(self) -> (Int, Int, Moment, Int) {
  report = @kept_for else return (Int.min_value(), 0, @issue.at, @issue.entry_id)
  (-report.at.micros(), report.entry_id, @issue.at, @issue.entry_id)
}

fn goes_before(one: Stock, other: Stock) -> Bool { one.turn() < other.turn() }

// Finds parts for as much of `needs` as can be, and those that are listed first have first claim.
// It takes from the `own` shares only when nothing is spare, and then finds their reports others.
pub fn share_out(spare: [Lot], own: [Share], needs: [Lot]) -> List<Share> {
  stock = spare.map(lot => Stock { issue: lot.movement, quantity: lot.quantity, kept_for: none })
    + own.map(Share { issue, taker, quantity } => Stock { issue, quantity, kept_for: taker })

  // Only what can be found once the jobs' own reports have theirs is asked for.
  var pool = Pool {
    drawn: in_order(stock.map(parts => Lot { movement: parts.issue, quantity: parts.quantity })),
  }

  own_needs = in_order(own.map(share => Lot { movement: share.taker, quantity: share.quantity }))
  _ = take_from(edit pool, own_needs)
  found = take_from(edit pool, needs)

  hand_out(
    stock,
    (own_needs + found).map(need => need.movement),
    Map.of(found, need => (need.movement.entry_id, Int(need.quantity))),
  )
}

// Goes through the takers in order of time, and gives each what's `wanted` for its entry.
fn hand_out(stock: [Stock], takers: [Movement], take wanted: Map<Int, Int>) -> List<Share> {
  var undrawn = stock.sorted_by(parts => parts.issue.at).reversed()
  var on_truck = Heap<Stock>(), shares = List<Share>()
  for taker in takers.sorted_by(taker => (draw_deadline(taker), taker.entry_id)) {
    while undrawn.last() is some(next) and next.issue.at <= draw_deadline(taker) {
      on_truck.push(undrawn.remove(undrawn.size - 1), goes_before)
    }

    var lacking = wanted.swap_remove(taker.entry_id) else continue
    while lacking > 0 {
      parts = on_truck.pop(goes_before) else panic("only what can be found is wanted")
      quantity = min(lacking, parts.quantity)
      shares.push(Share { issue: parts.issue, taker, quantity })
      lacking -= quantity
      if parts.kept_for is some(report) { wanted.get_or_insert(report.entry_id, 0) += quantity }
      if quantity < parts.quantity {
        on_truck.push(Stock { ..parts, quantity: parts.quantity - quantity }, goes_before)
      }
    }
  }

  shares
}
