// Works out what a settlement holds for one part, from a book that counts no settlement.
import ./borrowing { Transfer }
import ./ledger { Movement }
import ./lots
import ./moves { Moves, are_sound, settled, with_transfers }
import ./placings { Placing }
import ./truck { Share }

// The proposals with placings, unless those leave more than the shortfall.
pub fn draft(book: [Movement]) -> Moves {
  claim are_sound(result, book, settled(book, result))

  plain = proposals_with_placings(book)
  chosen = if left_open(settled(book, plain)) <= truck.shortfall(book) {
    plain
  } else {
    pooled(book)
  }

  if not moves.are_allowed(chosen, book) { panic("a draft keeps the rules") }
  chosen
}

fn proposals_with_placings(book: [Movement]) -> Moves {
  transfers = borrowing.propose(book)
  spare = borrowing.loose_ends(with_transfers(book, transfers)).spare
  Moves { transfers, placings: placings_of(truck.share_out(spare, [], truck.unplaced(book))) }
}

// Reports have first claim, so this leaves no more unexplained than the proposals would.
fn pooled(book: [Movement]) -> Moves {
  ends = borrowing.loose_ends(book)
  needs = lots.in_order(ends.short) + truck.unplaced(book)
  shares = truck.share_out(ends.spare, truck.own_shares(book), needs)
  Moves { transfers: transfers_of(shares), placings: placings_of(shares) }
}

// One transfer for each slip and report. A job needs none for its own slips.
fn transfers_of(shares: [Share]) -> List<Transfer> {
  shares
    .filter(share => share.taker.kind is :installed and share.taker.job_id != share.issue.job_id)
    .group_by(share => (share.issue.entry_id, share.taker.entry_id))
    .map((_, same) => Transfer {
      issue: same[0].issue,
      install: same[0].taker,
      quantity: same.sum(share => share.quantity),
    })
}

// One placing for each return and job.
fn placings_of(shares: [Share]) -> List<Placing> {
  shares
    .filter(share => share.taker.kind is :returned)
    .group_by(share => (share.taker.entry_id, share.issue.job_id else panic("an issue has a job")))
    .map(((return_id, job_id), same) => Placing {
      return_id,
      job_id,
      part: same[0].taker.part,
      quantity: same.sum(share => share.quantity),
    })
    .sorted_by(placing => (placing.return_id, placing.job_id))
}

// What's unexplained or unplaced. Nothing is issued to the account with no job, so its deficit is
// just the new stock on truck returns that isn't placed.
fn left_open(book: [Movement]) -> Int {
  ledger.by_job(book).values().sum(account => ledger.balance(account).unexplained)
}
