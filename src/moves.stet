// What a settlement's transfers and placings do to a book, and which ones are allowed.
import ./borrowing { Transfer, is_drawn_before_use }
import ./ledger { Kind, Movement, account_of, effect, held_at, is_backed, is_never_short_by_over }
import ./placings { Placing, with_placings }

pub data Moves { transfers: List<Transfer>, placings: List<Placing> }

// The book as it would be with these recorded.
pub fn settled(book: [Movement], moves: Moves) -> List<Movement> {
  with_placings(with_transfers(book, moves.transfers), moves.placings)
}

// How many parts the transfers take from that line, or bring to it.
pub spec fn moved_at(transfers: [Transfer], entry_id: Int, kind: Kind) -> Int {
  match kind {
    :issued => borrowing.lent(transfers, :in_entry(entry_id))
    :installed => borrowing.borrowed(transfers, :in_entry(entry_id))
    _ => 0
  }
}

pub spec fn counts_no_part_twice(transfers: [Transfer], book: [Movement]) -> Bool {
  every line in book {
    line.transferred + moved_at(transfers, line.entry_id, line.kind) <= line.quantity
  }
}

// Panics if a slip or a report would have more transferred than it lists.
pub fn with_transfers(book: [Movement], transfers: [Transfer]) -> List<Movement> {
  claim counts_no_part_twice(transfers, book)
  claim result.size == book.size and every index, line in book {
    result[index].transferred == line.transferred + moved_at(transfers, line.entry_id, line.kind)
      and Movement { ..result[index], transferred: 0 } == Movement { ..line, transferred: 0 }
  }

  var moved = Map<(Int, Kind), Int>()
  for index, Transfer { issue, install, quantity } in transfers {
    invariant every id: Int, kind: Kind {
      (moved.get((id, kind)) else 0) == moved_at(transfers[..index], id, kind)
    }

    moved.get_or_insert((issue.entry_id, :issued), 0) += quantity
    moved.get_or_insert((install.entry_id, :installed), 0) += quantity
  }

  book.map(movement => Movement {
    ..movement,
    transferred: movement.transferred + (moved.get((movement.entry_id, movement.kind)) else 0),
  })
}

// The job has no more charged or unexplained, it's never shorter than it was at its worst, and its
// returns and write-offs are covered by what it had drawn by then and not lent.
pub spec fn is_no_worse(after: [Movement], before: [Movement]) -> Bool {
  min(before.sum(effect), 0) <= after.sum(effect) <= max(before.sum(effect), 0)
    and every most: Int {
      if is_never_short_by_over(before, most) { is_never_short_by_over(after, most) }
    }
    and is_backed(after)
}

pub spec fn are_sound(moves: Moves, before: [Movement], after: [Movement]) -> Bool {
  every transfer in moves.transfers { is_drawn_before_use(transfer, before) }
    and counts_no_part_twice(moves.transfers, before)
    and every job_id: Int {
      is_no_worse(account_of(after, job_id), account_of(before, job_id))
    }
}

pub fn are_allowed(moves: Moves, book: [Movement]) -> Bool {
  claim if result { are_sound(moves, book, settled(book, moves)) }

  are_drawn_before_use(moves.transfers, book) and leaves_no_job_worse(settled(book, moves), book)
}

fn are_drawn_before_use(transfers: [Transfer], book: [Movement]) -> Bool {
  claim result == every transfer in transfers { is_drawn_before_use(transfer, book) }

  lines = Set.of(book)
  transfers.all(Transfer { issue, install, .. } => {
    lines.has(issue) and lines.has(install) and borrowing.can_explain(issue, install)
  })
}

fn leaves_no_job_worse(after: [Movement], before: [Movement]) -> Bool {
  claim every job_id: Int {
    if result {
      is_no_worse(account_of(after, job_id), account_of(before, job_id))
    }
  }

  (later, earlier) = (ledger.by_job(after), ledger.by_job(before))
  later.all((job_id, account) => job_id is none or is_as_good(account, earlier.get(job_id) else []))
}

fn is_as_good(after: [Movement], before: [Movement]) -> Bool {
  claim result == is_no_worse(after, before)

  (later, earlier) = (ledger.balance(after), ledger.balance(before))
  later.charged <= earlier.charged
    and later.unexplained <= earlier.unexplained
    and worst_shortage(after) <= worst_shortage(before)
    and ledger.are_credits_backed(after)
}

fn worst_shortage(account: [Movement]) -> Int {
  claim is_never_short_by_over(account, result)
  claim every most: Int {
    if is_never_short_by_over(account, most) { result <= most }
  }

  history = account.sorted_by(movement => movement.at)
  var held = 0, worst = 0
  for index, movement in history {
    // `held` is the surplus so far, and `worst` covers each moment that has been gone through.
    invariant held == history[..index].sum(effect) and worst >= 0
    invariant every at: Moment {
      if index == history.size or at < history[index].at { held_at(history[..index], at) >= -worst }
    }

    held += change_from(movement)
    if history.get(index + 1)?.at != movement.at {
      prove held_at(history[..index + 1], movement.at) == held
      prove held_at(history[index + 1..], movement.at) == 0
      worst = max(worst, -held)
    }
  }

  worst
}

// The same as the spec function `effect`, which stays separate because it checks this code.
fn change_from(movement: Movement) -> Int {
  claim result == effect(movement)

  match movement.kind {
    :issued => movement.quantity - movement.transferred
    :installed => movement.transferred - movement.quantity
    :returned | :written_off => -movement.quantity
    :reused | :salvaged => 0
  }
}
