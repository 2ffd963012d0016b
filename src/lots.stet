// Lots of parts, and how one job's needs use up the lots that it drew.
part lemmas/lots

import ./ledger { Amount, Kind, Movement }

// Some of the parts in a movement.
pub data Lot { movement: Movement, quantity: Amount }

// The movements that a claim is about.
pub type Lines = on_job(Int?) | in_entry(Int) | on_job_by(Int?, Moment) | on_job_after(Int?, Moment)

pub spec fn is_among(movement: Movement, lines: Lines) -> Bool {
  match lines {
    :on_job(job_id) => movement.job_id == job_id
    :in_entry(entry_id) => movement.entry_id == entry_id
    :on_job_by(job_id, at) => movement.job_id == job_id and movement.at <= at
    :on_job_after(job_id, at) => movement.job_id == job_id and movement.at > at
  }
}

pub spec fn parts_in(lots: [Lot], lines: Lines) -> Int {
  lots.sum(lot => if is_among(lot.movement, lines) { lot.quantity } else { 0 })
}

pub spec fn parts_by(lots: [Lot], at: Moment) -> Int {
  lots.sum(lot => if lot.movement.at <= at { lot.quantity } else { 0 })
}

pub spec fn total(lots: [Lot]) -> Int { lots.sum(lot => lot.quantity) }

pub spec fn none_is_empty(lots: [Lot]) -> Bool {
  every lot in lots { lot.quantity > 0 }
}

pub spec fn is_oldest_first(lots: [Lot]) -> Bool {
  every later in 0..lots.size {
    every earlier in 0..later { lots[earlier].movement.at <= lots[later].movement.at }
  }
}

// How many parts those lines of one kind list, less what's been transferred from or to them.
pub spec fn untransferred_in(book: [Movement], kind: Kind, lines: Lines) -> Int {
  book.sum(movement => {
    if movement.kind == kind and is_among(movement, lines) {
      movement.quantity - movement.transferred
    } else {
      0
    }
  })
}

pub spec fn lots_of_entry(lots: [Lot], entry_id: Int) -> Int {
  lots.count(lot => lot.movement.entry_id == entry_id)
}

pub spec fn lines_of_entry(book: [Movement], kind: Kind, entry_id: Int) -> Int {
  book.count(movement => movement.kind == kind and movement.entry_id == entry_id)
}

pub spec fn are_from(lots: [Lot], book: [Movement]) -> Bool {
  every lot in lots { book.has(lot.movement) }
}

// `kept` has nothing that `lots` didn't.
pub spec fn are_within(kept: [Lot], lots: [Lot]) -> Bool {
  every part in kept { lots.any(lot => lot.movement == part.movement) }
    and every lines: Lines { parts_in(kept, lines) <= parts_in(lots, lines) }
    and every id: Int { lots_of_entry(kept, id) <= lots_of_entry(lots, id) }
}

pub fn untransferred(account: [Movement], kind: Kind) -> List<Lot> {
  claim are_from(result, account) and is_oldest_first(result) and none_is_empty(result)
  claim every lot in result { lot.movement.kind == kind }
  claim every id: Int {
    lots_of_entry(result, id) <= lines_of_entry(account, kind, id)
  }

  claim every at: Moment {
    parts_by(result, at) == account.sum(movement => if movement.kind == kind and movement.at <= at {
      movement.quantity - movement.transferred
    } else {
      0
    })
  }

  claim every lines: Lines {
    parts_in(result, lines) == untransferred_in(account, kind, lines)
  }

  in_order(
    account
      .filter(movement => movement.kind == kind and movement.transferred < movement.quantity)
      .map(movement => Lot { movement, quantity: movement.quantity - movement.transferred })
  )
}

pub fn credits(account: [Movement]) -> List<Lot> {
  claim every at: Moment { parts_by(result, at) == ledger.credited_by(account, at) }

  in_order(account
    .filter(movement => movement.kind.is_credit())
    .map(movement => Lot { movement, quantity: movement.quantity }))
}

pub fn in_order(lots: [Lot]) -> List<Lot> {
  claim is_oldest_first(result) and is_permutation(result, lots)

  lots.sorted_by(lot => (lot.movement.at, lot.movement.entry_id))
}

// What would be left at `at` of the lots that were drawn by then, once the needs up to then are
// met.
pub spec fn margin(drawn: [Lot], needs: [Lot], at: Moment) -> Int {
  parts_by(drawn, at) - parts_by(needs, at)
}

pub spec fn is_ahead_by_at_most(drawn: [Lot], needs: [Lot], until: Moment, most: Int) -> Bool {
  most >= 0 and every at: Moment {
    if at <= until { margin(drawn, needs, at) >= -most }
  }
}

// Takes each of `needs` in turn from the lots in hand, and returns what they lacked.
pub fn meet(edit in_hand: List<Lot>, needs: [Lot]) -> List<Lot> {
  proved require is_oldest_first(in_hand)

  claim are_within(in_hand, old in_hand) and is_oldest_first(in_hand) and are_within(result, needs)
  claim is_what_is_left(in_hand, old in_hand, needs, total(result))
  claim none_is_empty(result)
  claim if none_is_empty(old in_hand) { none_is_empty(in_hand) }
  claim every at: Moment { parts_by(in_hand, at) <= parts_by(old in_hand, at) }

  // Needs that come oldest first lack no more by any moment than they had run ahead by then.
  claim every at: Moment, most: Int {
    if is_oldest_first(needs) and is_ahead_by_at_most(old in_hand, needs, at, most) {
      parts_by(result, at) <= most
    }
  }

  var pool = Pool { drawn: replace(edit in_hand, []) }, short = List<Lot>()
  for index, need in needs {
    invariant are_within(pool.lots(), old in_hand)
      and is_oldest_first(pool.lots())
      and are_within(short, needs[..index])
    invariant is_what_is_left(pool.lots(), old in_hand, needs[..index], total(short))
    invariant every at: Moment {
      parts_by(pool.lots(), at) >= parts_by(old in_hand, at) - total(needs[..index]) + total(short)
    }

    invariant every at: Moment { parts_by(pool.lots(), at) <= parts_by(old in_hand, at) }

    spec before = pool.lots()
    prove if is_oldest_first(needs) {
      total(needs[..index]) + need.quantity <= parts_by(needs, need.movement.at)
    }

    quantity = pool.use_up(need.movement.at, need.quantity)
    proof one_more_need(
      pool.lots(),
      before,
      old in_hand,
      needs[..index],
      need,
      total(short),
      quantity,
    )
    prove needs[..index] + [need] == needs[..index + 1]
    if quantity > 0 { short.push(Lot { movement: need.movement, quantity }) }
  }

  in_hand = pool.drawn + pool.later.reversed()
  short
}

// Of the parts that were drawn by any moment, as many are left as the needs can do without, then
// and at every later moment. What the needs `lacked` is the most that they ever ran ahead.
pub spec fn is_what_is_left(left: [Lot], drawn: [Lot], needs: [Lot], lacked: Int) -> Bool {
  every at: Moment { parts_by(left, at) <= margin(drawn, needs, at) + lacked }
    and every at: Moment { is_limited(left, drawn, needs, lacked, at) }
    and (lacked == 0 or any at: Moment { parts_by(left, at) == 0 })
}

pub spec fn is_limited(left: [Lot], drawn: [Lot], needs: [Lot], lacked: Int, at: Moment) -> Bool {
  opaque
  any later: Moment {
    later >= at and parts_by(left, at) >= margin(drawn, needs, later) + lacked
  }
}

pub spec fn is_used_up(after: [Lot], before: [Lot], at: Moment, taken: Int) -> Bool {
  every other: Moment {
    parts_by(after, other)
      == if other >= at {
        parts_by(before, other) - taken
      } else {
        min(parts_by(before, other), parts_by(before, at) - taken)
      }
  }
}

// Lots that are parted at the time of the last need. Those that a need uses up then come off the
// end of a list, so needs that come in order of time take one pass in all.
pub data Pool {
  drawn: List<Lot>,
  later: List<Lot> = [],  // Newest first.
}

pub spec fn Pool.lots(self) -> [Lot] { @drawn + @later.reversed() }

fn Pool.part_at(edit self, at: Moment) {
  claim @lots() == (old self).lots()
  claim if @later.last() is some(lot) { lot.movement.at > at }

  while @drawn.last() is some(lot) and lot.movement.at > at {
    @later.push(@drawn.remove(@drawn.size - 1))
  }

  while @later.last() is some(lot) and lot.movement.at <= at {
    @drawn.push(@later.remove(@later.size - 1))
  }
}

// Takes `wanted` parts from the latest lots that were drawn by `at`, and returns how many it
// lacked. The later lots are set aside first, so that those it empties come off the end of a list.
pub fn Pool.use_up(edit self, at: Moment, wanted: Amount) -> Amount {
  proved require is_oldest_first(@lots())

  claim are_within(@lots(), (old self).lots()) and is_oldest_first(@lots())
  claim result == max(wanted - parts_by((old self).lots(), at), 0)
  claim is_used_up(@lots(), (old self).lots(), at, wanted - result)
  claim if none_is_empty((old self).lots()) { none_is_empty(@lots()) }

  @part_at(at)
  use_up(edit @drawn, at, wanted)
}

// The same on a plain list, where removing a lot shifts all of the later ones.
fn use_up(edit in_hand: List<Lot>, at: Moment, wanted: Amount) -> Amount {
  proved require is_oldest_first(in_hand)

  claim are_within(in_hand, old in_hand) and is_oldest_first(in_hand)
  claim result == max(wanted - parts_by(old in_hand, at), 0)
  claim is_used_up(in_hand, old in_hand, at, wanted - result)
  claim if none_is_empty(old in_hand) { none_is_empty(in_hand) }

  var lacking = wanted, index = in_hand.partition_point(lot => lot.movement.at <= at)
  while lacking > 0 and index > 0 {
    invariant index <= in_hand.size and lacking <= wanted and is_oldest_first(in_hand)
    invariant every before in 0..index { in_hand[before].movement.at <= at }
    invariant lacking == 0 or every after in index..in_hand.size { in_hand[after].movement.at > at }
    invariant is_used_up(in_hand, old in_hand, at, wanted - lacking)

    index -= 1
    taken = min(lacking, in_hand[index].quantity)
    lacking -= taken
    in_hand[index].quantity -= taken
    if in_hand[index].quantity == 0 { _ = in_hand.remove(index) }
  }

  lacking
}

// The lots that hold the first `count` parts.
pub fn first_parts(lots: [Lot], count: Int) -> List<Lot> {
  claim are_within(result, lots)
  claim if none_is_empty(lots) { none_is_empty(result) }
  claim total(result) == min(total(lots), max(count, 0)) and (count > 0 or result.is_empty())
  claim every at: Moment { parts_by(result, at) <= parts_by(lots, at) }
  claim every at: Moment {
    if is_oldest_first(lots) {
      parts_by(result, at) == min(parts_by(lots, at), max(count, 0))
    }
  }

  var kept = List<Lot>(), room = count
  for index, lot in lots {
    invariant are_within(kept, lots[..index]) and (count > 0 or kept.is_empty())
    invariant total(kept) == min(total(lots[..index]), max(count, 0))
      and room == count - total(kept)
    invariant every at: Moment { parts_by(kept, at) <= parts_by(lots[..index], at) }
    invariant every at: Moment {
      if is_oldest_first(lots) {
        parts_by(kept, at) == min(parts_by(lots[..index], at), max(count, 0))
      }
    }

    prove every at: Moment {
      if is_oldest_first(lots) and lot.movement.at > at { parts_by(lots[index..], at) == 0 }
    }

    if room <= 0 { break }
    quantity = min(room, lot.quantity)
    kept.push(Lot { movement: lot.movement, quantity })
    room -= quantity
  }

  kept
}
