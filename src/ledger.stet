// What a crew is charged with, worked out from its paperwork, and the terms that all of the sums
// share. Nothing here depends on the order in which the paperwork was recorded.
//
// A *book* is one crew's movements of one part, on all of its jobs. An *account* is a book's
// movements on one job. Truck returns make up the account with no job, apart from what a settlement
// has placed.
import json { Json }
import sql { Row }

// `reused` and `salvaged` are old parts from the damaged line, which were put up again or handed
// in. The others are new stock.
pub type Kind = issued | installed | returned | written_off | reused | salvaged
pub Kind is Json
pub Kind is Row

pub type Amount = Int where 0 <= it <= 1_000_000_000_000

// One line of a slip or a report.
pub data Movement {
  entry_id: Int,
  crew_id: Int,
  job_id: Int?,  // Only a truck return has none.
  part: Text,
  kind: Kind,
  at: Moment,  // When it happened, which may be long before it was recorded.
  quantity: Amount,
  // How much of an issue went to other jobs, or of an install came from them.
  transferred: Amount = 0,
} where transferred <= quantity

pub data Balance {
  issued: Int,
  transferred_in: Int,
  installed: Int,  // Leaves out what's `unexplained`.
  returned: Int,
  transferred_out: Int,
  written_off: Int,
  charged: Int,      // The surplus, which the crew still has to account for.
  unexplained: Int,  // The deficit, which was put up but came from no known issue.
  reused: Int,
  salvaged: Int,
}

pub Balance is Json

pub spec fn account_of(book: [Movement], job_id: Int?) -> [Movement] {
  book.filter(movement => movement.job_id == job_id)
}

pub fn by_job(book: [Movement]) -> Map<Int?, List<Movement>> {
  claim every movement in book { result.has(movement.job_id) }
  claim every job_id, account in result { account == account_of(book, job_id) }

  book.group_by(movement => movement.job_id)
}

fn total(account: [Movement], kind: Kind) -> Int {
  account.sum(movement => if movement.kind == kind { movement.quantity } else { 0 })
}

fn total_transferred(account: [Movement], kind: Kind) -> Int {
  account.sum(movement => if movement.kind == kind { movement.transferred } else { 0 })
}

// What a movement adds to the new stock that the crew holds for its job.
pub spec fn effect(movement: Movement) -> Int {
  match movement.kind {
    :issued => movement.quantity - movement.transferred
    :installed => movement.transferred - movement.quantity
    :returned | :written_off => -movement.quantity
    :reused | :salvaged => 0
  }
}

// What a job has over, or if that's negative, what it's short.
pub spec fn surplus(book: [Movement], job_id: Int?) -> Int { account_of(book, job_id).sum(effect) }

// The same, as it stood at one moment.
pub spec fn held_at(account: [Movement], at: Moment) -> Int {
  account.sum(movement => if movement.at <= at { effect(movement) } else { 0 })
}

pub spec fn is_never_short_by_over(account: [Movement], most: Int) -> Bool {
  most >= 0 and every at: Moment { held_at(account, at) >= -most }
}

// How many parts the account's lines of one kind list, and how many of those were transferred.
spec fn listed(account: [Movement], kind: Kind) -> Int {
  account.filter(movement => movement.kind == kind).sum(movement => movement.quantity)
}

spec fn listed_as_transferred(account: [Movement], kind: Kind) -> Int {
  account.filter(movement => movement.kind == kind).sum(movement => movement.transferred)
}

pub fn balance(account: [Movement]) -> Balance {
  // Every issued part is in exactly one place.
  claim result.issued + result.transferred_in
    == result.installed
      + result.returned
      + result.transferred_out
      + result.written_off
      + result.charged

  // The crew is charged with just what it should still hold.
  claim result.charged == max(account.sum(effect), 0)
  claim result.unexplained == max(-account.sum(effect), 0)

  // Each other figure shows the paperwork of its own kind, and no other.
  claim result.issued == listed(account, :issued)
  claim result.installed + result.unexplained == listed(account, :installed)
  claim result.returned == listed(account, :returned)
  claim result.written_off == listed(account, :written_off)
  claim result.reused == listed(account, :reused)
  claim result.salvaged == listed(account, :salvaged)
  claim result.transferred_out == listed_as_transferred(account, :issued)
  claim result.transferred_in == listed_as_transferred(account, :installed)

  issued = total(account, :issued)
  used = total(account, :installed)
  returned = total(account, :returned)
  written_off = total(account, :written_off)
  transferred_in = total_transferred(account, :installed)
  transferred_out = total_transferred(account, :issued)
  held = issued + transferred_in - used - returned - transferred_out - written_off
  unexplained = max(-held, 0)
  Balance {
    issued,
    transferred_in,
    installed: used - unexplained,
    returned,
    transferred_out,
    written_off,
    charged: max(held, 0),
    unexplained,
    reused: total(account, :reused),
    salvaged: total(account, :salvaged),
  }
}

// An old part changes nothing in a balance but the counts of old parts.
pub proof fn salvage_is_never_a_return(
  account: [Movement],
  before: [Movement],
  old_part: Movement,
) {
  require old_part.kind is :reused | :salvaged
  require account == before + [old_part]

  claim Balance { ..balance(account), reused: 0, salvaged: 0 }
    == Balance { ..balance(before), reused: 0, salvaged: 0 }
}

// Whether this takes new stock off the crew's hands without putting it on a pole.
pub fn Kind.is_credit(self) -> Bool { self is :returned | :written_off }

// The new stock that had been drawn by `at`, less what was transferred from those slips.
pub spec fn drawn_by(account: [Movement], at: Moment) -> Int {
  account.sum(movement => {
    if movement.kind == :issued and movement.at <= at {
      movement.quantity - movement.transferred
    } else {
      0
    }
  })
}

pub spec fn credited_by(account: [Movement], at: Moment) -> Int {
  account.sum(movement => {
    if movement.kind is :returned | :written_off and movement.at <= at {
      movement.quantity
    } else {
      0
    }
  })
}

// At no moment had more been returned or written off than had been drawn.
pub spec fn is_backed(account: [Movement]) -> Bool {
  every at: Moment { credited_by(account, at) <= drawn_by(account, at) }
}

// Whether everything that was returned or written off had been drawn by then, and wasn't
// transferred.
pub fn are_credits_backed(account: [Movement]) -> Bool {
  claim result == is_backed(account)

  history = account.sorted_by(movement => movement.at)
  prove every at: Moment {
    creditable_at(history, at) == drawn_by(account, at) - credited_by(account, at)
  }

  var creditable = 0
  for index, movement in history {
    invariant creditable == history[..index].sum(backing)
    invariant every at: Moment {
      if index == history.size or at < history[index].at {
        creditable_at(history[..index], at) >= 0
      }
    }

    creditable += backing(movement)
    if creditable < 0 and history.get(index + 1)?.at != movement.at {
      prove creditable_at(history[..index + 1], movement.at) == creditable
      prove creditable_at(history[index + 1..], movement.at) == 0
      return false
    }
  }

  true
}

// What a movement adds to the parts that its job could return or write off.
fn backing(movement: Movement) -> Int {
  match movement.kind {
    :issued => movement.quantity - movement.transferred
    :returned | :written_off => -movement.quantity
    :installed | :reused | :salvaged => 0
  }
}

spec fn creditable_at(account: [Movement], at: Moment) -> Int {
  account.sum(movement => if movement.at <= at { backing(movement) } else { 0 })
}

pub type Refusal = more_than_charged(Int) | not_yet_drawn

// Why `new` can't be added to its account, if it can't. An install is never refused for want of
// stock, since its issue slip may come later.
pub fn refusal(account: [Movement], new: Movement) -> Refusal? {
  // A credit is allowed just if the crew is charged with that many, and had drawn them in time.
  claim if new.kind is :returned | :written_off {
    (result is none) == (new.quantity <= max(account.sum(effect), 0) and is_backed(account + [new]))
  }

  claim if new.kind is not (:returned | :written_off) { result is none }
  claim if result is some(:more_than_charged(charged)) {
    charged == max(account.sum(effect), 0) and charged < new.quantity
  }

  if not new.kind.is_credit() { return none }
  charged = balance(account).charged
  if new.quantity > charged { return :more_than_charged(charged) }
  if not are_credits_backed(account + [new]) { return :not_yet_drawn }
  none
}

// A crew can always hand back, or be relieved of, what it's charged with, once it has drawn it.
pub proof fn what_is_charged_can_be_cleared(account: [Movement], new: Movement) {
  require is_backed(account)
  require every movement in account { movement.at <= new.at }
  require new.quantity <= account.sum(effect)

  claim refusal(account, new) is none
}

// The parts in a balance never add up by way of a negative figure.
pub proof fn what_is_transferred_in_is_installed(account: [Movement]) {
  require is_backed(account)

  claim 0 <= balance(account).transferred_in <= balance(account).installed

  prove listed_as_transferred(account, :installed) <= listed(account, :installed)

  if account.max_by(movement => movement.at) is some(last) {
    prove account.sum(effect)
      == drawn_by(account, last.at)
        - credited_by(account, last.at)
        + listed_as_transferred(account, :installed)
        - listed(account, :installed)
  }
}

// The account once an entry's time has been corrected.
spec fn with_time(account: [Movement], entry_id: Int, at: Moment) -> [Movement] {
  account.map(line => if line.entry_id == entry_id { Movement { ..line, at } } else { line })
}

// A correction never changes what a job was issued or is charged with, or any other figure.
pub proof fn time_never_changes_a_balance(account: [Movement], entry_id: Int, at: Moment) {
  claim balance(with_time(account, entry_id, at)) == balance(account)
}

// Making a slip earlier never uncovers a return or a write-off.
pub proof fn an_earlier_slip_still_backs(account: [Movement], issue_id: Int, at: Moment) {
  require is_backed(account)
  require every line in account {
    if line.entry_id == issue_id { line.kind == :issued and at <= line.at }
  }

  claim are_credits_backed(with_time(account, issue_id, at))
}
