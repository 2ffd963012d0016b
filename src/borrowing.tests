import ./ledger { Kind }
import ./samples { moved }

// Each proposal as the hour of its issue, the hour of its install, and its quantity.
fn proposed(book: [Movement]) -> List<(Int, Int, Int)> {
  propose(book)
    .map(each_one => (each_one.issue.entry_id, each_one.install.entry_id, Int(each_one.quantity)))
}

test "one job's surplus explains another's deficit" {
  book = [moved(:issued, 10, 1), moved(:installed, 4, 2), moved(:installed, 9, 3, job: 2)]
  expect proposed(book) == [(1, 3, 6)]
  expect largest_transfer(book, 1, 3)?.quantity == 6
  expect largest_transfer(book, 1, 2) is none
}

test "a part has to be drawn strictly before it's used" {
  install = moved(:installed, 5, 3, job: 2)
  hour = each(3, 4)
  expect proposed([moved(:issued, 5, hour), install]).is_empty()
  expect largest_transfer([moved(:issued, 5, hour), install], hour, 3) is none
  expect proposed([moved(:issued, 2, 2), moved(:issued, 5, hour), install]) == [(2, 3, 2)]
}

test "a slip lends no more than it issued, and a report borrows no more than it put up" {
  late_slip = [moved(:issued, 2, 1), moved(:installed, 12, 2, job: 2), moved(:issued, 10, 3)]
  expect proposed(late_slip) == [(1, 2, 2)] and largest_transfer(late_slip, 1, 2)?.quantity == 2

  early_pole = [
    moved(:installed, 10, 1, job: 2),
    moved(:issued, 12, 2),
    moved(:installed, 2, 3, job: 2),
  ]
  expect proposed(early_pole) == [(2, 3, 2)] and largest_transfer(early_pole, 2, 3)?.quantity == 2
}

test "another crew's parts, other parts and old parts explain nothing" {
  (issue, install) = (moved(:issued, 5, 1), moved(:installed, 5, 3, job: 2))
  expect proposed([Movement { ..issue, crew_id: 2 }, install]).is_empty()
  expect proposed([Movement { ..issue, part: "NUT" }, install]).is_empty()
  expect proposed([moved(each(Kind.salvaged, Kind.reused), 5, 1), install]).is_empty()
}

test "an early issue that its own job used up or returned isn't lent" {
  gone = moved(each(Kind.installed, Kind.returned, Kind.written_off), 5, each(2, 4))
  book = [moved(:issued, 5, 1), gone, moved(:installed, 5, 3, job: 2), moved(:issued, 5, 5)]
  expect proposed(book).is_empty()
}

test "an early issue is lent if its job drew again in time" {
  book = [
    moved(:issued, 5, 1),
    moved(:installed, 5, 2, job: 2),
    moved(:issued, 5, 3),
    moved(:installed, 5, 4),
  ]
  expect proposed(book) == [(1, 2, 5)]
}

test "a deficit from before any issue isn't pinned on a later pole" {
  book = [
    moved(:installed, 5, 1, job: 2),
    moved(:issued, 5, 2),
    moved(:issued, 5, 3, job: 2),
    moved(:installed, 5, 4, job: 2),
  ]
  expect proposed(book).is_empty()
}

test "a job that returned its own parts can have used another's" {
  book = [
    moved(:issued, 5, 1),
    moved(:issued, 5, 2, job: 2),
    moved(:installed, 5, 3, job: 2),
    moved(:returned, 5, 4, job: 2),
  ]
  expect proposed(book) == [(1, 3, 5)]
}

test "parts that were borrowed and then replaced need no transfer" {
  book = [moved(:issued, 5, 1), moved(:installed, 5, 2, job: 2), moved(:issued, 5, 3, job: 2)]
  expect proposed(book).is_empty()
}

test "a job that once ran short can still lend what it draws afterward" {
  book = [
    moved(:installed, 1, 1),
    moved(:issued, 1, 2),
    moved(:installed, 1, 3, job: 2),
    moved(:issued, 1, 4),
  ]
  expect proposed(book) == [(2, 3, 1)]
}

// ## Generated books

type Job = Int where 1 <= it <= 3
type Few = Int where 1 <= it <= 4
type Hour = Int where 0 <= it <= 5
type Paper = issue | install | give_back
type Papers = List<(Paper, Few, Hour, Job)> where it.size <= 14

// Leaves out the returns that the server would refuse.
fn book_of(papers: Papers) -> List<Movement> {
  var book = List<Movement>()
  for entry_id, (paper, quantity, hour, job) in papers {
    kind: Kind = match paper {
      :issue => :issued
      :install => :installed
      :give_back => :returned
    }

    new = Movement { ..moved(kind, quantity, hour, job), entry_id }
    if ledger.refusal(on_job(book, job), new) is none { book.push(new) }
  }

  book
}

fn on_job(book: [Movement], job: Int?) -> List<Movement> {
  book.filter(movement => movement.job_id == job)
}

fn accept(edit book: List<Movement>, transfer: Transfer) {
  book[
    book.find_where(m => m.entry_id == transfer.issue.entry_id) else panic("no issue")
  ].transferred += transfer.quantity
  book[
    book.find_where(m => m.entry_id == transfer.install.entry_id) else panic("no install")
  ].transferred += transfer.quantity
}

// What a job should hold at the end of an hour.
fn held(book: [Movement], job: Int?, hour: Int) -> Int {
  on_job(book, job).filter(m => m.at <= Moment.epoch() + 1h * hour).sum(m => {
    if m.kind is :issued { m.quantity - m.transferred } else { m.transferred - m.quantity }
  })
}

// How many parts a job had used by the end of an hour without having them in hand.
fn lacked(book: [Movement], job: Int?, hour: Int) -> Int {
  var most = 0
  for earlier in 0..=hour { most = max(most, -held(book, job, earlier)) }
  most
}

test "proposals can be accepted in either order, and leave no job worse off" (
  papers: Papers,
  is_backward: Bool,
) {
  before = book_of(papers)
  var book = copy before
  for transfer in if is_backward { propose(before).reversed() } else { propose(before) } {
    largest = largest_transfer(book, transfer.issue.entry_id, transfer.install.entry_id)
    expect largest is some(most) and 0 < transfer.quantity <= most.quantity
    accept(edit book, transfer)
  }

  expect propose(book).is_empty()
  for job in 1..=3 {
    expect ledger.are_credits_backed(on_job(book, job))
    expect held(book, job, 5) <= max(held(before, job, 5), 0)

    // No job lends a part that it needed, then or at any later time.
    for hour in 0..=5 { expect lacked(book, job, hour) <= lacked(before, job, hour) }
  }
}

// Tries to move one more part between every issue and install.
test "no transfer that would help is missed" (papers: Papers) {
  var book = book_of(papers)
  for transfer in propose(book) { accept(edit book, transfer) }

  for issue in book.filter(m => m.kind is :issued and m.transferred < m.quantity) {
    for install in book.filter(m => m.kind is :installed and m.transferred < m.quantity) {
      (from, to) = (issue.job_id, install.job_id)
      var after = copy book
      accept(edit after, Transfer { issue, install, quantity: 1 })
      is_allowed = issue.at < install.at and held(book, from, 5) > 0 and held(book, to, 5) < 0
      is_harmless = lacked(after, from, 5) == lacked(book, from, 5)
        and ledger.are_credits_backed(on_job(after, from))
      expect not (is_allowed and is_harmless and lacked(after, to, 5) < lacked(book, to, 5))
    }
  }
}

fn allowed_transfers(book: [Movement]) -> List<Transfer> {
  book.flat_map(from => book.filter_map(to => largest_transfer(book, from.entry_id, to.entry_id)))
}

test "any transfers that are allowed meet real shortfalls, and no more than the proposals do" (
  papers: Papers,
  choices: List<(u8, Few)>,
) {
  var book = book_of(papers)
  for (choice, wanted) in choices {
    (before, allowed) = (copy book, allowed_transfers(book))
    if allowed.is_empty() { break }
    largest = allowed[Int(choice) % allowed.size]
    (from, to) = (largest.issue.job_id, largest.install.job_id)
    quantity = min(wanted, largest.quantity)
    accept(edit book, Transfer { ..largest, quantity })

    expect lacked(book, to, 5) == lacked(before, to, 5) - quantity
    for hour in 0..=5 {
      expect lacked(book, from, hour) == lacked(before, from, hour)
    }

    expect quantity + propose(book).sum(left => left.quantity)
      <= propose(before).sum(first => first.quantity)
  }
}

test "the order of the paperwork doesn't change the proposals" (papers: Papers) {
  book = book_of(papers)
  expect propose(book.reversed()) == propose(book)
}
