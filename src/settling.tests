import random { Rng }
import ./ledger { Kind }
import ./model { Book, Entry, Loan, Paper, Placed }
import ./samples { moved }

type Job = Int where 1 <= it <= 3
type Few = Int where 1 <= it <= 4
type Hour = Int where 1 <= it <= 8

// Leaves out the returns and write-offs that weren't yet drawn. Any other book can be recorded,
// since reports may come in last and slips may be voided.
fn book_of(papers: [(Paper, Few, Hour, Job?)]) -> Book {
  var book = Book { part: "BOLT", entries: [], loans: [] }
  for id, (paper, quantity, hour, job) in papers {
    if job is none and paper is not :give_back { continue }
    new = model.without_zeros([("BOLT", quantity)])
    book.entries.push(Entry { id, crew: 1, job, hour, paper, new })
    if not book.is_possible() { _ = book.entries.pop() }
  }

  book.entries.sort_by(entry => entry.hour)
  book
}

table kind_of(paper: Paper) -> Kind {
  :issue     => :issued
  :build     => :installed
  :give_back => :returned
  :write_off => :written_off
}

// Each hour becomes a microsecond, so that no moment lies between two of them.
fn movements_of(book: Book) -> List<Movement> {
  book.entries.map(entry => {
    quantity = model.count(entry.new, "BOLT")
    Movement {
      ..moved(kind_of(entry.paper), quantity, 0, entry.job, quantity - book.own(entry)),
      entry_id: entry.id,
      at: Moment.epoch() + 1us * entry.hour,
    }
  })
}

// Has the model judge the book's draft, and returns the book with that accepted.
fn settle(book: Book) -> Book {
  drafted = draft(movements_of(book))
  expect draft(movements_of(book).reversed()) == drafted
  book.judge_draft(
    drafted.transfers.map(Transfer { issue, install, quantity } => Loan {
      part: "BOLT",
      quantity,
      from: book.entry(issue.entry_id),
      to: book.entry(install.entry_id),
    }),
    drafted.placings.map(Placing { return_id, job_id, part, quantity } => {
      Placed { part, quantity, from: book.entry(return_id), job: job_id }
    }),
  )
}

// Each transfer as the hour of its slip, the hour of its report, and its quantity.
fn transfers_in(book: Book) -> List<(Int, Int, Int)> {
  book.loans.map(loan => (loan.from.hour, loan.to.hour, loan.quantity))
}

test "a job lends what it needs later, if it can borrow by then" {
  late = each(3, 4)
  book = book_of([(:issue, 2, 1, 1), (:build, 2, 2, 2), (:issue, 2, late, 3), (:build, 2, 4, 1)])
  expect transfers_in(settle(book)) == if late == 3 { [(1, 2, 2), (3, 4, 2)] } else { [] }
}

test "the proposals give way if they'd take the only slip that a truck return could be from" {
  book =
    book_of([(:issue, 2, 1, 1), (:give_back, 2, 2, none), (:issue, 2, 3, 3), (:build, 2, 4, 2)])
  expect book.proposals()[0].from.hour == 1
  expect transfers_in(settle(book)) == [(3, 4, 2)] and settle(book).unplaced() == 0
}

test "a draft keeps every rule" (papers: List<(Paper, Few, Hour, Job?)>) {
  _ = settle(book_of(papers))
}

fn busy_book(edit rng: Rng) -> Book {
  var papers = List<(Paper, Few, Hour, Job?)>()
  for _ in 0..rng.between(4, 18) {
    (quantity, hour, job) = (rng.between(1, 4), rng.between(1, 7), rng.between(1, 3))
    papers.push(match rng.below(14) {
      0..=5 => (:issue, quantity, hour, job)
      6..=9 => (:build, quantity, hour + 1, job)
      10..=11 => (:give_back, quantity, hour + 1, none)
      12 => (:give_back, quantity, hour, job)
      _ => (:write_off, quantity, hour, job)
    })
  }

  // Late paperwork and voids can leave any single transfer that's possible.
  var book = book_of(papers)
  for id in 0..rng.below(12) {
    (from, to) =
      (copy (rng.choice(book.entries) else break), copy (rng.choice(book.entries) else break))
    loan = Loan { id, part: "BOLT", quantity: 1, from, to }
    if loan.is_in_time() and book.with_moves([loan], []).is_possible() { book.loans.push(loan) }
  }

  book
}

test "a draft keeps every rule on busy books, many of which the proposals can't settle" {
  set_time_limit(2m)
  var rng = random.new(1), beyond_proposals = 0
  for _ in 0..5_000 {
    book = busy_book(edit rng)
    if settle(book).loans != book.loans + book.proposals() { beyond_proposals += 1 }
  }

  expect beyond_proposals > 100
}

test "one settlement clears a crew that drew each part before using it, and handed back the rest" {
  set_time_limit(2m)
  var rng = random.new(1)
  for _ in 0..1_000 {
    var papers = List<(Paper, Few, Hour, Job?)>()
    for _ in 0..rng.between(1, 7) {
      (quantity, hour) = (rng.between(1, 4), rng.between(1, 7))
      used = rng.between(0, quantity)
      papers.push((:issue, quantity, hour, rng.between(1, 3)))
      if used > 0 {
        papers.push((:build, used, rng.between(hour + 1, 8), rng.between(1, 3)))
      }

      if used < quantity {
        papers.push((:give_back, quantity - used, rng.between(hour, 8), none))
      }
    }

    rng.shuffle(edit papers)
    after = settle(book_of(papers))
    expect model.jobs.all(job => after.held(job) == 0)
    expect after.unplaced() == 0 and after.doubtful().is_empty()
  }
}
