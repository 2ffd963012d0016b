// A plain model of the books, written from README.md and NOTES.md, which main.tests compares the
// server with. It calls none of the server's code, and follows parts one by one where that's
// simplest.
import json { Json }

pub type Counts = Map<Text, Int>

pub const jobs: List<Int> = [1, 2, 3]
pub const parts: List<Text> = ["ARM", "BOLT", "PIN", "POST"]
const hours: List<Int> = [1, 2, 3, 4, 5, 6, 7, 8]

pub fn count(counts: Counts, code: Str) -> Int { counts.get(code) else 0 }

pub fn without_zeros(pairs: [(Text, Int)]) -> Counts {
  Map.of_pairs(pairs.filter(((_, number)) => number != 0))
}

// The assemblies are scene.tests's.
pub fn standard_parts(assemblies: Counts) -> Counts {
  (a1, c1) = (count(assemblies, "A1"), count(assemblies, "C1"))
  without_zeros([("ARM", c1), ("BOLT", 2 * a1 + 4 * c1), ("PIN", a1 + 3 * c1)])
}

pub type Paper = issue | build | give_back | write_off

// `old_parts` is what was salvaged or reused. Each job has one pole, whose id is the job's.
pub data Entry {
  id: Int = 0,
  crew: Int,
  job: Int?,
  hour: Int,
  paper: Paper,
  new: Counts,
  old_parts: Counts = Map(),
  assemblies: Counts = Map(),
}

pub data Loan {
  id: Int = 0,
  part: Text,
  quantity: Int,
  from: Entry,
  to: Entry,
  is_single: Bool = true,
}

pub fn Loan.is_in_time(self) -> Bool {
  @from.paper is :issue and @to.paper is :build and @from.job != @to.job and @from.hour < @to.hour
}

// New stock `from` a truck return, which counts as returned on a job.
pub data Placed { part: Text, quantity: Int, from: Entry, job: Int }

// It holds only what isn't void.
pub data Model {
  entries: List<Entry> = [],
  loans: List<Loan> = [],
  placed: List<Placed> = [],
  settlements: Map<Int, Int> = Map(),  // The id of each crew's.
  plans: Map<Int, Counts> = Map(),
  is_post_approved: Bool = false,
}

pub fn Model.left_to_build(self, job: Int, assembly: Str) -> Int {
  built =
    @entries.sum(entry => if entry.job == job { count(entry.assemblies, assembly) } else { 0 })
  count(@plans.get(job) else Map(), assembly) - built
}

pub fn Model.without_settlement(self, crew: Int) -> Model {
  var after = copy self
  after.loans.retain(loan => loan.is_single or loan.from.crew != crew)
  after.placed.retain(placed => placed.from.crew != crew)
  _ = after.settlements.swap_remove(crew)
  after
}

pub fn Model.with_time(self, slip: Entry, hour: Int) -> Model {
  var after = copy self
  for edit entry in after.entries {
    if entry == slip { entry.hour = hour }
  }

  for edit loan in after.loans {
    if loan.from == slip { loan.from.hour = hour }
  }

  after
}

// ## One crew's paperwork for one part

pub data Book { part: Text, entries: List<Entry>, loans: List<Loan>, placed: List<Placed> = [] }

pub fn Model.book(self, crew: Int, part: Str) -> Book {
  Book {
    part,
    entries: @entries
      .filter(entry => entry.crew == crew and (entry.new.has(part) or entry.old_parts.has(part)))
      .sorted_by(entry => (entry.hour, entry.id)),
    loans: @loans.filter(loan => loan.from.crew == crew and loan.part == part),
    placed: @placed.filter(placed => placed.from.crew == crew and placed.part == part),
  }
}

pub fn Book.entry(self, id: Int) -> Entry {
  @entries.first_where(entry => entry.id == id) else panic("the book has no such entry")
}

fn Book.papers(self, job: Int?, paper: Paper) -> List<Entry> {
  @entries.filter(entry => entry.job == job and entry.paper == paper)
}

// What an entry lists, and hasn't lent, borrowed or placed.
pub fn Book.own(self, entry: Entry) -> Int {
  moved = @loans.filter(loan => loan.from == entry or loan.to == entry).sum(loan => loan.quantity)
  count(entry.new, @part)
    - moved
    - @placed.filter(placed => placed.from == entry).sum(placed => placed.quantity)
}

fn Book.own_by(self, job: Int?, paper: Paper, hour: Int) -> Int {
  @papers(job, paper).sum(entry => if entry.hour <= hour { @own(entry) } else { 0 })
}

fn Book.placed_by(self, job: Int?, hour: Int) -> Int {
  @placed.sum(placed => if placed.job == job and placed.from.hour <= hour {
    placed.quantity
  } else {
    0
  })
}

// What was drawn by an hour and hasn't been returned, written off or lent.
fn Book.kept(self, job: Int?, hour: Int) -> Int {
  @own_by(job, :issue, hour)
    - @own_by(job, :give_back, hour)
    - @own_by(job, :write_off, hour)
    - @placed_by(job, hour)
}

pub fn Book.held(self, job: Int?) -> Int { @kept(job, 24) - @own_by(job, :build, 24) }

pub fn Book.unplaced(self) -> Int { @own_by(none, :give_back, 24) }

// No entry lends or borrows more than it lists, and nothing goes back before it was drawn.
pub fn Book.is_possible(self) -> Bool {
  @entries.all(entry => @own(entry) >= 0)
    and jobs.all(job => hours.all(hour => @kept(job, hour) >= 0))
}

// ## Doubtful returns

pub data Doubtful { entry_id: Int, part: Text, quantity: Int }

// Goes through the day, and takes each part off the crew's truck if there's one on it.
pub fn Book.doubtful(self) -> List<Doubtful> {
  var on_truck = 0, doubtful = List<Doubtful>()
  for hour in hours {
    for paper in [Paper.issue, :write_off, :build, :give_back] {
      for entry in @entries.filter(entry => entry.hour == hour and entry.paper == paper) {
        var lacked = 0
        for _ in 0..count(entry.new, @part) {
          if paper is :issue {
            on_truck += 1
          } else if on_truck > 0 {
            on_truck -= 1
          } else {
            lacked += 1
          }
        }

        if paper is :give_back and lacked > 0 {
          doubtful.push(Doubtful { entry_id: entry.id, part: @part, quantity: lacked })
        }
      }
    }
  }

  doubtful
}

// ## Proposals

// Each entry, once for each of its parts.
fn Book.pieces(self, job: Int?, paper: Paper) -> List<Entry> {
  var pieces = List<Entry>()
  for entry in @papers(job, paper) {
    for _ in 0..@own(entry) { pieces.push(entry) }
  }

  for placed in @placed.filter(placed => paper is :give_back and placed.job == job) {
    for _ in 0..placed.quantity { pieces.push(placed.from) }
  }

  pieces
}

// The pieces that jobs have over, and those that they're short of, oldest first.
fn Book.loose_pieces(self) -> (List<Entry>, List<Entry>) {
  var spare = List<Entry>(), short = List<Entry>()
  for job in jobs {
    var in_hand = @pieces(job, :issue), lacked = List<Entry>()
    for need in @pieces(job, :give_back) + @pieces(job, :write_off) + @pieces(job, :build) {
      in_time = in_hand.count(piece => piece.hour <= need.hour)
      if in_time > 0 { _ = in_hand.remove(in_time - 1) } else { lacked.push(need) }
    }

    spare.extend(in_hand[..max(@held(job), 0)])
    short.extend(lacked[lacked.size - max(-@held(job), 0)..])
  }

  (
    spare.sorted_by(piece => (piece.hour, piece.id)),
    short.sorted_by(piece => (piece.hour, piece.id)),
  )
}

pub fn Book.proposals(self) -> List<Loan> {
  var (spare, short) = @loose_pieces()
  var loans = List<Loan>()
  for to in short {
    if spare.is_empty() or spare[0].hour >= to.hour { continue }
    from = spare.remove(0)
    if loans.last() is some(last) and (last.from.id, last.to.id) == (from.id, to.id) {
      loans[loans.size - 1].quantity += 1
    } else {
      loans.push(Loan { part: @part, quantity: 1, from, to })
    }
  }

  loans
}

pub fn Book.allows(self, loan: Loan) -> Bool {
  (spare, short) = @loose_pieces()
  loan.from.hour < loan.to.hour
    and loan.quantity <= spare.count(piece => piece == loan.from)
    and loan.quantity <= short.count(piece => piece == loan.to)
}

// ## Drafts
// Many drafts may be right, so the model only judges one.

pub fn Book.with_moves(self, loans: [Loan], placed: [Placed]) -> Book {
  Book { ..self, loans: @loans + loans, placed: @placed + placed }
}

fn Book.unexplained(self) -> Int { jobs.sum(job => max(-@held(job), 0)) }

// How short a job was at its worst.
fn Book.worst(self, job: Int) -> Int {
  var worst = 0
  for hour in hours {
    worst = max(worst, @own_by(job, :build, hour) - @kept(job, hour))
  }

  worst
}

fn Book.is_no_worse(self, before: Book, job: Int) -> Bool {
  min(before.held(job), 0) <= @held(job) <= max(before.held(job), 0)
    and @worst(job) <= before.worst(job)
    and hours.all(hour => @kept(job, hour) >= 0)
}

fn Book.shortfall(self) -> Int {
  var pool = List<Int>()
  for job in jobs {
    var drawn = @pieces(job, :issue).map(piece => piece.hour)
    for credit in @pieces(job, :give_back) + @pieces(job, :write_off) {
      _ = drawn.remove(drawn.count(hour => hour <= credit.hour) - 1)
    }

    pool.extend(drawn)
  }

  takers = @entries.filter(entry => entry.paper is :build or entry.job is none)
  var on_truck = 0, shortfall = 0
  for hour in hours {
    for paper in [Paper.build, :give_back] {
      if paper is :give_back { on_truck += pool.count(drawn => drawn == hour) }
      wanted = takers.sum(entry => if (entry.hour, entry.paper) == (hour, paper) {
        @own(entry)
      } else {
        0
      })

      shortfall += max(wanted - on_truck, 0)
      on_truck = max(on_truck - wanted, 0)
    }
  }

  shortfall
}

// As a draft works it out.
pub fn Model.shortfall(self, crew: Int, part: Str) -> Int {
  @without_settlement(crew).book(crew, part).shortfall()
}

// The ids of the single transfers of each part whose shortfall would be lower without them.
pub fn Model.blocking_transfers(self, crew: Int) -> List<Int> {
  parts
    .map(part => @without_settlement(crew).book(crew, part))
    .filter(book => Book { ..book, loans: [] }.shortfall() < book.shortfall())
    .flat_map(book => book.loans.map(loan => loan.id))
    .sorted()
}

// Places each returned part, oldest first, on any job that's charged with one and can do without.
fn Book.with_most_placed(self) -> Book {
  var book = copy self
  for from in @pieces(none, :give_back) {
    for job in jobs {
      after = book.with_moves([], [Placed { part: @part, quantity: 1, from, job }])
      if after.is_no_worse(self, job) {
        book = after
        break
      }
    }
  }

  book
}

// Expects the draft to keep every rule, and returns the book with it accepted.
pub fn Book.judge_draft(self, loans: [Loan], placed: [Placed]) -> Book {
  after = @with_moves(loans, placed)
  expect loans.all(loan => loan.is_in_time() and loan.quantity > 0)
  expect placed.all(one => one.from.job is none and jobs.has(one.job) and one.quantity > 0)
  expect after.is_possible()
  for job in jobs {
    expect after.is_no_worse(self, job)

    // No more of a job's poles rest on its own later slips than did before.
    expect after.worst(job) + min(after.held(job), 0) <= @worst(job) + min(@held(job), 0)
  }

  plain = @with_moves(@proposals(), []).with_most_placed()
  expect after.unexplained() <= plain.unexplained()
  expect after.unexplained() + after.unplaced() <= @shortfall()
  if plain.unexplained() + plain.unplaced() <= @shortfall() { expect loans == @proposals() }
  after
}

// ## Replies

pub data Statement is Json {
  is_cleared: Bool,
  unaccounted: List<Unaccounted>,
  doubtful_returns: List<Doubtful>,
  accounts: List<Account>,
}

pub data Unaccounted { part: Text, charged: Int, unexplained: Int, proposed: Int, unplaced: Int }

pub data Account {
  job_id: Int?,
  part: Text,
  issued: Int,
  transferred_in: Int,
  installed: Int,
  returned: Int,
  transferred_out: Int,
  written_off: Int,
  charged: Int,
  unexplained: Int,
  reused: Int,
  salvaged: Int,
}

fn Book.new(self, job: Int?, paper: Paper) -> Int {
  @papers(job, paper).sum(entry => count(entry.new, @part))
}

fn Book.worn(self, job: Int?, paper: Paper) -> Int {
  @papers(job, paper).sum(entry => count(entry.old_parts, @part))
}

fn Book.account(self, job: Int) -> Account {
  Account {
    job_id: job,
    part: @part,
    issued: @new(job, :issue),
    transferred_in: @loans.filter(loan => loan.to.job == job).sum(loan => loan.quantity),
    installed: @new(job, :build) + min(@held(job), 0),
    returned: @new(job, :give_back) + @placed_by(job, 24),
    transferred_out: @loans.filter(loan => loan.from.job == job).sum(loan => loan.quantity),
    written_off: @new(job, :write_off),
    charged: max(@held(job), 0),
    unexplained: max(-@held(job), 0),
    reused: @worn(job, :build),
    salvaged: @worn(job, :give_back),
  }
}

fn Book.truck_account(self) -> Account {
  Account {
    job_id: none,
    part: @part,
    issued: 0,
    transferred_in: 0,
    installed: 0,
    returned: 0,
    transferred_out: 0,
    written_off: 0,
    charged: 0,
    unexplained: 0,
    reused: 0,
    salvaged: @worn(none, :give_back),
  }
}

pub fn Model.statement(self, crew: Int) -> Statement {
  books = parts.map(part => @book(crew, part))
  open = books.filter(book => book.unplaced() > 0 or jobs.any(job => book.held(job) != 0))
  unaccounted = open.map(book => Unaccounted {
    part: book.part,
    charged: jobs.sum(job => max(book.held(job), 0)),
    unexplained: jobs.sum(job => max(-book.held(job), 0)),
    proposed: book.proposals().sum(loan => loan.quantity),
    unplaced: book.unplaced(),
  })

  var accounts = List<Account>()
  for job in jobs {
    for book in books {
      if book.entries.any(entry => entry.job == job) { accounts.push(book.account(job)) }
    }
  }

  accounts.extend(books.map(book => book.truck_account()).filter(account => account.salvaged > 0))
  doubtful = books.flat_map(book => book.doubtful())
  Statement {
    is_cleared: unaccounted.is_empty() and doubtful.is_empty(),
    unaccounted,
    doubtful_returns: @entries.flat_map(entry => doubtful.filter(row => row.entry_id == entry.id)),
    accounts,
  }
}

pub fn Model.proposals(self, crew: Int) -> List<Loan> {
  parts.flat_map(part => @book(crew, part).proposals())
}

pub data Needs is Json { poles: Int, poles_left: Int, assemblies: Counts, parts: List<Need> }

pub data Need {
  part: Text,
  needed: Int,
  with_crews: Int,
  to_draw: Int,
  unexplained: Int,
  substitutes_with_crews: Counts,
}

fn Model.with_crews(self, line_jobs: [Int], part: Str) -> Int {
  [1, 2].map(crew => @book(crew, part)).sum(book => {
    proposed = book.proposals().filter(loan => line_jobs.any(job => job == loan.from.job))
    line_jobs.sum(job => max(book.held(job), 0)) - proposed.sum(loan => loan.quantity)
  })
}

fn Model.unexplained(self, line_jobs: [Int], part: Str) -> Int {
  [1, 2].map(crew => @book(crew, part)).sum(book => {
    accepted = Book { ..book, loans: book.loans + book.proposals() }
    line_jobs.sum(job => max(-accepted.held(job), 0))
  })
}

pub fn Model.needs(self, line_jobs: [Int]) -> Needs {
  assemblies = without_zeros(["A1", "C1"].map(code => {
    (Text(code), line_jobs.sum(job => @left_to_build(job, code)))
  }))

  Needs {
    poles: line_jobs.count(job => not @plans[job].is_empty()),
    poles_left: line_jobs.count(job => @left_to_build(job, "A1") + @left_to_build(job, "C1") > 0),
    assemblies,
    parts: standard_parts(assemblies).map((part, needed) => Need {
      part,
      needed,
      with_crews: @with_crews(line_jobs, part),
      to_draw: max(needed - @with_crews(line_jobs, part), 0),
      unexplained: @unexplained(line_jobs, part),
      substitutes_with_crews: if part == "PIN" and @is_post_approved {
        Map.of_pairs([("POST", @with_crews(line_jobs, "POST"))])
      } else {
        Map()
      },
    }),
  }
}
