// Tests the whole server, mostly against the plain model in model.tests.
import json { Json }
import keys
import random { Rng }
import sql
import time
import server/db
import server/scenarios { Reply, anonymous, kill, start }
import server/test_db
import ./model { Counts, Entry, Loan, Model, Paper, Placed, count, without_zeros }
import ./scene { Storm, added, manager, new_storm, new_user, with_server }

with scenarios
with keys.Keys, keys.KeyChecks = scene.server_keys()

test "a body has up to 64 KiB" {
  with_server(() => {
    (engineer, body) = (new_user("Ely", "engineer"), `{"name":"Feeder 3"}`)
    expect engineer.post("/lines", body.pad_end(65_536)).status() == 201
    expect engineer.post("/lines", body.pad_end(65_537)).status() == 413
  })
}

test "the health check needs no token" {
  with_server(() => { expect anonymous().get("/healthz").status() == 200 })
}

// ## Against the model

type Job = Int where 1 <= it <= 3
type Hour = Int where 1 <= it <= 4
type Few = Int where 0 <= it <= 6
type Planned = Int where 0 <= it <= 18

data Place { is_bravo: Bool, job: Job, hour: Hour }
data Bundle { bolts: Few = 0, pins: Few = 0, posts: Few = 0 }
data Work { a1: Few = 0, c1: Few = 0 }

// A `u8` picks one of what's been recorded. In a build, posts stand in for pins.
type Action =
  | issue(Place, Bundle)
  | give_back(Place, new: Bundle, salvaged: Bundle)
  | unload_truck(Place, new: Bundle, salvaged: Bundle)
  | write_off(Place, Bundle)
  | build(Place, Work, posts: Few, reused: Bundle)
  | approve_posts(Bool)
  | replan(Job, a1: Planned, c1: Few)
  | accept_proposals(is_reversed: Bool)
  | transfer(part: u8, issue: u8, build: u8, quantity: Few)
  | vary_proposal(u8, issue: u8, quantity: Few)
  | correct_time(u8, Hour)
  | void_entry(u8)
  | void_transfer(u8)
  | settle(is_bravo: Bool)
  | void_settlement(u8)
  | crash

type Actions = List<Action> where it.size <= 14

fn Bundle.counts(self) -> Counts {
  without_zeros([("BOLT", @bolts), ("PIN", @pins), ("POST", @posts)])
}

fn Work.counts(self) -> Counts { without_zeros([("A1", @a1), ("C1", @c1)]) }

fn Place.entry(self, paper: Paper, new: Counts, old_parts: Counts = Map()) -> Entry {
  Entry { crew: if @is_bravo { 2 } else { 1 }, job: @job, hour: @hour, paper, new, old_parts }
}

fn pick<T: Copy>(items: [T], choice: u8) -> T? {
  if items.is_empty() { none } else { copy items[Int(choice) % items.size] }
}

// The server, as each of two crews sees it, and the model. `seen` has each outcome so far.
data Run { storms: List<Storm>, model: Model, slips: Int = 0, seen: Set<Text> = Set() }

// Jobs 1 and 2 are on line 1, and job 3 is on line 2.
fn new_run() -> Run {
  alpha = new_storm()
  _ = added(alpha.engineer.post("/lines", `{"name":"Feeder 4"}`))
  _ = added(alpha.engineer.post("/lines/2/jobs", `{"number":"WO-3"}`))
  _ = added(alpha.engineer.post("/jobs/3/poles", `{"tag":"P-1","assemblies":{"A1":1}}`))

  var run = Run { storms: [alpha, alpha.with_new_crew("Bravo")], model: Model {} }
  for job in model.jobs { run.replan(job, without_zeros([("A1", 12), ("C1", 6)])) }
  run
}

fn Run.answers(edit self, what: Str, reply: Reply, status: Int) -> Bool {
  expect (what, reply.status()) == (what, status)
  @seen.add("{what} {status}")
  status < 300
}

fn Run.replan(edit self, job: Int, plan: Counts) {
  var after = copy @model
  after.plans[job] = plan
  is_allowed = after.left_to_build(job, "A1") >= 0 and after.left_to_build(job, "C1") >= 0
  body = `{"assemblies":` + json.encode(plan) + "}"
  reply = @storms[0].engineer.put("/poles/{job}/assemblies", body)
  if @answers("replan", reply, if is_allowed { 204 } else { 409 }) { @model = after }
}

fn Run.record_slip(edit self, entry: Entry) {
  @slips += 1
  (storm, slip, new) = (copy @storms[entry.crew - 1], "S-{@slips}", json.encode(entry.new))
  reply = match entry.paper {
    :issue => storm.issue(slip, entry.job, entry.hour, new)
    :write_off => storm.write_off(slip, entry.job, entry.hour, new)
    _ => storm.give_back(slip, entry.job, entry.hour, new, json.encode(entry.old_parts))
  }

  after = Model { ..@model, entries: @model.entries + [Entry { ..entry, id: Int.max_value() }] }
  is_covered = entry.paper is :issue or entry.job is none or entry.new.all((part, _) => {
    book = after.book(entry.crew, part)
    book.held(entry.job) >= 0 and book.is_possible()
  })

  is_doubted = entry.paper is :give_back and model.parts.any(part => {
    after.book(entry.crew, part).doubtful() != @model.book(entry.crew, part).doubtful()
  })

  expect reply.contains("not_in_hand") == (is_covered and is_doubted)
  if is_covered and is_doubted {
    _ = @answers("not_in_hand", reply, 409)
    return
  }

  came_back = entry.new.keys().first_where(part => {
    entry.paper is :write_off
      and is_covered
      and @model.book(entry.crew, part).unplaced() > 0
      and after.shortfall(entry.crew, part) > @model.shortfall(entry.crew, part)
  })

  expect reply.contains("already_returned") == (came_back is not none)
  if came_back is some(part) {
    _ = @answers("already_returned", reply, 409)
    expect reply.text_at("field") == "parts.{part}"
    return
  }

  is_empty = entry.new.is_empty() and entry.old_parts.is_empty()
  if @answers("{entry.paper}", reply, if is_empty { 400 } else if is_covered { 201 } else { 409 }) {
    @model.entries.push(Entry { ..entry, id: reply.int_at("id") })
  }
}

fn Run.build(edit self, place: Place, assemblies: Counts, posts: Int, reused: Counts) {
  standard = model.standard_parts(assemblies)
  swapped = without_zeros([("PIN", -posts), ("POST", posts)])
  new = without_zeros(model.parts.map(part => {
    (copy part, count(standard, part) + count(swapped, part) - count(reused, part))
  }))

  entry = Entry { ..place.entry(:build, new, reused), assemblies }

  status = if assemblies.is_empty() {
    400
  } else if assemblies.any((code, built) => built > @model.left_to_build(place.job, code))
      or (posts > 0 and not @model.is_post_approved) {
    409
  } else if new.any((_, quantity) => quantity < 0) {
    400
  } else if @model.entries.any(
    other => other.paper is :build
      and (other.crew, other.job, other.hour) == (entry.crew, entry.job, entry.hour)
  ) {
    409
  } else {
    201
  }

  swaps = if posts == 0 { "" } else { `{"part":"PIN","substitute":"POST","quantity":` + "{posts}}" }
  rest = json.encode(assemblies)
    + `,"reused":`
    + json.encode(reused)
    + `,"substitutions":[`
    + swaps
    + "]"
  reply = @storms[entry.crew - 1].build(place.job, entry.hour, rest)
  if @answers(
    if posts > 0 { "substitute" } else if reused.is_empty() { "build" } else { "reuse" },
    reply,
    status,
  ) {
    @model.entries.push(Entry { ..entry, id: reply.int_at("id") })
  }
}

fn Run.transfer(edit self, what: Str, loan: Loan, status: Int) {
  before = @model.book(loan.from.crew, loan.part)
  reply = @storms[loan.from.crew - 1].transfer(loan.part, loan.quantity, loan.from.id, loan.to.id)
  if not @answers(what, reply, status) { return }

  // These don't rest on how the model chooses transfers.
  @model.loans.push(Loan { ..loan, id: reply.int_at("id") })
  expect loan.from.crew == loan.to.crew and loan.from.hour < loan.to.hour
  expect loan.quantity <= min(before.held(loan.from.job), -before.held(loan.to.job))
  expect @model.book(loan.from.crew, loan.part).is_possible()
}

fn Run.try_transfer(edit self, loan: Loan) {
  is_allowed = @model.book(loan.from.crew, loan.part).allows(loan)
  @transfer("transfer", loan, if loan.quantity == 0 { 400 } else if is_allowed { 201 } else { 409 })
}

// Void paperwork piles up without limit, so no sum may load it, even to skip it. Whatever is voided
// gets a void twin, whose time and quantities fail any request that reads them.
fn add_unreadable_entry(like_id: Int) {
  execute("""
    with twin as (
      insert into entry (crew_id, job_id, kind, at, pole_id, recorded_by, voided_by, voided_at, void_reason)
      select crew_id, job_id, kind, 'infinity', pole_id, recorded_by, voided_by, voided_at, void_reason
      from entry where id = {like_id} returning id)
    insert into movement (entry_id, crew_id, part, kind, quantity)
    select twin.id, crew_id, part, kind, {Int.max_value()} from twin, movement where entry_id = {like_id}
    """)
}

fn add_unreadable_transfer(like_id: Int) {
  execute("""
    insert into transfer (crew_id, part, quantity, issue_id, build_id, recorded_by, voided_by, voided_at, void_reason)
    select crew_id, part, {Int.max_value()}, issue_id, build_id, recorded_by, voided_by, voided_at, void_reason
    from transfer where id = {like_id}
    """)
}

fn execute(statement: sql.Statement) {
  with db.Pool = db.new_pool(), db.Db = test_db.of_scene() { _ = db.execute(statement) }
}

fn Run.void_entry(edit self, entry: Entry) {
  after = Model { ..@model, entries: @model.entries.filter(other => other != entry) }
  is_allowed = model.parts.all(part => after.book(entry.crew, part).is_possible())
    and @model.loans.all(loan => loan.from != entry and loan.to != entry)
    and @model.placed.all(placed => placed.from != entry)
  storm = copy @storms[entry.crew - 1]
  client = match entry.paper {
    :issue | :give_back => storm.keeper
    :build => storm.crew.leader
    :write_off => manager()
  }

  reply = storm.void(client, "entries/{entry.id}")
  if @answers("void {entry.paper}", reply, if is_allowed { 204 } else { 409 }) {
    @model = after
    add_unreadable_entry(entry.id)
  }
}

// What each job was issued and is charged with, by the server's own account.
fn charges(storm: Storm) -> List<(Int?, Text, Int, Int)> {
  json.decode<model.Statement>(storm.statement().bytes()).accounts.map(account => {
    (account.job_id, copy account.part, account.issued, account.charged)
  })
}

data Correction { from: Moment, to: Moment }
data History is Json { at: Moment, corrections: List<Correction> }

fn history(storm: Storm, entry_id: Int) -> History {
  json.decode<History>(storm.keeper.get(storm.path("entries/{entry_id}")).bytes())
}

fn Run.correct_time(edit self, entry: Entry, hour: Int) {
  after = @model.with_time(entry, hour)
  (what, status) = if entry.paper is not :issue {
    ("not_an_issue", 409)
  } else if hour == entry.hour {
    ("same time", 400)
  } else if not after.loans.all(loan => loan.is_in_time()) {
    ("drawn after use", 409)
  } else if not model.parts.all(part => after.book(entry.crew, part).is_possible()) {
    ("drawn after credit", 409)
  } else {
    (if hour < entry.hour { "earlier" } else { "later" }, 204)
  }

  storm = copy @storms[entry.crew - 1]
  charged = charges(storm)
  var expected = history(storm, entry.id)
  if @answers(what, storm.correct(entry.id, hour), status) {
    @model = after
    to = time.parse(scene.hour(hour)) else panic("it's a time")
    expected.corrections.push(Correction { from: expected.at, to })
    expected.at = to
  }

  expect history(storm, entry.id) == expected and charges(storm) == charged
}

data Placing { return_id: Int, job_id: Int, part: Text, quantity: Int }
data Moves is Json { transfers: List<Proposal>, placings: List<Placing> }
data Outcome is Json { unaccounted: List<model.Unaccounted>, is_cleared: Bool }

// Judges a draft, and returns the model with it accepted.
fn with_draft(before: Model, crew: Int, moves: Moves) -> Model {
  var after = copy before
  for part in model.parts {
    book = before.book(crew, part)
    loans = moves.transfers.filter(one => one.part == part).map(one => {
      Loan {
        part,
        quantity: one.quantity,
        from: book.entry(one.issue_id),
        to: book.entry(one.build_id),
      }
    })

    placed = moves.placings.filter(one => one.part == part).map(one => {
      Placed { part, quantity: one.quantity, from: book.entry(one.return_id), job: one.job_id }
    })

    _ = book.judge_draft(loans, placed)
    after.loans.extend(loans.map(loan => Loan { ..loan, is_single: false }))
    after.placed.extend(placed)
  }

  after
}

fn Run.settle(edit self, crew: Int) {
  storm = copy @storms[crew - 1]
  (before, draft) = (@model.without_settlement(crew), storm.draft())
  moves = json.decode<Moves>(draft.bytes())
  var after = with_draft(before, crew, moves)
  model.Statement { unaccounted, is_cleared, .. } = after.statement(crew)
  expect json.decode<Outcome>(draft.bytes()) == Outcome { unaccounted, is_cleared }

  what = if @model.settlements.has(crew) { "replace" } else { "settle" }
  reply = storm.accept(draft)
  has_nothing_to_settle = after == before and not @model.settlements.has(crew)
  if not @answers(what, reply, if has_nothing_to_settle { 409 } else { 201 }) { return }
  recorded = storm.crew.leader.get(storm.path("settlements/{reply.int_at("id")}"))
  expect json.decode<Moves>(recorded.bytes()) == moves

  after.settlements[crew] = reply.int_at("id")
  for index in 0..moves.transfers.size {
    after.loans[before.loans.size + index].id = recorded.int_at("transfers.{index}.id")
  }

  @model = after
}

fn Run.act(edit self, action: Action) {
  engineer = copy @storms[0].engineer
  match action {
    :issue(place, bundle) => @record_slip(place.entry(:issue, bundle.counts()))
    :write_off(place, bundle) => @record_slip(place.entry(:write_off, bundle.counts()))
    :give_back(place, new, salvaged) =>
      @record_slip(place.entry(:give_back, new.counts(), salvaged.counts()))
    :unload_truck(place, new, salvaged) =>
      @record_slip(Entry { ..place.entry(:give_back, new.counts(), salvaged.counts()), job: none })
    :build(place, work, posts, reused) => @build(place, work.counts(), posts, reused.counts())
    :replan(job, a1, c1) => @replan(job, without_zeros([("A1", a1), ("C1", c1)]))
    :approve_posts(is_approved) => {
      reply =
        engineer.call(if is_approved { "PUT" } else { "DELETE" }, "/parts/PIN/substitutes/POST", "")
      _ = @answers(
        "approval",
        reply,
        if is_approved or @model.is_post_approved { 204 } else { 404 },
      )
      @model.is_post_approved = is_approved
    }
    :accept_proposals(is_reversed) => {
      loans = @model.proposals(1) + @model.proposals(2)
      for loan in if is_reversed { loans.reversed() } else { loans } {
        @transfer("proposal", loan, 201)
      }
    }
    :transfer(part_choice, issue, build, quantity) => {
      from = pick(@model.entries.filter(entry => entry.paper is :issue), issue) else return
      to = pick(@model.entries.filter(entry => entry.paper is :build), build) else return
      part = pick(from.new.keys(), part_choice) else return
      @try_transfer(Loan { part, quantity, from, to })
    }
    :vary_proposal(choice, issue, quantity) => {
      loan = pick(@model.proposals(1) + @model.proposals(2), choice) else return
      issues = @model.book(loan.to.crew, loan.part).entries.filter(entry => entry.paper is :issue)
      @try_transfer(Loan { ..loan, quantity, from: pick(issues, issue) else return })
    }
    :correct_time(choice, hour) => {
      slips = @model.entries.filter(entry => entry.paper is :issue)
      lenders = @model.loans.map(loan => copy loan.from)
      @correct_time(pick(lenders + slips + @model.entries, choice) else return, hour)
    }
    :void_entry(choice) => {
      // Those that a transfer names are few, so they get more chances.
      named = @model.loans.flat_map(loan => [loan.from, loan.to])
      @void_entry(pick(named + @model.entries, choice) else return)
    }
    :void_transfer(choice) => {
      loan = pick(@model.loans, choice) else return
      reply = @storms[loan.from.crew - 1].void(engineer, "transfers/{loan.id}")
      if not @answers("void transfer", reply, if loan.is_single { 204 } else { 409 }) { return }
      @model.loans.retain(other => other != loan)
      add_unreadable_transfer(loan.id)
    }
    :settle(is_bravo) => @settle(if is_bravo { 2 } else { 1 })
    :void_settlement(choice) => {
      crew = pick(@model.settlements.keys(), choice) else return
      reply = @storms[crew - 1].void(engineer, "settlements/{@model.settlements[crew]}")
      _ = @answers("void settlement", reply, 204)
      @model = @model.without_settlement(crew)
    }
    :crash => {
      kill()
      start([])
    }
  }
}

data Proposals is Json { proposals: List<Proposal> }

data Proposal {
  part: Text,
  quantity: Int,
  issue_id: Int,
  build_id: Int,
  from_job_id: Int?,
  to_job_id: Int?,
}

fn Run.compare(self) {
  for (line, jobs) in [(1, [1, 2]), (2, [3])] {
    reply = @storms[0].keeper.get("/lines/{line}/needs")
    expect json.decode<model.Needs>(reply.bytes()) == @model.needs(jobs)
  }

  for storm in @storms {
    statement = json.decode<model.Statement>(storm.statement().bytes())
    expect statement == @model.statement(storm.crew.id)
    expect statement.accounts.all(account => account.installed >= 0)
    expect storm.draft().json_at("blocking_transfers")
      == json.encode(@model.blocking_transfers(storm.crew.id))
    expect json.decode<Proposals>(storm.proposals().bytes()).proposals
      == @model.proposals(storm.crew.id).map(Loan { part, quantity, from, to, .. } => Proposal {
        part,
        quantity,
        issue_id: from.id,
        build_id: to.id,
        from_job_id: from.job,
        to_job_id: to.job,
      })
  }
}

fn play(actions: [Action]) -> Set<Text> {
  var run = new_run()
  for action in actions {
    run.act(action)
    run.compare()
    if not run.model.statement(1).doubtful_returns.is_empty() { run.seen.add("doubtful") }
    if run.model.blocking_transfers(1).size > 2 { run.seen.add("several blocking") }
  }

  run.seen
}

test "the server agrees with a plain list of paperwork" (actions: Actions) {
  set_time_limit(2m)

  // Each run starts with something to propose.
  opening: List<Action> = [
    :issue(Place { is_bravo: false, job: 1, hour: 2 }, Bundle { bolts: 3, pins: 2, posts: 1 }),
    :build(Place { is_bravo: false, job: 2, hour: 3 }, Work { a1: 1 }, 0, Bundle {}),
  ]

  with_server(() => { _ = play(opening + actions) })
}

// Plays each run on a new server: the `opening`, and then the actions of each random turn. Each of
// `outcomes` has to be seen in some run, or the test has missed what it's for.
fn play_at_random(
  runs: Int,
  turns: Int,
  turn: fn(edit Rng) -> List<Action>,
  outcomes: [Text],
  opening: [Action] = [],
) {
  var rng = random.new(1), seen = Set<Text>()
  for _ in 0..runs {
    var actions = copy opening
    for _ in 0..turns { actions.append(turn(edit rng)) }
    with_server(() => seen.add_all(play(actions)))
  }

  for outcome in outcomes { expect seen.has(outcome) }
}

// Most generated actions are refused, and their runs are short. These are small enough to work.
fn likely_action(edit rng: Rng) -> Action {
  place = Place { is_bravo: rng.chance(0.2), job: rng.between(1, 3), hour: rng.between(1, 4) }
  (small, other) = (small_bundle(edit rng), small_bundle(edit rng))
  [first, second, third] = rng.bytes(3) else panic("there are three")
  match rng.below(25) {
    // Job 3 draws nothing, so it has to borrow.
    0..=3 => :issue(
      Place { ..place, job: rng.between(1, 2) },
      Bundle { bolts: rng.below(7), pins: rng.below(4), posts: rng.below(2) },
    )
    4..=5 => :give_back(place, small, other)
    6 => :write_off(place, small)
    7..=8 => :build(place, Work { a1: rng.below(3), c1: rng.below(2) }, 0, Bundle {})
    9..=11 => :build(place, Work { a1: rng.between(1, 2) }, rng.below(3), small)
    12 => :approve_posts(rng.chance(0.7))
    13 => :accept_proposals(false)
    14 => :transfer(first, second, third, 1)
    15..=17 => :vary_proposal(first, second, rng.between(1, 2))
    18..=20 => :void_entry(first)
    21 => :void_transfer(first)
    22 => :accept_proposals(true)
    _ => :replan(place.job, rng.below(19), rng.below(7))
  }
}

fn small_bundle(edit rng: Rng) -> Bundle {
  Bundle { bolts: rng.below(3), pins: rng.below(3) / 2, posts: rng.below(3) / 2 }
}

test "the server agrees with the model through a long storm, in which each step is taken and refused" {
  set_time_limit(3m)
  var outcomes: List<Text> = ["proposal 201", "void transfer 204"]
  for what in ["give_back", "write_off", "build", "substitute", "reuse", "transfer"] {
    outcomes.extend(["{what} 201", "{what} 409"])
  }

  for what in ["void issue", "void build", "replan"] {
    outcomes.extend(["{what} 204", "{what} 409"])
  }

  play_at_random(runs: 1, turns: 300, turn: rng => [likely_action(edit rng)], outcomes: outcomes)
}

// One crew's bolts, with so many voids that its stock stays low.
fn action_on_low_stock(edit rng: Rng) -> Action {
  place = Place {
    is_bravo: false,
    job: if rng.chance(0.7) { 1 } else { 2 },
    hour: rng.between(1, 4),
  }

  few = Bundle { bolts: rng.between(1, 2) }
  match rng.below(20) {
    // The large issues come last, so they raise its charge without putting more in hand earlier.
    0..=2 => :issue(place, if place.hour == 4 { Bundle { bolts: 6 } } else { few })
    3..=5 => :build(place, Work { a1: 1 }, 0, Bundle { bolts: rng.below(2), pins: 1 })
    6..=10 => :give_back(place, few, Bundle { bolts: rng.below(2) })
    11 => :write_off(place, few)
    12 => if rng.chance(0.5) { :accept_proposals(false) } else { :void_transfer(0) }
    _ => :void_entry(u8(rng.below(256)))
  }
}

test "the server agrees with the model on a crew that keeps running out, whatever paper comes first" {
  set_time_limit(3m)

  // Stock still piles up in a long run, so each of these starts with none.
  play_at_random(runs: 10, turns: 40, turn: rng => [action_on_low_stock(edit rng)], outcomes: [
    "give_back 201", "not_in_hand 409", "doubtful",
  ])
}

fn action_from_one_truck(edit rng: Rng) -> Action {
  place = Place { is_bravo: rng.chance(0.1), job: rng.between(1, 3), hour: rng.between(1, 4) }
  match rng.below(20) {
    0..=2 => :issue(place, Bundle { bolts: rng.between(1, 4), pins: rng.below(3) })
    3..=4 => :build(place, Work { a1: 1 }, 0, Bundle {})
    5..=7 => :unload_truck(place, Bundle { bolts: rng.below(4) }, small_bundle(edit rng))
    8..=10 => :settle(place.is_bravo)
    11 => :void_settlement(0)
    12..=13 => :void_entry(u8(rng.below(256)))
    14 => :void_transfer(u8(rng.below(256)))
    _ => likely_action(edit rng)
  }
}

test "the server agrees with the model as paperwork comes and goes around settlements" {
  set_time_limit(3m)
  play_at_random(runs: 8, turns: 60, turn: rng => [action_from_one_truck(edit rng)], outcomes: [
    "settle 201",
    "settle 409",
    "replace 201",
    "void settlement 204",
    "void transfer 409",
    "void give_back 409",
    "proposal 201",
    "doubtful",
  ])
}

fn turn_that_may_correct(edit rng: Rng) -> List<Action> {
  action = action_from_one_truck(edit rng)
  if not rng.chance(0.5) { return [action] }
  [action, :correct_time(u8(rng.below(256)), rng.between(1, 4))]
}

test "the server agrees with the model as slips' times are corrected" {
  set_time_limit(3m)
  play_at_random(runs: 8, turns: 40, turn: turn_that_may_correct, outcomes: [
    "earlier 204",
    "later 204",
    "same time 400",
    "not_an_issue 409",
    "drawn after use 409",
    "drawn after credit 409",
    "replace 201",
    "doubtful",
  ])
}

test "the server agrees with the model once proposals have lent parts that had come back" {
  set_time_limit(3m)
  both = Bundle { bolts: 2, pins: 1 }
  opening: List<Action> = [
    :issue(Place { is_bravo: false, job: 1, hour: 1 }, both),
    :unload_truck(Place { is_bravo: false, job: 1, hour: 2 }, both, Bundle {}),
    :issue(Place { is_bravo: false, job: 3, hour: 3 }, both),
    :build(Place { is_bravo: false, job: 2, hour: 4 }, Work { a1: 1 }, 0, Bundle {}),
    :vary_proposal(0, 0, 1),
    :accept_proposals(true),  // The pin's id comes between the bolts'.
  ]

  play_at_random(
    runs: 8,
    turns: 15,
    turn: rng => [action_from_one_truck(edit rng)],
    outcomes: ["several blocking", "settle 201"],
    opening: opening,
  )
}

fn turn_with_write_off(edit rng: Rng) -> List<Action> {
  place = Place { is_bravo: false, job: rng.between(1, 3), hour: rng.between(2, 4) }
  [action_from_one_truck(edit rng), :write_off(place, small_bundle(edit rng))]
}

test "the server agrees with the model as parts are written off around truck returns" {
  set_time_limit(3m)
  play_at_random(runs: 8, turns: 25, turn: turn_with_write_off, outcomes: [
    "write_off 201",
    "write_off 409",
    "already_returned 409",
    "settle 201",
  ])
}
