// Tests the whole server against a plain model of the books.
import keys
import server/scenarios { Reply, kill, start }
import ./scene { Storm, added, manager, new_crew, new_storm, with_server }

with scenarios
with keys.Keys, keys.KeyChecks = scene.server_keys()

// The model follows only bolts. Each of the two jobs has one pole, whose id is the job's.

type Job = Int where 1 <= it <= 2
type Hour = Int where 1 <= it <= 4
type Few = Int where 1 <= it <= 3
type Paper = issue | build | give_back | salvage | write_off

type Action =
  | record(is_bravo: Bool, paper: Paper, job: Job, hour: Hour, count: Few)
  | accept_proposals
  | void_entry(u8)
  | crash

type Actions = List<Action> where it.size <= 14

data Recorded { id: Int, crew: Int, paper: Paper, job: Int, hour: Int, bolts: Int }
data Lent { from: Recorded, to: Recorded, bolts: Int }
data Model { entries: List<Recorded> = [], transfers: List<Lent> = [] }

fn Model.total(self, crew: Int, job: Int, paper: Paper, by_hour: Int = 24) -> Int {
  @entries
    .filter(
      entry => (entry.crew, entry.job, entry.paper) == (crew, job, paper) and entry.hour <= by_hour
    )
    .sum(entry => entry.bolts)
}

fn Model.lent(self, crew: Int, job: Int, by_hour: Int = 24) -> Int {
  @transfers
    .filter(lent => (lent.from.crew, lent.from.job) == (crew, job) and lent.from.hour <= by_hour)
    .sum(lent => lent.bolts)
}

// What was drawn by an hour and hasn't been returned, written off or lent.
fn Model.kept(self, crew: Int, job: Int, by_hour: Int) -> Int {
  gone = @total(crew, job, :give_back, by_hour) + @total(crew, job, :write_off, by_hour)
  @total(crew, job, :issue, by_hour) - gone - @lent(crew, job, by_hour)
}

fn Model.held(self, crew: Int, job: Int) -> Int {
  @kept(crew, job, 24) + @lent(crew, 3 - job) - @total(crew, job, :build)
}

fn Model.is_possible(self, crew: Int, job: Int) -> Bool {
  [1, 2, 3, 4].all(hour => @kept(crew, job, hour) >= 0)
}

fn send(storm: Storm, slip: Str, new: Recorded) -> Reply {
  bolts = `{"BOLT":` + "{new.bolts}}"
  match new.paper {
    :issue => storm.issue(slip, new.job, new.hour, bolts)
    :build => storm.build(new.job, new.hour, `{"A1":` + "{new.bolts / 2}}")
    :give_back => storm.give_back(slip, new.job, new.hour, bolts)
    :salvage => storm.give_back(slip, new.job, new.hour, `{}`, salvaged: bolts)
    :write_off => storm.write_off(slip, new.job, new.hour, bolts)
  }
}

fn Model.record(edit self, storm: Storm, slip: Str, new: Recorded) {
  after = Model { entries: @entries + [new], transfers: @transfers }
  is_allowed = match new.paper {
    :issue | :salvage => true
    :build => not @entries.any(entry => Recorded { ..entry, id: new.id, bolts: new.bolts } == new)
    :give_back | :write_off =>
      after.held(new.crew, new.job) >= 0 and after.is_possible(new.crew, new.job)
  }

  reply = send(storm, slip, new)
  expect reply.status() == if is_allowed { 201 } else { 409 }
  if is_allowed { @entries.push(Recorded { ..new, id: reply.int_at("id") }) }
}

fn Model.accept_proposals(edit self, storm: Storm) {
  reply = storm.proposals()
  for index in 0..reply.int_at("proposals.size") {
    [from, to] = ["issue_id", "build_id"].map(name => {
      id = reply.int_at("proposals.{index}.{name}")
      copy (@entries.first_where(entry => entry.id == id) else panic("it names a void entry"))
    }) else panic("there are two names")

    bolts = reply.int_at("proposals.{index}.quantity")
    expect from.paper == :issue
      and to.paper == :build
      and from.crew == to.crew
      and from.hour < to.hour
    expect bolts <= @held(from.crew, from.job) and bolts <= -@held(to.crew, to.job)
    _ = added(storm.transfer("BOLT", bolts, from.id, to.id))
    @transfers.push(Lent { from, to, bolts })
  }
}

fn Model.void(edit self, storm: Storm, entry: Recorded) {
  after = Model { entries: @entries.filter(other => other != entry), transfers: @transfers }
  is_allowed = after.is_possible(entry.crew, entry.job)
    and @transfers.all(lent => lent.from != entry and lent.to != entry)
  client = match entry.paper {
    :issue | :give_back | :salvage => storm.keeper
    :build => storm.crew.leader
    :write_off => manager()
  }

  expect storm.void(client, "entries/{entry.id}").status() == if is_allowed { 204 } else { 409 }
  if is_allowed { self = after }
}

fn Model.compare(self, storm: Storm) {
  (crew, statement) = (storm.crew.id, storm.statement())
  held = [1, 2].map(job => @held(crew, job))
  expect storm.owes("BOLT") == (held.sum(bolts => max(bolts, 0)), held.sum(bolts => max(-bolts, 0)))

  for index in 0..statement.int_at("accounts.size") {
    if statement.text_at("accounts.{index}.part") != "BOLT" { continue }
    job = statement.int_at("accounts.{index}.job_id")
    installed = @total(crew, job, :build) + min(@held(crew, job), 0)
    expect installed >= 0
    for (name, bolts) in [
      ("issued", @total(crew, job, :issue)),
      ("transferred_in", @lent(crew, 3 - job)),
      ("installed", installed),
      ("returned", @total(crew, job, :give_back)),
      ("transferred_out", @lent(crew, job)),
      ("written_off", @total(crew, job, :write_off)),
      ("salvaged", @total(crew, job, :salvage)),
    ] {
      expect statement.int_at("accounts.{index}.{name}") == bolts
    }
  }
}

test "the server agrees with a plain list of paperwork" (actions: Actions) {
  set_time_limit(2m)
  with_server(() => {
    alpha = new_storm()
    storms = [alpha, Storm { ..alpha, crew: new_crew("Bravo") }]
    for pole in 1..=2 {
      expect alpha.engineer.put("/poles/{pole}/assemblies", `{"assemblies":{"A1":99}}`).status()
        == 204
    }

    // Each run starts with something to propose.
    opening: List<Action> = [:record(false, :issue, 1, 2, 3), :record(false, :build, 2, 3, 1)]
    var model = Model {}
    for step, action in opening + actions {
      match action {
        :record(is_bravo, paper, job, hour, count) => {
          storm = storms[if is_bravo { 1 } else { 0 }]
          bolts = if paper is :build { 2 * count } else { count }
          model.record(storm, "S-{step}", Recorded {
            id: 0,
            crew: storm.crew.id,
            paper,
            job,
            hour,
            bolts,
          })
        }
        :accept_proposals => for storm in storms { model.accept_proposals(storm) }
        :void_entry(choice) => if not model.entries.is_empty() {
          entry = model.entries[Int(choice) % model.entries.size]
          model.void(storms[entry.crew - 1], entry)
        }
        :crash => {
          kill()
          start([])
        }
      }

      for storm in storms { model.compare(storm) }
    }
  })
}
