import keys
import random { Rng }
import tasks
import server/scenarios { Reply }
import ./scene { Storm, added, bolts, conflict, new_crew, with_server }

with scenarios
with keys.Keys, keys.KeyChecks = scene.server_keys()

// Each of jobs 1 to 4 has a pole with its id, which needs 99 bolts.
fn four_jobs() -> Storm {
  storm = scene.new_storm_of_bolts()
  for body in [`{"number":"WO-3"}`, `{"number":"WO-4"}`] {
    job = added(storm.engineer.post("/lines/1/jobs", body))
    _ = added(storm.engineer.post("/jobs/{job}/poles", `{"tag":"P-1","assemblies":{"B1":99}}`))
  }

  storm
}

// Job 1's bolts go up on job 2, and job 3's on job 1. These are entries 1 to 4.
fn chain(last_count: Int = 2, last_hour: Int = 9) -> Storm {
  storm = four_jobs()
  _ = storm.draw(2, job: 1, hour: 7)
  _ = storm.put_up(2, job: 2, hour: 8)
  _ = storm.draw(last_count, job: 3, hour: last_hour)
  _ = storm.put_up(2, job: 1, hour: 10)
  storm
}

// Jobs 1 and 2 have 4 and 3 bolts over, which come back on entry 4.
fn leftovers() -> Storm {
  storm = four_jobs()
  _ = storm.draw(4, job: 1, hour: 7)
  _ = storm.draw(6, job: 2, hour: 8)
  _ = storm.put_up(3, job: 2, hour: 9)
  _ = added(storm.give_back("R-1", none, 12, bolts(7), salvaged: bolts(2)))
  storm
}

data Contents is Json { transfers: List<Proposal>, placings: List<Placing> }

// What a draft or a settlement holds.
fn moves_in(reply: Reply) -> List<Text> {
  contents = json.decode<Contents>(reply.bytes())
  contents.transfers.map(
    one => "{one.quantity} from {one.from_job_id else 0} to {one.to_job_id else 0}"
  ) + contents.placings.map(one => "{one.quantity} on {one.job_id}")
}

// One figure of each of the statement's accounts.
fn figures(storm: Storm, name: Str) -> List<Int> {
  statement = storm.statement()
  List.filled_by(
    statement.int_at("accounts.size"),
    index => statement.int_at("accounts.{index}.{name}"),
  )
}

fn count_of(storm: Storm, list: Str) -> Int {
  storm.keeper.get(storm.path(list)).int_at("items.size")
}

test "a draft has a job both lend and borrow, which no single transfer may" {
  with_server(() => {
    storm = chain()
    expect storm.proposals().json_at("proposals") == "[]"
    expect storm.transfer("BOLT", 2, 1, 2).text_at("code") == "not_explained"

    draft = storm.draft()
    expect moves_in(draft) == ["2 from 1 to 2", "2 from 3 to 1"]
    expect draft.json_at("transfers.0")
      == `{"part":"BOLT","quantity":2,"issue_id":1,"build_id":2,"from_job_id":1,`
        + `"to_job_id":2,"drawn_at":"2027-02-27T23:00:00.000Z","used_at":"2027-02-28T00:00:00.000Z"}`
    expect draft.json_at("unaccounted") == "[]" and draft.json_at("is_cleared") == "true"
    expect not storm.is_cleared()
    expect new_crew("Bravo").leader.get(storm.path("draft-settlement")).status() == 404
  })
}

test "a draft moves nothing that was drawn at the moment of the build" {
  with_server(() => {
    storm = chain(last_hour: 10)
    draft = storm.draft()
    expect moves_in(draft).is_empty() and draft.json_at("is_cleared") == "false"
    expect draft.json_at("unaccounted")
      == `[{"part":"BOLT","charged":2,"unexplained":2,"proposed":0,"unplaced":0}]`
    expect conflict(storm.accept(draft)) == "nothing_to_settle"
  })
}

test "a pole that nothing explains doesn't stop the rest from being settled" {
  with_server(() => {
    storm = chain(last_count: 3)
    _ = storm.put_up(1, job: 4, hour: 6)
    expect moves_in(storm.draft()) == ["2 from 1 to 2", "2 from 3 to 1"]
    _ = added(storm.settle())
    expect figures(storm, "charged") == [0, 0, 1, 0]
      and figures(storm, "unexplained") == [0, 0, 0, 1]
    expect not storm.is_cleared()
  })
}

test "a truck return is placed on the jobs that had parts over" {
  with_server(() => {
    storm = leftovers()
    draft = storm.draft()
    expect moves_in(draft) == ["4 on 1", "3 on 2"]
    expect draft.json_at("placings.0") == `{"return_id":4,"job_id":1,"part":"BOLT","quantity":4}`
    expect storm.keeper.get("/lines/1/needs").int_at("parts.0.with_crews") == 7

    id = added(storm.accept(draft))
    expect figures(storm, "returned") == [4, 3, 0] and storm.is_cleared()
    expect storm.keeper.get("/lines/1/needs").int_at("parts.0.with_crews") == 0
    expect storm.keeper.get(storm.path("settlements/{id}")).json_at("placings")
      == draft.json_at("placings")

    for entry in [4, 1] {
      expect conflict(storm.void(storm.keeper, "entries/{entry}")) == "in_use"
    }

    expect storm.void(storm.engineer, "settlements/{id}").status() == 204
    for entry in [1, 4] {
      expect storm.void(storm.keeper, "entries/{entry}").status() == 204
    }
  })
}

test "a truck return that a late report makes doubtful isn't placed" {
  with_server(() => {
    storm = four_jobs()
    for hour in [7, 13] { _ = storm.draw(5, job: 1, hour: hour) }
    _ = storm.hand_back(5, job: none, hour: 11)
    _ = storm.put_up(5, job: 1, hour: 9)

    statement = storm.statement()
    expect statement.json_at("unaccounted")
      == `[{"part":"BOLT","charged":5,"unexplained":0,"proposed":0,"unplaced":5}]`
    expect statement.json_at("doubtful_returns") == `[{"entry_id":3,"part":"BOLT","quantity":5}]`
    expect moves_in(storm.draft()).is_empty()
  })
}

test "a truck return is taken though its parts are written off later, and placed once that's void" {
  with_server(() => {
    storm = four_jobs()
    _ = storm.draw(5, job: 1, hour: 7)
    lost = added(storm.write_off("W-1", 1, 11, bolts(5)))
    _ = storm.hand_back(5, job: none, hour: 10)

    statement = storm.statement()
    expect statement.json_at("unaccounted")
      == `[{"part":"BOLT","charged":0,"unexplained":0,"proposed":0,"unplaced":5}]`
    expect statement.json_at("doubtful_returns") == "[]" and not storm.is_cleared()
    expect conflict(storm.settle()) == "nothing_to_settle"

    expect storm.void(scene.manager(), "entries/{lost}").status() == 204
    expect moves_in(storm.draft()) == ["5 on 1"]
    _ = added(storm.settle())
    expect storm.is_cleared()
  })
}

test "a draft explains a pole before it places a truck return, even an earlier one" {
  with_server(() => {
    storm = four_jobs()
    _ = storm.draw(5, job: 1, hour: 7)
    _ = storm.hand_back(5, job: none, hour: 8)
    _ = storm.put_up(5, job: 2, hour: 10)
    expect moves_in(storm.draft()) == ["5 from 1 to 2"] and blocking(storm).is_empty()
    _ = added(storm.settle())

    statement = storm.statement()
    expect statement.json_at("unaccounted")
      == `[{"part":"BOLT","charged":0,"unexplained":0,"proposed":0,"unplaced":5}]`
    expect statement.json_at("doubtful_returns") == "[]"
  })
}

test "a settlement clears the crew, is only voided whole, and stays on record" {
  with_server(() => {
    storm = chain()
    settlement = "settlements/{added(storm.settle())}"
    expect storm.is_cleared()
    for name in ["issued", "transferred_out", "transferred_in", "installed"] {
      expect figures(storm, name)[0] == 2
    }

    for id in [1, 2] {
      expect conflict(storm.void(storm.engineer, "transfers/{id}")) == "in_use"
    }

    expect conflict(storm.void(storm.keeper, "entries/3")) == "in_use"

    expect storm.void(storm.engineer, settlement).status() == 204
    expect figures(storm, "charged") == [0, 0, 2] and figures(storm, "unexplained") == [0, 2, 0]
    listed = storm.keeper.get(storm.path("transfers"))
    for item in ["items.0", "items.1"] {
      expect listed.int_at("{item}.settlement_id") == 1 and listed.int_at("{item}.voided_by") == 2
    }

    voided = storm.crew.leader.get(storm.path(settlement))
    expect moves_in(voided) == ["2 from 1 to 2", "2 from 3 to 1"]
    expect voided.int_at("voided_by") == 2 and voided.text_at("void_reason") == "Misread the slip"
    expect conflict(storm.void(storm.engineer, settlement)) == "already_void"
    expect conflict(storm.void(storm.engineer, "transfers/1")) == "already_void"
  })
}

test "after a late report, a new settlement replaces the live one" {
  with_server(() => {
    storm = four_jobs()
    _ = storm.draw(5, job: 1, hour: 7)
    _ = storm.draw(5, job: 3, hour: 9)
    _ = storm.hand_back(5, job: none, hour: 10)
    _ = added(storm.settle())
    _ = storm.put_up(5, job: 2, hour: 8)
    expect moves_in(storm.draft()) == ["5 from 1 to 2", "5 on 3"]
    _ = added(storm.settle())
    expect storm.is_cleared()

    listed = storm.crew.leader.get(storm.path("settlements"))
    expect listed.int_at("items.size") == 2 and listed.text_at("items.0.void_reason") == "replaced"
    expect not listed.json_at("items.1").contains("void")
  })
}

test "a draft is accepted once, by an engineer, while that crew's books haven't changed" {
  with_server(() => {
    storm = chain()
    stale = storm.draft()
    for client in [storm.crew.leader, storm.keeper, scene.manager()] {
      expect Storm { ..storm, engineer: client }.accept(stale).status() == 403
    }

    _ = storm.draw(1, job: 1, hour: 11)
    expect storm.void(storm.keeper, "entries/5").status() == 204
    expect conflict(storm.accept(stale)) == "books_changed"
    expect count_of(storm, "settlements") == 0 and count_of(storm, "transfers") == 0

    draft = storm.draft()
    _ = storm.with_new_crew("Bravo").draw(1, job: 1, hour: 11)
    replies = simulate(only: [], () => tasks.map_index(2, _ => storm.accept(draft)))
    [won, lost] = replies.sorted_by(reply => reply.status()) else panic("there are two")
    expect won.status() == 201 and conflict(lost) == "books_changed"
    expect count_of(storm, "settlements") == 1 and count_of(storm, "transfers") == 2
  })
}

test "recording or voiding a settlement changes the version, even if it has only placings" {
  with_server(() => {
    storm = leftovers()
    first = storm.draft()
    id = added(storm.accept(first))
    second = storm.draft()
    expect conflict(storm.accept(first)) == "books_changed"
    expect storm.void(storm.engineer, "settlements/{id}").status() == 204
    for draft in [first, second] { expect conflict(storm.accept(draft)) == "books_changed" }
  })
}

test "a settlement can't be accepted while its parts are written off or its paperwork is voided" {
  rival = each("write-off", "entries/1", "entries/4")
  with_server(() => {
    storm = leftovers()
    draft = storm.draft()
    replies = simulate(only: [], () => tasks.map_index(2, index => {
      if index == 0 { return storm.accept(draft) }
      if rival == "write-off" { return storm.write_off("W-1", 1, 13, bolts(4)) }
      storm.void(storm.keeper, rival)
    }))

    expect replies.map(reply => reply.status()).sorted() is [201 | 204, 409]
  })
}

test "a settlement is recorded whole or not at all, whatever fails" {
  with_server(() => {
    storm = chain(last_count: 3)
    _ = storm.hand_back(1, job: none, hour: 12)
    (before, draft) = (storm.statement().body, storm.draft())
    reply = simulate(() => storm.accept(draft))
    if count_of(storm, "settlements") == 0 {
      expect reply.end is not :status(201) and storm.statement().body == before
    } else {
      expect count_of(storm, "settlements") == 1 and storm.is_cleared()
    }
  })
}

test "an empty draft replaces a settlement that late paperwork has made needless" {
  with_server(() => {
    storm = four_jobs()
    _ = storm.draw(4, job: 1, hour: 7)
    _ = storm.put_up(4, job: 2, hour: 9)
    first = "settlements/{added(storm.settle())}"
    _ = storm.draw(4, job: 2, hour: 8)
    _ = storm.put_up(4, job: 1, hour: 10)
    expect moves_in(storm.draft()).is_empty() and not storm.is_cleared()
    second = "settlements/{added(storm.settle())}"
    expect storm.is_cleared()

    replaced = storm.keeper.get(storm.path(first))
    for reason in ["void_reason", "transfers.0.void_reason"] {
      expect replaced.text_at(reason) == "replaced"
    }

    live = storm.keeper.get(storm.path(second))
    expect moves_in(live).is_empty() and not live.body.contains("void")
    expect storm.void(storm.engineer, second).status() == 204
    expect storm.is_cleared() and conflict(storm.settle()) == "nothing_to_settle"
  })
}

data Proposed is Json { proposals: List<Proposal> }

fn proposals(storm: Storm) -> List<Proposal> {
  json.decode<Proposed>(storm.proposals().bytes()).proposals
}

fn accept_proposal(storm: Storm, one: Proposal) -> Int {
  added(storm.transfer(one.part, one.quantity, one.issue_id, one.build_id))
}

fn blocking(storm: Storm) -> List<Int> {
  json.decode<List<Int>>(storm.draft().json_at("blocking_transfers"))
}

test "a draft lists the accepted proposal that keeps it from clearing the crew" {
  with_server(() => {
    storm = chain()
    _ = storm.draw(2, job: 3, hour: 11)
    _ = storm.put_up(2, job: 4, hour: 12)
    expect storm.draft().json_at("is_cleared") == "true" and blocking(storm).is_empty()

    [proposal] = proposals(storm) else panic("there's one")
    expect proposal.issue_id == 3 and proposal.to_job_id == 4
    id = accept_proposal(storm, proposal)
    expect storm.draft().json_at("unaccounted")
      == `[{"part":"BOLT","charged":2,"unexplained":2,"proposed":0,"unplaced":0}]`
    expect blocking(storm) == [id]

    expect storm.void(storm.engineer, "transfers/{id}").status() == 204
    expect blocking(storm).is_empty()
    _ = added(storm.settle())
    expect storm.is_cleared()
  })
}

test "a draft lists no transfer of a part that would be as short without it" {
  with_server(() => {
    storm = four_jobs()
    expect storm.engineer.post("/parts", `{"code":"NUT","name":"Nut","unit":"pc"}`).status() == 201
    assembly = `{"code":"N1","name":"One nut","parts":{"NUT":1}}`
    expect storm.engineer.post("/assemblies", assembly).status() == 201
    for pole in [2, 3] {
      plan = `{"assemblies":{"B1":5,"N1":4}}`
      expect storm.engineer.put("/poles/{pole}/assemblies", plan).status() == 204
    }

    _ = storm.draw(5, job: 1, hour: 7)
    _ = storm.hand_back(5, job: none, hour: 8)
    _ = storm.draw(5, job: 3, hour: 9)
    _ = storm.put_up(5, job: 2, hour: 10)
    _ = added(storm.build(3, 6, `{"N1":1}`))
    _ = added(storm.issue("N-1", 1, 7, `{"NUT":4}`))
    _ = added(storm.build(2, 9, `{"N1":4}`))

    ids = Map.of(proposals(storm), one => (copy one.part, accept_proposal(storm, one)))
    expect ids.size == 2 and blocking(storm) == [ids["BOLT"]]
    expect storm.void(storm.engineer, "transfers/{ids["BOLT"]}").status() == 204
    _ = added(storm.settle())
    expect storm.statement().json_at("unaccounted")
      == `[{"part":"NUT","charged":0,"unexplained":1,"proposed":0,"unplaced":0}]`
  })
}

test "a transfer that raises the shortfall is listed, even if a job's later slip clears the crew" {
  with_server(() => {
    storm = four_jobs()
    _ = storm.draw(2, job: 1, hour: 7)
    _ = storm.put_up(2, job: 2, hour: 10)
    id = accept_proposal(storm, proposals(storm)[0])
    _ = storm.put_up(2, job: 1, hour: 8)
    _ = storm.draw(2, job: 1, hour: 9)
    expect storm.is_cleared() and blocking(storm) == [id]
  })
}

type PaperKind = slip | report | truck_return
data Paper { kind: PaperKind, count: Int, job: Int, hour: Int }

// The papers of a crew that drew every bolt before using it, and handed back the rest. The slips
// and reports come in any order, and then the returns, which would be refused without their slips.
fn honest_papers(edit rng: Rng, jobs: Int, most: Int) -> List<Paper> {
  var hours = List.filled_by(24, hour => Int(hour)), papers = List<Paper>()
  rng.shuffle(edit hours)
  for three in hours[..3 * rng.between(2, 5)].chunks(3) {
    [drawn_at, one, other] = three.sorted() else panic("there are three")
    (used_at, returned_at) = if rng.chance(0.5) { (one, other) } else { (other, one) }
    (used, rest) = (rng.between(1, most), rng.below(most))
    papers.push(Paper {
      kind: :slip,
      count: used + rest,
      job: rng.between(1, jobs),
      hour: drawn_at,
    })

    papers.push(Paper { kind: :report, count: used, job: rng.between(1, jobs), hour: used_at })
    if rest > 0 {
      papers.push(Paper { kind: :truck_return, count: rest, job: 0, hour: returned_at })
    }
  }

  rng.shuffle(edit papers)
  papers.sorted_by(paper => paper.kind is :truck_return)
}

fn enter(storm: Storm, paper: Paper) {
  Paper { kind, count, job, hour } = paper
  _ = match kind {
    :slip => storm.draw(count, job, hour)
    :report => storm.put_up(count, job, hour)
    :truck_return => storm.hand_back(count, none, hour)
  }
}

// Runs `steps` for each of many new crews, on four jobs that have work for them all.
fn with_crews(count: Int, steps: fn(Storm)) {
  with_server(() => {
    storm = four_jobs()
    for pole in 1..=4 {
      expect storm.engineer.put("/poles/{pole}/assemblies", `{"assemblies":{"B1":1000}}`).status()
        == 204
    }

    for number in 0..count { steps(storm.with_new_crew("Crew {number}")) }
  })
}

test "whenever a draft says is_cleared, the crew is cleared once that has been sent back" {
  set_time_limit(2m)
  var rng = random.new(1), cleared_by_empty_drafts = 0
  with_crews(40, storm => {
    for paper in honest_papers(edit rng, jobs: 2, most: if rng.chance(0.7) { 1 } else { 2 }) {
      enter(storm, paper)
      (was_cleared, draft) = (storm.is_cleared(), storm.draft())
      if draft.json_at("is_cleared") == "false" {
        if rng.chance(0.3) { _ = storm.accept(draft) }  // Otherwise the settlement gets stale.
        continue
      }

      _ = storm.accept(draft)
      expect storm.is_cleared()
      if not was_cleared and moves_in(draft).is_empty() { cleared_by_empty_drafts += 1 }
    }
  })

  expect cleared_by_empty_drafts > 0
}

test "whatever was accepted, one settlement clears an honest crew once its blocking transfers are void" {
  set_time_limit(2m)
  var rng = random.new(1), blocked = 0, unblocked = 0
  with_crews(60, storm => {
    var accepted = List<Int>()
    for paper in honest_papers(edit rng, jobs: 4, most: 3) {
      enter(storm, paper)
      if rng.chance(0.05) { _ = storm.settle() }
      if rng.chance(0.7) {
        accepted.extend(proposals(storm).map(one => accept_proposal(storm, one)))
      }
    }

    if storm.draft().json_at("is_cleared") == "false" or not blocking(storm).is_empty() {
      expect blocking(storm) == accepted
      for id in accepted {
        expect storm.void(storm.engineer, "transfers/{id}").status() == 204
      }

      blocked += 1
    } else if not accepted.is_empty() {
      unblocked += 1
    }

    expect blocking(storm).is_empty()
    _ = storm.settle()
    expect storm.is_cleared()
  })

  expect blocked >= 5 and unblocked >= 5
}
