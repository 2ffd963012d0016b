import keys
import server/scenarios { Reply }
import ./scene { Storm, added, new_crew, with_server }

with scenarios
with keys.Keys, keys.KeyChecks = scene.server_keys()

// Each of jobs 1 to 4 has a pole with its id, which needs 99 bolts.
fn four_jobs() -> Storm {
  storm = scene.new_storm_of_bolts()
  for body in [`{"number":"WO-3"}`, `{"number":"WO-4"}`] {
    job = added(storm.engineer.post("/lines/1/jobs", body))
    _ = added(storm.engineer.post("/jobs/{job}/poles", `{"tag":"P-1","assemblies":{"B1":99}}`))
  }

  storm
}

fn bolts(count: Int) -> Text { json.object().put("BOLT", count).finish() }

fn draw(storm: Storm, count: Int, job: Int, hour: Int) {
  _ = added(storm.issue("I-{storm.crew.id}-{job}-{hour}", job, hour, bolts(count)))
}

fn put_up(storm: Storm, count: Int, job: Int, hour: Int) {
  _ = added(storm.build(job, hour, json.object().put("B1", count).finish()))
}

// Job 1's bolts go up on job 2, and job 3's on job 1. These are entries 1 to 4.
fn chain(last_count: Int = 2, last_hour: Int = 9) -> Storm {
  storm = four_jobs()
  draw(storm, 2, job: 1, hour: 7)
  put_up(storm, 2, job: 2, hour: 8)
  draw(storm, last_count, job: 3, hour: last_hour)
  put_up(storm, 2, job: 1, hour: 10)
  storm
}

// Jobs 1 and 2 have 4 and 3 bolts over, which come back on entry 4.
fn leftovers() -> Storm {
  storm = four_jobs()
  draw(storm, 4, job: 1, hour: 7)
  draw(storm, 6, job: 2, hour: 8)
  put_up(storm, 3, job: 2, hour: 9)
  _ = added(storm.give_back("R-1", none, 12, bolts(7), salvaged: bolts(2)))
  storm
}

data Contents is Json { transfers: List<Proposal>, placings: List<Placing> }

// What a draft or a settlement holds.
fn moves_in(reply: Reply) -> List<Text> {
  contents = json.decode<Contents>(reply.bytes())
  contents.transfers.map(
    one => "{one.quantity} from {one.from_job_id else 0} to {one.to_job_id else 0}"
  ) + contents.placings.map(one => "{one.quantity} on {one.job_id}")
}

test "a draft has a job both lend and borrow, which no single transfer may" {
  with_server(() => {
    storm = chain()
    expect storm.proposals().json_at("proposals") == "[]"
    expect storm.transfer("BOLT", 2, 1, 2).text_at("code") == "not_explained"

    draft = storm.draft()
    expect moves_in(draft) == ["2 from 1 to 2", "2 from 3 to 1"]
    expect draft.json_at("transfers.0")
      == `{"part":"BOLT","quantity":2,"issue_id":1,"build_id":2,"from_job_id":1,`
        + `"to_job_id":2,"drawn_at":"2027-02-27T23:00:00.000Z","used_at":"2027-02-28T00:00:00.000Z"}`
    expect draft.json_at("unaccounted") == "[]" and draft.json_at("is_cleared") == "true"
    expect not storm.is_cleared()
    expect Storm { ..storm, crew: scene.Crew { ..new_crew("Bravo"), id: 1 } }.draft().status()
      == 404
  })
}

test "a draft moves nothing that was drawn at the moment of the build" {
  with_server(() => {
    storm = chain(last_hour: 10)
    draft = storm.draft()
    expect moves_in(draft).is_empty() and draft.json_at("is_cleared") == "false"
    expect draft.json_at("unaccounted")
      == `[{"part":"BOLT","charged":2,"unexplained":2,"proposed":0,"unplaced":0}]`
  })
}

test "a pole that nothing explains doesn't stop the rest from being settled" {
  with_server(() => {
    storm = chain(last_count: 3)
    put_up(storm, 1, job: 4, hour: 6)
    expect moves_in(storm.draft()) == ["2 from 1 to 2", "2 from 3 to 1"]
  })
}

test "a truck return is placed on the jobs that had parts over" {
  with_server(() => {
    storm = leftovers()
    draft = storm.draft()
    expect moves_in(draft) == ["4 on 1", "3 on 2"]
    expect draft.json_at("placings.0") == `{"return_id":4,"job_id":1,"part":"BOLT","quantity":4}`
  })
}

test "a truck return that a late report makes doubtful isn't placed" {
  with_server(() => {
    storm = four_jobs()
    for hour in [7, 13] { draw(storm, 5, job: 1, hour: hour) }
    _ = added(storm.give_back("R-1", none, 11, bolts(5)))
    put_up(storm, 5, job: 1, hour: 9)

    statement = storm.statement()
    expect statement.json_at("unaccounted")
      == `[{"part":"BOLT","charged":5,"unexplained":0,"proposed":0,"unplaced":5}]`
    expect statement.json_at("doubtful_returns") == `[{"entry_id":3,"part":"BOLT","quantity":5}]`
    expect moves_in(storm.draft()).is_empty()
  })
}
