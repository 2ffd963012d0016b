// Helpers for tests that run the real server beside an empty database, on a simulated network and
// clock.
import json
import keys { FakeKeys }
import sql
import server/db { Schema }
import server/scenarios { Reply, TestClient, as_user }
import server/test_db
import ./database
import ./main

const admin_token: Str = "the admin's token for tests"

// The test database accepts any client, so its password is empty.
pub fn server_keys() -> FakeKeys {
  FakeKeys.with_keys([("DATABASE_URL", "".bytes), ("ADMIN_TOKEN", admin_token.bytes)])
}

pub fn with_server(scene: fn()) { test_db.run(main.main, database.Migrations.steps, scene) }

// The same, on rows that an earlier build saved.
pub fn with_old_rows(inserts: [Sql], scene: fn()) {
  test_db.run(main.main, database.Migrations.steps, inserts: inserts, scene)
}

pub fn with_token(name: Str, token: Str) -> TestClient {
  as_user(name).with_header("authorization", "Bearer {token}")
}

pub fn manager() -> TestClient { with_token("admin", admin_token) }

pub fn new_user(name: Str, role: Str) -> TestClient {
  body = json.object().put("name", name).put("role", role).finish()
  with_token(name, manager().post("/accounts", body).text_at("token"))
}

// Returns the id in the reply to a request that has to succeed.
pub fn added(reply: Reply) -> Int {
  expect reply.status() == 201
  reply.int_at("id")
}

// Returns the code, and then any field, in a reply that has to be a 409.
pub fn conflict(reply: Reply) -> Text {
  expect reply.status() == 409
  code = reply.text_at("code")
  if reply.body.contains(`"field":`) { "{code} {reply.text_at("field")}" } else { code }
}

// Returns the field in a reply that has to be a 400.
pub fn bad_field(reply: Reply) -> Text {
  expect reply.status() == 400
  reply.text_at("field")
}

pub data Crew { id: Int, leader: TestClient }

pub fn new_crew(name: Str) -> Crew {
  id = added(
    manager()
      .post("/crews", json.object().put("name", name).put("cooperative", "BOHECO I").finish())
  )
  body = json.object().put("name", name).put("role", "crew_leader").put("crew_id", id).finish()
  Crew { id, leader: with_token(name, manager().post("/accounts", body).text_at("token")) }
}

// Adds a few parts and assemblies, and returns the engineer who did.
pub fn new_catalog() -> TestClient {
  engineer = new_user("Ely", "engineer")
  for (code, unit) in [
    ("BOLT", "pc"),
    ("PIN", "pc"),
    ("POST", "pc"),
    ("ARM", "pc"),
    ("WIRE", "m"),
  ] {
    body =
      json.object().put("code", code).put("name", code.lower_ascii()).put("unit", unit).finish()
    expect engineer.post("/parts", body).status() == 201
  }

  for body in [
    `{"code":"A1","name":"Single phase","parts":{"BOLT":2,"PIN":1}}`,
    `{"code":"C1","name":"Three phase","parts":{"ARM":1,"BOLT":4,"PIN":3}}`,
  ] {
    expect engineer.post("/assemblies", body).status() == 201
  }

  engineer
}

// A line with two jobs. Job 1 has pole 1, which needs two A1 and a C1. Job 2 has pole 2, which
// needs three A1.
pub data Storm { engineer: TestClient, keeper: TestClient, crew: Crew }

pub fn new_storm() -> Storm {
  engineer = new_catalog()
  line = added(engineer.post("/lines", `{"name":"Feeder 3"}`))
  for (number, assemblies) in [("WO-1", `{"A1":2,"C1":1}`), ("WO-2", `{"A1":3}`)] {
    job = added(engineer.post("/lines/{line}/jobs", json.object().put("number", number).finish()))
    _ = added(engineer.post("/jobs/{job}/poles", `{"tag":"P-1","assemblies":` + assemblies + "}"))
  }

  Storm { engineer, keeper: new_user("Sol", "storekeeper"), crew: new_crew("Alpha") }
}

// The same, but each pole needs only that many of B1, an assembly of one bolt.
pub fn new_storm_of_bolts(on_pole_1: Int = 99, on_pole_2: Int = 99) -> Storm {
  storm = new_storm()
  assembly = `{"code":"B1","name":"One bolt","parts":{"BOLT":1}}`
  expect storm.engineer.post("/assemblies", assembly).status() == 201
  for (pole, count) in [(1, on_pole_1), (2, on_pole_2)] {
    plan = json.object().object("assemblies", json.object().put("B1", count)).finish()
    expect storm.engineer.put("/poles/{pole}/assemblies", plan).status() == 204
  }

  storm
}

// Adds a crew that works on the same jobs, and returns the storm as that crew sees it.
pub fn Storm.with_new_crew(self, name: Str) -> Storm { Storm { ..self, crew: new_crew(name) } }

// An hour of the day before the scene begins.
pub fn hour(number: Int) -> Text { "2027-02-28T{number.zero_pad(2)}:00:00+08:00" }

// A slip's body, with `rest` as its other members.
pub fn slip(number: Str, job: Int?, at_hour: Int, rest: Str) -> Text {
  on_job = if job is some(id) { `"job_id":` + "{id}," } else { "" }
  """
    \{"slip":"{number}",{on_job}"at":"{hour(at_hour)}",{rest}}
    """
}

pub fn Storm.path(self, rest: Str) -> Text { "/crews/{@crew.id}/{rest}" }

pub fn Storm.issue(self, number: Str, job: Int?, at_hour: Int, parts: Str) -> Reply {
  @keeper.post(@path("issues"), slip(number, job, at_hour, `"parts":` + parts))
}

pub fn Storm.give_back(
  self,
  number: Str,
  job: Int?,
  at_hour: Int,
  new: Str,
  salvaged: Str = `{}`,
) -> Reply {
  @keeper.post(
    @path("returns"),
    slip(number, job, at_hour, `"new":` + new + `,"salvaged":` + salvaged),
  )
}

pub fn Storm.write_off(self, number: Str, job: Int?, at_hour: Int, parts: Str) -> Reply {
  manager().post(
    @path("write-offs"),
    slip(number, job, at_hour, `"reason":"Lost in the flood","parts":` + parts),
  )
}

// A build report's body, which may go on with other members after `assemblies`.
pub fn report(pole: Int, at_hour: Int, assemblies: Str) -> Text {
  """
    \{"pole_id":{pole},"at":"{hour(at_hour)}","assemblies":{assemblies}}
    """
}

pub fn Storm.build(self, pole: Int, at_hour: Int, assemblies: Str) -> Reply {
  @crew.leader.post(@path("builds"), report(pole, at_hour, assemblies))
}

pub fn bolts(count: Int) -> Text { json.object().put("BOLT", count).finish() }

// These three enter paperwork for bolts, which has to be taken, and return its id. A slip's number
// comes from its crew, its job and its hour.
pub fn Storm.draw(self, count: Int, job: Int, hour: Int) -> Int {
  added(@issue("I-{@crew.id}-{job}-{hour}", job, hour, bolts(count)))
}

pub fn Storm.hand_back(self, count: Int, job: Int?, hour: Int) -> Int {
  added(@give_back("R-{@crew.id}-{job else 0}-{hour}", job, hour, bolts(count)))
}

// This is for `new_storm_of_bolts`, in which a job's pole has the job's id.
pub fn Storm.put_up(self, count: Int, job: Int, hour: Int) -> Int {
  added(@build(job, hour, json.object().put("B1", count).finish()))
}

pub fn Storm.transfer(self, part: Str, quantity: Int, issue_id: Int, build_id: Int) -> Reply {
  body = json.object().put("part", part).put("quantity", quantity)
  @engineer.post(
    @path("transfers"),
    body.put("issue_id", issue_id).put("build_id", build_id).finish(),
  )
}

pub fn Storm.proposals(self) -> Reply { @crew.leader.get(@path("proposals")) }

pub fn Storm.draft(self) -> Reply { @crew.leader.get(@path("draft-settlement")) }

pub fn Storm.accept(self, draft: Reply) -> Reply {
  @engineer.post(
    @path("settlements"),
    json.object().put("version", draft.text_at("version")).finish(),
  )
}

pub fn Storm.settle(self) -> Reply { @accept(@draft()) }

pub fn Storm.statement(self) -> Reply { @crew.leader.get(@path("statement")) }

pub fn Storm.is_cleared(self) -> Bool { @statement().json_at("is_cleared") == "true" }

// The crew's totals for a part, as what's charged and what's unexplained.
pub fn Storm.owes(self, part: Str) -> (Int, Int) {
  statement = @statement()
  for index in 0..statement.int_at("unaccounted.size") {
    row = "unaccounted.{index}"
    if statement.text_at("{row}.part") == part {
      return (statement.int_at("{row}.charged"), statement.int_at("{row}.unexplained"))
    }
  }

  (0, 0)
}

pub fn Storm.correct(self, entry_id: Int, at_hour: Int, reason: Str = "A wrong guess") -> Reply {
  @correct_to(entry_id, hour(at_hour), reason)
}

pub fn Storm.correct_to(self, entry_id: Int, at: Str, reason: Str = "A wrong guess") -> Reply {
  body = json.object().put("at", at).put("reason", reason).finish()
  @keeper.post(@path("entries/{entry_id}/correct-time"), body)
}

// `what` is a path below the crew's, such as "entries/3".
pub fn Storm.void(self, client: TestClient, what: Str) -> Reply {
  client.post(@path("{what}/void"), `{"reason":"Misread the slip"}`)
}
