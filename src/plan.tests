import keys
import server/scenarios
import ./scene { new_storm, with_server }

with scenarios
with keys.Keys, keys.KeyChecks = scene.server_keys()

test "engineers list the damage, and crews read it" {
  with_server(() => {
    storm = new_storm()
    leader = storm.crew.leader
    expect leader.get("/lines").json_at("items") == `[{"id":1,"name":"Feeder 3"}]`
    expect leader.get("/lines/1/jobs").json_at("items.1") == `{"id":2,"number":"WO-2"}`
    expect leader.get("/jobs/1/poles").json_at("items.0.planned") == `{"A1":2,"C1":1}`
    expect leader.put("/poles/1/assemblies", `{"assemblies":{"A1":9}}`).status() == 403
    expect leader.get("/jobs/9/poles").status() == 404
  })
}

test "a job or a pole is listed once, with known assemblies" {
  with_server(() => {
    engineer = new_storm().engineer
    expect engineer.post("/lines", `{"name":"Feeder 3"}`).status() == 409
    expect engineer.post("/lines/1/jobs", `{"number":"WO-1"}`).status() == 409
    expect engineer.post("/lines/9/jobs", `{"number":"WO-9"}`).status() == 404
    expect engineer.post("/jobs/1/poles", `{"tag":"P-1","assemblies":{"A1":1}}`).status() == 409

    unknown = engineer.post("/jobs/1/poles", `{"tag":"P-2","assemblies":{"Z9":1}}`)
    expect unknown.status() == 400 and unknown.text_at("field") == "assemblies.Z9"
    expect engineer.get("/jobs/1/poles").int_at("items.size") == 1
  })
}

test "a new plan replaces a pole's last one" {
  with_server(() => {
    engineer = new_storm().engineer
    for planned in [`{"C1":2}`, "\{}", `{"A1":1}`] {
      expect engineer.put("/poles/1/assemblies", `{"assemblies":` + planned + "}").status() == 204
      expect engineer.get("/jobs/1/poles").json_at("items.0.planned") == planned
    }
  })
}

test "a new plan is refused for its sender's role before its pole is looked up" {
  with_server(() => {
    (storm, plan) = (new_storm(), `{"assemblies":{"A1":1}}`)
    expect storm.keeper.put("/poles/9/assemblies", plan).status() == 403
    expect storm.engineer.put("/poles/9/assemblies", plan).status() == 404
  })
}
