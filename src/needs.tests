import keys
import server/scenarios
import ./scene { Storm, added, new_storm, new_storm_of_bolts, with_server }

with scenarios
with keys.Keys, keys.KeyChecks = scene.server_keys()

// A part's row in a line's needs, as what's needed, what's with the crews and what's left to draw.
fn need(storm: Storm, index: Int) -> List<Int> {
  needs = storm.keeper.get("/lines/1/needs")
  ["needed", "with_crews", "to_draw"].map(name => needs.int_at("parts.{index}.{name}"))
}

test "a line's needs fall as its poles are built" {
  with_server(() => {
    storm = new_storm()
    expect storm.crew.leader.get("/lines/1/needs").status() == 403
    expect storm.keeper.get("/lines/1/needs").json_at("assemblies") == `{"A1":5,"C1":1}`
    expect [0, 1, 2].map(index => need(storm, index)) == [[1, 0, 1], [14, 0, 14], [8, 0, 8]]

    _ = added(storm.build(2, 10, `{"A1":3}`))
    _ = added(storm.build(1, 11, `{"C1":1}`))
    needs = storm.keeper.get("/lines/1/needs")
    expect needs.int_at("poles") == 2 and needs.int_at("poles_left") == 1
    expect needs.json_at("assemblies") == `{"A1":2}` and need(storm, 0) == [4, 0, 4]

    _ = added(storm.build(1, 12, `{"A1":2}`))
    expect storm.keeper.get("/lines/1/needs").body
      == `{"poles":2,"poles_left":0,"assemblies":{},"parts":[]}`
  })
}

test "what crews hold for a line needn't be drawn, unless it's up on another job's pole" {
  with_server(() => {
    storm = new_storm()
    bravo = storm.with_new_crew("Bravo")
    issue = storm.draw(10, job: 1, hour: 8)
    _ = added(bravo.issue("I-2", 2, 8, `{"BOLT":1,"ARM":5,"POST":2}`))
    _ = added(bravo.give_back("R-1", 2, 9, `{}`, salvaged: `{"BOLT":50}`))
    expect need(storm, 0) == [1, 5, 0] and need(storm, 1) == [14, 11, 3]

    expect storm.engineer.put("/parts/PIN/substitutes/POST", "").status() == 204
    expect storm.keeper.get("/lines/1/needs").json_at("parts.2.substitutes_with_crews")
      == `{"POST":2}`

    // Another line's stock doesn't count here, and its pole takes four of this line's bolts.
    _ = added(storm.engineer.post("/lines", `{"name":"Feeder 4"}`))
    job = added(storm.engineer.post("/lines/2/jobs", `{"number":"WO-3"}`))
    pole = added(storm.engineer.post("/jobs/{job}/poles", `{"tag":"Q-1","assemblies":{"A1":2}}`))
    _ = bravo.draw(100, job: job, hour: 8)
    build = added(storm.build(pole, 10, `{"A1":2}`))
    expect need(storm, 1) == [14, 7, 7]
    _ = added(storm.transfer("BOLT", 4, issue, build))
    expect need(storm, 1) == [14, 7, 7]
  })
}

test "parts that one crew drew and another put up are unexplained, and to_draw still counts on them" {
  with_server(() => {
    storm = new_storm_of_bolts(on_pole_1: 5, on_pole_2: 8)
    _ = storm.draw(5, job: 1, hour: 7)
    _ = added(storm.with_new_crew("Bravo").build(1, 9, `{"B1":5}`))
    expect need(storm, 0) == [8, 5, 3]
    expect storm.keeper.get("/lines/1/needs").int_at("parts.0.unexplained") == 5
  })
}

test "parts that are proposed for transfer to a line aren't unexplained, whichever line lends them" {
  lender = each(1, 3)
  with_server(() => {
    storm = new_storm_of_bolts(on_pole_1: 8, on_pole_2: 5)
    _ = added(storm.engineer.post("/lines", `{"name":"Feeder 4"}`))
    _ = added(storm.engineer.post("/lines/2/jobs", `{"number":"WO-3"}`))
    _ = storm.draw(5, job: lender, hour: 7)
    _ = storm.put_up(5, job: 2, hour: 9)
    expect need(storm, 0) == [8, 0, 8]
    expect storm.keeper.get("/lines/1/needs").int_at("parts.0.unexplained") == 0
  })
}
