import json
import keys
import server/access_test { Customer }
import server/scenarios { Reply }
import server/test_db
import server/two_worlds
import ./scene { Storm, added, manager, new_crew, new_storm, new_user, with_server }

with scenarios
with keys.Keys, keys.KeyChecks = scene.server_keys()

// Each request would work, and its own role goes last. Build reports have two roles, and are tried
// in builds.tests.
test "each write is refused to every role but its own" {
  with_server(() => {
    storm = new_storm()
    _ = added(storm.issue("I-1", 1, 8, `{"BOLT":10}`))
    _ = added(storm.build(2, 10, `{"A1":1}`))
    _ = added(storm.issue("I-2", 2, 8, `{"ARM":1}`))
    bolt = scene.slip("S-1", 1, 11, `"parts":{"BOLT":1}`)
    why = `{"reason":"A mistake"}`
    clients = [
      (Role.crew_leader, storm.crew.leader),
      (Role.storekeeper, storm.keeper),
      (Role.engineer, storm.engineer),
      (Role.manager, manager()),
    ]

    writes: List<(Role, Text, Text)> = [
      (:manager, "POST /accounts", `{"name":"Bo","role":"engineer"}`),
      (:manager, "POST /accounts/5/token", ""),
      (:manager, "DELETE /accounts/5/token", ""),
      (:manager, "POST /crews", `{"name":"Bravo","cooperative":"CEBECO II"}`),
      (:engineer, "POST /parts", `{"code":"NUT","name":"Nut","unit":"pc"}`),
      (:engineer, "PUT /parts/PIN/substitutes/POST", ""),
      (:engineer, "DELETE /parts/PIN/substitutes/POST", ""),
      (:engineer, "POST /assemblies", `{"code":"E1","name":"Guy","parts":{"BOLT":1}}`),
      (:engineer, "POST /lines", `{"name":"Feeder 4"}`),
      (:engineer, "POST /lines/1/jobs", `{"number":"WO-3"}`),
      (:engineer, "POST /jobs/1/poles", `{"tag":"P-2","assemblies":{"A1":1}}`),
      (:engineer, "PUT /poles/1/assemblies", `{"assemblies":{"A1":1}}`),
      (:storekeeper, "POST /crews/1/issues", bolt),
      (:storekeeper, "POST /crews/1/returns", bolt.replace("parts", "new")),
      (:manager, "POST /crews/1/write-offs", bolt.replace(`"parts"`, `"reason":"Lost","parts"`)),
      (
        :engineer,
        "POST /crews/1/transfers",
        `{"part":"BOLT","quantity":1,"issue_id":1,"build_id":2}`,
      ),
      (:engineer, "POST /crews/1/transfers/1/void", why),
      (
        :storekeeper,
        "POST /crews/1/entries/3/correct-time",
        `{"at":"2027-02-28T07:00:00+08:00","reason":"A guess"}`,
      ),
      (:storekeeper, "POST /crews/1/entries/3/void", why),
      (:engineer, "POST /crews/1/settlements", `{"version":"1-10"}`),
      (:engineer, "POST /crews/1/settlements/1/void", why),
    ]

    for (role, route, body) in writes {
      (method, path) = route.cut(' ')
      for (other, client) in clients.sorted_by(((other, _)) => other == role) {
        status = client.call(method, path else panic("a route has a path"), body).status()
        expect if other == role { status is 201 | 204 } else { status == 403 }
      }
    }
  })
}

fn with_storm(steps: fn()) {
  with_server(() => {
    _ = new_storm()
    steps()
  })
}

// The test varies the requests that it has seen, so these have every member, and two of each list.
fn send_full_requests(storm: Storm) {
  (id, two, plan) = (storm.crew.id, `{"BOLT":1,"PIN":1}`, `{"A1":50,"C1":50}`)
  assembly = `{"name":"Guy","parts":` + two + `,"code":"E` + "{id}" + `"}`
  expect storm.engineer.post("/assemblies", assembly).status() == 201
  pole = added(
    storm.engineer.post("/jobs/2/poles", `{"tag":"F-` + "{id}" + `","assemblies":` + plan + "}")
  )
  expect storm.engineer.put("/poles/{pole}/assemblies", `{"assemblies":` + plan + "}").status()
    == 204

  _ = added(storm.issue("F-{id}", 1, 8, `{"BOLT":40,"PIN":40}`))
  _ = added(storm.give_back("F-{id}", 1, 13, two, salvaged: two))
  _ = added(storm.write_off("F-{id}", 1, 13, two))
  swap = `{"part":"PIN","substitute":"POST","quantity":1}`
  rest = `,"reused":` + two + `,"substitutions":[` + "{swap},{swap}]"
  _ = added(storm.build(pole, 14, `{"A1":1,"C1":1}` + rest))
}

fn set_up_crew(name: Str) -> Customer {
  storm = Storm {
    engineer: new_user("Ely", "engineer"),
    keeper: new_user("Sol", "storekeeper"),
    crew: new_crew(name),
  }

  id = storm.crew.id
  pole = added(
    storm.engineer.post(
      "/jobs/2/poles",
      json.object().put("tag", "Q-{id}").object("assemblies", json.object().put("A1", 99)).finish(),
    )
  )
  issue = added(storm.issue("I-{name.upper_ascii()}", 1, 8, `{"BOLT":` + "{50 + id}}"))
  for at_hour in [6, 7] {
    expect storm.correct(issue, at_hour, "Asked {name}").status() == 204
  }

  build = added(storm.build(pole, 10, `{"A1":3}`))
  for _ in 0..2 { _ = added(storm.transfer("BOLT", 1, issue, build)) }
  _ = storm.void(storm.crew.leader, "entries/{added(storm.build(pole, 11, `{"A1":1}`))}")
  _ = added(storm.build(pole, 12, `{"A1":1}`))
  _ = added(storm.give_back("R-{id}", 1, 13, `{"BOLT":1}`))
  _ = added(storm.write_off("W-{id}", 1, 13, `{"BOLT":1}`))
  _ = storm.void(storm.engineer, "transfers/{added(storm.transfer("BOLT", 1, issue, build))}")
  _ = storm.engineer.put("/parts/PIN/substitutes/POST", "")
  send_full_requests(storm)
  _ = storm.engineer.delete("/parts/PIN/substitutes/POST")
  _ = added(storm.give_back("T-{id}", none, 15, `{"BOLT":1}`))
  _ = storm.void(storm.engineer, "settlements/{added(storm.settle())}")
  _ = added(storm.settle())
  Customer {
    people: [storm.crew.leader],
    staff: [manager(), storm.engineer, storm.keeper],
    staff_only: [
      "/accounts/*",
      "/lines/:line_id/needs",
      "/parts/:part/substitutes/:substitute",
      "/poles/*",
      "/crews/:crew_id/issues",
      "/crews/:crew_id/entries/:entry_id/correct-time",
      "/crews/:crew_id/returns",
      "/crews/:crew_id/write-offs",
      "POST /crews/:crew_id/transfers/*",
      "POST /crews/:crew_id/settlements/*",
    ],
    never_changes: [
      ([storm.crew.leader], "select * from entry where kind <> 'build_report'"),
      ([storm.crew.leader], "select * from correction"),
      ([storm.crew.leader], "select * from transfer"),
      ([storm.crew.leader], "select * from settlement"),
      ([storm.crew.leader], "select * from placement"),
      ([storm.crew.leader], "select * from task"),
    ],
  }
}

// This finds each route by itself, including any that's added later.
test "each route keeps crews apart" {
  set_time_limit(5m)
  access_test.run(
    with_storm,
    set_up_crew,
    [
      :shared("/parts/*"),
      :shared("/assemblies"),
      :shared("/lines/*"),
      :shared("/jobs/*"),
      :shared("/poles/*"),
      :shared_input("POST /crews/:crew_id/builds", "pole_id"),
    ],
    read_rows: test_db.rows,
  )
}

// Ids count every crew's entries, and everyone sees how much of a pole is built. So Alpha has as
// much paperwork in both worlds, and builds the same. All else about it differs.
fn keep_books(storm: Storm, job: Int, part: Str, quantity: Int, reused: Str) -> Reply {
  few = json.object().put(part, quantity).finish()
  issue =
    added(storm.issue("I-{part}", job, quantity, json.object().put(part, 9 * quantity).finish()))
  build = added(storm.build(3 - job, 10 + quantity, `{"A1":2},"reused":` + reused))
  _ = added(storm.build(job, 14, `{"A1":2}`))
  _ = added(storm.transfer(part, quantity, issue, build))
  _ = added(storm.give_back("R-{part}", job, 15, few, salvaged: few))
  storm.write_off("W-{part}", job, 16, few)
}

test "a leader can't tell what another crew drew, reused, borrowed, returned or lost" {
  set_time_limit(5m)
  two_worlds.run(with_server, worlds => {
    alpha = new_storm()
    bravo = alpha.with_new_crew("Bravo")
    _ = worlds.secretly_either(
      owner: alpha.crew.leader,
      outsiders: [bravo.crew.leader],
      () => keep_books(alpha, 1, "BOLT", 2, reused: `{"PIN":1}`),
      () => keep_books(alpha, 2, "PIN", 1, reused: `{"BOLT":3}`),
    )

    // Bravo works on the same jobs, with the same parts, and is refused twice.
    _ = added(bravo.issue("I-1", 1, 8, `{"BOLT":3,"PIN":3}`))
    _ = added(bravo.build(2, 12, `{"A1":1}`))
    expect bravo.build(1, 12, `{"A1":1}`).status() == 409
    expect bravo.crew.leader.put("/poles/1/assemblies", `{"assemblies":{"A1":1}}`).status() == 403
  })
}
