// Tests that a name is the same however it's typed, wherever names are compared.
import json
import keys
import tasks
import server/scenarios { Reply, TestClient }
import ./scene {
  Storm, added, conflict, manager, new_catalog, new_storm, new_user, with_old_rows, with_server,
}

with scenarios
with keys.Keys, keys.KeyChecks = scene.server_keys()

fn add_crew(name: Str, cooperative: Str) -> Reply {
  manager().post("/crews", json.object().put("name", name).put("cooperative", cooperative).finish())
}

fn add_line(engineer: TestClient, name: Str) -> Reply {
  engineer.post("/lines", json.object().put("name", name).finish())
}

test "names differ only in their letters and in where their words break" {
  spellings: List<List<Text>> = [
    ["Santo Niño", "SANTO NIÑO", "  santo   niño ", "Santo\u{a0}Niño\t", "SANTO NIN\u{303}O"],
    ["Santo Nino"],
    ["SantoNiño"],
    ["Santo Ni ño"],
    ["Santo-Niño"],
  ]

  for group, names in spellings {
    for other_group, others in spellings {
      for name in names {
        for other in others {
          expect (name_key(name) == name_key(other)) == (group == other_group)
        }
      }
    }
  }
}

test "a crew or a line can't be added again in another spelling, and reads back as it was typed" {
  with_server(() => {
    _ = added(add_crew("Alpha", "BOHECO I"))
    expect conflict(add_crew("alpha ", "boheco  i")) == "already_exists name"
    _ = added(add_crew("Alpha", "BOHECO II"))
    _ = added(add_crew("alpha  BOHECO", " i"))
    expect manager().get("/crews").json_at("items.2")
      == `{"id":3,"name":"alpha  BOHECO","cooperative":" i"}`

    engineer = new_user("Ely", "engineer")
    _ = added(add_line(engineer, "Santo Niño"))
    expect conflict(add_line(engineer, "SANTO NIÑO")) == "already_exists name"
    expect add_line(manager(), "SANTO NIÑO").status() == 403
    _ = added(add_line(engineer, "Santo Nino"))
    expect engineer.get("/lines").json_at("items")
      == `[{"id":1,"name":"Santo Niño"},{"id":2,"name":"Santo Nino"}]`
  })
}

test "of several spellings that are sent at once, one is taken" {
  with_server(() => {
    engineer = new_user("Ely", "engineer")
    names = ["Santo Niño", "SANTO NIÑO", "santo  niño "]
    statuses = simulate(only: [], () => tasks.map_index(6, index => {
      if index < 3 { return add_crew(names[index], "BOHECO I").status() }
      add_line(engineer, names[index - 3]).status()
    }))

    expect statuses[..3].sorted() == [201, 409, 409] and statuses[3..].sorted() == [201, 409, 409]
  })
}

test "two spellings that are already on record stay separate, and bar a third" {
  inserts: List<Sql> = [
    "insert into crew values (8, 'Niño', 'CEBECO II'), (9, 'NIÑO ', 'cebeco ii')",
    "insert into line values (8, 'Santo Niño'), (9, 'SANTO NIÑO')",
  ]

  with_old_rows(inserts, () => {
    storm = new_storm()
    expect conflict(add_crew("niño", "Cebeco II")) == "already_exists name"
    expect conflict(add_line(storm.engineer, "santo niño")) == "already_exists name"
    for id in [8, 9] {
      twin = Storm { ..storm, crew: scene.Crew { id, leader: storm.engineer } }
      number = json.object().put("number", "WO-{id}").finish()
      job = added(storm.engineer.post("/lines/{id}/jobs", number))
      _ = added(twin.issue("I-{id}", job, 7, `{"BOLT":5}`))
      expect twin.owes("BOLT") == (5, 0)
      expect storm.engineer.get("/lines/{id}/jobs").int_at("items.size") == 1
    }
  })
}

test "a substitute's unit may be in another spelling" {
  with_server(() => {
    engineer = new_catalog()
    expect engineer.post("/parts", `{"code":"B","name":"Bolt","unit":"Pc"}`).status() == 201
    expect engineer.post("/parts", `{"code":"C","name":"Bolt","unit":"pcs"}`).status() == 201
    expect engineer.put("/parts/BOLT/substitutes/B", "").status() == 204
    expect engineer.put("/parts/BOLT/substitutes/C", "").text_at("code") == "other_unit"
    expect engineer.get("/parts").text_at("items.1.unit") == "Pc"
  })
}
