import keys
import server/scenarios { Reply, TestClient }
import ./scene { bad_field, new_catalog, new_user, with_server }

with scenarios
with keys.Keys, keys.KeyChecks = scene.server_keys()

test "engineers keep the catalog, and everyone reads it" {
  with_server(() => {
    (engineer, keeper) = (new_catalog(), new_user("Sol", "storekeeper"))
    expect keeper.get("/assemblies").json_at("items.0")
      == `{"code":"A1","name":"Single phase","parts":{"BOLT":2,"PIN":1}}`
    expect keeper.get("/parts").int_at("items.size") == 5
    expect keeper.post("/parts", `{"code":"NUT","name":"Nut","unit":"pc"}`).status() == 403
    expect keeper.put("/parts/PIN/substitutes/POST", "").status() == 403
    expect engineer.post("/parts", `{"code":"BOLT","name":"Again","unit":"pc"}`).status() == 409
    expect engineer.post("/parts", `{"code":"bolt","name":"Again","unit":"pc"}`).status() == 400
    expect engineer.post("/assemblies", `{"code":"A1","name":"Again","parts":{"BOLT":1}}`).status()
      == 409
  })
}

fn post_part(engineer: TestClient, code: Str, name: Str) -> Reply {
  body = json.object().put("code", code).put("name", name).put("unit", "pc")
  engineer.post("/parts", body.finish())
}

test "a code has up to 40 characters and doesn't begin with a dash, and a name has up to 100" {
  with_server(() => {
    engineer = new_user("Ely", "engineer")
    expect post_part(engineer, "A".repeat(40), "ñ".repeat(100)).status() == 201
    expect bad_field(post_part(engineer, "A".repeat(41), "Nut")) == "code"
    expect bad_field(post_part(engineer, "-NUT", "Nut")) == "code"
    expect bad_field(post_part(engineer, "NUT", "ñ".repeat(101))) == "name"
  })
}

test "an assembly is made of known parts, each named once" {
  with_server(() => {
    engineer = new_catalog()
    for parts in [
      `{}`,
      `{"NUT":1}`,
      `{"BOLT":0}`,
      `{"BOLT":1.5}`,
      `{"BOLT":1000001}`,
      `{"BOLT":1,"BOLT":2}`,
    ] {
      expect engineer.post("/assemblies", `{"code":"E1","name":"Guy","parts":` + parts + "}")
          .status()
        == 400
    }

    expect engineer.get("/assemblies").int_at("items.size") == 2
  })
}

test "a substitute is approved one way, and can be withdrawn" {
  with_server(() => {
    engineer = new_catalog()
    expect engineer.put("/parts/PIN/substitutes/PIN", "").status() == 400
    expect engineer.put("/parts/PIN/substitutes/NUT", "").status() == 404
    expect engineer.put("/parts/PIN/substitutes/WIRE", "").status() == 409
    for _ in 0..2 {
      expect engineer.put("/parts/PIN/substitutes/POST", "").status() == 204
    }

    expect engineer.get("/parts").json_at("items.2.substitutes") == `["POST"]`
    expect engineer.get("/parts").json_at("items.3.substitutes") == "[]"
    expect engineer.delete("/parts/PIN/substitutes/POST").status() == 204
    expect engineer.delete("/parts/PIN/substitutes/POST").status() == 404
  })
}
