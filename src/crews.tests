import keys
import server/scenarios
import ./scene { manager, new_crew, new_user, with_server }

with scenarios
with keys.Keys, keys.KeyChecks = scene.server_keys()

test "the office sees every crew, and a leader only their own" {
  with_server(() => {
    (_, bravo) = (new_crew("Alpha"), new_crew("Bravo"))
    expect new_user("Sol", "storekeeper").get("/crews").int_at("items.size") == 2
    expect bravo.leader.get("/crews").json_at("items")
      == `[{"id":2,"name":"Bravo","cooperative":"BOHECO I"}]`
  })
}

test "a manager adds each crew once" {
  with_server(() => {
    (alpha, body) = (new_crew("Alpha"), `{"name":"Alpha","cooperative":"CEBECO II"}`)
    expect alpha.leader.post("/crews", body).status() == 403
    expect manager().post("/crews", body).status() == 201
    expect manager().post("/crews", body).status() == 409
  })
}
