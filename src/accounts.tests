import keys
import server/scenarios { anonymous }
import ./scene { new_user, manager, with_server, with_token }

with scenarios
with Keys, keys.KeyChecks = scene.server_keys()

test "only a manager adds accounts" {
  with_server(() => {
    body = `{"name":"Bo","role":"manager"}`
    expect anonymous().post("/accounts", body).status() == 401
    expect with_token("forger", "never issued by the server").post("/accounts", body).status()
      == 401
    expect new_user("Ely", "engineer").post("/accounts", body).status() == 403
    expect new_user("Mia", "manager").post("/accounts", body).status() == 201
    expect manager().post("/accounts", `{"name":" ","role":"manager"}`).status() == 400
  })
}

test "a crew leader has a crew, and nobody else does" {
  with_server(() => {
    _ = scene.new_crew("Alpha")
    for body in [
      `{"name":"Bo","role":"crew_leader"}`,
      `{"name":"Bo","role":"crew_leader","crew_id":9}`,
      `{"name":"Bo","role":"engineer","crew_id":1}`,
    ] {
      reply = manager().post("/accounts", body)
      expect reply.status() == 400 and reply.text_at("field") == "crew_id"
    }

    expect manager().get("/accounts").json_at("items.1")
      == `{"id":2,"name":"Alpha","role":"crew_leader","crew_id":1}`
  })
}

test "a token ends when it's replaced or revoked" {
  with_server(() => {
    first = new_user("Ely", "engineer")
    expect first.post("/accounts/2/token", "").status() == 403
    second = with_token("Ely", manager().post("/accounts/2/token", "").text_at("token"))
    expect first.get("/crews").status() == 401 and second.get("/crews").status() == 200
    expect manager().delete("/accounts/2/token").status() == 204
    expect second.get("/crews").status() == 401
  })
}

test "the admin's token is a setting, so it can't be replaced or revoked" {
  method = each("POST", "DELETE")
  with_server(() => {
    reply = new_user("Mia", "manager").call(method, "/accounts/1/token", "")
    expect reply.status() == 409 and reply.text_at("code") == "token_is_a_setting"
    expect manager().get("/accounts").status() == 200
  })
}
