import keys
import server/scenarios { anonymous }
import ./scene { new_user, manager, with_server, with_token }

with scenarios
with Keys, keys.KeyChecks = scene.server_keys()

test "only a manager adds accounts" {
  with_server(() => {
    body = `{"name":"Bo","role":"manager"}`
    expect anonymous().post("/accounts", body).status() == 401
    expect with_token("forger", "never issued by the server").post("/accounts", body).status()
      == 401
    expect new_user("Ely", "engineer").post("/accounts", body).status() == 403
    expect new_user("Mia", "manager").post("/accounts", body).status() == 201
    expect manager().post("/accounts", `{"name":" ","role":"manager"}`).status() == 400
  })
}
