import keys
import server/db { Schema }
import server/scenarios { TestClient, anonymous }
import server/test_db
import ./database { Migrations }
import ./main
import ./scene { new_user, manager, with_server, with_token }

with scenarios
with Keys, keys.KeyChecks = scene.server_keys()

test "only a manager adds accounts" {
  with_server(() => {
    body = `{"name":"Bo","role":"manager"}`
    expect anonymous().post("/accounts", body).status() == 401
    expect with_token("forger", "never issued by the server").post("/accounts", body).status()
      == 401
    expect new_user("Ely", "engineer").post("/accounts", body).status() == 403
    expect new_user("Mia", "manager").post("/accounts", body).status() == 201
    expect manager().post("/accounts", `{"name":" ","role":"manager"}`).status() == 400
  })
}

test "a crew leader has a crew, and nobody else does" {
  with_server(() => {
    _ = scene.new_crew("Alpha")
    for body in [
      `{"name":"Bo","role":"crew_leader"}`,
      `{"name":"Bo","role":"crew_leader","crew_id":9}`,
      `{"name":"Bo","role":"engineer","crew_id":1}`,
    ] {
      reply = manager().post("/accounts", body)
      expect reply.status() == 400 and reply.text_at("field") == "crew_id"
    }

    expect manager().get("/accounts").json_at("items.1")
      == `{"id":2,"name":"Alpha","role":"crew_leader","crew_id":1}`
  })
}

test "a token ends when it's replaced or revoked" {
  with_server(() => {
    first = new_user("Ely", "engineer")
    expect first.post("/accounts/2/token", "").status() == 403
    second = with_token("Ely", manager().post("/accounts/2/token", "").text_at("token"))
    expect first.get("/crews").status() == 401 and second.get("/crews").status() == 200
    expect manager().delete("/accounts/2/token").status() == 204
    expect second.get("/crews").status() == 401
  })
}

test "the admin's token is a setting, so it can't be replaced or revoked" {
  method = each("POST", "DELETE")
  with_server(() => {
    reply = new_user("Mia", "manager").call(method, "/accounts/1/token", "")
    expect reply.status() == 409 and reply.text_at("code") == "token_is_a_setting"
    expect manager().get("/accounts").status() == 200
  })
}

test "an upgrade ends a token that was stored for the admin, and no other" {
  earlier = Migrations.steps[..31]  // Those before admin_has_no_stored_token.
  tokens: Sql = """
    update account set token_hash = sha256('stored-for-the-admin');
    insert into account (name, role, token_hash) values ('Mia', 'manager', sha256('stored-for-a-manager'))
    """
  test_db.run(main.main, earlier, inserts: [tokens], () => {
    expect with_token("admin", "stored-for-the-admin").get("/accounts").status() == 401
    expect with_token("Mia", "stored-for-a-manager").get("/accounts").status() == 200
    expect manager().get("/accounts").status() == 200
  })
}

type Holder = Int where 0 <= it <= 4
type TokenChanges = List<(Holder, Bool)> where it.size <= 6

test "once a manager is told that a token has ended, nobody signs in with it" (
  changes: TokenChanges,
) {
  with_server(() => {
    // These are in order of their accounts' ids.
    var current: List<TestClient?> = [
      manager(),
      new_user("Max", "manager"),
      new_user("Ely", "engineer"),
      new_user("Sol", "storekeeper"),
      scene.new_crew("Alpha").leader,
    ]
    var ended = List<TestClient>()
    mia = new_user("Mia", "manager")

    for (holder, is_replaced) in changes {
      reply =
        mia.call(if is_replaced { "POST" } else { "DELETE" }, "/accounts/{holder + 1}/token", "")
      if reply.status() < 300 {
        if current[holder].take() is some(last) { ended.push(last) }
        if is_replaced { current[holder] = with_token("New", reply.text_at("token")) }
      } else {
        expect holder == 0 and reply.status() == 409
      }

      for client in ended { expect client.get("/crews").status() == 401 }
      for held in current {
        if held is some(client) { expect client.get("/crews").status() == 200 }
      }
    }
  })
}
