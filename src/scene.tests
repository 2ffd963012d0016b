// Helpers for tests that run the real server beside an empty database, on a simulated network and
// clock.
import json
import keys { FakeKeys }
import server/db { Schema }
import server/scenarios { Reply, TestClient, as_user }
import server/test_db
import ./database
import ./main

const admin_token: Str = "the admin's token for tests"

// The test database accepts any client, so its password is empty.
pub fn server_keys() -> FakeKeys {
  FakeKeys.with_keys([("DATABASE_URL", "".bytes), ("ADMIN_TOKEN", admin_token.bytes)])
}

pub fn with_server(scene: fn()) { test_db.run(main.main, database.Migrations.steps, scene) }

pub fn with_token(name: Str, token: Str) -> TestClient {
  as_user(name).with_header("authorization", "Bearer {token}")
}

pub fn manager() -> TestClient { with_token("admin", admin_token) }

pub fn new_user(name: Str, role: Str) -> TestClient {
  body = json.object().put("name", name).put("role", role).finish()
  with_token(name, manager().post("/accounts", body).text_at("token"))
}

// Returns the id in the reply to a request that has to succeed.
pub fn added(reply: Reply) -> Int {
  expect reply.status() == 201
  reply.int_at("id")
}

pub data Crew { id: Int, leader: TestClient }

pub fn new_crew(name: Str) -> Crew {
  id = added(
    manager()
      .post("/crews", json.object().put("name", name).put("cooperative", "BOHECO I").finish())
  )
  body = json.object().put("name", name).put("role", "crew_leader").put("crew_id", id).finish()
  Crew { id, leader: with_token(name, manager().post("/accounts", body).text_at("token")) }
}
