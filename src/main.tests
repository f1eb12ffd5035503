// These tests run the real server beside an empty database, on a simulated network and clock.
import json
import keys { FakeKeys }
import server/db { Schema }
import server/scenarios { TestClient, anonymous, as_user }
import server/test_db

with scenarios

const designer_token: Str = "the designer's token for tests"

// The test database accepts any client, so its password is empty.
with Keys, KeyChecks =
  FakeKeys.with_keys([("DATABASE_URL", "".bytes), ("DESIGNER_TOKEN", designer_token.bytes)])

fn with_server(scene: fn()) { test_db.run(main, database.Migrations.steps, scene) }

// ## Accounts

fn with_token(name: Str, token: Str) -> TestClient {
  as_user(name).with_header("authorization", "Bearer {token}")
}

fn sign_up(name: Str) -> TestClient {
  body = json.object().put("name", name).finish()
  with_token(name, anonymous().post("/knitters", body).text_at("token"))
}

test "anyone with a name can sign up, and gets a token" {
  with_server(() => {
    reply = anonymous().post("/knitters", `{"name":"Ann"}`)
    expect reply.status() == 201 and reply.text_at("name") == "Ann"
    expect reply.text_at("token").size >= 16
    expect anonymous().post("/knitters", `{"name":"  "}`).status() == 400
  })
}

test "a new token ends the last one, and nobody else's" {
  with_server(() => {
    (ann, bo) = (sign_up("ann"), sign_up("bo"))
    renewed = with_token("ann", ann.post("/me/token", "").text_at("token"))
    expect ann.post("/me/token", "").status() == 401
    expect renewed.post("/me/token", "").status() == 201
    expect bo.post("/me/token", "").status() == 201
    expect anonymous().post("/me/token", "").status() == 401
  })
}
