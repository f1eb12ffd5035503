// These tests run the real server beside an empty database, on a simulated network and clock.
import keys { FakeKeys }
import server/db { Schema }
import server/scenarios { anonymous }
import server/test_db

with scenarios

const designer_token: Str = "the designer's token for tests"

// The test database accepts any client, so its password is empty.
with Keys, KeyChecks =
  FakeKeys.with_keys([("DATABASE_URL", "".bytes), ("DESIGNER_TOKEN", designer_token.bytes)])

fn with_server(scene: fn()) { test_db.run(main, database.Migrations.steps, scene) }

// ## Accounts

test "anyone with a name can sign up, and gets a token" {
  with_server(() => {
    reply = anonymous().post("/knitters", `{"name":"Ann"}`)
    expect reply.status() == 201 and reply.text_at("name") == "Ann"
    expect reply.text_at("token").size >= 16
    expect anonymous().post("/knitters", `{"name":"  "}`).status() == 400
  })
}
