// Signing up, and replacing a token.
import keys { KeyChecks }
import tasks
import server/scenarios { anonymous, wait }
import ./helpers { designer, renew_token, test_keys, with_hat, with_server, with_token }

with scenarios
with Keys, KeyChecks = test_keys()

test "anyone with a name can sign up, and gets a token" {
  with_server(() => {
    reply = anonymous().post("/knitters", `{"name":"Ann"}`)
    expect reply.status() == 201 and reply.text_at("name") == "Ann"
    expect reply.text_at("token").size >= 16
    expect anonymous().post("/knitters", `{"name":"  "}`).status() == 400
  })
}

test "a name has at most 100 characters, and one address can sign up 30 times an hour" {
  with_server(() => {
    too_long = json.object().put("name", "é".repeat(101)).finish()
    expect anonymous().post("/knitters", too_long).status() == 400

    wait(1h)
    longest = json.object().put("name", "é".repeat(100)).finish()
    for _ in 0..30 {
      expect anonymous().post("/knitters", longest).status() == 201
    }

    expect anonymous().post("/knitters", longest).status() == 429
    wait(1h)
    expect anonymous().post("/knitters", longest).status() == 201
  })
}

test "a new token ends the last one, and nobody else's" {
  with_server(() => {
    (ann, bo) = (helpers.sign_up("ann"), helpers.sign_up("bo"))
    renewed = renew_token(ann)
    expect ann.post("/me/token", "").status() == 401
    expect renewed.post("/me/token", "").status() == 201
    expect bo.post("/me/token", "").status() == 201
    expect anonymous().post("/me/token", "").status() == 401
  })
}

test "a stray query name replaces no token, and the designer is told first that she can't" {
  with_hat(ann => {
    expect designer().post("/me/token?x=1", "").status() == 403
    refused = ann.post("/me/token?x=1", "")
    expect refused.status() == 400 and refused.text_at("field") == "x"
    expect ann.get("/yarns").status() == 200
  })
}

test "a token that's replaced twice at once gives one new token, which works" {
  with_server(() => {
    ann = helpers.sign_up("ann")
    replies = simulate(only: [], () => tasks.map_index(2, _ => ann.post("/me/token", "")))
    expect replies.map(reply => reply.status()).sorted() == [201, 401]
    for reply in replies.filter(reply => reply.status() == 201) {
      expect with_token("ann", reply.text_at("token")).get("/yarns").status() == 200
    }
  })
}

test "a thief whose request is under way can't take the account back from a new token" {
  with_server(() => {
    ann = helpers.sign_up("ann")
    (stolen, renewed) = tasks.all(
      () => ann.with_slow_body(500ms).post("/me/token", "\{}"),
      () => {
        wait(100ms)
        ann.post("/me/token", "")
      },
    )

    expect with_token("ann", renewed.text_at("token")).get("/yarns").status() == 200
    expect stolen.status() == 401
  })
}
