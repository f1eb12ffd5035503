// These tests run the real server beside an empty database, on a simulated network and clock.
import keys { FakeKeys }
import tasks
import server/access_test { Customer }
import server/db { Schema }
import server/request_search
import server/scenarios { wait }
import server/test_db
import ./helpers {
  add_dk, add_pattern, designer, harbor_hat, label, longer_main, renew_token, restart,
  set_up_knitter, sign_up, small_hat, square, test_keys, weigh, with_catalog, with_server,
}

with scenarios
with Keys, KeyChecks = test_keys()

// ## Access

// package.stet keeps a route that's added later from skipping the check that these go through.
test "a request that arrives in full after its token is replaced reads and changes nothing" {
  with_catalog(() => {
    ann = sign_up("ann")
    navy = "/yarns/{add_dk(ann, "navy", [100])}"
    _ = ann.post("{navy}/swatches", square(strands: 1, stitches: 22))

    // The project leaves the navy alone, so that it can still be weighed or deleted.
    new_project = small_hat(add_dk(ann, "cream", [200]), add_dk(ann, "teal", [200]))
    project = "/projects/{ann.post("/projects", new_project).int_at("id")}"
    before = (ann.get("/yarns").body, ann.get("/projects").body)

    // Each has a body, since that's how a client holds a request back.
    (method, path, body): (Str, Text, Text) = each(
      ("POST", "/me/token", "\{}"),
      ("GET", "/patterns", "\{}"),
      ("GET", "/patterns/1", "\{}"),
      ("GET", "/patterns/1/match", "\{}"),
      ("GET", "/matches", "\{}"),
      ("GET", "/yarns", "\{}"),
      ("POST", "/yarns", label("red")),
      ("GET", navy, "\{}"),
      ("PUT", navy, label("red")),
      ("DELETE", navy, "\{}"),
      ("PUT", "{navy}/lots/A", `{"grams":1}`),
      ("DELETE", "{navy}/lots/A", "\{}"),
      ("POST", "{navy}/swatches", square(strands: 1, stitches: 30)),
      ("DELETE", "{navy}/swatches/1/4", "\{}"),
      ("GET", "/projects", "\{}"),
      ("POST", "/projects", new_project),
      ("GET", project, "\{}"),
      ("PUT", "{project}/length", longer_main),
      ("DELETE", project, "\{}"),
      ("POST", "{project}/finish", "\{}"),
    )

    slow = ann.with_slow_body(500ms)
    (late, renewed) = tasks.all(
      () => slow.call(method, path, body),
      () => {
        wait(100ms)
        renew_token(ann)
      },
    )

    expect late.status() == 401
    expect (renewed.get("/yarns").body, renewed.get("/projects").body) == before

    // It was refused for its token, and not for being slow.
    expect renewed.with_slow_body(500ms).call(method, path, body).status() is 200 | 201 | 204
  })
}

test "the server doesn't start with a designer's token that's missing or short" {
  token: Str? = each(none, "fifteen bytes..")
  var known = FakeKeys.with_keys([("DATABASE_URL", "".bytes)])
  if token is some(short) { known.put("DESIGNER_TOKEN", short.bytes) }

  with Keys, KeyChecks = edit known {
    test_db.run(main, database.Migrations.steps, autostart: false, () => {
      ended = scenarios.run_command("")
      expect ended.exit_code == 2 and ended.stderr.contains("DESIGNER_TOKEN")
    })
  }
}

// ## Failures

fn set_up_with_designer(name: Str) -> Customer {
  cowl = harbor_hat.replace("Harbor Hat", "{name}'s cowl")
  _ = designer().put("/patterns/{add_pattern(cowl)}", cowl.replace("22", "21"))
  Customer { people: set_up_knitter(name).people, staff: [designer()] }
}

test "no request panics or gets a 500" (seed: request_search.Seed) {
  set_time_limit(5m)
  request_search.run(with_catalog, seed, set_up_with_designer, requests: 200)
}

test "a name that Postgres can't store is refused" {
  with_server(() => {
    ann = sign_up("ann")
    expect weigh(ann, add_dk(ann, "navy", []), "a\0b", 10).status() == 400
    expect ann.post("/yarns", label("red").replace("red", `r\u0000d`)).status() == 400
    name = each("Harbor", "main", "L")
    expect designer().post("/patterns", harbor_hat.replace(name, `a\u0000b`)).status() == 400
  })
}

test "while the database is down nobody is told that her token or her yarn is gone" {
  with_catalog(() => {
    ann = sign_up("ann")
    _ = add_dk(ann, "navy", [100])
    before = ann.get("/yarns").body

    scenarios.set_peer("sql", :down)
    for client in [ann, designer()] {
      expect client.get("/yarns").status() == 503
      expect client.get("/matches").status() == 503
      expect client.post("/me/token", "").status() == 503
    }

    scenarios.set_peer("sql", :ok)
    wait(1m)
    expect ann.get("/yarns").body == before
  })
}

test "a retry after a lost reply doesn't add yarn twice, and the yarn outlasts a kill" {
  with_server(() => {
    ann = sign_up("ann")
    _ = simulate(only: [:lost_reply], () => ann.post("/yarns", label("navy")))
    _ = ann.post("/yarns", label("navy"))
    navy = ann.get("/yarns").int_at("items.0.id")
    for _ in 0..2 { _ = weigh(ann, navy, "A", 50) }

    restart()
    yarns = ann.get("/yarns")
    expect yarns.int_at("items.size") == 1
    expect yarns.json_at("items.0.lots")
      == `[{"dye_lot":"A","grams":50.00,"meters":100.00,"free_meters":100.00}]`
  })
}
