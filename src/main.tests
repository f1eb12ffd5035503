// The server as a whole: how it starts, and what it does when things fail.
import keys { FakeKeys }
import server/access_test { Customer }
import server/db { Schema }
import server/request_search
import server/scenarios { wait }
import server/test_db
import ./helpers {
  add_dk, add_pattern, designer, harbor_hat, label, restart, set_up_knitter, sign_up, test_keys,
  weigh, with_catalog, with_server,
}

with scenarios
with Keys, KeyChecks = test_keys()

// ## Starting

test "the server doesn't start with a designer's token that's missing or short" {
  token: Str? = each(none, "fifteen bytes..")
  var known = FakeKeys.with_keys([("DATABASE_URL", "".bytes)])
  if token is some(short) { known.put("DESIGNER_TOKEN", short.bytes) }

  with Keys, KeyChecks = edit known {
    test_db.run(main, database.Migrations.steps, autostart: false, () => {
      ended = scenarios.run_command("")
      expect ended.exit_code == 2 and ended.stderr.contains("DESIGNER_TOKEN")
    })
  }
}

// ## Failures

fn set_up_with_designer(name: Str) -> Customer {
  cowl = harbor_hat.replace("Harbor Hat", "{name}'s cowl")
  _ = designer().put("/patterns/{add_pattern(cowl)}", cowl.replace("22", "21"))
  Customer { people: set_up_knitter(name).people, staff: [designer()] }
}

test "no request panics or gets a 500" (seed: request_search.Seed) {
  set_time_limit(5m)
  request_search.run(with_catalog, seed, set_up_with_designer, requests: 200)
}

test "a name that Postgres can't store is refused" {
  with_server(() => {
    ann = sign_up("ann")
    expect weigh(ann, add_dk(ann, "navy", []), "a\0b", 10).status() == 400
    expect ann.post("/yarns", label("red").replace("red", `r\u0000d`)).status() == 400
    name = each("Harbor", "main", "L")
    expect designer().post("/patterns", harbor_hat.replace(name, `a\u0000b`)).status() == 400
  })
}

test "while the database is down nobody is told that her token or her yarn is gone" {
  with_catalog(() => {
    ann = sign_up("ann")
    _ = add_dk(ann, "navy", [100])
    before = ann.get("/yarns").body

    scenarios.set_peer("sql", :down)
    for client in [ann, designer()] {
      expect client.get("/yarns").status() == 503
      expect client.get("/matches").status() == 503
      expect client.post("/me/token", "").status() == 503
    }

    scenarios.set_peer("sql", :ok)
    wait(1m)
    expect ann.get("/yarns").body == before
  })
}

test "a retry after a lost reply doesn't add yarn twice, and the yarn outlasts a kill" {
  with_server(() => {
    ann = sign_up("ann")
    _ = simulate(only: [:lost_reply], () => ann.post("/yarns", label("navy")))
    _ = ann.post("/yarns", label("navy"))
    navy = ann.get("/yarns").int_at("items.0.id")
    for _ in 0..2 { _ = weigh(ann, navy, "A", 50) }

    restart()
    yarns = ann.get("/yarns")
    expect yarns.int_at("items.size") == 1
    expect yarns.json_at("items.0.lots")
      == `[{"dye_lot":"A","grams":50.00,"meters":100.00,"free_meters":100.00}]`
  })
}
