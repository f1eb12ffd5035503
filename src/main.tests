// These tests run the real server beside an empty database, on a simulated network and clock.
import keys { FakeKeys }
import tasks
import server/access_test { Customer }
import server/db { Schema }
import server/request_search
import server/scenarios { TestClient, wait }
import server/test_db
import ./helpers {
  add_dk, add_pattern, designer, harbor_hat, label, longer_main, measure, renew_token, restart,
  set_up_knitter, sign_up, small_hat, square, test_keys, weigh, with_catalog, with_server,
}
import ./measures { Density }

with scenarios
with Keys, KeyChecks = test_keys()

// ## Matches

test "a knitter is shown the sizes that she can make, their yarn, and the near misses" {
  with_server(() => {
    (ann, id) = (sign_up("ann"), add_pattern(harbor_hat))
    _ = add_pattern(harbor_hat.replace("Harbor", "Bulky").replace("22", "9"))
    expect ann.get("/matches").int_at("items.size") == 0

    navy = add_dk(ann, "navy", [60, 20])
    _ = add_dk(ann, "cream", [8, 12])
    found = ann.get("/matches")
    expect found.int_at("items.size") == 1 and found.int_at("items.0.pattern_id") == id
    expect found.int_at("items.0.sizes.size") == 2
    expect found.json_at("items.0.sizes.0")
      == `{"name":"S","verdict":"can_make","short_meters":0.00,"gauge_source":"label"}`
    expect found.json_at("items.0.sizes.1")
      == `{"name":"M","verdict":"near_miss","short_meters":10.00,"gauge_source":"label"}`

    report = ann.get("/patterns/{id}/match")
    expect report.int_at("sizes.0.colors.0.yarn.id") == navy
    expect report.json_at("sizes.0.colors.0.lots") == `[{"dye_lot":"A","meters":100.00}]`
    expect report.json_at("sizes.0.colors.1.lots")
      == `[{"dye_lot":"B","meters":24.00},{"dye_lot":"A","meters":6.00}]`

    // Her two navy lots would be enough together, but the main color can't mix.
    expect report.json_at("sizes.1.colors.0.short_meters") == "10.00"

    expect ann.get("/matches?within_meters=0").int_at("items.0.sizes.size") == 1
    expect ann.get("/matches?within_meters=100").int_at("items.0.sizes.size") == 3
    expect sign_up("bo").get("/matches").int_at("items.size") == 0
  })
}

test "a swatch overrides the label, until it's deleted" {
  with_server(() => {
    (ann, path) = (sign_up("ann"), "/patterns/{add_pattern(harbor_hat)}/match")
    navy = add_dk(ann, "navy", [100])
    _ = add_dk(ann, "cream", [30])
    expect ann.get(path).text_at("sizes.2.verdict") == "can_make"

    measure(ann, navy, strands: 1, stitches: 25)
    off = ann.get(path)
    expect off.json_at("yarns.0.fits") == "false" and off.json_at("yarns.0.fabric.gauge") == "25.00"
    expect off.text_at("sizes.0.verdict") == "too_short"

    measure(ann, navy, strands: 2, stitches: 22)
    doubled = ann.get(path)
    expect doubled.text_at("sizes.0.verdict") == "can_make"
    expect doubled.int_at("sizes.0.colors.0.yarn.fabric.strands") == 2
    expect doubled.json_at("sizes.0.colors.0.needed_meters") == "200.00"
    expect doubled.json_at("sizes.1.short_meters") == "60.00"

    for strands in 1..=2 { _ = ann.delete("/yarns/{navy}/swatches/{strands}/4") }
    expect ann.get(path).text_at("yarns.0.fabric.gauge_source") == "label"
  })
}

test "a yarn is offered only within the tolerance that the designer entered" {
  with_server(() => {
    (tolerance, fits) = each(("0", [22]), ("1.99", [21, 22, 23]), ("2", [20, 21, 22, 23, 24]))
    id = add_pattern(harbor_hat.replace(`"gauge":22`, `"gauge":22,"gauge_tolerance":` + tolerance))
    ann = sign_up("ann")
    for gauge in 19..=25 {
      yarn_id = add_dk(ann, "{gauge}", [100], gauge: Density(gauge))
      report = ann.get("/patterns/{id}/match?yarn_id={yarn_id}")
      expect report.json_at("yarns.0.fits") == "{fits.has(gauge)}"
      expect (report.json_at("sizes.0.colors.0.yarn") != "null") == fits.has(gauge)
    }
  })
}

test "matches follow the designer when she withdraws mixing or corrects a length" {
  with_server(() => {
    (ann, id) = (sign_up("ann"), add_pattern(harbor_hat))
    _ = add_dk(ann, "navy", [50])
    _ = add_dk(ann, "cream", [8, 12])
    expect ann.get("/patterns/{id}/match").text_at("sizes.0.verdict") == "can_make"

    _ = designer().put("/patterns/{id}", harbor_hat.replace("true", "false"))
    unmixed = ann.get("/patterns/{id}/match")
    expect unmixed.json_at("sizes.0.colors.1.lots") == `[{"dye_lot":"B","meters":24.00}]`
    expect unmixed.json_at("sizes.0.short_meters") == "6.00"

    _ = designer().put("/patterns/{id}", harbor_hat.replace("100", "103"))
    expect ann.get("/matches").json_at("items.0.sizes.0.short_meters") == "3.00"
  })
}

test "a question can be about some yarns, and naming one twice doesn't double it" {
  with_server(() => {
    (ann, path) = (sign_up("ann"), "/patterns/{add_pattern(harbor_hat)}/match")
    (navy, _) = (add_dk(ann, "navy", [100]), add_dk(ann, "cream", [100]))
    found = ann.get("{path}?yarn_id={navy}&yarn_id={navy}")
    expect found.int_at("yarns.size") == 1 and found.json_at("sizes.0.colors.1.yarn") == "null"
    expect found.json_at("sizes.0.short_meters") == "30.00"
    expect sign_up("bo").get("{path}?yarn_id={navy}").status() == 404
  })
}

// Returns the verdict on the hat's smallest size, which the list and the report have to agree on.
fn smallest_verdict(knitter: TestClient, hat_id: Int, query: Str = "") -> Text {
  verdict = knitter.get("/patterns/{hat_id}/match?{query}").text_at("sizes.0.verdict")
  listed = knitter.get("/matches?{query}")
  if verdict == "too_short" {
    expect listed.int_at("items.size") == 0
  } else {
    expect listed.text_at("items.0.sizes.0.verdict") == verdict
  }

  verdict
}

test "both match routes use only the yarns that are named, and the knitter's own near miss" {
  with_server(() => {
    (ann, id) = (sign_up("ann"), add_pattern(harbor_hat))
    (navy, cream, red) =
      (add_dk(ann, "navy", [50]), add_dk(ann, "cream", [15]), add_dk(ann, "red", [10]))
    expect smallest_verdict(ann, id) == "can_make"
    expect smallest_verdict(ann, id, "yarn_id={navy}&yarn_id={cream}") == "can_make"

    short_by_10 = "yarn_id={navy}&yarn_id={red}"
    expect smallest_verdict(ann, id, short_by_10) == "near_miss"
    expect smallest_verdict(ann, id, "{short_by_10}&within_meters=9.99") == "too_short"

    short_by_30 = "yarn_id={navy}"
    expect smallest_verdict(ann, id, short_by_30) == "too_short"
    expect smallest_verdict(ann, id, "{short_by_30}&within_meters=30") == "near_miss"

    expect ann.get("/matches?yarn_id={navy}&yarn_id={red + 1}").status() == 404
  })
}

// The smallest hat is 130 m as it was entered, and 230 m with its main color held double.
test "a near miss is within a tenth of what's needed, counting both strands" {
  with_server(() => {
    (ann, id) = (sign_up("ann"), add_pattern(harbor_hat))
    navy = add_dk(ann, "navy", [], gauge: 31)
    _ = add_dk(ann, "cream", [15])

    _ = weigh(ann, navy, "A", 88.5)
    expect ann.get("/patterns/{id}/match").json_at("sizes.0.short_meters") == "23.00"
    expect smallest_verdict(ann, id) == "near_miss"

    _ = weigh(ann, navy, "A", 88.49)
    expect smallest_verdict(ann, id) == "too_short"
  })
}

test "matches go on to the next page of the catalog" {
  with_server(() => {
    ann = sign_up("ann")
    _ = add_pattern(harbor_hat.replace("Harbor", "Bulky").replace("22", "9"))
    id = add_pattern(harbor_hat)
    for color in ["navy", "cream"] { _ = add_dk(ann, color, [100]) }
    first = ann.get("/matches?limit=1")
    expect first.int_at("items.size") == 0
    expect ann.get("/matches?after={first.text_at("next")}").int_at("items.0.pattern_id") == id
  })
}

test "a match sees the stash at one moment, while its yarn is being deleted" {
  with_server(() => {
    (ann, path) = (sign_up("ann"), "/patterns/{add_pattern(harbor_hat)}/match")
    navy = add_dk(ann, "navy", [100])
    _ = add_dk(ann, "cream", [30])

    // If the label were read without the swatch, the navy would seem to fit.
    measure(ann, navy, strands: 1, stitches: 25)
    before = ann.get(path).body
    replies = simulate(only: [], () => tasks.map_index(3, i => {
      if i == 1 { ann.delete("/yarns/{navy}") } else { ann.get(path) }
    }))

    after = ann.get(path).body
    expect replies[1].status() == 204
    for reply in [replies[0], replies[2]] { expect reply.body == before or reply.body == after }
  })
}

// ## Access

// package.stet keeps a route that's added later from skipping the check that these go through.
test "a request that arrives in full after its token is replaced reads and changes nothing" {
  with_catalog(() => {
    ann = sign_up("ann")
    navy = "/yarns/{add_dk(ann, "navy", [100])}"
    _ = ann.post("{navy}/swatches", square(strands: 1, stitches: 22))

    // The project leaves the navy alone, so that it can still be weighed or deleted.
    new_project = small_hat(add_dk(ann, "cream", [200]), add_dk(ann, "teal", [200]))
    project = "/projects/{ann.post("/projects", new_project).int_at("id")}"
    before = (ann.get("/yarns").body, ann.get("/projects").body)

    // Each has a body, since that's how a client holds a request back.
    (method, path, body): (Str, Text, Text) = each(
      ("POST", "/me/token", "\{}"),
      ("GET", "/patterns", "\{}"),
      ("GET", "/patterns/1", "\{}"),
      ("GET", "/patterns/1/match", "\{}"),
      ("GET", "/matches", "\{}"),
      ("GET", "/yarns", "\{}"),
      ("POST", "/yarns", label("red")),
      ("GET", navy, "\{}"),
      ("PUT", navy, label("red")),
      ("DELETE", navy, "\{}"),
      ("PUT", "{navy}/lots/A", `{"grams":1}`),
      ("DELETE", "{navy}/lots/A", "\{}"),
      ("POST", "{navy}/swatches", square(strands: 1, stitches: 30)),
      ("DELETE", "{navy}/swatches/1/4", "\{}"),
      ("GET", "/projects", "\{}"),
      ("POST", "/projects", new_project),
      ("GET", project, "\{}"),
      ("PUT", "{project}/length", longer_main),
      ("DELETE", project, "\{}"),
      ("POST", "{project}/finish", "\{}"),
    )

    slow = ann.with_slow_body(500ms)
    (late, renewed) = tasks.all(
      () => slow.call(method, path, body),
      () => {
        wait(100ms)
        renew_token(ann)
      },
    )

    expect late.status() == 401
    expect (renewed.get("/yarns").body, renewed.get("/projects").body) == before

    // It was refused for its token, and not for being slow.
    expect renewed.with_slow_body(500ms).call(method, path, body).status() is 200 | 201 | 204
  })
}

test "the server doesn't start with a designer's token that's missing or short" {
  token: Str? = each(none, "fifteen bytes..")
  var known = FakeKeys.with_keys([("DATABASE_URL", "".bytes)])
  if token is some(short) { known.put("DESIGNER_TOKEN", short.bytes) }

  with Keys, KeyChecks = edit known {
    test_db.run(main, database.Migrations.steps, autostart: false, () => {
      ended = scenarios.run_command("")
      expect ended.exit_code == 2 and ended.stderr.contains("DESIGNER_TOKEN")
    })
  }
}

// ## Failures

fn set_up_with_designer(name: Str) -> Customer {
  cowl = harbor_hat.replace("Harbor Hat", "{name}'s cowl")
  _ = designer().put("/patterns/{add_pattern(cowl)}", cowl.replace("22", "21"))
  Customer { people: set_up_knitter(name).people, staff: [designer()] }
}

test "no request panics or gets a 500" (seed: request_search.Seed) {
  set_time_limit(5m)
  request_search.run(with_catalog, seed, set_up_with_designer, requests: 200)
}

test "a name that Postgres can't store is refused" {
  with_server(() => {
    ann = sign_up("ann")
    expect weigh(ann, add_dk(ann, "navy", []), "a\0b", 10).status() == 400
    expect ann.post("/yarns", label("red").replace("red", `r\u0000d`)).status() == 400
    name = each("Harbor", "main", "L")
    expect designer().post("/patterns", harbor_hat.replace(name, `a\u0000b`)).status() == 400
  })
}

test "while the database is down nobody is told that her token or her yarn is gone" {
  with_catalog(() => {
    ann = sign_up("ann")
    _ = add_dk(ann, "navy", [100])
    before = ann.get("/yarns").body

    scenarios.set_peer("sql", :down)
    for client in [ann, designer()] {
      expect client.get("/yarns").status() == 503
      expect client.get("/matches").status() == 503
      expect client.post("/me/token", "").status() == 503
    }

    scenarios.set_peer("sql", :ok)
    wait(1m)
    expect ann.get("/yarns").body == before
  })
}

test "a retry after a lost reply doesn't add yarn twice, and the yarn outlasts a kill" {
  with_server(() => {
    ann = sign_up("ann")
    _ = simulate(only: [:lost_reply], () => ann.post("/yarns", label("navy")))
    _ = ann.post("/yarns", label("navy"))
    navy = ann.get("/yarns").int_at("items.0.id")
    for _ in 0..2 { _ = weigh(ann, navy, "A", 50) }

    restart()
    yarns = ann.get("/yarns")
    expect yarns.int_at("items.size") == 1
    expect yarns.json_at("items.0.lots")
      == `[{"dye_lot":"A","grams":50.00,"meters":100.00,"free_meters":100.00}]`
  })
}
