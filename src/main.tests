// These tests run the real server beside an empty database, on a simulated network and clock.
import json
import keys { FakeKeys }
import sql
import tasks
import server/access_test { Customer }
import server/db { Schema }
import server/request_search
import server/scenarios { TestClient, anonymous, wait }
import server/test_db
import server/two_worlds
import ./helpers {
  add_dk, add_pattern, designer, harbor_hat, label, measure, renew_token, restart, sign_up, square,
  test_keys, weigh, with_server, with_token, with_upgrade_from,
}
import ./measures { Density, Grams }

with scenarios
with Keys, KeyChecks = test_keys()

// ## Accounts

test "anyone with a name can sign up, and gets a token" {
  with_server(() => {
    reply = anonymous().post("/knitters", `{"name":"Ann"}`)
    expect reply.status() == 201 and reply.text_at("name") == "Ann"
    expect reply.text_at("token").size >= 16
    expect anonymous().post("/knitters", `{"name":"  "}`).status() == 400
  })
}

test "a name has at most 100 characters, and one address can sign up 30 times an hour" {
  with_server(() => {
    too_long = json.object().put("name", "é".repeat(101)).finish()
    expect anonymous().post("/knitters", too_long).status() == 400

    wait(1h)
    longest = json.object().put("name", "é".repeat(100)).finish()
    for _ in 0..30 {
      expect anonymous().post("/knitters", longest).status() == 201
    }

    expect anonymous().post("/knitters", longest).status() == 429
    wait(1h)
    expect anonymous().post("/knitters", longest).status() == 201
  })
}

test "a new token ends the last one, and nobody else's" {
  with_server(() => {
    (ann, bo) = (sign_up("ann"), sign_up("bo"))
    renewed = renew_token(ann)
    expect ann.post("/me/token", "").status() == 401
    expect renewed.post("/me/token", "").status() == 201
    expect bo.post("/me/token", "").status() == 201
    expect anonymous().post("/me/token", "").status() == 401
  })
}

test "a token that's replaced twice at once gives one new token, which works" {
  with_server(() => {
    ann = sign_up("ann")
    replies = simulate(only: [], () => tasks.map_index(2, _ => ann.post("/me/token", "")))
    expect replies.map(reply => reply.status()).sorted() == [201, 401]
    for reply in replies.filter(reply => reply.status() == 201) {
      expect with_token("ann", reply.text_at("token")).get("/yarns").status() == 200
    }
  })
}

test "a thief whose request is under way can't take the account back from a new token" {
  with_server(() => {
    ann = sign_up("ann")
    (stolen, renewed) = tasks.all(
      () => ann.with_slow_body(500ms).post("/me/token", "\{}"),
      () => {
        wait(100ms)
        ann.post("/me/token", "")
      },
    )

    expect with_token("ann", renewed.text_at("token")).get("/yarns").status() == 200
    expect stolen.status() == 401
  })
}

// ## Patterns

test "the designer adds, replaces and deletes a pattern, and a knitter only reads it" {
  with_server(() => {
    (ann, id) = (sign_up("ann"), add_pattern(harbor_hat))
    shown = ann.get("/patterns/{id}")
    expect shown.json_at("sizes.1.meters.stripe") == "40.00"
    expect shown.json_at("gauge_tolerance") == "1.00"
    expect shown.json_at("colors.0.allows_mixing") == "false"

    expect ann.post("/patterns", harbor_hat).status() == 403
    expect ann.put("/patterns/{id}", harbor_hat).status() == 403
    expect ann.delete("/patterns/{id}").status() == 403

    expect designer().put("/patterns/{id}", harbor_hat.replace("22", "24")).status() == 200
    expect ann.get("/patterns").json_at("items.0.gauge") == "24.00"
    expect designer().delete("/patterns/{id}").status() == 204
    expect ann.get("/patterns/{id}").status() == 404
    expect designer().put("/patterns/{id}", harbor_hat).status() == 404
  })
}

// This differs from the hat in every field. It's written as the server writes it, and so `meters`
// has the shortest name first, as Postgres keeps it.
const beret: Str = `"name":"Beret","gauge":24.50,"gauge_tolerance":0.25,`
  + `"colors":[{"name":"stripe","allows_mixing":false},{"name":"brim","allows_mixing":true}],`
  + `"sizes":[{"name":"Adult","meters":{"brim":0.00,"stripe":75.50}}]`

test "a pattern is read back as it was entered, and replacing one leaves the others alone" {
  with_server(() => {
    (ann, kept) = (sign_up("ann"), add_pattern(harbor_hat.replace("Harbor", "Other")))
    before = ann.get("/patterns/{kept}").body

    is_replacement = each(false, true)
    saved = if is_replacement {
      designer().put("/patterns/{add_pattern(harbor_hat)}", "\{{beret}}")
    } else {
      designer().post("/patterns", "\{{beret}}")
    }

    id = saved.int_at("id")
    expected = "\{\"id\":{id},{beret}}"
    expect saved.body == expected and ann.get("/patterns/{id}").body == expected
    expect ann.get("/patterns").json_at("items") == "[{before},{expected}]"

    // Its name is now taken, and the one that it had is free.
    expect designer().post("/patterns", harbor_hat.replace("Harbor Hat", " BERET")).status() == 409
    expect designer().post("/patterns", harbor_hat).status() == 201

    expect designer().delete("/patterns/{id}").status() == 204
    expect ann.get("/patterns/{kept}").body == before
  })
}

test "a replacement with a flaw is refused, and the pattern stays as it was" {
  with_server(() => {
    path = "/patterns/{add_pattern(harbor_hat)}"
    before = designer().get(path).body
    expect designer().put(path, harbor_hat.replace(`,"stripe":40`, "")).status() == 400
    expect designer().get(path).body == before
  })
}

test "a pattern is refused for a taken name, a missing length or a bad number" {
  with_server(() => {
    _ = add_pattern(harbor_hat)
    expect designer().post("/patterns", harbor_hat.replace("Hat", "HAT")).status() == 409

    cowl = harbor_hat.replace("Hat", "Cowl")
    missing = designer().post("/patterns", cowl.replace(`,"stripe":40`, ""))
    expect missing.status() == 400 and missing.text_at("field") == "sizes[1].meters"
    expect designer().post("/patterns", cowl.replace("40", "-40")).status() == 400
    expect designer().post("/patterns", cowl.replace("22", "0")).status() == 400
    expect designer().put("/patterns/{add_pattern(cowl)}", harbor_hat).status() == 409
  })
}

// ## Yarn

test "a knitter adds, corrects and deletes a yarn" {
  with_server(() => {
    ann = sign_up("ann")
    (navy, cream) = (add_dk(ann, "navy", []), add_dk(ann, "cream", []))
    expect ann.put("/yarns/{navy}", label("Navy", gauge: 24)).json_at("label_gauge") == "24.00"
    expect ann.put("/yarns/{cream}", label("navy")).status() == 409
    expect ann.post("/yarns", label("red").replace(`"ball_grams":100`, `"ball_grams":0`)).status()
      == 400
    expect ann.delete("/yarns/{cream}").status() == 204
    expect ann.get("/yarns").int_at("items.size") == 1
    expect designer().get("/yarns/{navy}").status() == 404
  })
}

test "a yarn that's sent twice at once is recorded once" {
  with_server(() => {
    (ann, colors) = (sign_up("ann"), ["navy", " NAVY"])
    statuses = tasks.map_index(2, i => ann.post("/yarns", label(colors[i])).status())
    expect statuses.sorted() == [201, 409]
  })
}

test "weighing a dye lot again replaces its weight" {
  with_server(() => {
    ann = sign_up("ann")
    navy = add_dk(ann, "navy", [])
    expect weigh(ann, navy, "a/7", 80).json_at("lots.0.meters") == "160.00"
    again = weigh(ann, navy, "A/7", 30)
    expect again.int_at("lots.size") == 1 and again.text_at("lots.0.dye_lot") == "A/7"
    expect again.json_at("lots.0.meters") == "60.00"

    expect weigh(ann, navy, "B", -1).status() == 400
    expect weigh(sign_up("bo"), navy, "A/7", 1).status() == 404
    expect ann.delete("/yarns/{navy}/lots/a%2F7").status() == 204
    expect ann.get("/yarns/{navy}").int_at("lots.size") == 0
  })
}

test "lots that are weighed at once are each kept once, up to the quota" {
  with_server(() => {
    ann = sign_up("ann")
    navy = add_dk(ann, "navy", [])
    expect tasks.map_index(3, i => weigh(ann, navy, "0", Grams(10 + i)).status()) == [200, 200, 200]
    for lot in 1..19 { expect weigh(ann, navy, "{lot}", 10).status() == 200 }
    expect tasks.map_index(2, i => weigh(ann, navy, "last{i}", 10).status()).sorted() == [200, 409]
    expect ann.get("/yarns/{navy}").int_at("lots.size") == 20
    expect ann.delete("/yarns/{navy}").status() == 204
  })
}

test "a yarn keeps the latest swatch for each needle size and number of strands" {
  with_server(() => {
    ann = sign_up("ann")
    navy = add_dk(ann, "navy", [])
    measure(ann, navy, strands: 1, stitches: 25)
    measure(ann, navy, strands: 2, stitches: 16)
    measure(ann, navy, strands: 1, stitches: 21, needle_mm: 5)
    path = "/yarns/{navy}/swatches"
    again = ann.post(path, square(strands: 1, stitches: 24))
    expect again.int_at("swatches.size") == 3 and again.json_at("swatches.0.gauge") == "24.00"

    expect ann.post(path, square(strands: 3, stitches: 12)).status() == 400
    expect sign_up("bo").post(path, square(strands: 1, stitches: 30)).status() == 404
    expect ann.delete("/yarns/{navy}/swatches/1/4").status() == 204
    expect ann.get("/yarns/{navy}").int_at("swatches.size") == 2
  })
}

test "correcting a label replaces all of it, and the lots' lengths follow" {
  with_server(() => {
    ann = sign_up("ann")
    (navy, cream) = (add_dk(ann, "navy", [30]), add_dk(ann, "cream", [30]))
    before = ann.get("/yarns/{cream}").body

    sock = `{"name":"Sock","color":"teal","ball_grams":100,"ball_meters":420.5}`
    expect ann.put("/yarns/{navy}", sock).status() == 200
    expect ann.get("/yarns/{navy}").body
      == `{"id":`
        + "{navy}"
        + `,"name":"Sock","color":"teal","ball_grams":100.00,`
        + `"ball_meters":420.50,"lots":[{"dye_lot":"A","grams":30.00,"meters":126.15,"free_meters":126.15}],"swatches":[]}`
    expect ann.get("/yarns/{cream}").body == before

    // Its new name and color are taken together, and its old ones are free.
    expect ann.post("/yarns", sock.replace("Sock", "SOCK")).status() == 409
    expect ann.post("/yarns", sock.replace("Sock", "Lace")).status() == 201
    expect ann.post("/yarns", label("navy")).status() == 201
  })
}

test "measuring a square again replaces its stitches and its width" {
  with_server(() => {
    ann = sign_up("ann")
    navy = add_dk(ann, "navy", [])
    measure(ann, navy, strands: 1, stitches: 25)
    _ = ann.post(
      "/yarns/{navy}/swatches",
      `{"strands":1,"needle_mm":4,"stitches":33,"width_cm":15}`,
    )
    expect ann.get("/yarns/{navy}").json_at("swatches")
      == `[{"strands":1,"needle_mm":4.00,"stitches":33.00,"width_cm":15.00,"gauge":22.00}]`
  })
}

test "deleting a dye lot or a swatch leaves the yarn's others, and other yarns' too" {
  with_server(() => {
    ann = sign_up("ann")
    (navy, cream) = (add_dk(ann, "navy", [30, 20]), add_dk(ann, "cream", [30, 20]))
    for yarn_id in [navy, cream] {
      measure(ann, yarn_id, strands: 1, stitches: 25)
      measure(ann, yarn_id, strands: 1, stitches: 21, needle_mm: 5)
      measure(ann, yarn_id, strands: 2, stitches: 16)
    }

    before = ann.get("/yarns/{cream}").body
    for status in [204, 404] {
      expect ann.delete("/yarns/{navy}/lots/A").status() == status
      expect ann.delete("/yarns/{navy}/swatches/1/4").status() == status
    }

    left = ann.get("/yarns/{navy}")
    expect left.json_at("lots")
      == `[{"dye_lot":"B","grams":20.00,"meters":40.00,"free_meters":40.00}]`
    expect left.int_at("swatches.size") == 2
    expect left.json_at("swatches.0.gauge") == "21.00" and left.int_at("swatches.1.strands") == 2
    expect ann.get("/yarns/{cream}").body == before
  })
}

// ## Matches

test "a knitter is shown the sizes that she can make, their yarn, and the near misses" {
  with_server(() => {
    (ann, id) = (sign_up("ann"), add_pattern(harbor_hat))
    _ = add_pattern(harbor_hat.replace("Harbor", "Bulky").replace("22", "9"))
    expect ann.get("/matches").int_at("items.size") == 0

    navy = add_dk(ann, "navy", [60, 20])
    _ = add_dk(ann, "cream", [8, 12])
    found = ann.get("/matches")
    expect found.int_at("items.size") == 1 and found.int_at("items.0.pattern_id") == id
    expect found.int_at("items.0.sizes.size") == 2
    expect found.json_at("items.0.sizes.0")
      == `{"name":"S","verdict":"can_make","short_meters":0.00,"gauge_source":"label"}`
    expect found.json_at("items.0.sizes.1")
      == `{"name":"M","verdict":"near_miss","short_meters":10.00,"gauge_source":"label"}`

    report = ann.get("/patterns/{id}/match")
    expect report.int_at("sizes.0.colors.0.yarn.id") == navy
    expect report.json_at("sizes.0.colors.0.lots") == `[{"dye_lot":"A","meters":100.00}]`
    expect report.json_at("sizes.0.colors.1.lots")
      == `[{"dye_lot":"B","meters":24.00},{"dye_lot":"A","meters":6.00}]`

    // Her two navy lots would be enough together, but the main color can't mix.
    expect report.json_at("sizes.1.colors.0.short_meters") == "10.00"

    expect ann.get("/matches?within_meters=0").int_at("items.0.sizes.size") == 1
    expect ann.get("/matches?within_meters=100").int_at("items.0.sizes.size") == 3
    expect sign_up("bo").get("/matches").int_at("items.size") == 0
  })
}

test "a swatch overrides the label, until it's deleted" {
  with_server(() => {
    (ann, path) = (sign_up("ann"), "/patterns/{add_pattern(harbor_hat)}/match")
    navy = add_dk(ann, "navy", [100])
    _ = add_dk(ann, "cream", [30])
    expect ann.get(path).text_at("sizes.2.verdict") == "can_make"

    measure(ann, navy, strands: 1, stitches: 25)
    off = ann.get(path)
    expect off.json_at("yarns.0.fits") == "false" and off.json_at("yarns.0.fabric.gauge") == "25.00"
    expect off.text_at("sizes.0.verdict") == "too_short"

    measure(ann, navy, strands: 2, stitches: 22)
    doubled = ann.get(path)
    expect doubled.text_at("sizes.0.verdict") == "can_make"
    expect doubled.int_at("sizes.0.colors.0.yarn.fabric.strands") == 2
    expect doubled.json_at("sizes.0.colors.0.needed_meters") == "200.00"
    expect doubled.json_at("sizes.1.short_meters") == "60.00"

    for strands in 1..=2 { _ = ann.delete("/yarns/{navy}/swatches/{strands}/4") }
    expect ann.get(path).text_at("yarns.0.fabric.gauge_source") == "label"
  })
}

test "a yarn is offered only within the tolerance that the designer entered" {
  with_server(() => {
    (tolerance, fits) = each(("0", [22]), ("1.99", [21, 22, 23]), ("2", [20, 21, 22, 23, 24]))
    id = add_pattern(harbor_hat.replace(`"gauge":22`, `"gauge":22,"gauge_tolerance":` + tolerance))
    ann = sign_up("ann")
    for gauge in 19..=25 {
      yarn_id = add_dk(ann, "{gauge}", [100], gauge: Density(gauge))
      report = ann.get("/patterns/{id}/match?yarn_id={yarn_id}")
      expect report.json_at("yarns.0.fits") == "{fits.has(gauge)}"
      expect (report.json_at("sizes.0.colors.0.yarn") != "null") == fits.has(gauge)
    }
  })
}

test "matches follow the designer when she withdraws mixing or corrects a length" {
  with_server(() => {
    (ann, id) = (sign_up("ann"), add_pattern(harbor_hat))
    _ = add_dk(ann, "navy", [50])
    _ = add_dk(ann, "cream", [8, 12])
    expect ann.get("/patterns/{id}/match").text_at("sizes.0.verdict") == "can_make"

    _ = designer().put("/patterns/{id}", harbor_hat.replace("true", "false"))
    unmixed = ann.get("/patterns/{id}/match")
    expect unmixed.json_at("sizes.0.colors.1.lots") == `[{"dye_lot":"B","meters":24.00}]`
    expect unmixed.json_at("sizes.0.short_meters") == "6.00"

    _ = designer().put("/patterns/{id}", harbor_hat.replace("100", "103"))
    expect ann.get("/matches").json_at("items.0.sizes.0.short_meters") == "3.00"
  })
}

test "a question can be about some yarns, and naming one twice doesn't double it" {
  with_server(() => {
    (ann, path) = (sign_up("ann"), "/patterns/{add_pattern(harbor_hat)}/match")
    (navy, _) = (add_dk(ann, "navy", [100]), add_dk(ann, "cream", [100]))
    found = ann.get("{path}?yarn_id={navy}&yarn_id={navy}")
    expect found.int_at("yarns.size") == 1 and found.json_at("sizes.0.colors.1.yarn") == "null"
    expect found.json_at("sizes.0.short_meters") == "30.00"
    expect sign_up("bo").get("{path}?yarn_id={navy}").status() == 404
  })
}

// Returns the verdict on the hat's smallest size, which the list and the report have to agree on.
fn smallest_verdict(knitter: TestClient, hat_id: Int, query: Str = "") -> Text {
  verdict = knitter.get("/patterns/{hat_id}/match?{query}").text_at("sizes.0.verdict")
  listed = knitter.get("/matches?{query}")
  if verdict == "too_short" {
    expect listed.int_at("items.size") == 0
  } else {
    expect listed.text_at("items.0.sizes.0.verdict") == verdict
  }

  verdict
}

test "both match routes use only the yarns that are named, and the knitter's own near miss" {
  with_server(() => {
    (ann, id) = (sign_up("ann"), add_pattern(harbor_hat))
    (navy, cream, red) =
      (add_dk(ann, "navy", [50]), add_dk(ann, "cream", [15]), add_dk(ann, "red", [10]))
    expect smallest_verdict(ann, id) == "can_make"
    expect smallest_verdict(ann, id, "yarn_id={navy}&yarn_id={cream}") == "can_make"

    short_by_10 = "yarn_id={navy}&yarn_id={red}"
    expect smallest_verdict(ann, id, short_by_10) == "near_miss"
    expect smallest_verdict(ann, id, "{short_by_10}&within_meters=9.99") == "too_short"

    short_by_30 = "yarn_id={navy}"
    expect smallest_verdict(ann, id, short_by_30) == "too_short"
    expect smallest_verdict(ann, id, "{short_by_30}&within_meters=30") == "near_miss"

    expect ann.get("/matches?yarn_id={navy}&yarn_id={red + 1}").status() == 404
  })
}

// The smallest hat is 130 m as it was entered, and 230 m with its main color held double.
test "a near miss is within a tenth of what's needed, counting both strands" {
  with_server(() => {
    (ann, id) = (sign_up("ann"), add_pattern(harbor_hat))
    navy = add_dk(ann, "navy", [], gauge: 31)
    _ = add_dk(ann, "cream", [15])

    _ = weigh(ann, navy, "A", 88.5)
    expect ann.get("/patterns/{id}/match").json_at("sizes.0.short_meters") == "23.00"
    expect smallest_verdict(ann, id) == "near_miss"

    _ = weigh(ann, navy, "A", 88.49)
    expect smallest_verdict(ann, id) == "too_short"
  })
}

test "matches go on to the next page of the catalog" {
  with_server(() => {
    ann = sign_up("ann")
    _ = add_pattern(harbor_hat.replace("Harbor", "Bulky").replace("22", "9"))
    id = add_pattern(harbor_hat)
    for color in ["navy", "cream"] { _ = add_dk(ann, color, [100]) }
    first = ann.get("/matches?limit=1")
    expect first.int_at("items.size") == 0
    expect ann.get("/matches?after={first.text_at("next")}").int_at("items.0.pattern_id") == id
  })
}

test "a match sees the stash at one moment, while its yarn is being deleted" {
  with_server(() => {
    (ann, path) = (sign_up("ann"), "/patterns/{add_pattern(harbor_hat)}/match")
    navy = add_dk(ann, "navy", [100])
    _ = add_dk(ann, "cream", [30])

    // If the label were read without the swatch, the navy would seem to fit.
    measure(ann, navy, strands: 1, stitches: 25)
    before = ann.get(path).body
    replies = simulate(only: [], () => tasks.map_index(3, i => {
      if i == 1 { ann.delete("/yarns/{navy}") } else { ann.get(path) }
    }))

    after = ann.get(path).body
    expect replies[1].status() == 204
    for reply in [replies[0], replies[2]] { expect reply.body == before or reply.body == after }
  })
}

// ## Access

fn with_catalog(scene: fn()) {
  with_server(() => {
    _ = add_pattern(harbor_hat)
    scene()
  })
}

// The body that starts the hat's smallest size in these yarns.
fn small_hat(main_id: Int, stripe_id: Int) -> Text {
  yarns = json.object().put("main", main_id).put("stripe", stripe_id)
  json.object().put("pattern_id", 1).put("size", "S").object("yarns", yarns).finish()
}

const longer_main: Str = `{"color":"main","meters":110}`

fn set_up_knitter(name: Str) -> Customer {
  knitter = sign_up(name)

  // No project draws on this one, so it can be deleted.
  _ = weigh(knitter, add_dk(knitter, "{name}'s red", []), "{name}-0", 1)

  yarn_ids = ["navy", "cream"].map(color => {
    yarn_id = add_dk(knitter, "{name}'s {color}", [])
    _ = weigh(knitter, yarn_id, "{name}-1", 1_000)
    measure(knitter, yarn_id, strands: 1, stitches: 22)
    yarn_id
  })

  measure(knitter, yarn_ids[0], strands: 1, stitches: 25, needle_mm: 3)
  _ = knitter.delete("/yarns/{yarn_ids[0]}/swatches/1/3")
  _ = knitter.get("/patterns/1/match?use={yarn_ids[0]}:main&use={yarn_ids[1]}:stripe")
  for _ in 0..2 {
    project_id = knitter.post("/projects", small_hat(yarn_ids[0], yarn_ids[1])).int_at("id")
    _ = knitter.put("/projects/{project_id}/length", longer_main)
  }

  _ = knitter.get("/projects?after={knitter.get("/projects?limit=1").text_at("next")}")
  _ = knitter.get("/yarns?after={knitter.get("/yarns?limit=1").text_at("next")}")
  Customer { people: [knitter] }
}

// The designer changes a pattern in each way, so that the knitter has working requests to copy.
fn set_up_reader(name: Str) -> Customer {
  cowl = harbor_hat.replace("Hat", "Cowl")
  path = "/patterns/{add_pattern(cowl)}"
  _ = designer().put(path, cowl.replace("22", "21"))
  _ = designer().delete(path)

  people = set_up_knitter(name).people
  Customer { people, staff: [designer()], never_changes: [(people, "select * from pattern")] }
}

// Otherwise one knitter's project has the same number as another's yarn, and is taken for hers.
fn with_distinct_project_ids(scene: fn()) {
  skip_ids: Sql = "alter sequence project_id_seq restart with 5000"
  test_db.run(main, database.Migrations.steps, inserts: [skip_ids], scene: () => {
    _ = add_pattern(harbor_hat)
    scene()
  })
}

// This finds each route by itself, and fails if one knitter can see or change another's data, or
// can change a pattern.
test "each route keeps knitters apart" {
  set_time_limit(5m)
  access_test.run(
    with_distinct_project_ids,
    set_up_reader,
    [
      :shared("/patterns"),
      :shared("/patterns/:id"),
      :shared_input("GET /patterns/:id/match", "id"),
      :shared_input("POST /projects", "pattern_id"),
    ],
    read_rows: test_db.rows,
  )
}

// Ann adds a yarn and a project in both worlds and removes them in one, since ids come from one
// counter (NOTES.md).
test "no reply to anyone else depends on what a knitter has" {
  set_time_limit(10m)
  two_worlds.run(with_catalog, worlds => {
    (ann, bo) = (sign_up("ann"), sign_up("bo"))
    (own, secret) = (add_dk(bo, "cream", [100]), add_dk(ann, "navy", []))
    new_project = small_hat(add_dk(ann, "cream", [100]), add_dk(ann, "teal", [100]))
    project = "/projects/{ann.post("/projects", new_project).int_at("id")}"
    _ = worlds.secretly_either(
      owner: ann,
      outsiders: [bo, designer()],
      () => {
        _ = weigh(ann, secret, "A", 100)
        ann.post("/yarns/{secret}/swatches", square(strands: 1, stitches: 22))
      },
      () => {
        expect ann.post("{project}/finish", "").status() == 204
        ann.delete("/yarns/{secret}")
      },
    )

    // Bo takes the same name and color, first for a yarn that he has and then for a new one.
    for color in ["navy", "cream"] { _ = bo.put("/yarns/{own}", label(color)) }
    _ = bo.post("/yarns", label("navy"))
    _ = bo.post("/projects", small_hat(own, secret))
    _ = bo.post("/projects", small_hat(own, add_dk(bo, "teal", [100])))
    _ = bo.put("{project}/length", longer_main)
    _ = designer().put("/patterns/1", harbor_hat.replace("true", "false"))
    worlds.also_get([
      "/matches?yarn_id={own}&yarn_id={secret}",
      "/patterns/1/match?use={secret}:main",
    ])
  })
}

// package.stet keeps a route that's added later from skipping the check that these go through.
test "a request that arrives in full after its token is replaced reads and changes nothing" {
  with_catalog(() => {
    ann = sign_up("ann")
    navy = "/yarns/{add_dk(ann, "navy", [100])}"
    _ = ann.post("{navy}/swatches", square(strands: 1, stitches: 22))

    // The project leaves the navy alone, so that it can still be weighed or deleted.
    new_project = small_hat(add_dk(ann, "cream", [200]), add_dk(ann, "teal", [200]))
    project = "/projects/{ann.post("/projects", new_project).int_at("id")}"
    before = (ann.get("/yarns").body, ann.get("/projects").body)

    // Each has a body, since that's how a client holds a request back.
    (method, path, body): (Str, Text, Text) = each(
      ("POST", "/me/token", "\{}"),
      ("GET", "/patterns", "\{}"),
      ("GET", "/patterns/1", "\{}"),
      ("GET", "/patterns/1/match", "\{}"),
      ("GET", "/matches", "\{}"),
      ("GET", "/yarns", "\{}"),
      ("POST", "/yarns", label("red")),
      ("GET", navy, "\{}"),
      ("PUT", navy, label("red")),
      ("DELETE", navy, "\{}"),
      ("PUT", "{navy}/lots/A", `{"grams":1}`),
      ("DELETE", "{navy}/lots/A", "\{}"),
      ("POST", "{navy}/swatches", square(strands: 1, stitches: 30)),
      ("DELETE", "{navy}/swatches/1/4", "\{}"),
      ("GET", "/projects", "\{}"),
      ("POST", "/projects", new_project),
      ("GET", project, "\{}"),
      ("PUT", "{project}/length", longer_main),
      ("DELETE", project, "\{}"),
      ("POST", "{project}/finish", "\{}"),
    )

    slow = ann.with_slow_body(500ms)
    (late, renewed) = tasks.all(
      () => slow.call(method, path, body),
      () => {
        wait(100ms)
        renew_token(ann)
      },
    )

    expect late.status() == 401
    expect (renewed.get("/yarns").body, renewed.get("/projects").body) == before

    // It was refused for its token, and not for being slow.
    expect renewed.with_slow_body(500ms).call(method, path, body).status() is 200 | 201 | 204
  })
}

// Restarts the server with another DESIGNER_TOKEN.
fn change_designer_token() -> TestClient {
  Keys.put("DESIGNER_TOKEN", "the designer's second token".bytes)
  restart()
  with_token("designer", "the designer's second token")
}

// As an earlier release saved them. Each token's hash is its SHA-256.
const old_tokens: Sql = """
  update knitter set token_hash = sha256('got with the token of the designer') where id = 1;
  insert into knitter (name, token_hash) values ('Ann', sha256('got by signing up as Ann'));
  insert into yarn (knitter_id, name, name_key, color, color_key, ball_grams, ball_meters)
    values (1, 'DK', 'dk', 'navy', 'navy', 100, 200)
  """

test "only DESIGNER_TOKEN reaches the designer's stash, even if she got another token before" {
  with_upgrade_from(:before_idempotency_keys, old_tokens, () => {
    thief = with_token("thief", "got with the token of the designer")
    ann = with_token("ann", "got by signing up as Ann")
    expect ann.get("/yarns").status() == 200
    expect thief.get("/yarns").status() == 401 and thief.post("/me/token", "").status() == 401
    expect designer().post("/me/token", "").status() == 403
    expect designer().get("/yarns/1").status() == 200

    renewed = change_designer_token()
    expect designer().get("/yarns").status() == 401 and thief.get("/yarns").status() == 401
    expect renewed.get("/yarns/1").status() == 200
    expect renew_token(ann).get("/yarns").status() == 200
  })
}

test "the server doesn't start with a designer's token that's missing or short" {
  token: Str? = each(none, "fifteen bytes..")
  var known = FakeKeys.with_keys([("DATABASE_URL", "".bytes)])
  if token is some(short) { known.put("DESIGNER_TOKEN", short.bytes) }

  with Keys, KeyChecks = edit known {
    test_db.run(main, database.Migrations.steps, autostart: false, () => {
      ended = scenarios.run_command("")
      expect ended.exit_code == 2 and ended.stderr.contains("DESIGNER_TOKEN")
    })
  }
}

// ## Failures

fn set_up_with_designer(name: Str) -> Customer {
  cowl = harbor_hat.replace("Harbor Hat", "{name}'s cowl")
  _ = designer().put("/patterns/{add_pattern(cowl)}", cowl.replace("22", "21"))
  Customer { people: set_up_knitter(name).people, staff: [designer()] }
}

test "no request panics or gets a 500" (seed: request_search.Seed) {
  set_time_limit(5m)
  request_search.run(with_catalog, seed, set_up_with_designer, requests: 200)
}

test "a name that Postgres can't store is refused" {
  with_server(() => {
    ann = sign_up("ann")
    expect weigh(ann, add_dk(ann, "navy", []), "a\0b", 10).status() == 400
    expect ann.post("/yarns", label("red").replace("red", `r\u0000d`)).status() == 400
    name = each("Harbor", "main", "L")
    expect designer().post("/patterns", harbor_hat.replace(name, `a\u0000b`)).status() == 400
  })
}

test "while the database is down nobody is told that her token or her yarn is gone" {
  with_catalog(() => {
    ann = sign_up("ann")
    _ = add_dk(ann, "navy", [100])
    before = ann.get("/yarns").body

    scenarios.set_peer("sql", :down)
    for client in [ann, designer()] {
      expect client.get("/yarns").status() == 503
      expect client.get("/matches").status() == 503
      expect client.post("/me/token", "").status() == 503
    }

    scenarios.set_peer("sql", :ok)
    wait(1m)
    expect ann.get("/yarns").body == before
  })
}

test "a retry after a lost reply doesn't add yarn twice, and the yarn outlasts a kill" {
  with_server(() => {
    ann = sign_up("ann")
    _ = simulate(only: [:lost_reply], () => ann.post("/yarns", label("navy")))
    _ = ann.post("/yarns", label("navy"))
    navy = ann.get("/yarns").int_at("items.0.id")
    for _ in 0..2 { _ = weigh(ann, navy, "A", 50) }

    restart()
    yarns = ann.get("/yarns")
    expect yarns.int_at("items.size") == 1
    expect yarns.json_at("items.0.lots")
      == `[{"dye_lot":"A","grams":50.00,"meters":100.00,"free_meters":100.00}]`
  })
}
