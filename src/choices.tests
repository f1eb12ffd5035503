// Asks the server about Hat, with yarns chosen for its colors. Other tests share these helpers.
import json
import keys { KeyChecks }
import server/scenarios { Reply, TestClient }
import ./main
import ./measures { Length, Weight }
import ./names { Name }
import ./yarn { Label, StitchCount, Strands, Swatch }

with scenarios
with Keys, KeyChecks = main.test_keys()

pub const hat: Str = `
  {"name":"Hat","gauge":22,
   "colors":[{"name":"main"},{"name":"stripe","allows_mixing":true}],
   "sizes":[{"name":"M","meters":{"main":120,"stripe":40}},
            {"name":"Plain","meters":{"main":150,"stripe":0}},
            {"name":"Band","meters":{"main":0,"stripe":100}}]}
  `

// Another Hat, in which neither color may mix.
pub const duo_hat: Str = `
  {"name":"Hat","gauge":22,"colors":[{"name":"main"},{"name":"stripe"}],
   "sizes":[{"name":"Plain","meters":{"main":150,"stripe":0}},
            {"name":"Duo","meters":{"main":100,"stripe":100}}]}
  `

// The catalog has Hat alone, and Ann has no yarn yet.
pub fn with_hat(scene: fn(TestClient), pattern: Str = hat) {
  main.with_server(() => {
    expect main.designer().post("/patterns", pattern).int_at("id") == 1
    scene(main.sign_up("ann"))
  })
}

pub fn label(color: Name, meters_in_100_g: Length = 200) -> Text {
  json.encode(Label {
    name: "DK",
    color,
    ball_grams: 100,
    ball_meters: meters_in_100_g,
    label_gauge: 22,
  })
}

pub fn weigh(
  knitter: TestClient,
  yarn_id: Int,
  dye_lot: Str,
  grams: Weight,
  includes_projects: Bool? = none,
) -> Reply {
  var body = json.object().put("grams", grams)
  if includes_projects is some(said) { body = body.put("includes_projects", said) }
  knitter.put("/yarns/{yarn_id}/lots/{dye_lot}", body.finish())
}

pub fn measure(knitter: TestClient, yarn_id: Int, strands: Strands, stitches: StitchCount) {
  swatch = Swatch { strands, needle_mm: 4, stitches, width_cm: 10 }
  expect knitter.post("/yarns/{yarn_id}/swatches", json.encode(swatch)).status() == 200
}

// Adds a yarn that's labeled 22, with a lot for each weight, which are named A to D.
pub fn add_dk(
  knitter: TestClient,
  color: Name,
  grams: [Weight],
  meters_in_100_g: Length = 200,
) -> Int {
  id = knitter.post("/yarns", label(color, meters_in_100_g)).int_at("id")
  for at, weight in grams {
    expect weigh(knitter, id, "ABCD"[at..at + 1], weight).status() == 200
  }

  id
}

pub fn add_sock(knitter: TestClient, grams: Weight) -> Int {
  sock = `{"name":"Sock","color":"teal","ball_grams":100,"ball_meters":400}`
  id = knitter.post("/yarns", sock).int_at("id")
  expect weigh(knitter, id, "A", grams).status() == 200
  measure(knitter, id, strands: 2, stitches: 22)
  id
}

pub fn report(knitter: TestClient, query: Str = "") -> Reply {
  knitter.get("/patterns/1/match?{query}")
}

// The sizes, in the report's order.
pub type HatSize = m | plain | band

pub fn HatSize.path(self) -> Text { "sizes.{Int(self)}" }

// Sums up a size, with the color of each yarn that it's given.
pub fn outcome(found: Reply, size: HatSize) -> Text {
  path = size.path()
  yarns = List.filled_by(found.int_at("{path}.colors.size"), at => {
    given = "{path}.colors.{at}.yarn"
    if found.json_at(given) == "null" { "no yarn" } else { found.text_at("{given}.color") }
  })

  verdict = found.text_at("{path}.verdict")
  "{verdict} in {yarns.join(" and ")}, lacks {found.json_at("{path}.short_meters")}"
}

test "a chosen yarn goes to its color, and a size without that color ignores the choice" {
  with_hat(ann => {
    (navy, _) = (add_dk(ann, "navy", [100]), add_dk(ann, "cream", [30]))
    expect outcome(report(ann), :m) == "can_make in navy and cream, lacks 0.00"

    chosen = report(ann, "use={navy}:stripe")
    expect outcome(chosen, :m) == "too_short in cream and navy, lacks 60.00"
    expect outcome(chosen, :plain) == "can_make in navy, lacks 0.00"
    expect outcome(report(ann, "use={navy}:stripe&within_meters=60"), :m).starts_with("near_miss")
  })
}

test "yarn_id only limits the colors that she didn't choose for" {
  with_hat(ann => {
    (navy, cream) = (add_dk(ann, "navy", [100]), add_dk(ann, "cream", [30]))
    chosen = report(ann, "use={navy}:stripe")
    _ = add_dk(ann, "red", [100])

    limited = report(ann, "use={navy}:stripe&yarn_id={cream}")
    expect limited.int_at("yarns.size") == 2 and limited.json_at("yarns") == chosen.json_at("yarns")
    expect limited.json_at("sizes.0") == chosen.json_at("sizes.0")
    expect outcome(limited, :plain) == "too_short in cream, lacks 90.00"

    same = report(ann, "use={navy}:stripe&yarn_id={navy}")
    expect same.int_at("yarns.size") == 1
    expect outcome(same, :m) == "too_short in no yarn and navy, lacks 120.00"
    expect outcome(same, :plain) == "can_make in navy, lacks 0.00"
  })
}

test "a chosen yarn is held and drawn by the usual rules, however short that leaves her" {
  with_hat(ann => {
    sock = add_sock(ann, 10)
    measure(ann, add_dk(ann, "navy", [100]), strands: 1, stitches: 18)
    expect outcome(report(ann), :plain) == "too_short in no yarn, lacks 150.00"

    doubled = report(ann, "use={sock}:main")
    expect outcome(doubled, :plain) == "too_short in teal, lacks 260.00"
    expect doubled.int_at("sizes.1.colors.0.yarn.fabric.strands") == 2
    expect doubled.json_at("sizes.1.colors.0.needed_meters") == "300.00"

    (split, unweighed) = (add_dk(ann, "red", [40, 40]), add_dk(ann, "cream", []))
    expect outcome(report(ann, "use={split}:main"), :plain) == "too_short in red, lacks 70.00"
    expect outcome(report(ann, "use={split}:stripe"), :band) == "can_make in red, lacks 0.00"
    expect outcome(report(ann, "use={unweighed}:main&use={split}:stripe"), :m)
      == "too_short in cream and red, lacks 120.00"
  })
}

test "a choice is refused if it's malformed, repeated, someone else's or off the gauge" {
  with_hat(ann => {
    (sock, navy, red) = (add_sock(ann, 10), add_dk(ann, "navy", [100]), add_dk(ann, "red", [9]))
    measure(ann, navy, strands: 1, stitches: 18)
    others = add_dk(main.sign_up("bo"), "navy", [100])

    for malformed in ["", "main", ":main", "x:main", "1.0:main", "main:1", "1", "1:", "1:main:"] {
      expect report(ann, "use={malformed}").status() == 400
    }

    for (query, status) in [
      ("use={sock}:Main", 400),
      ("use={sock}:main%20", 400),
      ("use={sock}:main&use={sock}:stripe", 400),
      ("use={sock}:main&use={red}:main", 400),
      ("use={sock}:main&use={sock}:main", 400),
      ("use={others}:main", 404),
      ("use={others}:main&yarn_id={sock}", 404),
      ("use={others + 1}:main", 404),
      ("use={navy}:main", 409),
      ("use={navy}:stripe&yarn_id={sock}", 409),
      ("use={navy}:main&use={others}:stripe", 404),
      ("use={others}:main&use={navy}:brim", 400),
    ] {
      expect report(ann, query).status() == status
    }
  })
}

test "a color's name may have a colon in it" {
  with_hat(pattern: hat.replace("main", "1: body"), scene: ann => {
    (_, cream) = (add_dk(ann, "navy", [100]), add_dk(ann, "cream", [30]))
    expect outcome(report(ann, "use={cream}:1:%20body"), :plain)
      == "too_short in cream, lacks 90.00"
  })
}
