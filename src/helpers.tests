// What the tests of the routes share. They run the real server beside an empty database, on a
// simulated network and clock.
import json { RawJson }
import keys { FakeKeys }
import sql
import server/access_test { Customer }
import server/db { Schema }
import server/scenarios { Reply, TestClient, anonymous, as_user }
import server/test_db
import ./database
import ./main
import ./measures { Gauge, Grams, Length, Meters, Weight }
import ./names { Name }
import ./yarn { NeedleSize, StitchCount, Strands }

// ## The server

const designer_token: Str = "the designer's token for tests"

// The test database accepts any client, so its password is empty.
pub fn test_keys() -> FakeKeys {
  FakeKeys.with_keys([("DATABASE_URL", "".bytes), ("DESIGNER_TOKEN", designer_token.bytes)])
}

pub fn with_server(scene: fn()) { test_db.run(main.main, database.Migrations.steps, scene) }

// Earlier releases, each named for what came next, with how many of the migrations it had.
pub table Release          | migrations: Size {
  before_projects          | 9
  before_changes_of_length | 14
  before_idempotency_keys  | 16
}

// The server starts on a database that `release` left with these rows, and upgrades it.
pub fn with_upgrade_from(release: Release, rows: Sql, scene: fn()) {
  test_db.run(main.main, database.Migrations.steps[..release.migrations], inserts: [rows], scene)
}

// Kills the server, with no chance to shut down, and starts it again.
pub fn restart() {
  scenarios.kill()
  scenarios.start([])
}

// ## Callers

pub fn with_token(name: Str, token: Str) -> TestClient {
  as_user(name).with_header("authorization", "Bearer {token}")
}

pub fn designer() -> TestClient { with_token("designer", designer_token) }

pub fn sign_up(name: Str) -> TestClient {
  body = json.object().put("name", name).finish()
  with_token(name, anonymous().post("/knitters", body).text_at("token"))
}

// Replaces Ann's token, and returns her client with the new one.
pub fn renew_token(ann: TestClient) -> TestClient {
  with_token("ann", ann.post("/me/token", "").text_at("token"))
}

// ## Patterns

pub const hat: Str = `
  {"name":"Hat","gauge":22,
   "colors":[{"name":"main"},{"name":"stripe","allows_mixing":true}],
   "sizes":[{"name":"M","meters":{"main":120,"stripe":40}},
            {"name":"Plain","meters":{"main":150,"stripe":0}},
            {"name":"Band","meters":{"main":0,"stripe":100}}]}
  `

// Another Hat, in which neither color may mix.
pub const duo_hat: Str = `
  {"name":"Hat","gauge":22,"colors":[{"name":"main"},{"name":"stripe"}],
   "sizes":[{"name":"Plain","meters":{"main":150,"stripe":0}},
            {"name":"Duo","meters":{"main":100,"stripe":100}}]}
  `

// Every size of this one uses both colors.
pub const harbor_hat: Str = `
  {"name":"Harbor Hat","gauge":22,
   "colors":[{"name":"main"},{"name":"stripe","allows_mixing":true}],
   "sizes":[{"name":"S","meters":{"main":100,"stripe":30}},
            {"name":"M","meters":{"main":130,"stripe":40}},
            {"name":"L","meters":{"main":200,"stripe":60}}]}
  `

pub fn add_pattern(body: Str) -> Int { designer().post("/patterns", body).int_at("id") }

// The catalog has `pattern` alone, and Ann has no yarn yet.
pub fn with_hat(scene: fn(TestClient), pattern: Str = hat) {
  with_server(() => {
    expect add_pattern(pattern) == 1
    scene(sign_up("ann"))
  })
}

// ## Yarn

// Writes 22 and not 22.00, since the access sweep only reuses whole numbers from its set-up.
fn number(decimal: Str) -> RawJson {
  RawJson.read_json(decimal.without_trailing_zeros()) else panic("a number is JSON")
}

// The body for a yarn. Unless it's told otherwise, that's a DK with two meters to the gram.
pub fn label(
  color: Name,
  name: Name = "DK",
  meters_in_100_g: Length = 200,
  gauge: Gauge? = 22,
) -> Text {
  var body = json.object()
    .put("name", name)
    .put("color", color)
    .put("ball_grams", 100)
    .put("ball_meters", number(meters_in_100_g.text()))
  if gauge is some(printed) { body = body.put("label_gauge", number(printed.text())) }
  body.finish()
}

// Adds a yarn with a lot for each weight, which are named A to D.
fn add_yarn(knitter: TestClient, body: Str, grams: [Weight]) -> Int {
  id = knitter.post("/yarns", body).int_at("id")
  for at, weight in grams {
    expect weigh(knitter, id, "ABCD"[at..at + 1], weight).status() == 200
  }

  id
}

pub fn add_dk(
  knitter: TestClient,
  color: Name,
  grams: [Weight],
  meters_in_100_g: Length = 200,
  gauge: Gauge? = 22,
) -> Int {
  add_yarn(knitter, label(color, "DK", meters_in_100_g, gauge), grams)
}

// It's teal, and has four meters to the gram.
pub fn add_sock(knitter: TestClient, grams: [Weight], gauge: Gauge?) -> Int {
  add_yarn(knitter, label("teal", name: "Sock", meters_in_100_g: 400, gauge: gauge), grams)
}

// All that's known of its gauge is a swatch of 22, held double.
pub fn add_doubled_sock(knitter: TestClient, grams: [Weight]) -> Int {
  id = add_sock(knitter, grams, gauge: none)
  measure(knitter, id, strands: 2, stitches: 22)
  id
}

pub fn weigh(
  knitter: TestClient,
  yarn_id: Int,
  dye_lot: Str,
  grams: Grams,
  includes_projects: Bool? = none,
) -> Reply {
  var body = json.object().put("grams", number(grams.text()))
  if includes_projects is some(said) { body = body.put("includes_projects", said) }
  knitter.put("/yarns/{yarn_id}/lots/{dye_lot.percent_encode()}", body.finish())
}

// The body for a test square with `stitches` across 10 cm.
pub fn square(strands: Int, stitches: StitchCount, needle_mm: NeedleSize = 4) -> Text {
  json.object()
    .put("strands", strands)
    .put("needle_mm", number(needle_mm.text()))
    .put("stitches", number(stitches.text()))
    .put("width_cm", 10)
    .finish()
}

// Records that square, which has to be accepted.
pub fn measure(
  knitter: TestClient,
  yarn_id: Int,
  strands: Strands,
  stitches: StitchCount,
  needle_mm: NeedleSize = 4,
) {
  body = square(strands, stitches, needle_mm)
  expect knitter.post("/yarns/{yarn_id}/swatches", body).status() == 200
}

// Sums up a yarn's lots, as `/yarns` shows them.
pub fn lots(knitter: TestClient, yarn_id: Int) -> Text {
  shown = knitter.get("/yarns/{yarn_id}")
  List
    .filled_by(shown.int_at("lots.size"), at => {
      (grams, free) = (shown.json_at("lots.{at}.grams"), shown.json_at("lots.{at}.free_meters"))
      "{shown.text_at("lots.{at}.dye_lot")} {grams} g, {free} m free"
    })
    .join("; ")
}

// ## Matches

pub fn report(knitter: TestClient, query: Str = "") -> Reply {
  knitter.get("/patterns/1/match?{query}")
}

// The sizes, in the report's order.
pub type HatSize = m | plain | band

pub fn HatSize.path(self) -> Text { "sizes.{Int(self)}" }

// Sums up a size, with the color of each yarn that it's given.
pub fn outcome(found: Reply, size: HatSize) -> Text {
  path = size.path()
  yarns = List.filled_by(found.int_at("{path}.colors.size"), at => {
    given = "{path}.colors.{at}.yarn"
    if found.json_at(given) == "null" { "no yarn" } else { found.text_at("{given}.color") }
  })

  verdict = found.text_at("{path}.verdict")
  "{verdict} in {yarns.join(" and ")}, lacks {found.json_at("{path}.short_meters")}"
}

// ## Projects

pub fn start(knitter: TestClient, size: Str, yarns: [(Str, Int)] = []) -> Reply {
  var body = json.object().put("pattern_id", 1).put("size", size)
  if not yarns.is_empty() {
    var chosen = json.object()
    for (color, yarn_id) in yarns { chosen = chosen.put(color, yarn_id) }
    body = body.object("yarns", chosen)
  }

  knitter.post("/projects", body.finish())
}

pub fn path_of(project: Reply) -> Text { "/projects/{project.int_at("id")}" }

pub fn finish(knitter: TestClient, project: Reply) -> Int {
  knitter.post("{path_of(project)}/finish", "").status()
}

pub fn set_length(knitter: TestClient, project: Reply, color: Str, meters: Meters) -> Reply {
  body = json.object().put("color", color).put("meters", meters).finish()
  knitter.put("{path_of(project)}/length", body)
}

// Sums up what a project's first color takes.
pub fn drawn(project: Reply) -> Text {
  List
    .filled_by(project.int_at("colors.0.lots.size"), at => {
      path = "colors.0.lots.{at}"
      "{project.json_at("{path}.meters")} of {project.text_at("{path}.dye_lot")}"
    })
    .join(", ")
}

// ## For the sweeps, which find each route by themselves

// The catalog has Harbor Hat alone, and nobody has signed up.
pub fn with_catalog(scene: fn()) {
  with_server(() => {
    _ = add_pattern(harbor_hat)
    scene()
  })
}

// The body that starts Harbor Hat's smallest size in these yarns.
pub fn small_hat(main_id: Int, stripe_id: Int) -> Text {
  yarns = json.object().put("main", main_id).put("stripe", stripe_id)
  json.object().put("pattern_id", 1).put("size", "S").object("yarns", yarns).finish()
}

pub const longer_main: Str = `{"color":"main","meters":110}`

// Uses each kind of request, so that a sweep has working ones to copy.
pub fn set_up_knitter(name: Str) -> Customer {
  knitter = sign_up(name)

  // No project draws on this one, so it can be deleted.
  _ = weigh(knitter, add_dk(knitter, "{name}'s red", []), "{name}-0", 1)

  yarn_ids = ["navy", "cream"].map(color => {
    yarn_id = add_dk(knitter, "{name}'s {color}", [])
    _ = weigh(knitter, yarn_id, "{name}-1", 1_000)
    measure(knitter, yarn_id, strands: 1, stitches: 22)
    yarn_id
  })

  measure(knitter, yarn_ids[0], strands: 1, stitches: 25, needle_mm: 3)
  _ = knitter.delete("/yarns/{yarn_ids[0]}/swatches/1/3")
  _ = knitter.get("/patterns/1/match?use={yarn_ids[0]}:main&use={yarn_ids[1]}:stripe")
  for _ in 0..2 {
    project_id = knitter.post("/projects", small_hat(yarn_ids[0], yarn_ids[1])).int_at("id")
    _ = knitter.put("/projects/{project_id}/length", longer_main)
  }

  _ = knitter.get("/projects?after={knitter.get("/projects?limit=1").text_at("next")}")
  _ = knitter.get("/yarns?after={knitter.get("/yarns?limit=1").text_at("next")}")
  Customer { people: [knitter] }
}
