// Who reaches whose data.
import keys { KeyChecks }
import server/access_test { Customer }
import server/db { Schema }
import server/scenarios { TestClient }
import server/test_db
import server/two_worlds
import ./database
import ./helpers {
  add_dk, add_pattern, designer, harbor_hat, label, longer_main, renew_token, restart,
  set_up_knitter, sign_up, small_hat, square, test_keys, weigh, with_catalog, with_token,
  with_upgrade_from,
}
import ./main

with scenarios
with Keys, KeyChecks = test_keys()

// ## Knitters

// The designer changes a pattern in each way, so that the knitter has working requests to copy.
fn set_up_reader(name: Str) -> Customer {
  cowl = harbor_hat.replace("Hat", "Cowl")
  path = "/patterns/{add_pattern(cowl)}"
  _ = designer().put(path, cowl.replace("22", "21"))
  _ = designer().delete(path)

  people = set_up_knitter(name).people
  Customer { people, staff: [designer()], never_changes: [(people, "select * from pattern")] }
}

// Otherwise one knitter's project has the same number as another's yarn, and is taken for hers.
fn with_distinct_project_ids(scene: fn()) {
  skip_ids: Sql = "alter sequence project_id_seq restart with 5000"
  test_db.run(main.main, database.Migrations.steps, inserts: [skip_ids], scene: () => {
    _ = add_pattern(harbor_hat)
    scene()
  })
}

// This finds each route by itself, and fails if one knitter can see or change another's data, or
// can change a pattern.
test "each route keeps knitters apart" {
  set_time_limit(5m)
  access_test.run(
    with_distinct_project_ids,
    set_up_reader,
    [
      :shared("/patterns"),
      :shared("/patterns/:id"),
      :shared_input("GET /patterns/:id/match", "id"),
      :shared_input("POST /projects", "pattern_id"),
    ],
    read_rows: test_db.rows,
  )
}

// Ann adds a yarn and a project in both worlds and removes them in one, since ids come from one
// counter (NOTES.md).
test "no reply to anyone else depends on what a knitter has" {
  set_time_limit(10m)
  two_worlds.run(with_catalog, worlds => {
    (ann, bo) = (sign_up("ann"), sign_up("bo"))
    (own, secret) = (add_dk(bo, "cream", [100]), add_dk(ann, "navy", []))
    new_project = small_hat(add_dk(ann, "cream", [100]), add_dk(ann, "teal", [100]))
    project = "/projects/{ann.post("/projects", new_project).int_at("id")}"
    _ = worlds.secretly_either(
      owner: ann,
      outsiders: [bo, designer()],
      () => {
        _ = weigh(ann, secret, "A", 100)
        ann.post("/yarns/{secret}/swatches", square(strands: 1, stitches: 22))
      },
      () => {
        expect ann.post("{project}/finish", "").status() == 204
        ann.delete("/yarns/{secret}")
      },
    )

    // Bo takes the same name and color, first for a yarn that he has and then for a new one.
    for color in ["navy", "cream"] { _ = bo.put("/yarns/{own}", label(color)) }
    _ = bo.post("/yarns", label("navy"))
    _ = bo.post("/projects", small_hat(own, secret))
    _ = bo.post("/projects", small_hat(own, add_dk(bo, "teal", [100])))
    _ = bo.put("{project}/length", longer_main)
    _ = designer().put("/patterns/1", harbor_hat.replace("true", "false"))
    worlds.also_get([
      "/matches?yarn_id={own}&yarn_id={secret}",
      "/patterns/1/match?use={secret}:main",
    ])
  })
}

// ## The designer

// Restarts the server with another DESIGNER_TOKEN.
fn change_designer_token() -> TestClient {
  Keys.put("DESIGNER_TOKEN", "the designer's second token".bytes)
  restart()
  with_token("designer", "the designer's second token")
}

// As an earlier release saved them. Each token's hash is its SHA-256.
const old_tokens: Sql = """
  update knitter set token_hash = sha256('got with the token of the designer') where id = 1;
  insert into knitter (name, token_hash) values ('Ann', sha256('got by signing up as Ann'));
  insert into yarn (knitter_id, name, name_key, color, color_key, ball_grams, ball_meters)
    values (1, 'DK', 'dk', 'navy', 'navy', 100, 200)
  """

test "only DESIGNER_TOKEN reaches the designer's stash, even if she got another token before" {
  with_upgrade_from(:before_idempotency_keys, old_tokens, () => {
    thief = with_token("thief", "got with the token of the designer")
    ann = with_token("ann", "got by signing up as Ann")
    expect ann.get("/yarns").status() == 200
    expect thief.get("/yarns").status() == 401 and thief.post("/me/token", "").status() == 401
    expect designer().post("/me/token", "").status() == 403
    expect designer().get("/yarns/1").status() == 200

    renewed = change_designer_token()
    expect designer().get("/yarns").status() == 401 and thief.get("/yarns").status() == 401
    expect renewed.get("/yarns/1").status() == 200
    expect renew_token(ann).get("/yarns").status() == 200
  })
}
