// The designer's patterns, as she enters them and as a knitter reads them.
import keys { KeyChecks }
import server/scenarios
import ./helpers { designer, harbor_hat, hat, sign_up, test_keys, with_hat, with_server }

with scenarios
with Keys, KeyChecks = test_keys()

test "the designer adds, replaces and deletes a pattern, and a knitter only reads it" {
  with_server(() => {
    (ann, id) = (sign_up("ann"), helpers.add_pattern(harbor_hat))
    shown = ann.get("/patterns/{id}")
    expect shown.json_at("sizes.1.meters.stripe") == "40.00"
    expect shown.json_at("gauge_tolerance") == "1.00"
    expect shown.json_at("colors.0.allows_mixing") == "false"

    expect ann.post("/patterns", harbor_hat).status() == 403
    expect ann.put("/patterns/{id}", harbor_hat).status() == 403
    expect ann.delete("/patterns/{id}").status() == 403

    expect designer().put("/patterns/{id}", harbor_hat.replace("22", "24")).status() == 200
    expect ann.get("/patterns").json_at("items.0.gauge") == "24.00"
    expect designer().delete("/patterns/{id}").status() == 204
    expect ann.get("/patterns/{id}").status() == 404
    expect designer().put("/patterns/{id}", harbor_hat).status() == 404
  })
}

// This differs from the hat in every field. It's written as the server writes it, and so `meters`
// has the shortest name first, as Postgres keeps it.
const beret: Str = `"name":"Beret","gauge":24.50,"gauge_tolerance":0.25,`
  + `"colors":[{"name":"stripe","allows_mixing":false},{"name":"brim","allows_mixing":true}],`
  + `"sizes":[{"name":"Adult","meters":{"brim":0.00,"stripe":75.50}}]`

test "a pattern is read back as it was entered, and replacing one leaves the others alone" {
  with_server(() => {
    (ann, kept) = (sign_up("ann"), helpers.add_pattern(harbor_hat.replace("Harbor", "Other")))
    before = ann.get("/patterns/{kept}").body

    is_replacement = each(false, true)
    saved = if is_replacement {
      designer().put("/patterns/{helpers.add_pattern(harbor_hat)}", "\{{beret}}")
    } else {
      designer().post("/patterns", "\{{beret}}")
    }

    id = saved.int_at("id")
    expected = "\{\"id\":{id},{beret}}"
    expect saved.body == expected and ann.get("/patterns/{id}").body == expected
    expect ann.get("/patterns").json_at("items") == "[{before},{expected}]"

    // Its name is now taken, and the one that it had is free.
    expect designer().post("/patterns", harbor_hat.replace("Harbor Hat", " BERET")).status() == 409
    expect designer().post("/patterns", harbor_hat).status() == 201

    expect designer().delete("/patterns/{id}").status() == 204
    expect ann.get("/patterns/{kept}").body == before
  })
}

test "a replacement with a flaw is refused, and the pattern stays as it was" {
  with_server(() => {
    path = "/patterns/{helpers.add_pattern(harbor_hat)}"
    before = designer().get(path).body
    expect designer().put(path, harbor_hat.replace(`,"stripe":40`, "")).status() == 400
    expect designer().get(path).body == before
  })
}

test "a pattern is refused for a taken name, a missing length or a bad number" {
  with_server(() => {
    _ = helpers.add_pattern(harbor_hat)
    expect designer().post("/patterns", harbor_hat.replace("Hat", "HAT")).status() == 409

    cowl = harbor_hat.replace("Hat", "Cowl")
    missing = designer().post("/patterns", cowl.replace(`,"stripe":40`, ""))
    expect missing.status() == 400 and missing.text_at("field") == "sizes[1].meters"
    expect designer().post("/patterns", cowl.replace("40", "-40")).status() == 400
    expect designer().post("/patterns", cowl.replace("22", "0")).status() == 400
    expect designer().put("/patterns/{helpers.add_pattern(cowl)}", harbor_hat).status() == 409
  })
}

test "patterns' names may look alike, but may not be the same" {
  with_hat(_ => {
    for (name, status) in [("Robin's Hat", 201), ("Robin’s Hat", 201), ("ROBIN'S HAT ", 409)] {
      expect designer().post("/patterns", hat.replace("Hat", name)).status() == status
    }
  })
}
