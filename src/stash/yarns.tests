// Adding, correcting and deleting a yarn.
import keys { KeyChecks }
import server/scenarios
import ../helpers { add_dk, designer, label, measure, sign_up, test_keys, with_server }

with scenarios
with Keys, KeyChecks = test_keys()

test "a knitter adds, corrects and deletes a yarn" {
  with_server(() => {
    ann = sign_up("ann")
    (navy, cream) = (add_dk(ann, "navy", []), add_dk(ann, "cream", []))
    expect ann.put("/yarns/{navy}", label("Navy", gauge: 24)).json_at("label_gauge") == "24.00"
    expect ann.put("/yarns/{cream}", label("navy")).status() == 409
    expect ann.post("/yarns", label("red").replace(`"ball_grams":100`, `"ball_grams":0`)).status()
      == 400
    expect ann.delete("/yarns/{cream}").status() == 204
    expect ann.get("/yarns").int_at("items.size") == 1
    expect designer().get("/yarns/{navy}").status() == 404
  })
}

test "correcting a label replaces all of it, and the lots' lengths follow" {
  with_server(() => {
    ann = sign_up("ann")
    (navy, cream) = (add_dk(ann, "navy", [30]), add_dk(ann, "cream", [30]))
    before = ann.get("/yarns/{cream}").body

    sock = `{"name":"Sock","color":"teal","ball_grams":100,"ball_meters":420.5}`
    expect ann.put("/yarns/{navy}", sock).status() == 200
    expect ann.get("/yarns/{navy}").body
      == `{"id":`
        + "{navy}"
        + `,"name":"Sock","color":"teal","ball_grams":100.00,`
        + `"ball_meters":420.50,"lots":[{"dye_lot":"A","grams":30.00,"meters":126.15,"free_meters":126.15}],"swatches":[]}`
    expect ann.get("/yarns/{cream}").body == before

    // Its new name and color are taken together, and its old ones are free.
    expect ann.post("/yarns", sock.replace("Sock", "SOCK")).status() == 409
    expect ann.post("/yarns", sock.replace("Sock", "Lace")).status() == 201
    expect ann.post("/yarns", label("navy")).status() == 201
  })
}

test "deleting a dye lot or a swatch leaves the yarn's others, and other yarns' too" {
  with_server(() => {
    ann = sign_up("ann")
    (navy, cream) = (add_dk(ann, "navy", [30, 20]), add_dk(ann, "cream", [30, 20]))
    for yarn_id in [navy, cream] {
      measure(ann, yarn_id, strands: 1, stitches: 25)
      measure(ann, yarn_id, strands: 1, stitches: 21, needle_mm: 5)
      measure(ann, yarn_id, strands: 2, stitches: 16)
    }

    before = ann.get("/yarns/{cream}").body
    for status in [204, 404] {
      expect ann.delete("/yarns/{navy}/lots/A").status() == status
      expect ann.delete("/yarns/{navy}/swatches/1/4").status() == status
    }

    left = ann.get("/yarns/{navy}")
    expect left.json_at("lots")
      == `[{"dye_lot":"B","grams":20.00,"meters":40.00,"free_meters":40.00}]`
    expect left.int_at("swatches.size") == 2
    expect left.json_at("swatches.0.gauge") == "21.00" and left.int_at("swatches.1.strands") == 2
    expect ann.get("/yarns/{cream}").body == before
  })
}
