// Recording a yarn's test squares.
import keys { KeyChecks }
import server/scenarios
import ../helpers { add_dk, measure, sign_up, square, start, test_keys, with_hat, with_server }
import ../yarn { Hundredths }

with scenarios
with Keys, KeyChecks = test_keys()

test "a yarn keeps the latest swatch for each needle size and number of strands" {
  with_server(() => {
    ann = sign_up("ann")
    navy = add_dk(ann, "navy", [])
    measure(ann, navy, strands: 1, stitches: 25)
    measure(ann, navy, strands: 2, stitches: 16)
    measure(ann, navy, strands: 1, stitches: 21, needle_mm: 5)
    path = "/yarns/{navy}/swatches"
    again = ann.post(path, square(strands: 1, stitches: 24))
    expect again.int_at("swatches.size") == 3 and again.json_at("swatches.0.gauge") == "24.00"

    expect ann.post(path, square(strands: 3, stitches: 12)).status() == 400
    expect sign_up("bo").post(path, square(strands: 1, stitches: 30)).status() == 404
    expect ann.delete("/yarns/{navy}/swatches/1/4").status() == 204
    expect ann.get("/yarns/{navy}").int_at("swatches.size") == 2
  })
}

test "measuring a square again replaces its stitches and its width" {
  with_server(() => {
    ann = sign_up("ann")
    navy = add_dk(ann, "navy", [])
    measure(ann, navy, strands: 1, stitches: 25)
    _ = ann.post(
      "/yarns/{navy}/swatches",
      `{"strands":1,"needle_mm":4,"stitches":33,"width_cm":15}`,
    )
    expect ann.get("/yarns/{navy}").json_at("swatches")
      == `[{"strands":1,"needle_mm":4.00,"stitches":33.00,"width_cm":15.00,"gauge":22.00}]`
  })
}

test "a yarn has at most 20 swatches, and one of those can still be measured again" {
  with_hat(ann => {
    navy = add_dk(ann, "navy", [100])
    for needle in 1..=20 {
      measure(ann, navy, strands: 1, stitches: 30, needle_mm: Hundredths(needle))
    }

    extra = square(strands: 1, stitches: 30, needle_mm: 21)
    expect ann.post("/yarns/{navy}/swatches", extra).status() == 409
    measure(ann, navy, strands: 1, stitches: 22, needle_mm: 20)
    expect ann.get("/yarns/{navy}").int_at("swatches.size") == 20
    expect start(ann, "Plain").json_at("colors.0.yarn.fabric")
      == `{"strands":1,"gauge":22.00,"gauge_source":"measured","needle_mm":20.00}`
  })
}
