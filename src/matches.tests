// Asks the two match routes what she can make. choices.tests has the reports with chosen yarns.
import json
import keys { KeyChecks }
import tasks
import server/scenarios { Reply, TestClient }
import ./design { Color, Design, PatternSize }
import ./helpers {
  add_dk, add_pattern, add_sock, designer, harbor_hat, measure, report, sign_up, test_keys, weigh,
  with_hat, with_server,
}
import ./measures { Density, Gauge }

with scenarios
with Keys, KeyChecks = test_keys()

// A pattern with one size, whose tolerance is 1.
fn one_size(gauge: Gauge, lengths: [(Name, Length)]) -> Text {
  var meters = Map<Text, Length>()
  for (color, length) in lengths { meters[color] = length }

  colors = lengths.map(((name, _)) => Color { name })
  json.encode(Design { name: "Hat", gauge, colors, sizes: [PatternSize { name: "S", meters }] })
}

// Sums up the smallest size. The list has to say the same as the report, or leave the pattern out
// if it's too short.
fn smallest(knitter: TestClient, query: Str = "") -> Text {
  (found, list) = (report(knitter, query), knitter.get("/matches?{query}"))
  agreed = summary(found, "sizes.0")
  if found.text_at("sizes.0.verdict") == "too_short" {
    expect list.int_at("items.size") == 0
  } else {
    expect summary(list, "items.0.sizes.0") == agreed
  }

  agreed
}

fn summary(reply: Reply, size: Str) -> Text {
  (verdict, short) = (reply.text_at("{size}.verdict"), reply.json_at("{size}.short_meters"))
  "{verdict}, lacks {short}, {reply.json_at("{size}.gauge_source").replace(`"`, "")}"
}

// The id of each color's yarn.
fn assigned(knitter: TestClient) -> List<Int?> {
  found = report(knitter)
  List.filled_by(found.int_at("sizes.0.colors.size"), at => {
    path = "sizes.0.colors.{at}.yarn"
    if found.json_at(path) == "null" { none } else { some(found.int_at("{path}.id")) }
  })
}

// How the only yarn is to be knitted, which the list of yarns and the size have to agree on.
fn offered_fabric(knitter: TestClient) -> Text {
  found = report(knitter)
  expect found.json_at("yarns.0.fits") == "true"
  expect found.json_at("yarns.0.fabric") == found.json_at("sizes.0.colors.0.yarn.fabric")
  found.json_at("yarns.0.fabric")
}

// ## The list and the report

test "a knitter is shown the sizes that she can make, their yarn, and the near misses" {
  with_server(() => {
    (ann, id) = (sign_up("ann"), add_pattern(harbor_hat))
    _ = add_pattern(harbor_hat.replace("Harbor", "Bulky").replace("22", "9"))
    expect ann.get("/matches").int_at("items.size") == 0

    navy = add_dk(ann, "navy", [60, 20])
    _ = add_dk(ann, "cream", [8, 12])
    found = ann.get("/matches")
    expect found.int_at("items.size") == 1 and found.int_at("items.0.pattern_id") == id
    expect found.int_at("items.0.sizes.size") == 2
    expect found.json_at("items.0.sizes.0")
      == `{"name":"S","verdict":"can_make","short_meters":0.00,"gauge_source":"label"}`
    expect found.json_at("items.0.sizes.1")
      == `{"name":"M","verdict":"near_miss","short_meters":10.00,"gauge_source":"label"}`

    report = ann.get("/patterns/{id}/match")
    expect report.int_at("sizes.0.colors.0.yarn.id") == navy
    expect report.json_at("sizes.0.colors.0.lots") == `[{"dye_lot":"A","meters":100.00}]`
    expect report.json_at("sizes.0.colors.1.lots")
      == `[{"dye_lot":"B","meters":24.00},{"dye_lot":"A","meters":6.00}]`

    // Her two navy lots would be enough together, but the main color can't mix.
    expect report.json_at("sizes.1.colors.0.short_meters") == "10.00"

    expect ann.get("/matches?within_meters=0").int_at("items.0.sizes.size") == 1
    expect ann.get("/matches?within_meters=100").int_at("items.0.sizes.size") == 3
    expect sign_up("bo").get("/matches").int_at("items.size") == 0
  })
}

test "matches follow the designer when she withdraws mixing or corrects a length" {
  with_server(() => {
    (ann, id) = (sign_up("ann"), add_pattern(harbor_hat))
    _ = add_dk(ann, "navy", [50])
    _ = add_dk(ann, "cream", [8, 12])
    expect ann.get("/patterns/{id}/match").text_at("sizes.0.verdict") == "can_make"

    _ = designer().put("/patterns/{id}", harbor_hat.replace("true", "false"))
    unmixed = ann.get("/patterns/{id}/match")
    expect unmixed.json_at("sizes.0.colors.1.lots") == `[{"dye_lot":"B","meters":24.00}]`
    expect unmixed.json_at("sizes.0.short_meters") == "6.00"

    _ = designer().put("/patterns/{id}", harbor_hat.replace("100", "103"))
    expect ann.get("/matches").json_at("items.0.sizes.0.short_meters") == "3.00"
  })
}

test "matches go on to the next page of the catalog" {
  with_server(() => {
    ann = sign_up("ann")
    _ = add_pattern(harbor_hat.replace("Harbor", "Bulky").replace("22", "9"))
    id = add_pattern(harbor_hat)
    for color in ["navy", "cream"] { _ = add_dk(ann, color, [100]) }
    first = ann.get("/matches?limit=1")
    expect first.int_at("items.size") == 0
    expect ann.get("/matches?after={first.text_at("next")}").int_at("items.0.pattern_id") == id
  })
}

test "a match sees the stash at one moment, while its yarn is being deleted" {
  with_server(() => {
    (ann, path) = (sign_up("ann"), "/patterns/{add_pattern(harbor_hat)}/match")
    navy = add_dk(ann, "navy", [100])
    _ = add_dk(ann, "cream", [30])

    // If the label were read without the swatch, the navy would seem to fit.
    measure(ann, navy, strands: 1, stitches: 25)
    before = ann.get(path).body
    replies = simulate(only: [], () => tasks.map_index(3, i => {
      if i == 1 { ann.delete("/yarns/{navy}") } else { ann.get(path) }
    }))

    after = ann.get(path).body
    expect replies[1].status() == 204
    for reply in [replies[0], replies[2]] { expect reply.body == before or reply.body == after }
  })
}

// ## Asking about some of her yarns

test "a question can be about some yarns, and naming one twice doesn't double it" {
  with_server(() => {
    (ann, path) = (sign_up("ann"), "/patterns/{add_pattern(harbor_hat)}/match")
    (navy, _) = (add_dk(ann, "navy", [100]), add_dk(ann, "cream", [100]))
    found = ann.get("{path}?yarn_id={navy}&yarn_id={navy}")
    expect found.int_at("yarns.size") == 1 and found.json_at("sizes.0.colors.1.yarn") == "null"
    expect found.json_at("sizes.0.short_meters") == "30.00"
    expect sign_up("bo").get("{path}?yarn_id={navy}").status() == 404
  })
}

test "both match routes use only the yarns that are named, and the knitter's own near miss" {
  with_hat(pattern: harbor_hat, scene: ann => {
    (navy, cream, red) =
      (add_dk(ann, "navy", [50]), add_dk(ann, "cream", [15]), add_dk(ann, "red", [10]))
    expect smallest(ann) == "can_make, lacks 0.00, label"
    expect smallest(ann, "yarn_id={navy}&yarn_id={cream}") == "can_make, lacks 0.00, label"

    short_by_10 = "yarn_id={navy}&yarn_id={red}"
    expect smallest(ann, short_by_10) == "near_miss, lacks 10.00, label"
    expect smallest(ann, "{short_by_10}&within_meters=9.99") == "too_short, lacks 10.00, label"

    short_by_30 = "yarn_id={navy}"
    expect smallest(ann, short_by_30) == "too_short, lacks 30.00, label"
    expect smallest(ann, "{short_by_30}&within_meters=30") == "near_miss, lacks 30.00, label"

    expect ann.get("/matches?yarn_id={navy}&yarn_id={red + 1}").status() == 404
  })
}

// ## Gauges, swatches and estimates

test "a swatch overrides the label, until it's deleted" {
  with_server(() => {
    (ann, path) = (sign_up("ann"), "/patterns/{add_pattern(harbor_hat)}/match")
    navy = add_dk(ann, "navy", [100])
    _ = add_dk(ann, "cream", [30])
    expect ann.get(path).text_at("sizes.2.verdict") == "can_make"

    measure(ann, navy, strands: 1, stitches: 25)
    off = ann.get(path)
    expect off.json_at("yarns.0.fits") == "false" and off.json_at("yarns.0.fabric.gauge") == "25.00"
    expect off.text_at("sizes.0.verdict") == "too_short"

    measure(ann, navy, strands: 2, stitches: 22)
    doubled = ann.get(path)
    expect doubled.text_at("sizes.0.verdict") == "can_make"
    expect doubled.int_at("sizes.0.colors.0.yarn.fabric.strands") == 2
    expect doubled.json_at("sizes.0.colors.0.needed_meters") == "200.00"
    expect doubled.json_at("sizes.1.short_meters") == "60.00"

    for strands in 1..=2 { _ = ann.delete("/yarns/{navy}/swatches/{strands}/4") }
    expect ann.get(path).text_at("yarns.0.fabric.gauge_source") == "label"
  })
}

test "a yarn is offered only within the tolerance that the designer entered" {
  with_server(() => {
    (tolerance, fits) = each(("0", [22]), ("1.99", [21, 22, 23]), ("2", [20, 21, 22, 23, 24]))
    id = add_pattern(harbor_hat.replace(`"gauge":22`, `"gauge":22,"gauge_tolerance":` + tolerance))
    ann = sign_up("ann")
    for gauge in 19..=25 {
      yarn_id = add_dk(ann, "{gauge}", [100], gauge: Density(gauge))
      report = ann.get("/patterns/{id}/match?yarn_id={yarn_id}")
      expect report.json_at("yarns.0.fits") == "{fits.has(gauge)}"
      expect (report.json_at("sizes.0.colors.0.yarn") != "null") == fits.has(gauge)
    }
  })
}

test "a yarn is offered the way that she swatched it, even if that leaves her short" {
  with_hat(pattern: one_size(22, [("main", 100)]), scene: ann => {
    sock = add_sock(ann, [30], gauge: 28)
    measure(ann, sock, strands: 2, stitches: 22, needle_mm: 4)
    measure(ann, sock, strands: 2, stitches: 15.5, needle_mm: 8)
    expect offered_fabric(ann)
      == `{"strands":2,"gauge":22.00,"gauge_source":"measured","needle_mm":4.00}`
    expect report(ann).json_at("sizes.0.colors.0.needed_meters") == "200.00"
    expect smallest(ann) == "too_short, lacks 80.00, measured"

    expect weigh(ann, sock, "A", 50).status() == 200
    expect smallest(ann) == "can_make, lacks 0.00, measured"
  })
}

test "an estimate counts if no swatch fits" {
  with_hat(pattern: one_size(22, [("main", 100)]), scene: ann => {
    measure(ann, add_sock(ann, [30], gauge: 28), strands: 2, stitches: 15.5, needle_mm: 8)
    expect offered_fabric(ann)
      == `{"strands":1,"gauge":22.14,"gauge_source":"estimated_from_swatch"}`
    expect smallest(ann) == "can_make, lacks 0.00, estimated_from_swatch"
  })
}

test "a yarn is held single if swatches of both ways fit" {
  with_hat(pattern: one_size(22, [("main", 100)]), scene: ann => {
    sock = add_sock(ann, [30], gauge: 28)
    measure(ann, sock, strands: 2, stitches: 22, needle_mm: 4)
    measure(ann, sock, strands: 2, stitches: 15.5, needle_mm: 8)
    measure(ann, sock, strands: 1, stitches: 23, needle_mm: 5)
    expect offered_fabric(ann)
      == `{"strands":1,"gauge":23.00,"gauge_source":"measured","needle_mm":5.00}`
    expect smallest(ann) == "can_make, lacks 0.00, measured"
  })
}

// ## What a size rests on

test "a size rests on its least trusted yarn, and not on one that wasn't assigned" {
  with_hat(pattern: one_size(22, [("main", 100), ("trim", 20)]), scene: ann => {
    (red, white) = (add_dk(ann, "red", [100]), add_dk(ann, "white", [20], gauge: none))
    measure(ann, white, strands: 1, stitches: 22)
    _ = add_sock(ann, [100], gauge: 31)
    expect assigned(ann) == [red, white]
    expect smallest(ann) == "can_make, lacks 0.00, label"

    measure(ann, red, strands: 1, stitches: 22)
    expect smallest(ann) == "can_make, lacks 0.00, measured"
    expect report(ann).json_at("yarns.2.fits") == "true"
    expect report(ann).text_at("yarns.2.fabric.gauge_source") == "estimated_from_label"
  })
}

test "a color with no yarn doesn't count, and a size with no yarn at all rests on null" {
  with_hat(pattern: one_size(22, [("main", 300), ("trim", 10)]), scene: ann => {
    expect smallest(ann, "within_meters=310") == "near_miss, lacks 310.00, null"

    dk = add_dk(ann, "navy", [150])
    expect assigned(ann) == [dk, none]
    expect smallest(ann) == "near_miss, lacks 10.00, label"
  })
}

// ## Near misses

// The smallest hat is 130 m as it was entered, and 230 m with its main color held double.
test "a near miss is within a tenth of what's needed, counting both strands" {
  with_hat(pattern: harbor_hat, scene: ann => {
    navy = add_dk(ann, "navy", [], gauge: 31)
    _ = add_dk(ann, "cream", [15])

    _ = weigh(ann, navy, "A", 88.5)
    expect smallest(ann) == "near_miss, lacks 23.00, estimated_from_label"

    _ = weigh(ann, navy, "A", 88.49)
    expect smallest(ann) == "too_short, lacks 23.02, estimated_from_label"
  })
}

test "a near miss is within a tenth of both strands, or within her own limit" {
  with_hat(pattern: one_size(21, [("main", 100)]), scene: ann => {
    sock = add_sock(ann, [47], gauge: 30)
    expect smallest(ann) == "near_miss, lacks 12.00, estimated_from_label"
    expect smallest(ann, "within_meters=11") == "too_short, lacks 12.00, estimated_from_label"

    expect weigh(ann, sock, "A", 45).status() == 200
    expect smallest(ann) == "near_miss, lacks 20.00, estimated_from_label"
    expect weigh(ann, sock, "A", 44.99).status() == 200
    expect smallest(ann) == "too_short, lacks 20.04, estimated_from_label"
  })
}

test "the tenth counts each color as it's held" {
  with_hat(pattern: one_size(21, [("main", 100), ("trim", 40)]), scene: ann => {
    (sock, dk) = (add_sock(ann, [44], gauge: 30), add_dk(ann, "navy", [20], gauge: none))
    measure(ann, dk, strands: 1, stitches: 21)
    expect assigned(ann) == [sock, dk]
    expect report(ann).int_at("sizes.0.colors.0.yarn.fabric.strands") == 2
    expect smallest(ann) == "near_miss, lacks 24.00, estimated_from_label"

    expect weigh(ann, sock, "A", 43.99).status() == 200
    expect smallest(ann) == "too_short, lacks 24.04, estimated_from_label"
  })
}

test "the tenth counts a color with no yarn at the designer's length" {
  with_hat(pattern: one_size(21, [("main", 100), ("trim", 20)]), scene: ann => {
    sock = add_sock(ann, [49.5], gauge: 30)
    expect assigned(ann) == [sock, none]
    expect smallest(ann) == "near_miss, lacks 22.00, estimated_from_label"

    expect weigh(ann, sock, "A", 49.49).status() == 200
    expect smallest(ann) == "too_short, lacks 22.04, estimated_from_label"
  })
}

test "only the assignment that lacks the fewest meters settles the verdict" {
  with_hat(pattern: one_size(21, [("main", 100)]), scene: ann => {
    (sock, dk) = (add_sock(ann, [45], gauge: 30), add_dk(ann, "navy", [42.5], gauge: 21))
    expect assigned(ann) == [dk]
    expect smallest(ann) == "too_short, lacks 15.00, label"
    expect smallest(ann, "yarn_id={sock}") == "near_miss, lacks 20.00, estimated_from_label"
  })
}

test "of two yarns that lack the same, the more trusted settles the verdict" {
  with_hat(pattern: one_size(21, [("main", 100)]), scene: ann => {
    (sock, _) = (add_sock(ann, [45], gauge: 30), add_dk(ann, "navy", [40], gauge: 21))
    expect smallest(ann) == "too_short, lacks 20.00, label"

    measure(ann, sock, strands: 2, stitches: 21)
    expect smallest(ann) == "near_miss, lacks 20.00, measured"
  })
}
