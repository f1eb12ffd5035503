// Asks the server about a pattern with one size and a few leftovers, each of one dye lot.
import json
import keys { KeyChecks }
import server/scenarios { Reply, TestClient }
import ./design { Color, Design, PatternSize }
import ./helpers { add_dk, add_sock, measure, report, test_keys, weigh, with_hat }
import ./measures { Gauge }

with scenarios
with Keys, KeyChecks = test_keys()

// A pattern with one size, whose tolerance is 1.
fn one_size(gauge: Gauge, lengths: [(Name, Length)]) -> Text {
  var meters = Map<Text, Length>()
  for (color, length) in lengths { meters[color] = length }

  colors = lengths.map(((name, _)) => Color { name })
  json.encode(Design { name: "Hat", gauge, colors, sizes: [PatternSize { name: "S", meters }] })
}

// Sums up the smallest size. The list has to say the same as the report, or leave the pattern out
// if it's too short.
fn smallest(knitter: TestClient, query: Str = "") -> Text {
  (found, list) = (report(knitter, query), knitter.get("/matches?{query}"))
  agreed = summary(found, "sizes.0")
  if found.text_at("sizes.0.verdict") == "too_short" {
    expect list.int_at("items.size") == 0
  } else {
    expect summary(list, "items.0.sizes.0") == agreed
  }

  agreed
}

fn summary(reply: Reply, size: Str) -> Text {
  (verdict, short) = (reply.text_at("{size}.verdict"), reply.json_at("{size}.short_meters"))
  "{verdict}, lacks {short}, {reply.json_at("{size}.gauge_source").replace(`"`, "")}"
}

// The id of each color's yarn.
fn assigned(knitter: TestClient) -> List<Int?> {
  found = report(knitter)
  List.filled_by(found.int_at("sizes.0.colors.size"), at => {
    path = "sizes.0.colors.{at}.yarn"
    if found.json_at(path) == "null" { none } else { some(found.int_at("{path}.id")) }
  })
}

// How the only yarn is to be knitted, which the list of yarns and the size have to agree on.
fn offered_fabric(knitter: TestClient) -> Text {
  found = report(knitter)
  expect found.json_at("yarns.0.fits") == "true"
  expect found.json_at("yarns.0.fabric") == found.json_at("sizes.0.colors.0.yarn.fabric")
  found.json_at("yarns.0.fabric")
}

// ## Swatches and estimates

test "a yarn is offered the way that she swatched it, even if that leaves her short" {
  with_hat(pattern: one_size(22, [("main", 100)]), scene: ann => {
    sock = add_sock(ann, [30], gauge: 28)
    measure(ann, sock, strands: 2, stitches: 22, needle_mm: 4)
    measure(ann, sock, strands: 2, stitches: 15.5, needle_mm: 8)
    expect offered_fabric(ann)
      == `{"strands":2,"gauge":22.00,"gauge_source":"measured","needle_mm":4.00}`
    expect report(ann).json_at("sizes.0.colors.0.needed_meters") == "200.00"
    expect smallest(ann) == "too_short, lacks 80.00, measured"

    expect weigh(ann, sock, "A", 50).status() == 200
    expect smallest(ann) == "can_make, lacks 0.00, measured"
  })
}

test "an estimate counts if no swatch fits" {
  with_hat(pattern: one_size(22, [("main", 100)]), scene: ann => {
    measure(ann, add_sock(ann, [30], gauge: 28), strands: 2, stitches: 15.5, needle_mm: 8)
    expect offered_fabric(ann)
      == `{"strands":1,"gauge":22.14,"gauge_source":"estimated_from_swatch"}`
    expect smallest(ann) == "can_make, lacks 0.00, estimated_from_swatch"
  })
}

test "a yarn is held single if swatches of both ways fit" {
  with_hat(pattern: one_size(22, [("main", 100)]), scene: ann => {
    sock = add_sock(ann, [30], gauge: 28)
    measure(ann, sock, strands: 2, stitches: 22, needle_mm: 4)
    measure(ann, sock, strands: 2, stitches: 15.5, needle_mm: 8)
    measure(ann, sock, strands: 1, stitches: 23, needle_mm: 5)
    expect offered_fabric(ann)
      == `{"strands":1,"gauge":23.00,"gauge_source":"measured","needle_mm":5.00}`
    expect smallest(ann) == "can_make, lacks 0.00, measured"
  })
}

// ## What a size rests on

test "a size rests on its least trusted yarn, and not on one that wasn't assigned" {
  with_hat(pattern: one_size(22, [("main", 100), ("trim", 20)]), scene: ann => {
    (red, white) = (add_dk(ann, "red", [100]), add_dk(ann, "white", [20], gauge: none))
    measure(ann, white, strands: 1, stitches: 22)
    _ = add_sock(ann, [100], gauge: 31)
    expect assigned(ann) == [red, white]
    expect smallest(ann) == "can_make, lacks 0.00, label"

    measure(ann, red, strands: 1, stitches: 22)
    expect smallest(ann) == "can_make, lacks 0.00, measured"
    expect report(ann).json_at("yarns.2.fits") == "true"
    expect report(ann).text_at("yarns.2.fabric.gauge_source") == "estimated_from_label"
  })
}

test "a color with no yarn doesn't count, and a size with no yarn at all rests on null" {
  with_hat(pattern: one_size(22, [("main", 300), ("trim", 10)]), scene: ann => {
    expect smallest(ann, "within_meters=310") == "near_miss, lacks 310.00, null"

    dk = add_dk(ann, "navy", [150])
    expect assigned(ann) == [dk, none]
    expect smallest(ann) == "near_miss, lacks 10.00, label"
  })
}

// ## Near misses

test "a near miss is within a tenth of both strands, or within her own limit" {
  with_hat(pattern: one_size(21, [("main", 100)]), scene: ann => {
    sock = add_sock(ann, [47], gauge: 30)
    expect smallest(ann) == "near_miss, lacks 12.00, estimated_from_label"
    expect smallest(ann, "within_meters=11") == "too_short, lacks 12.00, estimated_from_label"

    expect weigh(ann, sock, "A", 45).status() == 200
    expect smallest(ann) == "near_miss, lacks 20.00, estimated_from_label"
    expect weigh(ann, sock, "A", 44.99).status() == 200
    expect smallest(ann) == "too_short, lacks 20.04, estimated_from_label"
  })
}

test "the tenth counts each color as it's held" {
  with_hat(pattern: one_size(21, [("main", 100), ("trim", 40)]), scene: ann => {
    (sock, dk) = (add_sock(ann, [44], gauge: 30), add_dk(ann, "navy", [20], gauge: none))
    measure(ann, dk, strands: 1, stitches: 21)
    expect assigned(ann) == [sock, dk]
    expect report(ann).int_at("sizes.0.colors.0.yarn.fabric.strands") == 2
    expect smallest(ann) == "near_miss, lacks 24.00, estimated_from_label"

    expect weigh(ann, sock, "A", 43.99).status() == 200
    expect smallest(ann) == "too_short, lacks 24.04, estimated_from_label"
  })
}

test "the tenth counts a color with no yarn at the designer's length" {
  with_hat(pattern: one_size(21, [("main", 100), ("trim", 20)]), scene: ann => {
    sock = add_sock(ann, [49.5], gauge: 30)
    expect assigned(ann) == [sock, none]
    expect smallest(ann) == "near_miss, lacks 22.00, estimated_from_label"

    expect weigh(ann, sock, "A", 49.49).status() == 200
    expect smallest(ann) == "too_short, lacks 22.04, estimated_from_label"
  })
}

test "only the assignment that lacks the fewest meters settles the verdict" {
  with_hat(pattern: one_size(21, [("main", 100)]), scene: ann => {
    (sock, dk) = (add_sock(ann, [45], gauge: 30), add_dk(ann, "navy", [42.5], gauge: 21))
    expect assigned(ann) == [dk]
    expect smallest(ann) == "too_short, lacks 15.00, label"
    expect smallest(ann, "yarn_id={sock}") == "near_miss, lacks 20.00, estimated_from_label"
  })
}

test "of two yarns that lack the same, the more trusted settles the verdict" {
  with_hat(pattern: one_size(21, [("main", 100)]), scene: ann => {
    (sock, _) = (add_sock(ann, [45], gauge: 30), add_dk(ann, "navy", [40], gauge: 21))
    expect smallest(ann) == "too_short, lacks 20.00, label"

    measure(ann, sock, strands: 2, stitches: 21)
    expect smallest(ann) == "near_miss, lacks 20.00, measured"
  })
}
