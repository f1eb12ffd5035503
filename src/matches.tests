// Asks the server about a pattern with one size and a few leftovers, each of one dye lot.
import json
import keys { KeyChecks }
import server/scenarios { Reply, TestClient }
import ./design { Color, Design, PatternSize }
import ./helpers { designer, sign_up, test_keys, with_server }
import ./measures { Gauge, Weight }
import ./yarn { Label, NeedleSize, StitchCount, Strands, Swatch }

with scenarios
with Keys, KeyChecks = test_keys()

// The meters in 100 g.
table Kind | meters: Length {
  sock     | 400
  dk       | 200
}

type Shop { knitter: TestClient, pattern_id: Int }

// The catalog has one pattern, whose tolerance is 1, and the knitter has no yarn yet.
fn Shop.open(gauge: Gauge, lengths: [(Name, Length)]) -> Shop {
  var meters = Map<Text, Length>()
  for (color, length) in lengths { meters[color] = length }

  colors = lengths.map(((name, _)) => Color { name })
  entered = Design { name: "Hat", gauge, colors, sizes: [PatternSize { name: "S", meters }] }
  pattern_id = designer().post("/patterns", json.encode(entered)).int_at("id")
  Shop { knitter: sign_up("ann"), pattern_id }
}

fn Shop.stock(self, kind: Kind, grams: Weight, label_gauge: Gauge?, color: Name = "navy") -> Int {
  label = Label { name: kind.name, color, ball_grams: 100, ball_meters: kind.meters, label_gauge }
  id = @knitter.post("/yarns", json.encode(label)).int_at("id")
  @weigh(id, grams)
  id
}

fn Shop.weigh(self, yarn_id: Int, grams: Weight) {
  body = json.object().put("grams", grams).finish()
  expect @knitter.put("/yarns/{yarn_id}/lots/A", body).status() == 200
}

fn Shop.measure(
  self,
  yarn_id: Int,
  strands: Strands,
  stitches: StitchCount,
  needle_mm: NeedleSize = 4,
) {
  swatch = Swatch { strands, needle_mm, stitches, width_cm: 10 }
  expect @knitter.post("/yarns/{yarn_id}/swatches", json.encode(swatch)).status() == 200
}

fn Shop.report(self, query: Str = "") -> Reply {
  @knitter.get("/patterns/{@pattern_id}/match?{query}")
}

// Sums up the size. The list has to say the same as the report, or leave it out if it's too short.
fn Shop.outcome(self, query: Str = "") -> Text {
  (report, list) = (@report(query), @knitter.get("/matches?{query}"))
  outcome = summary(report, "sizes.0")
  if report.text_at("sizes.0.verdict") == "too_short" {
    expect list.int_at("items.size") == 0
  } else {
    expect summary(list, "items.0.sizes.0") == outcome
  }

  outcome
}

fn summary(reply: Reply, size: Str) -> Text {
  (verdict, short) = (reply.text_at("{size}.verdict"), reply.json_at("{size}.short_meters"))
  "{verdict}, lacks {short}, {reply.json_at("{size}.gauge_source").replace(`"`, "")}"
}

// The id of each color's yarn.
fn Shop.assigned(self) -> List<Int?> {
  report = @report()
  List.filled_by(report.int_at("sizes.0.colors.size"), at => {
    path = "sizes.0.colors.{at}.yarn"
    if report.json_at(path) == "null" { none } else { some(report.int_at("{path}.id")) }
  })
}

// How the only yarn is to be knitted, which the list of yarns and the size have to agree on.
fn Shop.fabric(self) -> Text {
  report = @report()
  expect report.json_at("yarns.0.fits") == "true"
  expect report.json_at("yarns.0.fabric") == report.json_at("sizes.0.colors.0.yarn.fabric")
  report.json_at("yarns.0.fabric")
}

// ## Swatches and estimates

test "a yarn is offered the way that she swatched it, even if that leaves her short" {
  with_server(() => {
    shop = Shop.open(22, [("main", 100)])
    sock = shop.stock(:sock, 30, 28)
    shop.measure(sock, strands: 2, stitches: 22, needle_mm: 4)
    shop.measure(sock, strands: 2, stitches: 15.5, needle_mm: 8)
    expect shop.fabric() == `{"strands":2,"gauge":22.00,"gauge_source":"measured","needle_mm":4.00}`
    expect shop.report().json_at("sizes.0.colors.0.needed_meters") == "200.00"
    expect shop.outcome() == "too_short, lacks 80.00, measured"

    shop.weigh(sock, 50)
    expect shop.outcome() == "can_make, lacks 0.00, measured"
  })
}

test "an estimate counts if no swatch fits" {
  with_server(() => {
    shop = Shop.open(22, [("main", 100)])
    shop.measure(shop.stock(:sock, 30, 28), strands: 2, stitches: 15.5, needle_mm: 8)
    expect shop.fabric() == `{"strands":1,"gauge":22.14,"gauge_source":"estimated_from_swatch"}`
    expect shop.outcome() == "can_make, lacks 0.00, estimated_from_swatch"
  })
}

test "a yarn is held single if swatches of both ways fit" {
  with_server(() => {
    shop = Shop.open(22, [("main", 100)])
    sock = shop.stock(:sock, 30, 28)
    shop.measure(sock, strands: 2, stitches: 22, needle_mm: 4)
    shop.measure(sock, strands: 2, stitches: 15.5, needle_mm: 8)
    shop.measure(sock, strands: 1, stitches: 23, needle_mm: 5)
    expect shop.fabric() == `{"strands":1,"gauge":23.00,"gauge_source":"measured","needle_mm":5.00}`
    expect shop.outcome() == "can_make, lacks 0.00, measured"
  })
}

// ## What a size rests on

test "a size rests on its least trusted yarn, and not on one that wasn't assigned" {
  with_server(() => {
    shop = Shop.open(22, [("main", 100), ("trim", 20)])
    (red, white) = (shop.stock(:dk, 100, 22, "red"), shop.stock(:dk, 20, none, "white"))
    shop.measure(white, strands: 1, stitches: 22)
    _ = shop.stock(:sock, 100, 31)
    expect shop.assigned() == [red, white]
    expect shop.outcome() == "can_make, lacks 0.00, label"

    shop.measure(red, strands: 1, stitches: 22)
    expect shop.outcome() == "can_make, lacks 0.00, measured"
    expect shop.report().json_at("yarns.2.fits") == "true"
    expect shop.report().text_at("yarns.2.fabric.gauge_source") == "estimated_from_label"
  })
}

test "a color with no yarn doesn't count, and a size with no yarn at all rests on null" {
  with_server(() => {
    shop = Shop.open(22, [("main", 300), ("trim", 10)])
    expect shop.outcome("within_meters=310") == "near_miss, lacks 310.00, null"

    dk = shop.stock(:dk, 150, 22)
    expect shop.assigned() == [dk, none]
    expect shop.outcome() == "near_miss, lacks 10.00, label"
  })
}

// ## Near misses

test "a near miss is within a tenth of both strands, or within her own limit" {
  with_server(() => {
    shop = Shop.open(21, [("main", 100)])
    sock = shop.stock(:sock, 47, 30)
    expect shop.outcome() == "near_miss, lacks 12.00, estimated_from_label"
    expect shop.outcome("within_meters=11") == "too_short, lacks 12.00, estimated_from_label"

    shop.weigh(sock, 45)
    expect shop.outcome() == "near_miss, lacks 20.00, estimated_from_label"
    shop.weigh(sock, 44.99)
    expect shop.outcome() == "too_short, lacks 20.04, estimated_from_label"
  })
}

test "the tenth counts each color as it's held" {
  with_server(() => {
    shop = Shop.open(21, [("main", 100), ("trim", 40)])
    (sock, dk) = (shop.stock(:sock, 44, 30), shop.stock(:dk, 20, none))
    shop.measure(dk, strands: 1, stitches: 21)
    expect shop.assigned() == [sock, dk]
    expect shop.report().int_at("sizes.0.colors.0.yarn.fabric.strands") == 2
    expect shop.outcome() == "near_miss, lacks 24.00, estimated_from_label"

    shop.weigh(sock, 43.99)
    expect shop.outcome() == "too_short, lacks 24.04, estimated_from_label"
  })
}

test "the tenth counts a color with no yarn at the designer's length" {
  with_server(() => {
    shop = Shop.open(21, [("main", 100), ("trim", 20)])
    sock = shop.stock(:sock, 49.5, 30)
    expect shop.assigned() == [sock, none]
    expect shop.outcome() == "near_miss, lacks 22.00, estimated_from_label"

    shop.weigh(sock, 49.49)
    expect shop.outcome() == "too_short, lacks 22.04, estimated_from_label"
  })
}

test "only the assignment that lacks the fewest meters settles the verdict" {
  with_server(() => {
    shop = Shop.open(21, [("main", 100)])
    (sock, dk) = (shop.stock(:sock, 45, 30), shop.stock(:dk, 42.5, 21))
    expect shop.assigned() == [dk]
    expect shop.outcome() == "too_short, lacks 15.00, label"
    expect shop.outcome("yarn_id={sock}") == "near_miss, lacks 20.00, estimated_from_label"
  })
}

test "of two yarns that lack the same, the more trusted settles the verdict" {
  with_server(() => {
    shop = Shop.open(21, [("main", 100)])
    (sock, _) = (shop.stock(:sock, 45, 30), shop.stock(:dk, 40, 21))
    expect shop.outcome() == "too_short, lacks 20.00, label"

    shop.measure(sock, strands: 2, stitches: 21)
    expect shop.outcome() == "near_miss, lacks 20.00, measured"
  })
}
