import ./allocation { Offer }
import ./fabric { Fabric }
import ./measures { Weight }
import ./yarn { Label, Lot, Strands, Yarn }

// Sums up a color that had the `shown` lots, once it's set to `meters`. A gram is a meter.
fn resized(
  shown: [(Name, Amount)],
  free: [(Name, Weight)],
  meters: Length,
  allows_mixing: Bool = true,
  strands: Strands = 1,
) -> Text {
  label = Label { name: "DK", color: "navy", ball_grams: 1, ball_meters: 1, label_gauge: 22 }
  own = Yarn { id: 1, label, lots: free.map(((dye_lot, grams)) => Lot { dye_lot, grams }) }
  fabric = Fabric { strands, gauge: 22, gauge_source: :label }
  color = Allotment {
    color: "main",
    yarn: Offer { id: own.id, name: label.name, color: label.color, fabric },
    needed_meters: shown.sum(each => each.1),
    lots: shown.map(each => Portion { dye_lot: each.0, meters: each.1 }),
    short_meters: 0,
  }

  changed = resize(color, meters, Supply.of(own), allows_mixing)
  drawn = changed.lots.map(portion => "{portion.meters} of {portion.dye_lot}").join(", ")
  if changed.short_meters == 0 { drawn } else { "lacks {changed.short_meters}" }
}

test "a longer color tops up its own lots in the order shown, and then adds the others" {
  shown: List<(Name, Amount)> = [("A", 10), ("B", 20)]
  free: List<(Name, Weight)> = [("C", 50), ("B", 8), ("D", 6), ("A", 5), ("E", 0)]
  expect resized(shown, free, 33) == "13.00 of A, 20.00 of B"
  expect resized(shown, free, 43) == "15.00 of A, 28.00 of B"

  // D would be the shortest lot that's enough.
  expect resized(shown, free, 44) == "15.00 of A, 28.00 of B, 1.00 of C"
  expect resized(shown, free, 99) == "15.00 of A, 28.00 of B, 50.00 of C, 6.00 of D"
  expect resized(shown, free, 99.01) == "lacks 0.01"
}

test "a shorter color frees its last lots first, and the same length moves nothing" {
  shown: List<(Name, Amount)> = [("A", 10), ("B", 20)]
  free: List<(Name, Weight)> = [("A", 100), ("B", 0)]
  expect resized(shown, free, 30) == "10.00 of A, 20.00 of B"
  expect resized(shown, free, 10.01) == "10.00 of A, 0.01 of B"
  expect resized(shown, free, 10) == "10.00 of A"
  expect resized(shown, free, 0.01) == "0.01 of A"
}

test "a color that may not mix only grows within its lot" {
  free: List<(Name, Weight)> = [("B", 500), ("A", 5)]
  expect resized([("A", 10)], free, 15, allows_mixing: false) == "15.00 of A"
  expect resized([("A", 10)], free, 17, allows_mixing: false) == "lacks 2.00"
}

test "both strands count, in what's taken and in what's lacking" {
  expect resized([("A", 20)], [("A", 5)], 12.5, strands: 2) == "25.00 of A"
  expect resized([("A", 20)], [("A", 5)], 13, strands: 2) == "lacks 1.00"
}

test "a lot that's now spelled another way keeps its name, and isn't counted twice" {
  expect resized([("Été", 10)], [(" éTÉ", 5)], 15) == "15.00 of Été"
  expect resized([("Été", 10)], [(" éTÉ", 5)], 16) == "lacks 1.00"
}
