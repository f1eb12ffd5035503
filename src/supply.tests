import ./measures { Weight }
import ./yarn { Label, Lot }

// The lots are named by their positions, and a gram is a meter.
fn supply_of(weights: [Weight]) -> Supply {
  label = Label {
    name: "Shetland",
    color: "navy",
    ball_grams: 1,
    ball_meters: 1,
    label_gauge: none,
  }

  lots = List.filled_by(weights.size, at => Lot { dye_lot: "{at}", grams: weights[at] })
  Supply.of(Yarn { id: 1, label, lots })
}

fn drawn(weights: [Weight], wanted: Amount, allows_mixing: Bool) -> Text {
  portions = supply_of(weights).draw(wanted, allows_mixing)
  portions.map(portion => "{portion.meters} of {portion.dye_lot}").join(", ")
}

test "the shortest lot that's enough is used, even where mixing is allowed" {
  allows_mixing = each(false, true)
  expect drawn([300, 100, 99.99], 100, allows_mixing) == "100.00 of 1"
}

test "without mixing, a color only gets the longest lot" {
  expect drawn([60, 70, 50], 100, false) == "70.00 of 1"
  expect supply_of([60, 70, 50]).usable(false) == 70
}

test "with mixing, lots are used up until there's enough" {
  expect drawn([70, 60, 50], 100, true) == "70.00 of 0, 30.00 of 1"
  expect drawn([70, 0, 20], 100, true) == "70.00 of 0, 20.00 of 2"
  expect supply_of([60, 70, 50]).usable(true) == 180
}

test "lots are mixed with the most free meters first, then the heavier, and then as they came" {
  label = Label { name: "DK", color: "navy", ball_grams: 1, ball_meters: 1, label_gauge: none }
  lots: List<Lot> = [
    Lot { dye_lot: "mostly held", grams: 90, held: 80 },
    Lot { dye_lot: "b", grams: 20 },
    Lot { dye_lot: "C", grams: 20 },
    Lot { dye_lot: "heavier", grams: 50, held: 30 },
    Lot { dye_lot: "most free", grams: 21 },
  ]

  var own = Yarn { id: 1, label, lots }
  sort_for_mixing(edit own)
  expect own.lots.map(lot => lot.dye_lot) == ["most free", "heavier", "b", "C", "mostly held"]
}

test "nothing comes from a yarn that's used up" {
  allows_mixing = each(false, true)
  expect drawn([], 100, allows_mixing) == "" and drawn([0], 100, allows_mixing) == ""
}
