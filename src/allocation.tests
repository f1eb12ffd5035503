import ./measures { Weight }
import ./yarn { Label, Lot, Strands, Yarn }

// A gram is a meter.
fn candidate(
  id: Int,
  weights: [Weight],
  strands: Strands = 1,
  gauge_source: Source = :label,
) -> Candidate {
  label = Label { name: "Shetland", color: "{id}", ball_grams: 1, ball_meters: 1, label_gauge: 22 }
  lots = List.filled_by(weights.size, at => Lot { dye_lot: "{at}", grams: weights[at] })
  fabric = Fabric { strands, gauge: 22, gauge_source }
  Candidate {
    offer: Offer { id, name: label.name, color: label.color, fabric },
    supply: Supply.of(Yarn { id, label, lots }),
  }
}

fn need(meters: Length, allows_mixing: Bool = false) -> Need {
  Need { color: "main", meters, allows_mixing }
}

fn outcome(needs: [Need], candidates: [Candidate]) -> Text {
  allocate(needs, candidates)
    .map(allotment => {
      "{allotment.yarn?.color else "no yarn"} lacks {allotment.short_meters}"
    })
    .join(", ")
}

test "yarn held double needs exactly twice the length" {
  expect outcome([need(100)], [candidate(1, [200], strands: 2)]) == "1 lacks 0.00"
  expect outcome([need(100)], [candidate(1, [199.99], strands: 2)]) == "1 lacks 0.01"
}

test "two strands come from one dye lot too, unless mixing is allowed" {
  doubled = [candidate(1, [120, 120], strands: 2)]
  expect outcome([need(100)], doubled) == "1 lacks 80.00"
  expect outcome([need(100, allows_mixing: true)], doubled) == "1 lacks 0.00"
}

test "one yarn never serves two colors" {
  expect outcome([need(100), need(5)], [candidate(1, [500, 500])])
    == "1 lacks 0.00, no yarn lacks 5.00"
}

test "a color that may mix leaves the single lot to one that may not" {
  candidates = [candidate(1, [150]), candidate(2, [60, 60])]
  expect outcome([need(120, allows_mixing: true), need(100)], candidates)
    == "2 lacks 0.00, 1 lacks 0.00"
}

test "a measured yarn wins a tie, but not if it's a centimeter short" {
  labeled = candidate(1, [100])
  expect outcome([need(100)], [labeled, candidate(2, [100], 1, :measured)]) == "2 lacks 0.00"
  expect outcome([need(100)], [labeled, candidate(2, [99.99], 1, :measured)]) == "1 lacks 0.00"
}

test "the more trusted of any two gauges wins a tie, whichever yarn is first" {
  trusted = [Source.measured, :estimated_from_swatch, :label, :estimated_from_label]
  (a, b) = (each(0..4), each(0..4))
  if a != b {
    candidates = [candidate(a, [100], 1, trusted[a]), candidate(b, [100], 1, trusted[b])]
    expect outcome([need(100)], candidates) == "{min(a, b)} lacks 0.00"
  }
}

test "a scrap isn't held double if other yarn would be less to find" {
  expect outcome([need(100)], [candidate(1, [10], strands: 2)]) == "no yarn lacks 100.00"
}

test "a chosen yarn goes to its color however short it is, and takes no other from the rest" {
  scrap = Need { ..need(100), chosen: candidate(1, [each(0, 10)], strands: 2) }
  others = [candidate(2, [500], 1, :measured), candidate(3, [500])]
  found = allocate([scrap, need(100)], others)
  expect found.map(allotment => allotment.yarn?.id) == [1, 2]
  expect found[0].needed_meters == 200 and found[1].short_meters == 0
}
