import ./yarn { Label, StitchCount }

fn yarn_with(label_gauge: Gauge?, swatches: [Swatch]) -> Yarn {
  label = Label { name: "Shetland", color: "navy", ball_grams: 50, ball_meters: 100, label_gauge }
  Yarn { id: 1, label, swatches: copy swatches }
}

fn square(strands: Strands, stitches: StitchCount, needle_mm: NeedleSize = 4) -> Swatch {
  Swatch { strands, needle_mm, stitches, width_cm: 10 }
}

fn about(gauge: Gauge) -> Target { Target { gauge, tolerance: 1 } }

expect about(22).accepts(21) and about(22).accepts(23)
expect not about(22).accepts(20.99) and not about(22).accepts(23.01)

test "the label is used until there's a swatch" {
  expect nearest(yarn_with(22, []), about(22))
    == Fabric { strands: 1, gauge: 22, gauge_source: :label }
  expect nearest(yarn_with(30, []), about(22))
    == Fabric { strands: 2, gauge: 21, gauge_source: :estimated_from_label }
  expect nearest(yarn_with(none, []), about(22)) is none
}

test "a swatch rules out a yarn whose label fits, and lets in one whose label doesn't" {
  expect nearest(yarn_with(22, [square(1, 19)]), about(22))?.gauge == 19
  expect nearest(yarn_with(19, [square(1, 22)]), about(22))
    == Fabric { strands: 1, gauge: 22, gauge_source: :measured, needle_mm: 4 }
}

test "an estimate comes from the swatch, and gives way to a measurement" {
  expect nearest(yarn_with(22, [square(1, 30)]), about(22))
    == Fabric { strands: 2, gauge: 21, gauge_source: :estimated_from_swatch }
  expect nearest(yarn_with(22, [square(2, 14)]), about(22))
    == Fabric { strands: 1, gauge: 20, gauge_source: :estimated_from_swatch }
  expect nearest(yarn_with(22, [square(1, 30), square(2, 25)]), about(22))?.gauge == 25
}

test "the needles that come nearest are chosen" {
  swatches = [square(1, 25, 3), square(1, 22.5, 3.5), square(1, 21, 4)]
  expect nearest(yarn_with(none, swatches), about(22))?.needle_mm == 3.5
}

test "a single strand that fits wins over a double that fits better" {
  expect nearest(yarn_with(none, [square(1, 23), square(2, 22)]), about(22))?.strands == 1
}

test "a swatch at the edge of the tolerance wins over an estimate that's exact" {
  exact_if_single = square(2, 15.4, 8)
  expect nearest(yarn_with(none, [square(2, each(21, 23)), exact_if_single]), about(22))?.strands
    == 2
  expect nearest(yarn_with(none, [square(2, each(20.99, 23.01)), exact_if_single]), about(22))
    == Fabric { strands: 1, gauge: 22, gauge_source: :estimated_from_swatch }
}

test "a swatch wins over the estimate that's made from it, if the tolerance takes both" {
  expect nearest(yarn_with(none, [square(2, 16)]), Target { gauge: 22, tolerance: 6 })
    == Fabric { strands: 2, gauge: 16, gauge_source: :measured, needle_mm: 4 }
}
