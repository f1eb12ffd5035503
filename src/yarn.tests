fn ball(ball_grams: BallWeight, ball_meters: BallLength) -> Label {
  Label { name: "Shetland", color: "navy", ball_grams, ball_meters, label_gauge: none }
}

expect ball(50, 175).length_of(37.5) == 131.25
expect ball(3, 100).length_of(2) == 66.66
expect ball(50, 175).length_of(0) == 0
expect ball(0.01, 100_000).length_of(100_000) == 1_000_000_000_000

expect Swatch { strands: 1, needle_mm: 4, stitches: 33, width_cm: 15 }.gauge() == 22
expect Swatch { strands: 1, needle_mm: 4, stitches: 20, width_cm: 12 }.gauge() == 16.67
expect Swatch { strands: 2, needle_mm: 6, stitches: 16.5, width_cm: 10 }.gauge() == 16.5

expect ball(100, 300).weight_after(100, 100) == 66.67
expect ball(100, 200).weight_after(40, 80) == 0
expect ball(0.01, 100_000).weight_after(100_000, 0.01) == 100_000

// Weight that came to less than a centimeter goes too.
expect ball(100, 1).weight_after(50.99, 0.5) == 0
expect ball(100_000, 0.01).weight_after(100_000, 0.01) == 0
