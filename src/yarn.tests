fn ball(ball_grams: BallWeight, ball_meters: BallLength) -> Label {
  Label { name: "Shetland", color: "navy", ball_grams, ball_meters, label_gauge: none }
}

expect ball(50, 175).length_of(37.5) == 131.25
expect ball(3, 100).length_of(2) == 66.66
expect ball(50, 175).length_of(0) == 0
expect ball(0.01, 100_000).length_of(100_000) == 1_000_000_000_000
