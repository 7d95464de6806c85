test "a flight's vector has a length of 1" (direction: Angle) {
  expect unit(direction).length().is_near(1.0, 1e-15)
}

test "the longest possible vectors have a mean, in any direction" (direction: Angle) {
  for toward in [0, 90, 180, 270].map(degrees => degrees * angle.degree) + [direction] {
    longest = unit(toward).times(Vector { x: 4.0, y: 0.0 })
    expect mean(List.filled(1000, longest)).minus(longest).length() < 1e-15
  }
}
