import ./angle

fn units(degrees: [Int]) -> List<Vector> {
  degrees.map(each_one => vector.unit(each_one * angle.degree))
}

test "eight headings match the textbook test" {
  // The mean length is 0.82522, and z is 5.448.
  expect p_value(units([45, 55, 81, 96, 110, 117, 132, 154])).is_near(0.00185, 0.00001)
}

test "headings that cancel are no evidence" {
  expect p_value(units([10, 130, 250])).is_near(1.0, 1e-12)
  expect p_value([vector.zero, vector.zero]) == 1.0
}

test "one bee is no evidence" { expect p_value(units([40])) == 1.0 }

test "agreement counts the same whether each bee is steady or wanders" {
  steady = units([10, 20, 60, 300, 350])
  wandering = steady.map(bee => Vector { x: bee.x / 5.0, y: bee.y / 5.0 })
  expect p_value(wandering).is_near(p_value(steady), 1e-12)
}
