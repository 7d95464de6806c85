import ./angle { degree }

fn toward(mean: Int) -> Bearing { Bearing { mean: angle.wrap(mean), is_line: false } }

fn along(mean: Int) -> Bearing {
  Bearing { mean: mean.floor_mod(180 * degree), is_line: true }
}

test "a shift is the second mean minus the first, the short way round" {
  expect between(toward(25 * degree), toward(350 * degree))
    == Shift { tenths: -350, is_as_lines: false }
  expect between(toward(300 * degree), toward(111_900_000))
    == Shift { tenths: 1719, is_as_lines: false }
}

test "half turns are ignored if either preference is a line" {
  (first, second) = each(
    (along(173_800_000), along(8_200_000)),
    (along(173_800_000), toward(8_200_000)),
    (toward(173_800_000), along(8_200_000)),
  )
  expect between(first, second) == Shift { tenths: 144, is_as_lines: true }
}

test "the means are subtracted before rounding, and a half goes away from zero" (start: Angle) {
  expect [-50_000, -49_999, 0, 49_999, 50_000].map(
    turn => between(toward(start), toward(start + turn)).tenths
  ) == [-1, 0, 0, 0, 1]
}

test "a shift that rounds to the limit either way is positive" (start: Angle) {
  offsets = [-50_001, -50_000, 0, 50_000, 50_001]
  expect offsets.map(off => between(toward(start), toward(start + 180 * degree + off)).tenths)
    == [1799, 1800, 1800, 1800, -1799]
  expect offsets.map(off => between(toward(start), along(start + 90 * degree + off)).tenths)
    == [899, 900, 900, 900, -899]
}

// The plain version tries every way to get there, and rounds the shortest as a float.
fn plain_tenths(first: Bearing, second: Bearing) -> F64 {
  period = if first.is_line or second.is_line { 180 } else { 360 }
  ways = [-2, -1, 0, 1, 2].map(turns => second.mean - first.mean + turns * period * degree)
  shortest = ways.min_by(way => way.abs()) else panic("there are five ways")
  tenths = (F64(shortest) / 100_000.0).round()
  if tenths == F64(-5 * period) { -tenths } else { tenths }
}

test "it matches the plain version" (first: Bearing, second: Bearing) {
  expect F64(between(first, second).tenths) == plain_tenths(first, second)
}
