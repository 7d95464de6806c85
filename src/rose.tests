import math
import ./angle { degree }
import ./samples { bee, one_flight_each }

fn shaded_cells(picture: Str) -> Int { picture.count("█") + picture.count("▒") }

test "a sector runs from 15° before its center to just under 15° after" {
  expect sector_of(each(345 * degree, 0, 15 * degree - 1)) == 0
  expect sector_of(15 * degree) == 1 and sector_of(345 * degree - 1) == 11
}

test "a bee is shared among its flights" {
  weights = sector_weights([bee([0, 359, 1, 90]), bee([90])])
  expect weights[0] == 0.75 and weights[3] == 1.25
}

test "the sectors add up to the number of bees" (bees: List<Bee>) {
  expect math.sum(sector_weights(bees)).is_near(F64(bees.size), 1e-9)
}

test "a petal with half the bees has about half the area" {
  one_petal = shaded_cells(draw(one_flight_each([0, 0]), []))
  with_half = shaded_cells(draw(one_flight_each([0, 0, 180]), []))
  expect (F64(with_half) / F64(one_petal)).is_near(1.5, 0.1)
}

test "0° is up and 90° is right, for petals and marks alike" {
  expect draw(one_flight_each([0]), [0]).lines()[1].contains("M")
  expect draw(one_flight_each([0]), [0]).lines()[3].contains("█")
  expect draw(one_flight_each([90]), [90 * degree]).contains(" +▒▒▒▒▒▒▒▒▒▒▒▒▒▒▒▒   M 90°")
}

test "a mark in any direction is drawn" (mark: Angle) {
  expect draw(one_flight_each([0]), [mark]).count("M") == 1
}
