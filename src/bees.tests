import ./flights { Name }

fn flight(bee: Str, treatment: Str, heading: Angle, line: Int = 2) -> Flight {
  Flight { bee: Name(bee), treatment: Name(treatment), heading, line }
}

test "a bee's flights are gathered, wherever they are and whatever case its name has" {
  rows = [flight("b", "uv", 7), flight("c", "green", 1), flight("a", "uv", 2), flight("B", "UV", 9)]
  expect into_treatments(rows) == [
    Treatment { name: "green", bees: [Bee { key: "c", headings: [1] }] },
    Treatment {
      name: "uv",
      bees: [Bee { key: "a", headings: [2] }, Bee { key: "b", headings: [7, 9] }],
    },
  ]
}

test "a bee in two treatments is refused" {
  first = flight("a", "uv", 0, line: 2)
  second = flight("A", "green", 0, line: 4)
  expect into_treatments([
    first,
    flight("b", "green", 0, line: 3),
    second,
  ]) fails BeeInTwoTreatments { first, second }
}

type BeeNumber = Int where 0 <= it <= 5

test "each bee and each flight is counted once, in any order" (rows: List<(BeeNumber, Angle)>) {
  all = rows.map(((bee, heading)) => flight("bee {bee}", "treatment {bee % 2}", heading))
  treatments = into_treatments(all)
  expect treatments.sum(treatment => treatment.bees.size) == Set.of(rows.map(row => row.0)).size
  expect treatments.sum(treatment => treatment.flight_count()) == rows.size
  expect into_treatments(all.reversed()) == treatments
}
