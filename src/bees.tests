fn flight(bee: Str, treatment: Str, heading: Angle, line: Int = 2) -> Flight {
  Flight { bee: Name(bee), treatment: Name(treatment), heading, line }
}

test "a bee's flights are gathered, wherever they are and whatever case its name has" {
  rows = [flight("b", "uv", 7), flight("c", "green", 1), flight("a", "uv", 2), flight("B", "UV", 9)]
  expect into_treatments(rows) == [
    Treatment { name: Name("green"), bees: [Bee { key: "c", headings: [1] }] },
    Treatment {
      name: Name("uv"),
      bees: [Bee { key: "a", headings: [2] }, Bee { key: "b", headings: [7, 9] }],
    },
  ]
}

test "a bee in two treatments is refused" {
  first = flight("a", "uv", 0, line: 2)
  second = flight("A", "green", 0, line: 4)
  expect into_treatments([
    first,
    flight("b", "green", 0, line: 3),
    second,
  ]) fails BeeInTwoTreatments { first, second }
}

type BeeNumber = Int where 0 <= it <= 5

test "each bee and each flight is counted once, in any order" (rows: List<(BeeNumber, Angle)>) {
  all = rows.map(((bee, heading)) => flight("bee {bee}", "treatment {bee % 2}", heading))
  treatments = into_treatments(all)
  expect treatments.sum(treatment => treatment.bees.size) == Set.of(rows.map(row => row.0)).size
  expect treatments.sum(treatment => treatment.flight_count()) == rows.size
  expect into_treatments(all.reversed()) == treatments
}

test "each bee has its own flights and treatment, however the names are spelled" (
  rows: List<(BeeNumber, Bool, Angle)>,
) {
  all = rows.map(((bee, is_capital, heading)) => {
    if is_capital {
      flight("B{bee}", "T{bee % 3}", heading)
    } else {
      flight("b{bee}", "t{bee % 3}", heading)
    }
  })

  var expected = List<(Text, Text, List<Angle>)>()
  for treatment in 0..3 {
    for bee in [treatment, treatment + 3] {
      headings = rows.filter(row => row.0 == bee).map(row => row.2).sorted()
      if not headings.is_empty() { expected.push(("t{treatment}", "b{bee}", headings)) }
    }
  }

  var found = List<(Text, Text, List<Angle>)>()
  for treatment in into_treatments(all) {
    for bee in treatment.bees {
      found.push((treatment.name.text.lower_ascii(), bee.key, bee.headings))
    }
  }

  expect found == expected
}
