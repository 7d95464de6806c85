import ./angle { Angle }
import ./samples { with_headings }

fn flight(bee: Str, treatment: Str, heading: Angle, pattern: Angle = 0, line: Int = 2) -> Flight {
  Flight {
    bee: Name(bee),
    treatment: Name(treatment),
    departure: Departure { heading, pattern },
    line,
  }
}

test "a bee's flights are gathered, wherever they are and whatever case its name has" {
  rows = [flight("b", "uv", 7), flight("c", "green", 1), flight("a", "uv", 2), flight("B", "UV", 9)]
  expect into_treatments(rows) == [
    Treatment { name: Name("green"), bees: [with_headings([1], key: "c")] },
    Treatment {
      name: Name("uv"),
      bees: [with_headings([2], key: "a"), with_headings([7, 9], key: "b")],
    },
  ]
}

test "treatments that differ only in case are one, and an invisible character makes another" {
  rows = [flight("a", "Aa", 0), flight("b", "aa", 0), flight("c", "aa\u{200b}", 0)]
  expect into_treatments(rows).map(treatment => treatment.bees.size) == [2, 1]
}

test "a bee in two treatments is refused" {
  first = flight("a", "uv", 0, line: 2)
  second = flight("A", "green", 0, line: 4)
  expect into_treatments([
    first,
    flight("b", "green", 0, line: 3),
    second,
  ]) fails BeeInTwoTreatments { first, second }
}

test "each heading keeps its pattern, and flights with one heading are put in a fixed order" {
  rows = [
    flight("a", "uv", 7, pattern: 3),
    flight("a", "uv", 5, pattern: 9),
    flight("a", "uv", 7, pattern: 1),
  ]
  departures = into_treatments(each(rows, rows.reversed()))[0].bees[0].departures
  expect departures.map(departure => (departure.heading, departure.pattern))
    == [(5, 9), (7, 1), (7, 3)]
}

test "the patterns have no say in how a treatment is spelled" {
  rows = [flight("a", "UV", 7, pattern: each(0, 2)), flight("a", "uv", 7, pattern: 1)]
  expect into_treatments(rows)[0].name.text == "UV"
}

type BeeNumber = Int where 0 <= it <= 5

test "each bee and each flight is counted once, in any order" (
  rows: List<(BeeNumber, Angle, Angle)>,
) {
  all = rows.map(
    ((bee, heading, pattern)) => flight("bee {bee}", "treatment {bee % 2}", heading, pattern)
  )
  treatments = into_treatments(all)
  expect treatments.sum(treatment => treatment.bees.size) == Set.of(rows.map(row => row.0)).size
  expect treatments.sum(treatment => treatment.flight_count()) == rows.size
  expect into_treatments(all.reversed()) == treatments
}

test "each bee has its own flights and treatment, however the names are spelled" (
  rows: List<(BeeNumber, Bool, Angle)>,
) {
  all = rows.map(((bee, is_capital, heading)) => {
    if is_capital {
      flight("B{bee}", "T{bee % 3}", heading)
    } else {
      flight("b{bee}", "t{bee % 3}", heading)
    }
  })

  var expected = List<(Text, Text, List<Angle>)>()
  for treatment in 0..3 {
    for bee in [treatment, treatment + 3] {
      headings = rows.filter(row => row.0 == bee).map(row => row.2).sorted()
      if not headings.is_empty() { expected.push(("t{treatment}", "b{bee}", headings)) }
    }
  }

  var found = List<(Text, Text, List<Angle>)>()
  for treatment in into_treatments(all) {
    for bee in treatment.bees {
      found.push(
        (
          treatment.name.text.lower_ascii(),
          bee.key,
          bee.departures.map(departure => departure.heading),
        )
      )
    }
  }

  expect found == expected
}
