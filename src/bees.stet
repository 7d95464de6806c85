// Gathers flights into bees, and bees into treatments. From here on, the bee is the unit.
import ./angle { Angle }
import ./flights { Flight }

pub data Bee { key: Text, headings: List<Angle> } where headings.size > 0
pub data Treatment { name: Text, bees: List<Bee> } where bees.size > 0

pub data BeeInTwoTreatments { first: Flight, second: Flight }

pub fn BeeInTwoTreatments.message(self) -> Text {
  "line {@second.line}: bee \"{@second.bee.text}\" is in treatment \"{@second.treatment.text}\", "
    + "but on line {@first.line} it's in \"{@first.treatment.text}\". "
    + "Each bee needs its own name and one treatment"
}

pub fn into_treatments(flights: [Flight]) -> List<Treatment> {
  check_one_treatment_each(flights)

  // Sorting keeps the order of the rows from affecting a sum's rounding or a seeded shuffle.
  sorted =
    flights.sorted_by(flight => (flight.treatment.key[..], flight.bee.key[..], flight.heading))
  sorted.group_by(flight => flight.treatment.key).map((_, group) => {
    Treatment { name: group[0].treatment.text, bees: into_bees(group) }
  })
}

fn check_one_treatment_each(flights: [Flight]) {
  claim succeeds == every a in flights {
    every b in flights { a.bee.key != b.bee.key or a.treatment.key == b.treatment.key }
  }

  var first_flights = Map<Text, Flight>()
  for at, flight in flights {
    invariant every key, seen in first_flights { key == seen.bee.key and flights.has(seen) }
    invariant every earlier in flights[..at] {
      first_flights.get(earlier.bee.key) is some(seen)
        and seen.treatment.key == earlier.treatment.key
    }

    first = first_flights.get_or_insert(flight.bee.key, flight)
    if first.treatment.key != flight.treatment.key {
      fail BeeInTwoTreatments { first, second: flight }
    }
  }
}

fn into_bees(flights: [Flight]) -> List<Bee> {
  // There's one bee for each name, however many flights have that name.
  claim every flight in flights {
    any bee in result { bee.key == flight.bee.key }
  }

  claim every bee in result {
    any flight in flights { bee.key == flight.bee.key }
  }

  claim every i in 0..result.size {
    every j in 0..i { result[i].key != result[j].key }
  }

  // It has all of its own flights, and no others.
  claim every bee in result {
    bee.headings
      == flights.filter(flight => flight.bee.key == bee.key).map(flight => flight.heading)
  }

  flights
    .group_by(flight => flight.bee.key)
    .map((key, group) => { Bee { key, headings: group.map(flight => flight.heading) } })
}

pub fn Treatment.flight_count(self) -> Int { @bees.sum(bee => bee.headings.size) }
