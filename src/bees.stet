// Gathers flights into bees, and bees into treatments. From here on, the bee is the unit.
part proofs/bees

import ./departure { Departure }
import ./flights { Flight, Name }

pub data Bee { key: Text, departures: List<Departure> } where departures.size > 0
pub data Treatment { name: Name, bees: List<Bee> } where bees.size > 0

pub data BeeInTwoTreatments { first: Flight, second: Flight }

pub fn BeeInTwoTreatments.message(self) -> Text {
  "line {@second.line}: bee \"{@second.bee.text}\" is in treatment \"{@second.treatment.text}\", "
    + "but on line {@first.line} it's in \"{@first.treatment.text}\". "
    + "Each bee needs its own name and one treatment"
}

spec fn departures_of(flights: [Flight], bee_key: Text) -> [Departure] {
  flights.filter(flight => flight.bee.key == bee_key).map(flight => flight.departure)
}

pub spec fn Treatment.holds(self, flight: Flight) -> Bool {
  @name.key == flight.treatment.key and any bee in @bees { bee.key == flight.bee.key }
}

// True if each of its bees is listed once, flew in this treatment, and has just its own flights.
pub spec fn Treatment.is_drawn_from(self, flights: [Flight]) -> Bool {
  @bees.all_distinct(bee => bee.key) and every bee in @bees {
    is_permutation(bee.departures, departures_of(flights, bee.key)) and any flight in flights {
      flight.bee.key == bee.key and flight.treatment.key == @name.key
    }
  }
}

// True if every flight has reached its bee, in its own treatment, and nothing else has.
pub spec fn is_grouping_of(treatments: [Treatment], flights: [Flight]) -> Bool {
  treatments.all_distinct(treatment => treatment.name.key)
    and (every flight in flights {
      any treatment in treatments { treatment.holds(flight) }
    })
    and every treatment in treatments { treatment.is_drawn_from(flights) }
}

pub fn into_treatments(flights: [Flight]) -> List<Treatment> {
  claim succeeds == has_one_treatment_each(flights)
  claim if succeeds { is_grouping_of(result, flights) }

  check_one_treatment_each(flights)

  // Sorting keeps the order of the rows from affecting a sum's rounding or a seeded shuffle.
  sorted = flights.sorted_by(
    flight => (flight.treatment.key[..], flight.bee.key[..], flight.departure.heading)
  )

  // This is the last use of `sorted`. Lending it to a helper took 80 MB more for a million flights.
  spec in_order = sorted
  prove has_one_treatment_each(in_order)
  groups = sorted.group_by(flight => flight.treatment.key)

  var treatments = List<Treatment>()
  for key, members in groups {
    invariant treatments.all_distinct(treatment => treatment.name.key)
    invariant every treatment in treatments { not _rest.has(treatment.name.key) }
    invariant every treatment in treatments { treatment.is_drawn_from(in_order) }
    invariant every flight in in_order {
      _rest.has(flight.treatment.key) or any treatment in treatments { treatment.holds(flight) }
    }

    treatment = Treatment { name: members[0].treatment, bees: into_bees(members) }
    prove treatment.name.key == key
    prove every bee in treatment.bees {
      departures_of(members, bee.key) == departures_of(in_order, bee.key)
    } by {
      treatment_has_whole_bee(in_order, key, bee.key)
    }

    prove treatment.is_drawn_from(in_order)
    prove every flight in in_order { flight.treatment.key != key or treatment.holds(flight) }
    treatments.push(treatment)
  }

  proof order_keeps_grouping(treatments, in_order, flights)
  treatments
}

pub spec fn has_one_treatment_each(flights: [Flight]) -> Bool {
  every a in flights {
    every b in flights { a.bee.key != b.bee.key or a.treatment.key == b.treatment.key }
  }
}

fn check_one_treatment_each(flights: [Flight]) {
  claim succeeds == has_one_treatment_each(flights)

  var first_flights = Map<Text, Flight>()
  for at, flight in flights {
    invariant every key, seen in first_flights { key == seen.bee.key and flights.has(seen) }
    invariant every earlier in flights[..at] {
      first_flights.get(earlier.bee.key) is some(seen)
        and seen.treatment.key == earlier.treatment.key
    }

    first = first_flights.get_or_insert(flight.bee.key, flight)
    if first.treatment.key != flight.treatment.key {
      fail BeeInTwoTreatments { first, second: flight }
    }
  }
}

fn into_bees(flights: [Flight]) -> List<Bee> {
  // There's one bee for each name, however many flights have that name.
  claim every flight in flights {
    any bee in result { bee.key == flight.bee.key }
  }

  claim every bee in result {
    any flight in flights { bee.key == flight.bee.key }
  }

  claim every i in 0..result.size {
    every j in 0..i { result[i].key != result[j].key }
  }

  // It has all of its own flights, and no others.
  claim every bee in result {
    bee.departures == in_fixed_order(departures_of(flights, bee.key))
  }

  flights.group_by(flight => flight.bee.key).map((key, group) => {
    Bee { key, departures: in_fixed_order(group.map(flight => flight.departure)) }
  })
}

// The pattern breaks ties here, and not in the sort of all flights. That one also picks a
// treatment's spelling, which turning a flight's pattern and exit together mustn't change.
fn in_fixed_order(departures: [Departure]) -> List<Departure> {
  departures.sorted_by(departure => (departure.heading, departure.pattern))
}

pub fn Treatment.flight_count(self) -> Int { @bees.sum(bee => bee.departures.size) }
