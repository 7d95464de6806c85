// Lemmas for the proof that every flight reaches its bee.
part of bees

proof fn treatment_has_whole_bee(flights: [Flight], treatment_key: Text, bee_key: Text) {
  require every flight in flights {
    flight.bee.key != bee_key or flight.treatment.key == treatment_key
  }

  claim departures_of(flights.filter(flight => flight.treatment.key == treatment_key), bee_key)
    == departures_of(flights, bee_key)
}

proof fn order_keeps_departures(a: [Flight], b: [Flight], bee_key: Text) {
  require is_permutation(a, b)
  claim is_permutation(departures_of(a, bee_key), departures_of(b, bee_key))
}

proof fn order_keeps_treatment(treatment: Treatment, a: [Flight], b: [Flight]) {
  require is_permutation(a, b), treatment.is_drawn_from(a)
  claim treatment.is_drawn_from(b)

  prove every bee in treatment.bees {
    is_permutation(bee.departures, departures_of(b, bee.key))
  } by {
    order_keeps_departures(a, b, bee.key)
  }
}

proof fn order_keeps_grouping(treatments: [Treatment], a: [Flight], b: [Flight]) {
  require is_permutation(a, b), is_grouping_of(treatments, a)
  claim is_grouping_of(treatments, b)

  prove every treatment in treatments { treatment.is_drawn_from(b) } by {
    order_keeps_treatment(treatment, a, b)
  }
}
