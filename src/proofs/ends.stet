// Lemmas about how a bee is shared between the ends of a line.
part of ends

// The two ends have all of a bee between them, so it can't favor both.
pub proof fn ends_share_the_whole_bee(bee: Bee, end: Angle) {
  claim bee_halves(bee, end) + bee_halves(bee, angle.opposite(end)) == 2 * bee.departures.size
  claim not (favors(bee, end) and favors(bee, angle.opposite(end)))
}

proof fn at_most_one_majority(bees: [Bee], end: Angle) {
  claim bees.count(bee => favors(bee, end)) + bees.count(bee => favors(bee, angle.opposite(end)))
    <= bees.size

  if bees.last() is some(last) {
    ends_share_the_whole_bee(last, end)
    at_most_one_majority(bees[..bees.size - 1], end)
  }
}

spec fn headings_of(bee: Bee) -> [Angle] { bee.departures.map(departure => departure.heading) }

spec fn repeated(headings: [Angle], times: Int) -> [Angle] {
  if times <= 0 { [] } else { repeated(headings, times - 1) + headings }
}

// A bee that repeats all its flights, in any order, has the same share at an end and the same vote.
pub proof fn repeats_change_nothing(bee: Bee, busy: Bee, times: Int, end: Angle) {
  require times >= 1, is_permutation(headings_of(busy), repeated(headings_of(bee), times))

  claim bee_halves(busy, end) * bee.departures.size == bee_halves(bee, end) * busy.departures.size
  claim favors(busy, end) == favors(bee, end)

  prove bee_halves(busy, end) == headings_of(busy).sum(heading => halves(heading, end))

  repeats_multiply(headings_of(bee), times, end)
}

proof fn repeats_multiply(headings: [Angle], times: Int, end: Angle) {
  require times >= 0

  claim repeated(headings, times).size == times * headings.size
  claim repeated(headings, times).sum(heading => halves(heading, end))
    == times * headings.sum(heading => halves(heading, end))

  if times > 0 { repeats_multiply(headings, times - 1, end) }
}
