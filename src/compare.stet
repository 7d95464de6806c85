// Compares each pair of treatments by a permutation test, which shuffles whole bees between them.
import math
import random
import ./bees { Bee, Treatment }
import ./significance { Alpha }
import ./split { Split }
import ./vector { rounding_noise }
import ./von_mises { Model }

pub type ShuffleCount = Int where it >= 1, "must be at least 1"

pub data Shuffling { count: ShuffleCount, seed: Int }

// `as_extreme` of the `tried` splits were at least as far apart as the real one, which is among
// them. If the tally is exact, those are all the splits that there are.
pub data Tally { as_extreme: Int, tried: Int, is_exact: Bool } where 1 <= as_extreme <= tried

pub fn Tally.p_value(self) -> F64 { F64(@as_extreme) / F64(@tried) }

// One of the two treatments in a comparison.
pub data Side { name: Text, bee_count: Size, flight_count: Int }

fn Side.of(treatment: Treatment) -> Side {
  claim result.name == treatment.name.text and result.bee_count == treatment.bees.size
  claim result.flight_count == treatment.bees.sum(bee => bee.departures.size)

  Side {
    name: treatment.name.text,
    bee_count: treatment.bees.size,
    flight_count: treatment.flight_count(),
  }
}

pub fn Side.flights_per_bee(self) -> F64 { F64(@flight_count) / F64(@bee_count) }

// A bee that flew less has a noisier profile. With few such bees, that alone can pass for a
// difference. The means are compared by multiplying across, so that exactly half counts.
fn Side.is_thin_beside(self, other: Side) -> Bool {
  @bee_count < 8 and 2 * @flight_count * other.bee_count <= other.flight_count * @bee_count
}

pub data Comparison { first: Side, second: Side, tally: Tally, adjusted_p_value: F64 }

pub table Verdict | title: Str {
  different       | "different"
  not_significant | "not significant"
  too_few_bees    | "too few bees"
}

pub fn Comparison.verdict(self, alpha: Alpha) -> Verdict {
  // The sizes never make or hide a difference, and a lone bee is never evidence of likeness.
  claim (result == :different) == (@adjusted_p_value <= alpha)
  claim if @first.bee_count == 1 or @second.bee_count == 1 { result != :not_significant }

  if @adjusted_p_value <= alpha { return :different }
  if smallest_p_value(@first.bee_count, @second.bee_count) > alpha { return :too_few_bees }
  :not_significant
}

// Returns the lowest p that treatments of these sizes could give, if every split were tried.
fn smallest_p_value(first: Size, second: Size) -> F64 {
  if first == 1 or second == 1 { return 1.0 }

  // Counting in this tiny unit keeps the count from overflowing until p is too small for a float.
  one_split = F64(1).ldexp(-200)
  var splits = one_split
  for chosen in 1..=min(first, second) {
    splits = splits * F64(max(first, second) + chosen) / F64(chosen)
  }

  // If the sizes are equal, a split always ties with its mirror image.
  (if first == second { 2.0 * one_split } else { one_split }) / splits
}

pub fn Comparison.may_differ_only_in_flights(self, alpha: Alpha) -> Bool {
  @verdict(alpha) == :different
    and (@first.is_thin_beside(@second) or @second.is_thin_beside(@first))
}

// True if even a split that beat every shuffle would be above the level after Holm's correction.
// More shuffles are no help if every split has been tried.
pub fn has_too_few_shuffles(comparisons: [Comparison], shuffling: Shuffling, alpha: Alpha) -> Bool {
  lowest_possible = F64(comparisons.size) / (F64(shuffling.count) + 1.0)
  lowest_possible > alpha and comparisons.any(pair => not pair.tally.is_exact)
}

pub fn all_pairs(treatments: [Treatment], shuffling: Shuffling) -> List<Comparison> {
  spec all = pairs_below(treatments.size)
  claim result.size == all.size

  // A pair's names and sizes, its tally and its adjusted p all belong together.
  claim every i, (first, second) in all {
    result[i].first == Side.of(treatments[first])
      and result[i].second == Side.of(treatments[second])
      and result[i].tally
        == shuffle_test(treatments[first].bees, treatments[second].bees, shuffling)
  }

  claim identical(
    result.map(pair => pair.adjusted_p_value),
    holm_adjusted(result.map(pair => pair.tally)),
  )

  pairs = pairs_below(treatments.size)
  tallies = List.filled_by(
    pairs.size,
    i => shuffle_test(treatments[pairs[i].0].bees, treatments[pairs[i].1].bees, shuffling),
  )
  adjusted = holm_adjusted(tallies)
  sides = treatments.map(treatment => Side.of(treatment))
  List.filled_by(pairs.size, i => {
    Comparison {
      first: sides[pairs[i].0],
      second: sides[pairs[i].1],
      tally: tallies[i],
      adjusted_p_value: adjusted[i],
    }
  })
}

// Returns each pair of positions once, in order.
pub fn pairs_below(count: Size) -> List<(Int, Int)> {
  claim every (first, second) in result { 0 <= first < second < count }
  claim every first in 0..count {
    every second in first + 1..count { result.has((first, second)) }
  }

  claim every i in 0..result.size {
    every j in 0..i { result[j] < result[i] }
  }

  var pairs = List<(Int, Int)>()
  for first in 0..count {
    for second in first + 1..count { pairs.push((first, second)) }
  }

  pairs
}

// Holm's correction, which keeps the chance of any false finding among all the pairs within the
// level.
fn holm_adjusted(tallies: [Tally]) -> List<F64> {
  claim result.size == tallies.size

  // The lowest p is multiplied by the number of pairs, the next by one less, and so on. Each is
  // then raised to the highest before it.
  spec ranked = lowest_first(tallies)
  claim every rank, i in ranked { result[i] == holm_value(tallies, ranked, rank) }

  // The correction never makes a pair look more significant, or puts it ahead of a stronger one.
  claim every i, tally in tallies { tally.p_value() <= result[i] <= 1.0 }
  claim every i, stronger in tallies {
    every j, weaker in tallies {
      if stronger.p_value() < weaker.p_value() { result[i] <= result[j] }
    }
  }

  order = lowest_first(tallies)
  var adjusted = List.filled(tallies.size, 0.0), highest = 0.0
  for rank, i in order {
    invariant adjusted.size == tallies.size and 0.0 <= highest <= 1.0
    invariant highest == holm_value(tallies, order, rank - 1)
    invariant every done in 0..rank {
      tallies[order[done]].p_value() <= adjusted[order[done]] <= highest
    }

    invariant every done in 0..rank {
      every earlier in 0..done { adjusted[order[earlier]] <= adjusted[order[done]] }
    }

    highest = max(highest, tallies[i].p_value_times(tallies.size - rank))
    adjusted[i] = highest
  }

  adjusted
}

spec fn holm_value(tallies: [Tally], order: [Int], rank: Int) -> F64 {
  decreases rank + 1

  if not 0 <= rank < min(order.size, tallies.size) { return 0.0 }
  tally = tallies.get(order[rank]) else return 0.0
  max(holm_value(tallies, order, rank - 1), tally.p_value_times(tallies.size - rank))
}

// Returns the tallies' positions, in order of their p-values.
fn lowest_first(tallies: [Tally]) -> List<Int> {
  claim result.size == tallies.size and result.all_distinct(i => i)
  claim every i in result { 0 <= i < tallies.size }
  claim every i in 0..tallies.size { result.has(i) }
  claim every rank in 0..result.size {
    every earlier in 0..rank {
      tallies[result[earlier]].p_value() <= tallies[result[rank]].p_value()
    }
  }

  List.filled_by(tallies.size, i => i).sorted_by(i => tallies[i].p_value())
}

// Dividing last rounds just once, so a value that equals the level isn't pushed above it.
fn Tally.p_value_times(self, factor: Int) -> F64 {
  claim if factor >= 1 { 0.0 < @p_value() <= result <= 1.0 }
  claim if factor >= 1 { (result - min(F64(factor) * @p_value(), 1.0)).abs() <= 1e-12 }

  min(F64(factor) * F64(@as_extreme) / F64(@tried), 1.0)
}

fn shuffle_test(first: [Bee], second: [Bee], shuffling: Shuffling) -> Tally {
  require first.size > 0 and second.size > 0

  // What's dealt is one profile for each bee of the two treatments.
  claim before Split<Profile>.new(a, b) {
    (identical(a, first.map(profile)) and identical(b, second.map(profile)))
      or (identical(a, second.map(profile)) and identical(b, first.map(profile)))
  }

  // No number of flights makes one bee a sample.
  claim if first.size == 1 or second.size == 1 { result.as_extreme == result.tried }

  if first.size > second.size { return shuffle_test(second, first, shuffling) }

  // A lone bee can't show how much its treatment's bees vary, so no split stands out from another.
  if first.size == 1 {
    splits = second.size + 1
    return Tally { as_extreme: splits, tried: splits, is_exact: true }
  }

  var split = Split(first.map(profile), second.map(profile))

  // A split that ties with the real one has to count, though its sums were rounded differently.
  threshold = separation(split) * (1.0 - rounding_noise)
  if split.count_up_to(shuffling.count) is some(tried) {
    as_extreme = split.count_where(dealt => separation(dealt) >= threshold)
    return Tally { as_extreme, tried, is_exact: true }
  }

  var rng = random.new(shuffling.seed), as_extreme = 1
  for _ in 0..shuffling.count {
    split.shuffle(edit rng)
    if separation(split) >= threshold { as_extreme += 1 }
  }

  Tally { as_extreme, tried: shuffling.count + 1, is_exact: false }
}

// A bee's vectors in both models. Comparing these finds a change of direction, of axis or of
// concentration, whichever model fits each treatment.
type Profile = [F64; 4]

fn profile(bee: Bee) -> Profile {
  single = Model.single_direction.bee_vector(bee)
  doubled = Model.two_ended.bee_vector(bee)
  [single.x, single.y, doubled.x, doubled.y]
}

// Returns the squared distance between the groups' mean profiles, over its standard error squared,
// as in Welch's t test. Without that scaling, a small group whose bees flew less, and so vary more,
// would often seem to differ.
fn separation(split: Split<Profile>) -> F64 {
  first = mean_profile(split.first())
  second = mean_profile(split.second())
  gap = squared_distance(first, second)
  if gap.sqrt() < rounding_noise { return 0.0 }

  variance = variance_of_mean(split.first(), first) + variance_of_mean(split.second(), second)
  if variance.sqrt() < rounding_noise { F64.infinity() } else { gap / variance }
}

fn mean_profile(group: [Profile]) -> Profile {
  var total = [0.0; 4]
  for bee in group {
    for i in 0..4 { total[i] += bee[i] }
  }

  for edit part in total { part /= F64(group.size) }
  total
}

fn variance_of_mean(group: [Profile], mean: Profile) -> F64 {
  require group.size >= 2

  math.sum_of(group, bee => squared_distance(bee, mean)) / (F64(group.size) * F64(group.size - 1))
}

fn squared_distance(a: Profile, b: Profile) -> F64 {
  var total = 0.0
  for i in 0..4 { total += (a[i] - b[i]) * (a[i] - b[i]) }
  total
}
