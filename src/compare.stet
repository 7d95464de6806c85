// Compares each pair of treatments by a permutation test, which shuffles whole bees between them.
import math
import random
import ./bees { Bee, Treatment }
import ./split { Split }
import ./von_mises { Model, rounding_noise }

pub type ShuffleCount = Int where it >= 1, "must be at least 1"

pub data Shuffling { count: ShuffleCount, seed: Int }

// `as_extreme` of the `tried` splits were at least as far apart as the real one, which is among
// them. If the tally is exact, those are all the splits that there are.
pub data Tally { as_extreme: Int, tried: Int, is_exact: Bool }

pub fn Tally.p_value(self) -> F64 { F64(@as_extreme) / F64(@tried) }

pub data Comparison { first: Text, second: Text, tally: Tally, adjusted_p_value: F64 }

pub fn all_pairs(treatments: [Treatment], shuffling: Shuffling) -> List<Comparison> {
  var pairs = List<(Text, Text)>(), tallies = List<Tally>()
  for at, first in treatments {
    for second in treatments[at + 1..] {
      pairs.push((first.name.text, second.name.text))
      tallies.push(shuffle_test(first.bees, second.bees, shuffling))
    }
  }

  adjusted = holm_adjusted(tallies)
  List.filled_by(pairs.size, i => {
    Comparison {
      first: pairs[i].0,
      second: pairs[i].1,
      tally: tallies[i],
      adjusted_p_value: adjusted[i],
    }
  })
}

// Holm's correction, which keeps the chance of any false finding among all the pairs within the
// level.
fn holm_adjusted(tallies: [Tally]) -> List<F64> {
  order = List.filled_by(tallies.size, i => i).sorted_by(i => tallies[i].p_value())
  var adjusted = List.filled(tallies.size, 0.0), highest = 0.0
  for rank, i in order {
    // Dividing last rounds just once, so a value that equals the level isn't pushed above it.
    scaled = F64(tallies.size - rank) * F64(tallies[i].as_extreme) / F64(tallies[i].tried)
    highest = max(highest, min(scaled, 1.0))
    adjusted[i] = highest
  }

  adjusted
}

fn shuffle_test(first: [Bee], second: [Bee], shuffling: Shuffling) -> Tally {
  require first.size > 0 and second.size > 0

  if first.size > second.size { return shuffle_test(second, first, shuffling) }

  var split = Split(first.map(profile), second.map(profile))

  // A split that ties with the real one has to count, though its sums were rounded differently.
  threshold = separation(split) * (1.0 - rounding_noise)
  if split.count_up_to(shuffling.count) is some(tried) {
    as_extreme = split.count_where(dealt => separation(dealt) >= threshold)
    return Tally { as_extreme, tried, is_exact: true }
  }

  var rng = random.new(shuffling.seed), as_extreme = 1
  for _ in 0..shuffling.count {
    split.shuffle(edit rng)
    if separation(split) >= threshold { as_extreme += 1 }
  }

  Tally { as_extreme, tried: shuffling.count + 1, is_exact: false }
}

// A bee's vectors in both models. Comparing these finds a change of direction, of axis or of
// concentration, whichever model fits each treatment.
type Profile = [F64; 4]

fn profile(bee: Bee) -> Profile {
  single = Model.single_direction.bee_vector(bee)
  doubled = Model.two_ended.bee_vector(bee)
  [single.x, single.y, doubled.x, doubled.y]
}

// Returns the squared distance between the groups' mean profiles, over its standard error squared,
// as in Welch's t test. Without that scaling, a small group whose bees flew less, and so vary more,
// would often seem to differ.
fn separation(split: Split<Profile>) -> F64 {
  first = mean_profile(split.first())
  second = mean_profile(split.second())
  gap = squared_distance(first, second)
  if gap.sqrt() < rounding_noise { return 0.0 }

  variance = variance_of_mean(split.first(), first) + variance_of_mean(split.second(), second)
  if variance.sqrt() < rounding_noise { F64.infinity() } else { gap / variance }
}

fn mean_profile(group: [Profile]) -> Profile {
  var total = [0.0; 4]
  for bee in group {
    for i in 0..4 { total[i] += bee[i] }
  }

  for edit part in total { part /= F64(group.size) }
  total
}

fn variance_of_mean(group: [Profile], mean: Profile) -> F64 {
  if group.size == 1 { return 0.0 }
  math.sum_of(group, bee => squared_distance(bee, mean)) / (F64(group.size) * F64(group.size - 1))
}

fn squared_distance(a: Profile, b: Profile) -> F64 {
  var total = 0.0
  for i in 0..4 { total += (a[i] - b[i]) * (a[i] - b[i]) }
  total
}
