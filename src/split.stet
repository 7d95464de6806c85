// The ways to deal the bees of two treatments into two groups of the same sizes.
import random

pub type Split<T> { bees: List<T>, first_size: Size } where first_size <= bees.size
  // Bees only change places. None is lost, copied or altered, and both groups keep their sizes.
  claim every method {
    is_permutation(@bees, old @bees) and @first_size == old @first_size
  }

pub fn Split.new<T: Copy>(first: [T], second: [T]) -> Split<T> {
  claim identical(result.first(), first) and identical(result.second(), second)

  Split { bees: first + second, first_size: first.size }
}

pub fn Split.first(self) -> [T] { @bees[..@first_size] }
pub fn Split.second(self) -> [T] { @bees[@first_size..] }

pub fn Split.shuffle(edit self, edit rng: random.Rng) { rng.shuffle(edit @bees) }

// Returns how many different first groups there are, or none if that's above the limit.
pub fn Split.count_up_to(self, limit: Int) -> Int? {
  var count: i128 = 1
  for chosen in 1..=@first_size {
    count = count * (@bees.size - @first_size + chosen) / chosen
    if count > limit { return none }
  }

  Int(count)
}

// Tries every first group once, and returns how many pass the test. It recurses once for each bee
// of the first group, so that should be the smaller one.
pub fn Split.count_where(edit self, passes: fn(Split<T>) -> Bool) -> Int {
  // Every split that's tried on the way is a deal of the same bees, and not just the last one.
  claim before judge<T>(dealt, _) { dealt.is_deal_of(old self) }

  @count_from(0, 0, passes)
}

// The first `filled` places are settled, and the others take bees from `start` on.
fn Split.count_from(edit self, filled: Int, start: Int, passes: fn(Split<T>) -> Bool) -> Int {
  claim is_permutation(@bees, old @bees) and @first_size == old @first_size
  claim before judge<T>(dealt, _) { dealt.is_deal_of(old self) }

  if filled == @first_size {
    return if judge(self, passes) { 1 } else { 0 }
  }

  var count = 0
  for candidate in start..=@bees.size - (@first_size - filled) {
    @bees.swap(filled, candidate)
    count += @count_from(filled + 1, candidate + 1, passes)
    @bees.swap(filled, candidate)
  }

  count
}

// A claim can't name a callback's calls, so they all go through here.
fn judge<T>(dealt: Split<T>, passes: fn(Split<T>) -> Bool) -> Bool { passes(dealt) }

spec fn Split.is_deal_of(self, other: Split<T>) -> Bool {
  is_permutation(@bees, other.bees) and @first_size == other.first_size
}
