fn numbered(first_size: Size, second_size: Size) -> Split<Int> {
  Split(List.filled_by(first_size, i => i), List.filled_by(second_size, i => first_size + i))
}

test "every first group is tried exactly once" {
  first_size = each(1..=4)
  second_size = each(1..=5)
  var split = numbered(first_size, second_size), seen = Set<List<Int>>()
  tried = split.count_where(dealt => {
    expect dealt.first().size == first_size
    expect seen.add(dealt.first().sorted())
    true
  })

  masks = List.filled_by(1 << (first_size + second_size), mask => mask)
  expect tried == masks.count(mask => mask.to_radix(2, 1).count("1") == first_size)
  expect split.count_up_to(1000) == tried
}

test "counting stops at the limit, and doesn't overflow" {
  expect numbered(5, 5).count_up_to(252) == 252
  expect numbered(5, 5).count_up_to(251) is none
  expect numbered(500, 500).count_up_to(Int.max_value()) is none
}

test "shuffles reach every first group about equally often" {
  var split = numbered(2, 3), rng = random.new(1), counts = Map<List<Int>, Int>()
  for _ in 0..10_000 {
    split.shuffle(edit rng)
    counts.increment(split.first().sorted())
  }

  expect counts.size == 10 and counts.all((_, count) => 900 < count < 1100)
}
