import ./cover { Cover }

expect marks(100) == [0, 1, 3, 6, 13, 20, 27, 34, 41, 45, 49, 50]

test "a ruler covers a circle of any size, with few marks" {
  for size in 1..=1500 { expect is_small_cover(size) }
  expect is_small_cover(65_536) and is_small_cover(100_001)
}

fn is_small_cover(size: Count) -> Bool {
  cover = Cover.of(size, marks(size)) else return false
  cover.offsets.size <= (3 * size / 2).isqrt() + 2
}
