import ./cover { Cover }

// The known sizes of the smallest difference covers.
table fewest_marks(size: Int) -> Int {
  1                   => 1
  2..=3               => 2
  4..=7               => 3
  8..=13              => 4
  14..=19 or 21       => 5
  20 or 22..=28 or 31 => 6
  29..=37 or 39       => 7
  38..=51 or 57       => 8
  else                => 9
}

test "the search finds a smallest cover of every size that it takes" {
  for size in 1..=max_size {
    found = marks(size, most: max_size) else panic("a mark on every position is a cover")
    expect Cover.of(size, found)?.offsets.size == fewest_marks(size)
  }
}

test "the search goes as far as its limit, and no further" {
  size = each(2, 7, 20, 31)
  expect marks(size, most: fewest_marks(size))?.size == fewest_marks(size)
  expect marks(size, most: fewest_marks(size) - 1) is none
}
