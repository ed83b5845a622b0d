import ./cover { Cover }

// The known sizes of the smallest difference covers.
table fewest_marks(size: Int) -> Int {
  1                   => 1
  2..=3               => 2
  4..=7               => 3
  8..=13              => 4
  14..=19 or 21       => 5
  20 or 22..=28 or 31 => 6
  29..=37 or 39       => 7
  38..=51 or 57       => 8
  else                => 9
}

test "the search finds a smallest cover of every size that it takes" {
  for size in 1..=max_size {
    expect Cover.of(size, marks(size))?.offsets.size == fewest_marks(size)
  }
}
