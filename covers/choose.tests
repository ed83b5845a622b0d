fn offset_count(size: Count) -> Int { small_cover(size).offsets.size }

test offset_count {
  1      => 1
  64     => 9
  73     => 9
  100    => 12
  1000   => 39
  1057   => 33
  10_000 => 122
}
