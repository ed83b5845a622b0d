test "the sequence is xoshiro256** from a seed of 0" {
  var draws = Draws.new()
  expect draws.next() == 11_091_344_671_253_066_420
  expect draws.next() == 13_793_997_310_169_335_082
  expect draws.next() == 1_900_383_378_846_508_768
}

fn first_draws(limit: Int) -> List<Int> {
  var draws = Draws.new()
  List.filled_by(6, _ => draws.below(limit))
}

test first_draws {
  2      => [1, 1, 0, 0, 1, 1]
  7      => [4, 5, 0, 2, 5, 6]
  65_521 => [39_395, 48_994, 6749, 27_295, 48_026, 65_504]
}
