test "a power of a prime gives a perfect cover" {
  q = each(2, 3, 4, 5, 7, 8, 9, 11, 13, 16, 25, 27, 31, 32, 49, 64, 81)
  expect perfect_cover(q * q + q + 1)?.offsets.size == q + 1
}

test "other sizes have none" {
  // 3, 43 and 111 come from 1, 6 and 10, which aren't powers of primes.
  expect perfect_cover(each(1, 2, 3, 8, 43, 100, 111)) is none
}
