import ./blocks { max_count }

fn span(start: Count, end: Count) -> Span { Span { start: u32(start), end: u32(end) } }

test "a tile numbers its pairs in order" {
  firsts = span(3, 3 + each(0..6))
  seconds = each(firsts, span(firsts.end, firsts.end + 1), span(20, 20), span(20, 24))
  tile = Tile { firsts, seconds }

  var pairs = List<Pair>()
  for second in seconds.start..seconds.end {
    for first in firsts.start..firsts.end {
      if first < second { pairs.push(Pair { first, second }) }
    }
  }

  expect tile.pair_count() == pairs.size
  for index, pair in pairs {
    expect tile.pair_at(index) == pair and tile.index_of(pair) == index
    if index > 0 { expect tile.pair_after(pairs[index - 1]) == pair }
  }
}

test "the largest tiles don't overflow" {
  everything = span(0, max_count)
  triangle = Tile { firsts: everything, seconds: everything }
  expect triangle.pair_count() == 9_223_372_030_412_324_865
  last = Pair { first: max_count - 2, second: max_count - 1 }
  expect triangle.pair_at(triangle.pair_count() - 1) == last
  expect triangle.index_of(last) == triangle.pair_count() - 1

  rectangle = Tile { firsts: span(0, 1 << 31), seconds: span(1 << 31, max_count) }
  corner = Pair { first: (1 << 31) - 1, second: max_count - 1 }
  expect rectangle.pair_at(rectangle.pair_count() - 1) == corner
}
