// Numbers the pairs between two spans of items, or within one span.

import ./blocks { Count, Span }

// Two distinct items, with the lower one first.
pub data Pair { first: Count, second: Count }

// The pairs whose first item is in `firsts` and whose second is in `seconds`. They're numbered from
// 0, in order of their second items and then their first.
pub data Tile { firsts: Span, seconds: Span } where firsts == seconds or firsts.end <= seconds.start

pub fn Tile.has(self, pair: Pair) -> Bool {
  pair.first < pair.second and @firsts.has(pair.first) and @seconds.has(pair.second)
}

pub fn Tile.pair_count(self) -> Int { @pairs_before(@seconds.size()) }

pub fn Tile.index_of(self, pair: Pair) -> Int {
  require @has(pair)

  claim 0 <= result < @pair_count()

  @pairs_before(pair.second - @seconds.start) + (pair.first - @firsts.start)
}

pub fn Tile.pair_at(self, index: Int) -> Pair {
  require 0 <= index < @pair_count()

  claim @has(result) and @index_of(result) == index

  // `Run.pairs` calls this, so an importer's proofs need to know that it returns.
  claim never panics
  claim terminates

  row = if @is_triangle() { triangle_row(index) } else { index / @firsts.size() }
  Pair { first: @firsts.start + (index - @pairs_before(row)), second: @seconds.start + row }
}

// The same as `pair_at` of the next index, but with no division.
pub fn Tile.pair_after(self, pair: Pair) -> Pair {
  require @has(pair)

  claim if @index_of(pair) + 1 < @pair_count() {
    @has(result) and @index_of(result) == @index_of(pair) + 1
  }

  if pair.first + 1 < min(@firsts.end, pair.second) {
    Pair { ..pair, first: pair.first + 1 }
  } else {
    Pair { first: @firsts.start, second: pair.second + 1 }
  }
}

fn Tile.is_triangle(self) -> Bool { @firsts == @seconds }

// A row is the pairs that share a second item.
fn Tile.pairs_before(self, row: Count) -> Int {
  require row <= @seconds.size()

  if @is_triangle() { pairs_among(row) } else { row * @firsts.size() }
}

// The number of ways to choose two of some items.
pub fn pairs_among(item_count: Count) -> Int {
  claim 2 * result == item_count * (item_count - 1)

  Int(i128(item_count) * (item_count - 1) / 2)
}

fn triangle_row(index: Int) -> Int {
  require index >= 0

  claim result >= 1 and result * (result - 1) <= 2 * index < result * (result + 1)

  doubled = 2 * u64(index)
  root = doubled.isqrt()
  if doubled < root * (root + 1) { Int(root) } else { Int(root) + 1 }
}

pub proof fn indexes_are_distinct(tile: Tile, a: Pair, b: Pair) {
  require tile.has(a), tile.has(b), tile.index_of(a) == tile.index_of(b)

  claim a == b

  if a.second < b.second { earlier_rows_come_first(tile, a, b) }
  if b.second < a.second { earlier_rows_come_first(tile, b, a) }
}

proof fn earlier_rows_come_first(tile: Tile, a: Pair, b: Pair) {
  require tile.has(a), tile.has(b), a.second < b.second

  claim tile.index_of(a) < tile.index_of(b)

  row_a = a.second - tile.seconds.start
  row_b = b.second - tile.seconds.start
  prove (row_a + 1) * row_a <= row_b * (row_b - 1)
}
