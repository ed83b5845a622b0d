test "the tiles have every pair once, at a worker that holds both items" {
  layout = Layout.new(each(0, 1, 2, 5, 12, 25), each(1..15))
  var seen = Set<Pair>()
  for worker in 0..layout.worker_count() {
    held = layout.blocks_of(worker).map(block => layout.blocks.span(block))
    for distance in 0..layout.tiles_per_worker() {
      tile = layout.tile(worker, distance)
      for index in 0..tile.pair_count() {
        pair = tile.pair_at(index)
        expect layout.has_pair(pair) and not seen.has(pair)
        seen.add(pair)
        expect layout.slot_of(pair) == Slot { worker, distance }
        expect held.any(span => span.has(pair.first)) and held.any(span => span.has(pair.second))
      }
    }
  }

  expect seen.size == layout.item_count() * (layout.item_count() - 1) / 2
}

test "two workers share the pairs between their blocks evenly" {
  layout = Layout.new(20, 2)
  expect layout.tile(0, 1).pair_count() == 50 and layout.tile(1, 1).pair_count() == 50
}
