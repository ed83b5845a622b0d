// Checks a plan against the spec's words, using only the calls that a user has.

import allpairs { Block, Plan }

pub fn holds(blocks: [Block], item: Int) -> Bool {
  blocks.any(block => block.start <= item < block.end)
}

pub fn expect_sound(plan: Plan) {
  item_count = plan.item_count()
  var seen = Set<(Int, Int)>()
  for worker in 0..plan.worker_count() {
    blocks = plan.blocks(worker)
    pairs = plan.walk(worker).list()
    expect plan.pair_count(worker) == pairs.size
    for pair in pairs {
      (a, b) = (Int(pair.first), Int(pair.second))
      expect 0 <= a < b < item_count and not seen.has((a, b))
      seen.add((a, b))
      expect holds(blocks, a) and holds(blocks, b)
      expect plan.owner(a, b) == worker and plan.owner(b, a) == worker
    }

    for from in [0, pairs.size / 3, pairs.size] {
      expect plan.walk(worker, from).list() == pairs[from..]
    }
  }

  expect seen.size == item_count * (item_count - 1) / 2
}
