import allpairs { Block, Change, Dropout, Pair, Plan, Report, Takeover }

import ./rules { expect_same, expect_sound, pair_counts, repeated }

// The blocks with these indexes, when each has ten items.
fn tens(indexes: [Int]) -> List<Block> {
  indexes.map(index => Block { index, start: 10 * index, end: 10 * index + 10 })
}

fn after_coming_back(finished: Int) -> Plan {
  var plan = Plan.new(70, 7)
  _ = plan.drop_out(2, finished)
  _ = plan.bring_back(2)
  plan
}

test "a worker comes back, and no pair moves" {
  var plan = Plan.new(70, 7)
  _ = plan.drop_out(2)
  expect pair_counts(plan) == [390, 445, 0, 445, 345, 345, 445]
  expect plan.bring_back(2) == tens([2, 3, 5])
  expect not plan.has_dropped_out(2)
  expect pair_counts(plan) == [390, 445, 0, 445, 345, 345, 445]
  expect_sound(plan)
}

test "a rebalance gives it work" {
  var plan = after_coming_back(finished: 0)
  expect plan.rebalance(List.filled_by(7, worker => Report { worker, position: 0, speed: 1 })) == [
    Change { worker: 0, pairs_lost: 45, blocks_to_release: tens([2]) },
    Change { worker: 1, pairs_lost: 100, blocks_to_release: tens([3]) },
    Change { worker: 2, pairs_gained: 345 },
    Change { worker: 3, pairs_lost: 100, blocks_to_release: tens([5]) },
    Change { worker: 6, pairs_lost: 100, blocks_to_release: tens([5]) },
  ]

  expect_sound(plan)
}

test "it keeps its finished pairs, and can drop out and come back again" {
  var plan = after_coming_back(finished: 120)
  expect plan.pair_count(2) == 120 and plan.walk(2).last() == Pair { first: 24, second: 37 }

  expect plan.drop_out(2, finished: 20).sum(takeover => takeover.pair_count) == 100
  expect plan.walk(2).last() == Pair { first: 24, second: 26 }
  (first, second) = (Dropout { worker: 2, finished: 120 }, Dropout { worker: 2, finished: 20 })
  expect plan.dropouts == [first, second]
  expect plan.history == [:dropout(first), :comeback(2), :dropout(second)]

  expect plan.bring_back(2) == tens([2, 3, 5])
  expect plan.history.size == 4
  expect_same(repeated(plan), plan)
  expect_sound(plan)
}

test "it can be an heir" {
  var plan = Plan.new(30, 3)
  _ = plan.drop_out(0)
  _ = plan.bring_back(0)
  expect plan.drop_out(2) == [
    Takeover { worker: 0, pair_count: 145, extra_blocks: tens([2]) },
    Takeover { worker: 1, pair_count: 100, extra_blocks: [] },
  ]

  expect_sound(plan)
}

test "a worker comes back at the largest item count" {
  var plan = Plan.new(4_294_967_295, 1000)
  first_blocks = plan.blocks(999)
  _ = plan.drop_out(999, finished: 1_000_000)
  expect plan.bring_back(999) == first_blocks and first_blocks.size == 39
  expect plan.pair_count(999) == 1_000_000
}

test "a return that's refused changes nothing" {
  var plan = after_coming_back(finished: 0)
  expect plan.bring_back(7) fails :no_such_worker(7)
  expect plan.bring_back(-1) fails :no_such_worker(-1)
  expect plan.bring_back(3) fails :not_dropped_out(3)
  expect plan.bring_back(2) fails :not_dropped_out(2)
  expect_same(plan, after_coming_back(finished: 0))
}

test "it no longer holds a block that it fetched for pairs that it didn't finish" {
  // Worker 0 inherits the 45 pairs inside block 2.
  var plan = after_coming_back(finished: 0)
  (finished, kept) = each((345, tens([0, 1, 3])), (346, tens([0, 1, 2, 3])))
  _ = plan.drop_out(0, finished)
  expect plan.blocks(0) == tens([0, 1, 2, 3])
  expect plan.bring_back(0) == kept and plan.blocks(0) == kept
}

test "the last survivor is whoever is left now, however many dropouts there have been" {
  var plan = Plan.new(4, 2)
  for worker in [0, 1, 0] {
    _ = plan.drop_out(worker)
    expect plan.drop_out(1 - worker) fails :no_survivor
    _ = plan.bring_back(worker)
  }

  expect pair_counts(plan) == [0, 6]
}

test "a worker can come back when all of them are out" {
  var plan = Plan.new(4, 2)
  _ = plan.drop_out(0)
  _ = plan.drop_out(1, finished: 6)
  _ = plan.bring_back(1)
  expect plan.drop_out(1, finished: 5) fails :no_survivor
  _ = plan.bring_back(0)
  _ = plan.drop_out(1, finished: 5)
  expect pair_counts(plan) == [1, 5]
  expect_sound(plan)
}
