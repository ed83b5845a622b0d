// Follows a few short histories in which one kind of change comes after another.

import allpairs { Block, Pair, Plan, Takeover }

import ./rules { expect_sound, pair_counts, reports }

fn indexes(blocks: [Block]) -> List<Int> { blocks.map(block => block.index) }

// Each row is an heir, the number of pairs that it gains, and the blocks that it fetches.
fn rows(takeovers: [Takeover]) -> List<(Int, Int, List<Int>)> {
  takeovers.map(each => (each.worker, each.pair_count, indexes(each.extra_blocks)))
}

test "with one item there are no pairs, and every change is still accepted" {
  var plan = Plan.new(1, 3)
  expect pair_counts(plan) == [0, 0, 0] and plan.blocks(1).is_empty()
  expect plan.rebalance(reports([(0, 0, 1), (2, 0, 5)])).is_empty()
  for worker in 0..3 { expect plan.drop_out(worker).is_empty() }
  expect plan.history.size == 4
  expect_sound(plan)
}

test "a worker that reported speed 0 keeps its pattern's blocks, and can be an heir" {
  var plan = Plan.new(70, 7)
  _ = plan.rebalance(reports([(0, 0, 1), (1, 0, 0)]))
  expect plan.pair_count(1) == 0 and indexes(plan.blocks(1)) == [1, 2, 4]
  expect rows(plan.drop_out(2)).has((1, 100, [5]))
  expect pair_counts(plan) == [790, 100, 0, 445, 345, 345, 390]
}

test "a worker whose walk was shortened drops out, comes back and inherits" {
  var plan = Plan.new(70, 7)
  _ = plan.rebalance(reports([(0, 345, 1), (1, 45, 1)]))
  expect plan.drop_out(1, finished: 196) fails :bad_position(196)
  expect rows(plan.drop_out(1, finished: 100)) == [(0, 50, []), (5, 45, [2])]

  expect indexes(plan.bring_back(1)) == [1, 2, 4]
  expect plan.walk(1).last() == Pair { first: 14, second: 25 }
  expect plan.drop_out(2).map(each => (each.worker, each.pair_count))
    == [(0, 100), (1, 45), (3, 100), (5, 100)]
  expect_sound(plan)
}

test "a worker whose finished pairs came by a rebalance comes back having inherited none" {
  var plan = Plan.new(70, 7)
  _ = plan.rebalance(reports([(0, 345, 1), (1, 45, 1)]))
  _ = plan.drop_out(2)
  _ = plan.drop_out(0, finished: 395)
  expect indexes(plan.blocks(0)) == [0, 1, 2, 3, 4]

  expect indexes(plan.bring_back(0)) == [0, 1, 3, 4]
  expect rows(plan.drop_out(4)) == [(0, 200, [5]), (1, 50, []), (3, 45, []), (5, 100, [])]
  expect_sound(plan)
}
