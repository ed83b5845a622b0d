import allpairs { Block, Change, Dropout, Pair, Plan, Report, Takeover }

import ./rules { expect_same, expect_sound, pair_counts, repeated, reports }

const blocks_2_and_4: List<Block> = [
  Block { index: 2, start: 20, end: 30 },
  Block { index: 4, start: 40, end: 50 },
]

// Worker 0 has finished, and takes half of what worker 1 has left.
fn after_helping() -> Plan {
  var plan = Plan.new(70, 7)
  _ = plan.rebalance(reports([(0, 345, 1), (1, 45, 1)]))
  plan
}

fn from_the_start(worker_count: Int, speed_of: fn(Int) -> Int) -> List<Report> {
  List.filled_by(worker_count, worker => Report { worker, position: 0, speed: speed_of(worker) })
}

test "a walk loses its end, even partway through a pair of blocks" {
  var plan = Plan.new(70, 7)
  expect plan.rebalance(reports([(0, 345, 1), (1, 45, 1)])) == [
    Change { worker: 0, pairs_gained: 150, blocks_to_fetch: blocks_2_and_4 },
    Change { worker: 1, pairs_lost: 150 },
  ]

  expect pair_counts(plan) == [495, 195, 345, 345, 345, 345, 345]
  expect plan.walk(1, from: 194).list() == [Pair { first: 29, second: 44 }]
  expect plan.owner(20, 45) == 0
  expect_sound(plan)
}

test "pairs can move back, and their blocks are released" {
  var plan = after_helping()
  expect plan.rebalance(reports([(0, 345, 0), (1, 195, 1)])) == [
    Change { worker: 0, pairs_lost: 150, blocks_to_release: blocks_2_and_4 },
    Change { worker: 1, pairs_gained: 150 },
  ]

  expect pair_counts(plan).all(count => count == 345)
  expect not plan.has_dropped_out(0) and not plan.has_dropped_out(1) and plan.dropouts.is_empty()
  expect_sound(plan)
}

test "rounding favors those who have the pairs, whatever the order of the reports" {
  given = reports([(2, 334, 1), (1, 345, 1), (0, 345, 1)])
  var plan = Plan.new(70, 7), other = Plan.new(70, 7)
  changes = plan.rebalance(given)
  expect pair_counts(plan)[..3] == [349, 348, 338]

  order = each([0, 2, 1], [1, 0, 2], [1, 2, 0], [2, 0, 1], [2, 1, 0])
  expect other.rebalance(order.map(at => given[at])) == changes
  expect_same(other, plan)

  expect plan.rebalance(given).is_empty()
  expect plan.history == [:rebalance(given.reversed()), :rebalance(given.reversed())]
}

test "a dropout and a rebalance are listed together, and can be repeated" {
  var plan = Plan.new(70, 7)
  _ = plan.drop_out(2)
  given = [0, 1, 3, 4, 5, 6].map(worker => Report { worker, position: 0, speed: 1 })
  _ = plan.rebalance(given)
  expect pair_counts(plan) == [402, 403, 0, 403, 402, 402, 403]

  lost = Dropout { worker: 2, finished: 0 }
  expect plan.history == [:dropout(lost), :rebalance(given)] and plan.dropouts == [lost]
  expect_same(repeated(plan), plan)
}

test "pairs that a rebalance moved don't count as inherited" {
  var plan = after_helping()
  before = plan.walk(0).list()
  expect plan.drop_out(2)[0] == Takeover { worker: 0, pair_count: 100, extra_blocks: [] }
  expect plan.pair_count(0) == 595 and plan.walk(0).list()[..495] == before
  expect plan.walk(0, from: 495).all(pair => pair.first / 10 == 2 and pair.second / 10 == 3)
}

test "a lone report changes nobody, and still needs a speed" {
  var plan = Plan.new(70, 7)
  expect plan.rebalance(reports([(3, 100, 5)])).is_empty()
  expect plan.rebalance(reports([(3, 100, 0)])) fails :no_speed
  expect plan.history == [:rebalance(reports([(3, 100, 5)]))]
}

test "a Walk that was made earlier keeps its pairs" {
  var plan = Plan.new(70, 7)
  worker = each(0, 1)
  (earlier, pairs) = (plan.walk(worker), plan.walk(worker).list())
  _ = plan.rebalance(reports([(0, 345, 1), (1, 45, 1)]))
  expect earlier.list() == pairs and pairs.size == 345
  expect plan.walk(0).count() == 495 and plan.walk(1).count() == 195
}

test "half of 100 workers are twice as fast, and fetch few blocks" {
  var plan = Plan.new(1_000_000, 100)
  _ = plan.rebalance(from_the_start(100, worker => 2 - worker % 2))
  for worker in 0..100 {
    expect plan.pair_count(worker) == if worker % 2 == 0 { 6_666_660_000 } else { 3_333_330_000 }
    expect plan.blocks(worker).size <= 30
  }
}

test "the largest item count and speeds work together" {
  var plan = Plan.new(4_294_967_295, 3)
  _ = plan.rebalance(reports([(0, 0, 4_294_967_295), (1, 0, 4_294_967_294), (2, 0, 1)]))
  expect pair_counts(plan) == [4_611_686_015_206_162_432, 4_611_686_014_132_420_609, 1_073_741_824]
}

test "a rebalance that's refused changes nothing" {
  var plan = Plan.new(70, 7)
  expect plan.rebalance([]) fails :no_speed
  expect plan.rebalance(reports([(0, 0, 0), (1, 0, 0)])) fails :no_speed
  expect plan.rebalance(reports([(0, 0, 1), (7, 0, 1)])) fails :no_such_worker(7)
  expect plan.rebalance(reports([(0, 0, 1), (-1, 0, 1)])) fails :no_such_worker(-1)
  expect plan.rebalance(reports([(0, 0, 1), (0, 5, 1)])) fails :repeated_worker(0)
  expect plan.rebalance(reports([(3, 0, 1), (0, 0, 1), (3, 0, 1)])) fails :repeated_worker(3)
  expect plan.rebalance(reports([(0, 0, 1), (1, 346, 1)])) fails :bad_position(346)
  expect plan.rebalance(reports([(0, 0, 1), (1, -1, 1)])) fails :bad_position(-1)
  expect plan.rebalance(reports([(0, 0, 1), (1, 0, -1)])) fails :bad_speed(-1)
  expect plan.rebalance(reports([(0, 0, 1), (1, 0, 1 << 32)])) fails :bad_speed(4_294_967_296)
  expect_same(plan, Plan.new(70, 7))

  _ = plan.drop_out(2)
  before = copy plan
  expect plan.rebalance(reports([(0, 0, 1), (2, 0, 1)])) fails :already_dropped_out(2)
  expect_same(plan, before)
}

test "few blocks are fetched even if uneven blocks leave scraps" {
  var plan = Plan.new(each(1_000_037, 12_345, 4_294_967_295), 100)
  fast = each(0, 1)
  _ = plan.rebalance(from_the_start(100, worker => if worker % 2 == fast { 2 } else { 1 }))
  for worker in 0..100 { expect plan.blocks(worker).size <= 25 }
}
