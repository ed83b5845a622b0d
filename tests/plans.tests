import allpairs { Block, Plan }
import tasks

import ./rules { expect_sound, pair_counts }

test "every small plan is sound, even with more workers than items" {
  worker_count = each(1..=16)
  for item_count in 0..=24 { expect_sound(Plan.new(item_count, worker_count)) }
}

test "plans from each kind of cover are sound" {
  expect_sound(Plan.new(each(40, 150), each(32, 65, 73, 91, 100, 128)))
}

test "seven workers each hold three of seven blocks" {
  plan = Plan.new(70, 7)
  expect plan.offsets() == [0, 1, 3]
  expect plan.blocks(5) == [
    Block { index: 1, start: 10, end: 20 },
    Block { index: 5, start: 50, end: 60 },
    Block { index: 6, start: 60, end: 70 },
  ]

  expect plan.block_of(59) == Block { index: 5, start: 50, end: 60 }
  expect plan.pair_count(5) == 70 * 69 / 2 / 7
}

test "a worker starts with the rotated pattern, and nothing else" {
  worker_count = each(1, 2, 6, 20, 65, 73, 100)
  plan = Plan.new(3 * worker_count, worker_count)
  expect plan.offsets().is_sorted()
  for worker in 0..worker_count {
    indexes = plan.offsets().map(offset => (worker + offset) % worker_count).sorted()
    expect plan.blocks(worker)
      == indexes.map(index => Block { index, start: 3 * index, end: 3 * index + 3 })
  }
}

fn offset_count(worker_count: Int) -> Int { Plan.new(worker_count, worker_count).offsets().size }

// These have perfect covers, whose orders are 2^9, 3^6 and the prime 997.
test offset_count {
  262_657 => 513
  532_171 => 730
  995_007 => 998
}

test "blocks with no items aren't listed" {
  plan = Plan.new(3, 20)
  for worker in 0..20 {
    expect plan.blocks(worker).all(block => block.end == block.start + 1)
  }
}

test "with a thousand items to a block, the loads are within half a percent" {
  worker_count = each(2, 3, 4, 10, 16, 31, 100)
  plan = Plan.new(1000 * worker_count + worker_count / 2, worker_count)
  counts = List.filled_by(worker_count, i => i).map(worker => plan.pair_count(worker))
  expect counts.all(a => counts.all(b => 1000 * a <= 1005 * b))
}

test "the largest item count works" {
  item_count = 4_294_967_295
  plan = Plan.new(item_count, each(1, 2, 7, 100))
  var total = 0
  for worker in 0..plan.worker_count() {
    count = plan.pair_count(worker)
    total += count
    expect plan.walk(worker, count - 2).map(pair => plan.owner(pair.first, pair.second))
      == [worker, worker]
  }

  expect total == 9_223_372_030_412_324_865
}

test "numbers that are out of range are refused" {
  expect Plan.new(-1, 3) fails :bad_item_count(-1)
  expect Plan.new(1 << 32, 3) fails :bad_item_count(4_294_967_296)
  expect Plan.new(5, 0) fails :bad_worker_count(0)
  expect Plan.new(5, 1 << 32) fails :bad_worker_count(4_294_967_296)

  plan = Plan.new(6, 3)
  expect plan.blocks(3) fails :no_such_worker(3)
  expect plan.pair_count(-1) fails :no_such_worker(-1)
  expect plan.walk(3) fails :no_such_worker(3)
  expect plan.walk(0, from: -1) fails :bad_position(-1)
  expect plan.walk(0, from: 6) fails :bad_position(6)
  expect plan.block_of(6) fails :no_such_item(6)
  expect plan.owner(0, 6) fails :no_such_item(6)
  expect plan.owner(-1, 2) fails :no_such_item(-1)
  expect plan.owner(2, 2) fails :same_item(2)
}

test "a huge count is refused, without using up time or memory" {
  tasks.isolated(tasks.Limits { cpu: :total(1s), memory: 1 << 20 }, () => {
    expect Plan.new(100, 20_000_000) fails :bad_worker_count(20_000_000)
    expect Plan.new(100, 4_294_967_295) fails :bad_worker_count(4_294_967_295)
    expect Plan.new(1 << 32, 1_000_000) fails :bad_item_count(4_294_967_296)
  })
}

fn refusal(item_count: Int, worker_count: Int) -> Text {
  _ = Plan.new(item_count, worker_count) catch problem { return "{problem}" }
  "not refused"
}

test refusal {
  5, 0               => "the worker count has to be from 1 to 1000000, but is 0"
  5, 1_000_001       => "the worker count has to be from 1 to 1000000, but is 1000001"
  1 << 32, 1_000_001 => "the item count has to be from 0 to 4294967295, but is 4294967296"
}

test "the largest counts work together" {
  plan = Plan.new(4_294_967_295, 1_000_000)
  expect plan.blocks(999_999).size == 1225
  expect plan.blocks(1_000_000) fails :no_such_worker(1_000_000)
}

test "the limit on workers doesn't apply to items" {
  plan = Plan.new(20_000_000, 100)
  expect plan.offsets().size == 12
  expect pair_counts(plan).sum() == 199_999_990_000_000
}

test "with more workers than items, some are idle" {
  counts = pair_counts(Plan.new(14, 100))
  expect counts.sum() == 91
  expect counts.count(count => count == 0) == 77
}
