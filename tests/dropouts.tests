import allpairs { Dropout, Plan }

import ./roster { Draw, Roster }
import ./rules { expect_same, expect_sound, holds }

// Drops a worker, and checks everything that the spec says of the change.
fn expect_clean_dropout(edit plan: Plan, lost: Int, finished: Int) {
  before = copy plan
  takeovers = plan.drop_out(lost, finished)
  expect_sound(plan)
  expect plan.has_dropped_out(lost)
  expect plan.dropouts == before.dropouts + [Dropout { worker: lost, finished }]
  expect plan.blocks(lost) == before.blocks(lost)
  expect plan.walk(lost).list() == before.walk(lost).list()[..finished]

  var heirs = List<Int>()
  for worker in 0..plan.worker_count() {
    if worker == lost { continue }
    own = before.walk(worker).list()
    gained = plan.walk(worker, own.size).list()
    expect plan.walk(worker).list() == own + gained
    expect gained.all(pair => before.owner(pair.first, pair.second) == lost)
    expect plan.has_dropped_out(worker) == before.has_dropped_out(worker)

    held = before.blocks(worker)
    needed =
      gained.flat_map(pair => [pair.first, pair.second]).filter(item => not holds(held, item))
    var extra = needed.sorted().map(item => plan.block_of(item))
    extra.dedup()
    expect plan.blocks(worker) == (held + extra).sorted_by(block => block.index)
    if gained.is_empty() { continue }

    expect not plan.has_dropped_out(worker)
    takeover = takeovers[heirs.size]
    expect takeover.worker == worker and takeover.pair_count == gained.size
    expect takeover.extra_blocks == extra
    heirs.push(worker)
  }

  expect takeovers.size == heirs.size
}

test "any worker can drop out at any point of its walk" {
  plan = Plan.new(each(3, 11), each(2..=8))
  for lost in 0..plan.worker_count() {
    for finished in 0..=plan.pair_count(lost) {
      var changed = copy plan
      expect_clean_dropout(edit changed, lost, finished)
    }
  }
}

type ItemCount = Int where 0 <= it <= 40
type WorkerCount = Int where 1 <= it <= 20

test "dropouts in any order" (items: ItemCount, workers: WorkerCount, losses: List<Draw>) {
  var plan = Plan.new(items, workers), roster = Roster.new(workers)
  for loss in losses.first_items(workers - 1) {
    lost = roster.lose(loss.pick)
    expect_clean_dropout(edit plan, lost, loss.position(plan, lost))
  }

  var rebuilt = Plan.new(items, workers)
  for each in plan.dropouts { _ = rebuilt.drop_out(each.worker, each.finished) }
  expect_same(rebuilt, plan)
}

test "the same holds when they come back" (
  items: ItemCount,
  workers: WorkerCount,
  losses: List<Draw>,
) {
  var plan = Plan.new(items, workers), roster = Roster.new(workers)
  for loss in losses {
    worker = Int(loss.pick) % workers
    if roster.gone.find(worker) is some(at) {
      _ = plan.bring_back(roster.bring_back(at))
    } else if roster.survivors.find(worker) is some(at) {
      is_last = roster.survivors.size == 1
      finished = if is_last { plan.pair_count(worker) } else { loss.position(plan, worker) }
      expect_clean_dropout(edit plan, roster.lose(at), finished)
    }
  }
}

test "the last survivor ends up with every pair and every block" {
  var plan = Plan.new(30, 13)
  for lost in 1..13 { expect_clean_dropout(edit plan, lost, 0) }
  expect plan.pair_count(0) == 30 * 29 / 2 and plan.blocks(0).size == 13
}

test "the last worker can leave only when it has finished" {
  var plan = Plan.new(4, 2)
  _ = plan.drop_out(0)
  expect plan.drop_out(1, finished: 5) fails :no_survivor
  expect_clean_dropout(edit plan, 1, 6)
  expect plan.dropouts == [Dropout { worker: 0, finished: 0 }, Dropout { worker: 1, finished: 6 }]
}

test "a dropout that's refused changes nothing" {
  var plan = Plan.new(6, 3)
  _ = plan.drop_out(1)
  before = copy plan
  expect plan.drop_out(1) fails :already_dropped_out(1)
  expect plan.drop_out(3) fails :no_such_worker(3)
  expect plan.drop_out(0, finished: -1) fails :bad_position(-1)
  expect plan.drop_out(0, finished: 99) fails :bad_position(99)
  expect_same(plan, before)
}

test "one dropout among many costs each heir one tile and one block at most" {
  var plan = Plan.new(100_000, 100)
  takeovers = plan.drop_out(each(0, 37))
  expect takeovers.all(each => each.pair_count <= 1000 * 1000 and each.extra_blocks.size <= 1)
}

test "dropouts work at the largest item count" {
  var plan = Plan.new(4_294_967_295, 5)
  for lost in 1..5 { _ = plan.drop_out(lost, finished: 1) }
  count = plan.pair_count(0)
  expect count == 9_223_372_030_412_324_865 - 4
  expect plan.walk(0, count - 2).map(pair => plan.owner(pair.first, pair.second)) == [0, 0]
}

test "after half of the workers are lost, the rest have even loads and a fraction of the blocks" {
  var plan = Plan.new(100_000, 100)
  for step in 0..50 { _ = plan.drop_out(step * 7 % 100) }
  fair_share = 100_000 * 99_999 / 2 / 50
  for worker in 0..100 {
    if plan.has_dropped_out(worker) { continue }
    expect plan.pair_count(worker) <= fair_share + 1000 * 1000
    expect plan.blocks(worker).size <= 100 / 3
  }
}
