// Checks what README.md says of the choice of heirs, using only the calls that a user has. The
// claims would let any survivor inherit anything.

import allpairs { Pair, Plan, Report }
import random

import ./roster { Draw, Roster }
import ./rules { holds_both }

// `by_dropout` has the pairs whose latest move was in a dropout.
fn expect_good_heirs(edit plan: Plan, edit by_dropout: Set<Pair>, lost: Int, finished: Int) {
  before = copy plan
  takeovers = plan.drop_out(lost, finished)
  by_dropout.extend(before.walk(lost, from: finished).list())

  var inherited = Map<Int, Int>()
  for worker in 0..plan.worker_count() {
    if plan.has_dropped_out(worker) { continue }
    inherited[worker] = plan.walk(worker).list().count(pair => by_dropout.has(pair))
  }

  fair_share = inherited.values().sum().ceil_div(inherited.size)
  below_share = inherited.keys().filter(worker => inherited[worker] < fair_share)
  for takeover in takeovers {
    gained = plan.walk(takeover.worker, from: before.pair_count(takeover.worker)).list()

    // An heir was still below its share when it got its last pair of blocks.
    var sizes = Map<(Int, Int), Int>()
    for pair in gained {
      sizes.increment((plan.block_of(pair.first).index, plan.block_of(pair.second).index))
    }

    expect sizes.any((_, size) => inherited[takeover.worker] - size < fair_share)

    // It only fetches a block for a pair that nobody with room could have taken without one.
    for block in takeover.extra_blocks {
      expect gained.any(pair => {
        (block.has(pair.first) or block.has(pair.second))
          and not below_share.any(worker => holds_both(before.blocks(worker), pair))
      })
    }
  }
}

type ItemCount = Int where 0 <= it <= 60
type WorkerCount = Int where 1 <= it <= 24

test "heirs are below their share, and have the blocks if they can" (
  items: ItemCount,
  workers: WorkerCount,
  losses: List<Draw>,
) {
  var plan = Plan.new(items, workers), roster = Roster.new(workers)
  var by_dropout = Set<Pair>()
  for loss in losses.first_items(workers - 1) {
    lost = roster.lose(loss.pick)
    expect_good_heirs(edit plan, edit by_dropout, lost, loss.position(plan, lost))
  }
}

test "the same holds for each kind of cover, down to the last worker" {
  workers = each(20, 31, 70)
  var plan = Plan.new(2 * workers + 5, workers), by_dropout = Set<Pair>()
  for step in 1..workers {
    expect_good_heirs(edit plan, edit by_dropout, step * 11 % workers, step % 3)
  }
}

fn rebalance_at_random(
  edit plan: Plan,
  edit by_dropout: Set<Pair>,
  survivors: [Int],
  edit rng: random.Rng,
) {
  before = copy plan
  reports = survivors.map(worker => Report { worker, position: 0, speed: 1 + rng.below(4) })
  for change in plan.rebalance(reports) {
    kept = plan.pair_count(change.worker) - change.pairs_gained
    for pair in before.walk(change.worker, from: kept) { by_dropout.swap_remove(pair) }
  }
}

test "after rebalances, only pairs that came by a dropout and stayed count as inherited" {
  workers = each(4, 7, 12, 20)
  var plan = Plan.new(3 * workers + 2, workers), by_dropout = Set<Pair>()
  var roster = Roster.new(workers), rng = random.new(each(1..=6))
  while roster.survivors.size > 1 {
    for _ in 0..rng.below(3) {
      rebalance_at_random(edit plan, edit by_dropout, roster.survivors, edit rng)
    }

    lost = roster.lose(rng.below(roster.survivors.size))
    expect_good_heirs(edit plan, edit by_dropout, lost, plan.pair_count(lost) / 4)
  }
}

// With fewer items than workers, some pairs of blocks are empty.
test "a worker that comes back is chosen like any other, by the finished pairs that it inherited" {
  workers = each(4, 7, 12, 20)
  var plan = Plan.new(each(workers - 1, 3 * workers + 2), workers), by_dropout = Set<Pair>()
  var roster = Roster.new(workers), rng = random.new(each(1..=6))
  for _ in 0..40 {
    if rng.below(6) == 0 {
      rebalance_at_random(edit plan, edit by_dropout, roster.survivors, edit rng)
    }

    lost = roster.lose(rng.below(roster.survivors.size))
    expect_good_heirs(edit plan, edit by_dropout, lost, rng.below(plan.pair_count(lost) + 1))
    while roster.gone.size > rng.below(3) {
      _ = plan.bring_back(roster.bring_back(rng.below(roster.gone.size)))
    }
  }
}
