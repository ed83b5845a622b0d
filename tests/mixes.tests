// Checks any mix of dropouts, rebalances and returns against the rules in NOTES.md, pair by pair,
// using only the calls that a user has.

import allpairs { Block, Change, Plan, Report }
import random

import ./roster { Draw, Roster }
import ./rules { expect_same, expect_sound, holds_both, repeated }

// Rounds every share down, and then gives out the spare pairs by rank.
fn expected_shares(plan: Plan, reports: [Report]) -> Map<Int, Int> {
  unfinished = Map.of(reports, each => (each.worker, plan.pair_count(each.worker) - each.position))
  total = unfinished.values().sum()
  total_speed = reports.sum(each => each.speed)
  var shares = Map.of(reports, each => (each.worker, total * each.speed / total_speed))
  ranked = reports
    .filter(each => shares[each.worker] * total_speed != total * each.speed)
    .sorted_by(each => (unfinished[each.worker] * total_speed <= total * each.speed, each.worker))
  for each in ranked[..total - shares.values().sum()] { shares[each.worker] += 1 }
  shares
}

fn expected_blocks(plan: Plan, worker: Int) -> List<Block> {
  var blocks = Set.of(Plan.new(plan.item_count(), plan.worker_count()).blocks(worker))
  for pair in plan.walk(worker) {
    blocks.extend([plan.block_of(pair.first), plan.block_of(pair.second)])
  }

  blocks.keys().sorted_by(block => block.index)
}

fn expect_clean_rebalance(edit plan: Plan, reports: [Report]) {
  before = copy plan
  changes = plan.rebalance(reports)
  expect_sound(plan)
  expect plan.dropouts == before.dropouts
  expect plan.history == before.history + [:rebalance(reports.sorted_by(each => each.worker))]

  shares = expected_shares(before, reports)
  var expected = List<Change>()
  for worker in 0..plan.worker_count() {
    (was, now) = (before.walk(worker).list(), plan.walk(worker).list())
    (had, has) = (before.blocks(worker), plan.blocks(worker))
    report = reports.first_where(each => each.worker == worker) else {
      expect now == was and has == had
      continue
    }

    expect now.size == report.position + shares[worker]
    common = min(was.size, now.size)
    expect now[..common] == was[..common]
    expect has == expected_blocks(plan, worker)
    if now.size == was.size { continue }

    expected.push(Change {
      worker,
      pairs_gained: now.size - common,
      pairs_lost: was.size - common,
      blocks_to_fetch: has.filter(block => not had.has(block)),
      blocks_to_release: had.filter(block => not has.has(block)),
    })
  }

  expect changes == expected
  expect_no_needless_fetch(before, plan, changes)

  var other = copy before
  expect other.rebalance(reports.reversed()) == changes
  expect_same(other, plan)
  expect other.rebalance(reports).is_empty()
}

// If a worker fetches anything, no other worker fetches for a pair that it had the blocks for.
fn expect_no_needless_fetch(before: Plan, after: Plan, changes: [Change]) {
  fetchers = changes.filter(each => not each.blocks_to_fetch.is_empty()).map(each => each.worker)
  held = fetchers.map(worker => before.blocks(worker))
  for at, worker in fetchers {
    for pair in after.walk(worker, from: before.pair_count(worker)) {
      expect holds_both(held[at], pair) or not held.any(blocks => holds_both(blocks, pair))
    }
  }
}

fn expect_clean_comeback(edit plan: Plan, back: Int) {
  before = copy plan
  blocks = plan.bring_back(back)
  expect_sound(plan)
  expect blocks == expected_blocks(before, back)
  expect plan.dropouts == before.dropouts and plan.history == before.history + [:comeback(back)]
  for worker in 0..plan.worker_count() {
    expect plan.walk(worker).list() == before.walk(worker).list()
    expect plan.blocks(worker) == if worker == back { blocks } else { before.blocks(worker) }
    expect plan.has_dropped_out(worker) == (worker != back and before.has_dropped_out(worker))
  }
}

type ItemCount = Int where 0 <= it <= 30
type WorkerCount = Int where 1 <= it <= 14
type SmallSpeed = Int where 0 <= it <= 4
data Reporter { draw: Draw, speed: SmallSpeed }
type Step = lose(Draw) | rebalance(Reporter, List<Reporter>) | bring_back(u8)

fn run_steps(items: Int, workers: Int, steps: [Step]) {
  var plan = Plan.new(items, workers), roster = Roster.new(workers)
  for step in steps {
    match step {
      :lose(draw) => {
        if roster.survivors.size == 1 { continue }
        lost = roster.lose(draw.pick)
        _ = plan.drop_out(lost, draw.position(plan, lost))
        expect_sound(plan)
      }
      :bring_back(pick) => {
        if not roster.gone.is_empty() { expect_clean_comeback(edit plan, roster.bring_back(pick)) }
      }
      :rebalance(first, others) => {
        var left = copy roster.survivors, reports = List<Report>()
        for reporter in ([first] + others).first_items(left.size) {
          worker = left.remove(Int(reporter.draw.pick) % left.size)
          position = reporter.draw.position(plan, worker)
          reports.push(Report { worker, position, speed: reporter.speed + Int(reports.is_empty()) })
        }

        expect_clean_rebalance(edit plan, reports)
      }
    }
  }

  expect_same(repeated(plan), plan)
}

test "any mix keeps the rules" (items: ItemCount, workers: WorkerCount, steps: List<Step>) {
  run_steps(items, workers, steps)
}

test "a walk can be cut at any point, and then get its pairs back" {
  plan = Plan.new(each(3, 11), each(2..=6))
  for position in 0..=plan.pair_count(1) {
    var changed = copy plan
    for speed in [0, 1] {
      expect_clean_rebalance(edit changed, [
        Report { worker: 1, position, speed },
        Report { worker: 0, position: plan.pair_count(0), speed: 1 - speed },
      ])
    }
  }
}

fn drawn_reporters(edit rng: random.Rng, most: Int, progress_below: Int) -> List<Reporter> {
  List.filled_by(1 + rng.below(most), _ => {
    draw = Draw { pick: u8(rng.below(256)), progress: rng.below(progress_below) }
    Reporter { draw, speed: rng.below(5) }
  })
}

test "a long mix keeps the rules, for each kind of cover" {
  workers = each(20, 31, 70)
  var rng = random.new(workers), steps = List<Step>()
  for at in 0..12 {
    drawn = drawn_reporters(edit rng, most: workers, progress_below: 60)
    steps.push(if at % 3 == 2 { :lose(drawn[0].draw) } else { :rebalance(drawn[0], drawn[1..]) })
  }

  run_steps(each(15, 75), workers, steps)
}

test "a long mix in which workers keep coming back keeps the rules" {
  workers = each(2, 4, 7, 20)
  var rng = random.new(each(1..=3)), steps = List<Step>()
  for _ in 0..40 {
    drawn = drawn_reporters(edit rng, most: workers, progress_below: 101)
    steps.push(match rng.below(5) {
      0 | 1 => :lose(drawn[0].draw)
      2 | 3 => :bring_back(drawn[0].draw.pick)
      else => :rebalance(drawn[0], drawn[1..])
    })
  }

  run_steps(each(9, 30), workers, steps)
}
