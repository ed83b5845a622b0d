// Checks that rebalancing all of 1,000 workers takes under a second, and fetches few blocks.
// test/rebalance_cost.sh runs it.

import allpairs { Change, Plan, Report }

// The worker with each remainder has that speed. They're applied to one plan in this order, so that
// most of them start from a plan that's far from where it has to go.
const speed_patterns: List<List<Int>> = [
  [2, 1],
  [0, 1],
  [1, 0, 0],
  [0, 0, 0, 0, 0, 0, 0, 0, 0, 1],
  [4_294_967_295, 1, 1, 1],
  [5, 6, 7, 8, 9, 10, 11],
  [1],
]

fn reports_for(speeds: [Int]) -> List<Report> {
  List.filled_by(1000, worker => Report {
    worker,
    position: 0,
    speed: speeds[worker % speeds.size],
  })
}

// README.md's yardstick: how many times longer than 2 ns a pair a walk takes just now.
fn slowness() -> F64 {
  plan = Plan.new(300_000, 1000)
  var checksum = 0
  start = Clock.monotonic()
  for pair in plan.walk(1) { checksum += pair.first ^ pair.second }
  nanoseconds = (Clock.monotonic() - start).float_seconds() * 1e9 / F64(plan.pair_count(1))

  // Printing the checksum keeps the compiler from leaving out the walk.
  Console.print("a walk takes {nanoseconds.to_fixed(1)} ns a pair (checksum {checksum})")
  nanoseconds / 2.0
}

// The limit stretches in proportion on a machine that's slower than the yardstick, or is busy.
fn is_within(time: Duration, limit: Duration) -> Bool {
  time < limit or time.float_seconds() < limit.float_seconds() * slowness()
}

// Other scripts start and stop at any time, so a slow rebalance gets two more tries.
fn rebalance_in_time(edit plan: Plan, reports: [Report]) -> List<Change> {
  for _ in 0..3 {
    var changed = copy plan
    start = Clock.monotonic()
    changes = changed.rebalance(reports)
    time = Clock.monotonic() - start
    Console.print("{plan.item_count()} items, entry {changed.history.size}: {time}")
    if is_within(time, 1s) {
      plan = changed
      return changes
    }
  }

  panic("a rebalance took too long")
}

fn main() {
  for item_count in [0, 500, 1500, 4_294_967_295] {
    var plan = Plan.new(item_count, 1000)
    for at, speeds in speed_patterns {
      changes = rebalance_in_time(edit plan, reports_for(speeds))

      // Each starts with 39 blocks, and here half of them take on a third more pairs.
      if at == 0 and changes.any(change => change.blocks_to_fetch.size > 39) {
        panic("a worker fetched more blocks than it started with")
      }
    }

    // Every pair moves to one worker, and then back.
    _ = rebalance_in_time(edit plan, reports_for(List.filled_by(1000, at => Int(at == 0))))
    _ = rebalance_in_time(edit plan, reports_for([1]))
  }
}
