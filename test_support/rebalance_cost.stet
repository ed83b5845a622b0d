// Checks that rebalancing all of 1,000 workers takes under a second, fetches few blocks, and leaves
// `owner` quick. test/rebalance_cost.sh runs it.

import allpairs { Change, Pair, Plan, Report }
import random

import ./workloads { Speeds, positions_near_the_end, straggler_round }

// The worker with each remainder has that speed. They're applied to one plan in this order, so that
// most of them start from a plan that's far from where it has to go.
const speed_patterns: List<List<Int>> = [
  [2, 1],
  [0, 1],
  [1, 0, 0],
  [0, 0, 0, 0, 0, 0, 0, 0, 0, 1],
  [4_294_967_295, 1, 1, 1],
  [5, 6, 7, 8, 9, 10, 11],
  [1],
]

fn reports_for(speeds: [Int]) -> List<Report> {
  List.filled_by(1000, worker => Report {
    worker,
    position: 0,
    speed: speeds[worker % speeds.size],
  })
}

// README.md's yardstick: how many times longer than 2 ns a pair a walk takes just now.
fn slowness() -> F64 {
  plan = Plan.new(300_000, 1000)
  var checksum = 0
  start = Clock.monotonic()
  for pair in plan.walk(1) { checksum += pair.first ^ pair.second }
  nanoseconds = (Clock.monotonic() - start).float_seconds() * 1e9 / F64(plan.pair_count(1))

  // Printing the checksum keeps the compiler from leaving out the walk.
  Console.print("a walk takes {nanoseconds.to_fixed(1)} ns a pair (checksum {checksum})")
  nanoseconds / 2.0
}

// The limit stretches in proportion on a machine that's slower than the yardstick, or is busy.
fn is_within(time: Duration, limit: Duration) -> Bool {
  time < limit or time.float_seconds() < limit.float_seconds() * slowness()
}

// Other scripts start and stop at any time, so a slow rebalance gets two more tries.
fn rebalance_in_time(edit plan: Plan, reports: [Report], limit: Duration = 1s) -> List<Change> {
  for _ in 0..3 {
    var changed = copy plan
    start = Clock.monotonic()
    changes = changed.rebalance(reports)
    time = Clock.monotonic() - start
    Console.print("{plan.item_count()} items, entry {changed.history.size}: {time}")
    if is_within(time, limit) {
      plan = changed
      return changes
    }
  }

  panic("a rebalance took too long")
}

// Times `owner` on the last pair of each walk, since those have moved the most.
fn find_owners_in_time(plan: Plan) {
  var last_pairs = List<(Int, Pair)>()
  for worker in 0..1000 {
    if last_pair(plan, worker) is some(pair) { last_pairs.push((worker, pair)) }
  }

  for _ in 0..3 {
    start = Clock.monotonic()
    for (worker, pair) in last_pairs {
      if plan.owner(pair.first, pair.second) != worker { panic("a pair has the wrong owner") }
    }

    time = Clock.monotonic() - start
    Console.print("{last_pairs.size} owners: {time}")
    if is_within(time, 3us * last_pairs.size) { return }
  }

  panic("finding an owner took too long")
}

// How many blocks are fetched, and how many are released.
fn blocks_moved(changes: [Change]) -> (Int, Int) {
  fetched = changes.sum(change => change.blocks_to_fetch.size)
  (fetched, changes.sum(change => change.blocks_to_release.size))
}

fn last_pair(plan: Plan, worker: Int) -> Pair? {
  plan.walk(worker, from: max(plan.pair_count(worker) - 1, 0)).first()
}

// Returns the plan after 100 rebalances, and all of their changes.
fn share_a_straggler(item_count: Int, left: Int) -> (Plan, List<Change>) {
  var plan = Plan.new(item_count, 1000), positions = positions_near_the_end(plan, left)
  var changes = List<Change>()
  for round in 1..=100 {
    changes.append(rebalance_in_time(edit plan, straggler_round(edit positions, round)))
  }

  find_owners_in_time(plan)
  (plan, changes)
}

fn check_stragglers() {
  (small, changes) = share_a_straggler(10_000_000, 100_000_000)
  (large, _) = share_a_straggler(4_294_967_295, 10_000_000_000_000)
  if (small.pair_count(0), small.pair_count(999)) != (49_900_085_029, 50_000_095_945)
      or blocks_moved(changes) != (2468, 493)
      or last_pair(small, 0) != Pair { first: 117_092, second: 5_105_098 }
      or last_pair(small, 999) != Pair { first: 117_026, second: 5_108_407 }
      or (large.pair_count(0), large.pair_count(999))
        != (9_213_380_990_523_690, 9_223_382_406_577_829) {
    panic("a straggler's pairs were shared out wrongly")
  }
}

// With each of these, the chosen worker has a speed above 0.
const drawn_speeds: List<Speeds> = [
  :within_10,
  :within_1000_times,
  :powers_of_two,
  :half_idle_and_uneven,
  :one_working,
]

fn drawn_reports(positions: [Int], edit rng: random.Rng) -> List<Report> {
  speeds = drawn_speeds[rng.below(drawn_speeds.size)]
  chosen = rng.below(1000)
  speeds.reports(positions, chosen, edit rng)
}

// Any kind of speeds may follow any other, while the workers creep through the last pairs of a job.
// Those are in one tile, or in a few, or in all of a walk's, and are cut ever finer.
fn check_drawn_endings() {
  for seed, left in [9_000_000_000_000, 50_000_000_000_000, 9_000_000_000_000_000] {
    var plan = Plan.new(4_294_967_295, 1000), rng = random.new(seed)
    var positions = positions_near_the_end(plan, left)
    for _ in 0..100 {
      _ = rebalance_in_time(edit plan, drawn_reports(positions, edit rng))
      for worker, position in copy positions {
        positions[worker] = min(position + rng.below(100), plan.pair_count(worker))
      }
    }

    find_owners_in_time(plan)
  }
}

fn check_speed_patterns() {
  for item_count in [0, 500, 1500, 4_294_967_295] {
    var plan = Plan.new(item_count, 1000)
    for at, speeds in speed_patterns {
      changes = rebalance_in_time(edit plan, reports_for(speeds))

      // Each starts with 39 blocks, and here half of them take on a third more pairs.
      if at == 0 and changes.any(change => change.blocks_to_fetch.size > 39) {
        panic("a worker fetched more blocks than it started with")
      }
    }

    // Every pair moves to one worker, and then back.
    _ = rebalance_in_time(edit plan, reports_for(List.filled_by(1000, at => Int(at == 0))))
    _ = rebalance_in_time(edit plan, reports_for([1]))
  }
}

// The last two calls each move over 300,000 runs, and still have to be well under a second.
fn check_large_moves() {
  var plan = Plan.new(1500, 1000), moved = List<(Int, Int)>()
  for speeds in [[2, 1], [0, 1], [1, 0]] {
    moved.push(blocks_moved(rebalance_in_time(edit plan, reports_for(speeds), limit: 400ms)))
  }

  if moved != [(8715, 0), (14_524, 8715), (14_520, 14_524)]
      or [0, 1, 998].map(worker => plan.blocks(worker).size) != [59, 39, 81]
      or (plan.owner(0, 1499), plan.owner(700, 800)) != (490, 444) {
    panic("a large move went to other workers than it used to")
  }

  for worker in 0..1000 {
    expected = if worker % 2 == 1 { 0 } else if worker <= 498 { 2249 } else { 2248 }
    if plan.pair_count(worker) != expected { panic("a large move was shared out wrongly") }
  }
}

// All of the pairs are free to move. First some workers leave and come back with nothing, which
// piles pairs and blocks on the others.
fn check_drawn_large_moves() {
  for seed, (most_items, lost) in [(2000, 0), (2_000_000, 500), (4_294_967_295, 999)] {
    var rng = random.new(seed)
    var plan = Plan.new(most_items - rng.below(most_items / 2), 1000)
    for worker in 0..lost { _ = plan.drop_out(worker) }
    for worker in 0..lost { _ = plan.bring_back(worker) }
    for _ in 0..5 {
      _ = rebalance_in_time(edit plan, drawn_reports(List.filled(1000, 0), edit rng))
    }

    find_owners_in_time(plan)
  }
}

fn main() {
  check_drawn_large_moves()
  check_large_moves()
  check_speed_patterns()
  check_drawn_endings()
  check_stragglers()
}
