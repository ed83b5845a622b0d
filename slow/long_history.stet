// Measures many rebalances at the end of a job, for README.md. Build it with `stet build`, and run
// it under `/usr/bin/time -v` for its memory.

import allpairs { Pair, Plan }

import ../test_support/workloads { positions_near_the_end, straggler_round }

// The mean time that `owner` takes for the last pairs of the walks.
fn owner_nanoseconds(plan: Plan) -> Int {
  var pairs = List<Pair>()
  for worker in 0..plan.worker_count() {
    pairs.extend(plan.walk(worker, from: plan.pair_count(worker) - 1).list())
  }

  var checksum = 0
  start = Clock.monotonic()
  for _ in 0..100 {
    for pair in pairs { checksum += plan.owner(pair.first, pair.second) }
  }

  time = Clock.monotonic() - start
  if checksum != 50 * pairs.size * (pairs.size - 1) { panic("a pair has the wrong owner") }
  time.micros() * 10 / pairs.size
}

fn main() -> u8 {
  [workers_arg, rounds_arg] = Env.args() else return usage()
  workers = workers_arg.to_int() else return usage()
  rounds = rounds_arg.to_int() else return usage()

  var plan = Plan.new(4_294_967_295, workers), slowest = 0s
  var positions = positions_near_the_end(plan, left: 10_000_000_000_000)
  for round in 1..=rounds {
    reports = straggler_round(edit positions, round)
    start = Clock.monotonic()
    _ = plan.rebalance(reports)
    slowest = max(slowest, Clock.monotonic() - start)
    if round is 100 | 1000 or round == rounds {
      Console.print("{round} rebalances: slowest {slowest}, owner {owner_nanoseconds(plan)} ns")
    }
  }

  0
}

fn usage() -> u8 {
  Log.line("usage: long_history WORKERS ROUNDS")
  2
}
