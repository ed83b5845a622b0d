// Measures rebalances for README.md, with the largest item count. Build it with `stet build`, and
// run it under `/usr/bin/time -v` for its memory.

import allpairs { Plan }
import random

import ../test_support/workloads { Speeds }

fn main() -> u8 {
  [workers_arg, reporters_arg, speeds_arg, rounds_arg] = Env.args() else return usage()
  workers = workers_arg.to_int() else return usage()
  reporters = reporters_arg.to_int() else return usage()
  speeds = Speeds.all.first_where(each => each.name == "{speeds_arg}") else return usage()
  rounds = rounds_arg.to_int() else return usage()

  var plan = Plan.new(4_294_967_295, workers), rng = random.new(1)
  for round in 1..=rounds {
    reports = speeds.reports(List.filled(reporters, 0), chosen: 0, edit rng)
    start = Clock.monotonic()
    changes = plan.rebalance(reports)
    time = Clock.monotonic() - start
    if round > 2 and round % (rounds / 5 + 1) != 0 and round < rounds { continue }

    fetched = changes.filter(each => each.pairs_gained > 0).map(each => each.blocks_to_fetch.size)
    mean = F64(fetched.sum()) / F64(fetched.size)
    held = reports.map(report => plan.blocks(report.worker).size)
    Console.print(
      "rebalance {round}: {time}, fetched {mean.to_fixed(1)} on average and {fetched.max() else 0} "
        + "at most, held {held.sum() / reporters} on average and {held.max() else 0} at most"
    )
  }

  0
}

fn usage() -> u8 {
  Log.line("usage: measure WORKERS REPORTERS SPEEDS ROUNDS")
  2
}
