// Makes a plan for many more worker counts than the tests can, including the small ones for which
// nothing proves that `Plan.new` finds a cover. It also pins those covers, for the reason that
// tests/stability.tests gives.

import allpairs { Plan }

fn fingerprint(worker_counts: [Int]) -> Int {
  var hash = 0
  for count in worker_counts {
    // With an item to a block, one walk shows which two blocks meet at each distance.
    for pair in Plan.new(count, count).walk(0) {
      hash = ((hash * 257 + pair.first) * 257 + pair.second) % 1_000_000_007
    }
  }

  hash
}

fn main() -> u8 {
  every_count = fingerprint(List.filled_by(10_000, at => at + 1))
  if every_count == 70_548_391 { return 0 }
  Log.line("the covers have changed: their fingerprint is {every_count}")
  1
}
