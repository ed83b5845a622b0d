// Users save positions and dropouts, which only mean something for the same walks in the same
// order. So a change that alters these numbers breaks their unfinished jobs, and needs a new major
// version.

import allpairs { Plan }

fn fingerprint(worker_count: Int) -> Int {
  var plan = Plan.new(200, worker_count), hash = 0
  for lost in [1, 0, 3] { _ = plan.drop_out(lost, finished: plan.pair_count(lost) / 3) }
  for worker in 0..worker_count {
    for pair in plan.walk(worker) {
      for number in [worker, pair.first, pair.second] {
        hash = (hash * 257 + number) % 1_000_000_007
      }
    }
  }

  hash
}

// These use the search, a perfect cover and a ruler.
expect [16, 91, 100].map(fingerprint) == [144_923_249, 859_818_873, 782_864_906]
