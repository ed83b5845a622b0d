// A caller that relies on what README.md calls proved. slow/importer.sh proves it in a project of
// its own, where the package's proofs have to hold with less taken for granted.

import allpairs {
  Block, Change, Pair, Plan, Report, Takeover, blocks_are_even, walks_have_only_real_pairs,
}

pub fn first_blocks(item_count: Int, worker_count: Int, worker: Int) -> List<Block> {
  claim if succeeds { result.size <= (3 * worker_count / 2).isqrt() + 2 }

  Plan.new(item_count, worker_count).blocks(worker)
}

pub fn pattern_size(plan: Plan) -> Int {
  claim never panics
  claim terminates
  claim result <= (3 * plan.worker_count() / 2).isqrt() + 2

  plan.offsets().size
}

pub fn block_size(plan: Plan, item: Int) -> Int {
  claim never panics
  claim terminates
  claim if succeeds {
    1 <= result <= plan.item_count().ceil_div(plan.worker_count())
  }

  block = plan.block_of(item)
  proof blocks_are_even(plan, block)
  block.end - block.start
}

pub fn blocks_to_load(plan: Plan, worker: Int) -> List<Block> {
  claim never panics
  claim terminates
  claim if succeeds {
    every pair in plan.pairs(worker) {
      result.any(block => block.has(pair.first)) and result.any(block => block.has(pair.second))
    }
  }

  plan.blocks(worker)
}

pub fn pairs_left(plan: Plan, worker: Int, position: Size) -> Int {
  claim never panics
  claim terminates
  claim succeeds == (0 <= worker < plan.worker_count())
  claim if succeeds { result == plan.pairs(worker).size - position }

  plan.pair_count(worker) - position
}

pub fn pair_at(plan: Plan, worker: Int, position: Int) -> Pair? {
  claim never panics
  claim terminates
  claim if succeeds { result == plan.pairs(worker).get(position) }

  var walk = plan.walk(worker, position)
  walk.next()
}

pub fn rest_of_walk(plan: Plan, worker: Int, position: Int) -> List<Pair> {
  claim if succeeds { result == plan.pairs(worker)[position..] }
  claim if succeeds {
    every pair in result { pair.first < pair.second < plan.item_count() }
  }

  proof walks_have_only_real_pairs(plan, worker)
  var pairs = List<Pair>()
  for pair in plan.walk(worker, position) { pairs.push(pair) }
  pairs
}

pub fn owner_of(plan: Plan, pair: Pair) -> Int {
  require pair.first < pair.second < plan.item_count()

  claim never panics
  claim terminates
  claim succeeds and plan.is_only_owner(result, pair)

  plan.owner(pair.second, pair.first)
}

pub fn is_working(plan: Plan, worker: Int) -> Bool {
  claim never panics
  claim terminates
  claim if succeeds { result == not plan.is_out(worker) }

  not plan.has_dropped_out(worker)
}

pub fn lose(edit plan: Plan, worker: Int, finished: Int) -> List<Takeover> {
  claim never panics
  claim terminates
  claim succeeds == (old plan).can_drop_out(worker, finished)
  claim if fails { identical(plan, old plan) } else { plan.pairs(worker).size == finished }
  claim every other in 0..plan.worker_count() {
    other == worker or (old plan).pairs(other).is_prefix_of(plan.pairs(other))
  }

  claim if succeeds {
    every takeover in result { plan.has_taken_over(old plan, takeover) }
  }

  plan.drop_out(worker, finished)
}

pub fn welcome(edit plan: Plan, worker: Int) -> List<Block> {
  claim never panics
  claim terminates
  claim succeeds == (0 <= worker < plan.worker_count() and (old plan).is_out(worker))
  claim if fails { identical(plan, old plan) } else { not plan.is_out(worker) }
  claim every other in 0..plan.worker_count() { plan.pairs(other) == (old plan).pairs(other) }
  claim if succeeds {
    every pair in plan.pairs(worker) {
      result.any(block => block.has(pair.first)) and result.any(block => block.has(pair.second))
    }
  }

  plan.bring_back(worker)
}

pub fn even_out(edit plan: Plan, reports: [Report]) -> List<Change> {
  claim never panics
  claim terminates
  claim succeeds == (old plan).can_rebalance(reports)
  claim if fails { identical(plan, old plan) } else { plan.has_fair_shares(old plan, reports) }
  claim every other in 0..plan.worker_count() {
    reports.any(report => report.worker == other) or plan.has_same_share(old plan, other)
  }

  claim if succeeds {
    every change in result { plan.has_changed(old plan, change) }
  }

  plan.rebalance(reports)
}
