// Checks a plan against the spec's words, using only the calls that a user has.

import allpairs { Block, Pair, Plan, Report }

pub fn holds(blocks: [Block], item: Int) -> Bool {
  blocks.any(block => block.start <= item < block.end)
}

pub fn holds_both(blocks: [Block], pair: Pair) -> Bool {
  holds(blocks, pair.first) and holds(blocks, pair.second)
}

pub fn expect_sound(plan: Plan) {
  item_count = plan.item_count()
  var seen = Set<(Int, Int)>()
  for worker in 0..plan.worker_count() {
    blocks = plan.blocks(worker)
    pairs = plan.walk(worker).list()
    expect plan.pair_count(worker) == pairs.size
    for pair in pairs {
      (a, b) = (Int(pair.first), Int(pair.second))
      expect 0 <= a < b < item_count and not seen.has((a, b))
      seen.add((a, b))
      expect holds_both(blocks, pair)
      expect plan.owner(a, b) == worker and plan.owner(b, a) == worker
    }

    for from in [0, pairs.size / 3, pairs.size] {
      expect plan.walk(worker, from).list() == pairs[from..]
    }
  }

  expect seen.size == item_count * (item_count - 1) / 2
}

pub fn expect_same(a: Plan, b: Plan) {
  expect a.dropouts == b.dropouts and a.history == b.history
  for worker in 0..a.worker_count() {
    expect a.walk(worker).list() == b.walk(worker).list() and a.blocks(worker) == b.blocks(worker)
    expect a.has_dropped_out(worker) == b.has_dropped_out(worker)
  }
}

// Each report is a worker, a position and a speed.
pub fn reports(rows: [(Int, Int, Int)]) -> List<Report> {
  rows.map(((worker, position, speed)) => Report { worker, position, speed })
}

pub fn pair_counts(plan: Plan) -> List<Int> {
  List.filled_by(plan.worker_count(), at => at).map(worker => plan.pair_count(worker))
}

// What another machine would make of the plan's history, or of just its first entries.
pub fn repeated(plan: Plan, entries: Int? = none) -> Plan {
  var rebuilt = Plan.new(plan.item_count(), plan.worker_count())
  for event in plan.history[..entries else plan.history.size] {
    match event {
      :dropout(lost) => { _ = rebuilt.drop_out(lost.worker, lost.finished) }
      :rebalance(given) => { _ = rebuilt.rebalance(given) }
      :comeback(worker) => { _ = rebuilt.bring_back(worker) }
    }
  }

  rebuilt
}
