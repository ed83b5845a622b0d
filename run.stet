// A worker's work is a list of runs.

import ./blocks { Count, Span }
import ./tile { Pair, Tile, indexes_are_distinct, pairs_among }

// The pairs of a tile from index `start` up to, but not including, `end`.
pub data Run {
  tile: Tile,
  start: Int,
  end: Int,
  is_inherited: Bool = false,  // Whether it last moved in a dropout. Its parts keep this.
} where 0 <= start <= end <= tile.pair_count()

pub fn Run.whole(tile: Tile) -> Run { Run { tile, start: 0, end: tile.pair_count() } }

pub fn Run.size(self) -> Int { @end - @start }

pub fn Run.has(self, pair: Pair) -> Bool {
  @tile.has(pair) and @start <= @tile.index_of(pair) < @end
}

pub fn total_size(runs: [Run]) -> Int {
  proved require pairs_in(runs).size <= Int.max_value()

  claim result == pairs_in(runs).size
  claim never panics

  proof sizes_add_up(runs)
  runs.sum(run => run.size())
}

// Divides the runs into their first `count` pairs and the rest. Neither part has an empty run.
pub fn split(runs: [Run], count: Int) -> (List<Run>, List<Run>) {
  require count >= 0

  claim pairs_in(result.0) + pairs_in(result.1) == pairs_in(runs)
  claim pairs_in(result.0).size == min(count, pairs_in(runs).size)
  claim every part in result.0 + result.1 {
    part.size() > 0 and any run in runs { run.tile == part.tile }
  }

  var before = List<Run>(), after = List<Run>(), wanted = count
  for at, run in runs {
    invariant pairs_in(before) + pairs_in(after) == pairs_in(runs[..at])
    invariant wanted >= 0 and pairs_in(before).size == count - wanted
    invariant wanted == 0 or after.is_empty()
    invariant every part in before {
      part.size() > 0 and any whole in runs { whole.tile == part.tile }
    }

    invariant every part in after {
      part.size() > 0 and any whole in runs { whole.tile == part.tile }
    }

    cut = run.start + min(wanted, run.size())
    prove Run { ..run, end: cut }.pairs() + Run { ..run, start: cut }.pairs() == run.pairs()
    if run.start < cut { before.push(Run { ..run, end: cut }) }
    if cut < run.end { after.push(Run { ..run, start: cut }) }
    wanted -= cut - run.start
  }

  (before, after)
}

// Returns how many of the runs are wholly within their first `count` pairs, and how many of those
// pairs come after them.
pub fn locate(runs: [Run], count: Int) -> (Size, Int) {
  require count >= 0

  claim result.0 <= runs.size and result.1 >= 0
  claim pairs_in(runs[..result.0]).size + result.1 == count

  var left = count
  for at, run in runs {
    if run.size() > left { return (at, left) }
    left -= run.size()
  }

  (runs.size, left)
}

pub spec fn Run.pairs(self) -> [Pair] {
  claim result.size == @size()

  range_list(@start, @end).map(index => @tile.pair_at(index))
}

pub spec fn pairs_in(runs: [Run]) -> [Pair] { runs.flat_map(run => run.pairs()) }

proof fn run_lists_each_pair_once(run: Run, pair: Pair) {
  decreases run.size()

  claim run.pairs().count_of(pair) == Int(run.has(pair))

  if run.size() > 0 {
    shorter = Run { ..run, end: run.end - 1 }
    last = run.tile.pair_at(run.end - 1)
    run_lists_each_pair_once(shorter, pair)
    if run.tile.has(pair) and run.tile.index_of(pair) == run.end - 1 {
      indexes_are_distinct(run.tile, pair, last)
    }
  }
}

pub proof fn runs_list_each_pair_once(runs: [Run], pair: Pair) {
  claim pairs_in(runs).count_of(pair) == runs.count(run => run.has(pair))

  if runs.last() is some(last) {
    earlier = runs[..runs.size - 1]
    runs_list_each_pair_once(earlier, pair)
    run_lists_each_pair_once(last, pair)
  }
}

pub proof fn sizes_add_up(runs: [Run]) {
  claim pairs_in(runs).size == runs.sum(run => run.size())

  if runs.size > 0 { sizes_add_up(runs[..runs.size - 1]) }
}

// A list with no pair twice is no longer than the tile that has all of the pairs.
pub proof fn distinct_pairs_are_limited(pairs: [Pair], item_count: Count) {
  require every pair: Pair {
    pairs.count_of(pair) <= Int(pair.first < pair.second < item_count)
  }

  claim pairs.size <= pairs_among(item_count)

  items = Span { start: 0, end: u32(item_count) }
  whole = Run.whole(Tile { firsts: items, seconds: items })
  prove every pair in pairs { whole.pairs().has(pair) } by { run_lists_each_pair_once(whole, pair) }

  pigeonhole(pairs, pair => pair, whole.pairs())
}
