// A worker's work is a list of runs.

import ./tile { Pair, Tile }

// The pairs of a tile from index `start` up to, but not including, `end`.
pub data Run { tile: Tile, start: Int, end: Int } where 0 <= start <= end <= tile.pair_count()

pub fn Run.whole(tile: Tile) -> Run { Run { tile, start: 0, end: tile.pair_count() } }

pub fn Run.size(self) -> Int { @end - @start }

pub fn Run.has(self, pair: Pair) -> Bool {
  @tile.has(pair) and @start <= @tile.index_of(pair) < @end
}

pub fn total_size(runs: [Run]) -> Int { runs.sum(run => run.size()) }

// Divides the runs into their first `count` pairs and the rest. Neither part has an empty run.
pub fn split(runs: [Run], count: Int) -> (List<Run>, List<Run>) {
  require count >= 0

  var before = List<Run>(), after = List<Run>(), wanted = count
  for run in runs {
    cut = run.start + min(wanted, run.size())
    if run.start < cut { before.push(Run { ..run, end: cut }) }
    if cut < run.end { after.push(Run { ..run, start: cut }) }
    wanted -= cut - run.start
  }

  (before, after)
}
