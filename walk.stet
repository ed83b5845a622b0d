// Goes through a worker's pairs, one at a time.

import ./blocks { Span }
import ./run { Run, pairs_in, split }
import ./tile { Pair, Tile, indexes_are_distinct }

// Use a Walk in a `for`, or call `next` if you want to save its position as you go.
pub type Walk {
  // How many of the worker's pairs have been passed. It's all that's needed to resume the walk.
  pub readonly position: Int,
  runs: List<Run>,
  runs_begun: Size,
  tile: Tile,
  latest: Pair,
  left_in_run: Int,
}
  claim @runs_begun <= @runs.size and every run in @runs { run.size() > 0 }
  claim if @left_in_run > 0 {
    @tile.has(@latest) and @tile.index_of(@latest) + @left_in_run < @tile.pair_count()
  }
  claim @position + max(@left_in_run, 0) + pairs_in(@runs[@runs_begun..]).size <= Int.max_value()

pub fn resume(runs: [Run], position: Int) -> Walk {
  require position >= 0
  proved require pairs_in(runs).size <= Int.max_value()

  claim result.position == position
  claim if position <= pairs_in(runs).size { result.remaining() == pairs_in(runs)[position..] }

  (_, rest) = split(runs, position)
  nothing = Span { start: 0, end: 0 }
  Walk {
    position,
    runs: rest,
    runs_begun: 0,
    tile: Tile { firsts: nothing, seconds: nothing },
    latest: Pair { first: 0, second: 0 },
    left_in_run: 0,
  }
}

pub Walk is Iterator {
  // Returns the next pair, or none at the end.
  fn next(edit self) -> Pair? {
    claim never panics
    claim terminates
    claim if result is some(pair) {
      (old self).remaining() == [pair] + @remaining() and @position == old @position + 1
    } else {
      (old self).remaining().size == 0 and identical(self, old self)
    }

    if @left_in_run > 0 {
      spec index = @tile.index_of(@latest) + 1
      @latest = @tile.pair_after(@latest)
      proof indexes_are_distinct(@tile, @latest, @tile.pair_at(index))
      @left_in_run -= 1
      prove (old self).rest_of_run() == [@latest] + @rest_of_run()
    } else {
      run = try @runs.get(@runs_begun)
      @runs_begun += 1
      @tile = run.tile
      @latest = run.tile.pair_at(run.start)
      @left_in_run = run.size() - 1
      prove run.pairs() == [@latest] + @rest_of_run()
    }

    @position += 1
    @latest
  }
}

// The pairs that `next` has yet to return.
pub spec fn Walk.remaining(self) -> [Pair] { @rest_of_run() + pairs_in(@runs[@runs_begun..]) }

spec fn Walk.rest_of_run(self) -> [Pair] {
  if @left_in_run <= 0 { return [] }
  start = @tile.index_of(@latest) + 1
  Run { tile: @tile, start, end: start + @left_in_run }.pairs()
}
