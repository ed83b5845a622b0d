// Goes through a worker's pairs, one at a time.

import ./blocks { Span }
import ./run { Run, split }
import ./tile { Pair, Tile }

// Use a Walk in a `for`, or call `next` if you want to save its position as you go.
pub type Walk {
  // How many of the worker's pairs have been passed. It's all that's needed to resume the walk.
  pub readonly position: Int,
  runs: List<Run>,
  runs_begun: Size,
  tile: Tile,
  latest: Pair,
  left_in_run: Int,
}

pub fn resume(runs: [Run], position: Int) -> Walk {
  require position >= 0

  (_, rest) = split(runs, position)
  nothing = Span { start: 0, end: 0 }
  Walk {
    position,
    runs: rest,
    runs_begun: 0,
    tile: Tile { firsts: nothing, seconds: nothing },
    latest: Pair { first: 0, second: 0 },
    left_in_run: 0,
  }
}

pub Walk is Iterator {
  // Returns the next pair, or none at the end.
  fn next(edit self) -> Pair? {
    if @left_in_run > 0 {
      @latest = @tile.pair_after(@latest)
      @left_in_run -= 1
    } else {
      run = try @runs.get(@runs_begun)
      @runs_begun += 1
      @tile = run.tile
      @latest = run.tile.pair_at(run.start)
      @left_in_run = run.size() - 1
    }

    @position += 1
    @latest
  }
}
