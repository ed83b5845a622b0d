// Says who has been handed each of a tile's pairs, by the pair's index.
//
// Rebalances can cut a tile into very many runs, and move them any number of times. So this keeps
// no history, just the places where the tile was cut, in order.

import ./blocks { Count }

// The pairs from `start` up to the next cut went to `heir`, or have never been handed over.
data Cut { start: Int, heir: Count? }

pub type Owners { cuts: List<Cut> = [] }

pub fn Owners.new() -> Owners { Owners {} }

// Returns none if the pair has never been handed over.
pub fn Owners.heir_of(self, index: Int) -> Count? {
  @heir_before(@cuts.partition_point(cut => cut.start <= index))
}

// Gives an heir the pairs from `start` up to, but not including, `end`.
pub fn Owners.assign(edit self, start: Int, end: Int, heir: Count) {
  first = @cut_at(start)
  last = @cut_at(end)
  for at in first..last { @cuts[at].heir = heir }
}

// Makes sure that there's a cut at an index, and returns its place in the list.
fn Owners.cut_at(edit self, index: Int) -> Size {
  at = @cuts.partition_point(cut => cut.start < index)
  if @cuts.get(at)?.start != index {
    @cuts.insert(at, Cut { start: index, heir: @heir_before(at) })
  }

  at
}

fn Owners.heir_before(self, at: Size) -> Count? {
  require at <= @cuts.size

  if at == 0 { none } else { @cuts[at - 1].heir }
}
