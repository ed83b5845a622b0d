// Says who has been handed each of a tile's pairs, by the pair's index.
//
// Rebalances can cut a tile into very many runs, and move them any number of times. So this keeps
// no history, just the places where the tile was cut, in order.

import ./blocks { Count }
import ./run { Run }

// The pairs from `start` up to the next cut went to `owner`, or have never been handed over.
data Cut { start: Int, owner: Count? }

// `first_owner` has the pairs before any cut, so a tile that only moves whole needs no list.
pub type Owners { first_owner: Count? = none, cuts: List<Cut> = [] }
  claim every at, cut in @cuts {
    cut.start > 0 and every earlier in 0..at { @cuts[earlier].start < cut.start }
  }

pub fn Owners.new() -> Owners {
  claim every index: Int { result.owner_of(index) is none }

  Owners {}
}

// Returns none if the pair has never been handed over.
pub fn Owners.owner_of(self, index: Int) -> Count? {
  @owner_before(@cuts.partition_point(cut => cut.start <= index))
}

// Gives a run of the tile to a new owner.
pub fn Owners.assign(edit self, run: Run, owner: Count) {
  require run.size() > 0

  claim never panics
  claim terminates
  claim every index in 0..run.tile.pair_count() {
    @owner_of(index)
      == if run.start <= index < run.end { some(owner) } else { (old self).owner_of(index) }
  }

  first = if run.start > 0 { @cut_at(run.start) } else { 0 }
  last = if run.end < run.tile.pair_count() { @cut_at(run.end) } else { @cuts.size }
  if run.start == 0 { @first_owner = owner }
  for at in first..last { @cuts[at].owner = owner }
}

// Makes sure that there's a cut at an index, and returns its place in the list.
fn Owners.cut_at(edit self, index: Int) -> Size {
  require index > 0

  claim never panics
  claim result < @cuts.size and @cuts[result].start == index
  claim result <= old @cuts.size and @cuts[..result] == (old @cuts)[..result]
  claim every at, cut in old @cuts { (at < result) == (cut.start < index) }
  claim every other: Int { @owner_of(other) == (old self).owner_of(other) }

  at = @cuts.partition_point(cut => cut.start < index)
  if @cuts.get(at)?.start != index {
    @cuts.insert(at, Cut { start: index, owner: @owner_before(at) })
  }

  at
}

fn Owners.owner_before(self, at: Size) -> Count? {
  require at <= @cuts.size

  if at == 0 { @first_owner } else { @cuts[at - 1].owner }
}
