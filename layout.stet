// Deals the pairs among the workers, as they stand before any has dropped out.
//
// There's a block for each worker, and the blocks are set in a circle. Worker w holds the cover's
// offsets, rotated by w. For each distance, it compares the two of its blocks that the cover names.
// So as w goes around the circle, every two blocks at that distance meet once.

part proofs/layout

import ./blocks { Blocks, Count, Span }
import ./covers/choose
import ./covers/cover { Cover, ahead, behind, most_offsets }
import ./run { Run, pairs_in }
import ./tile { Pair, Tile }

// A plan takes about 90 bytes a worker, and running out of memory would stop the caller's program.
pub const max_worker_count = 1_000_000

pub type Layout { pub readonly blocks: Blocks, pub readonly cover: Cover }
  claim @blocks.block_count == @cover.size and @cover.offsets.size <= most_offsets(@cover.size)

// A worker has one tile for each distance from 0 to half the circle.
pub data Slot { worker: Count, distance: Count }

pub fn Layout.new(item_count: Count, worker_count: Count) -> Layout {
  require worker_count >= 1
  proved require worker_count <= max_worker_count

  claim result.item_count() == item_count and result.worker_count() == worker_count

  Layout {
    blocks: Blocks { item_count, block_count: worker_count },
    cover: choose.small_cover(worker_count),
  }
}

pub fn Layout.item_count(self) -> Count { @blocks.item_count }

pub fn Layout.worker_count(self) -> Count { @blocks.block_count }

pub fn Layout.tiles_per_worker(self) -> Count { @worker_count() / 2 + 1 }

pub fn Layout.has_pair(self, pair: Pair) -> Bool { pair.first < pair.second < @item_count() }

pub fn Layout.blocks_of(self, worker: Count) -> List<Count> {
  require worker < @worker_count()

  claim result.all_distinct(block => block) and every block in result { block < @worker_count() }
  claim every block in 0..@worker_count() { result.has(block) == @holds(worker, block) }

  @cover.offsets.map(offset => ahead(worker, offset, @worker_count()))
}

pub fn Layout.holders_of(self, block: Count) -> List<Count> {
  require block < @worker_count()

  claim every worker in result { worker < @worker_count() }

  @cover.offsets.map(offset => behind(block, offset, @worker_count()))
}

pub fn Layout.holds(self, worker: Count, block: Count) -> Bool {
  require worker < @worker_count(), block < @worker_count()

  @cover.offsets.has(behind(block, worker, @worker_count()))
}

// A worker's first few tiles.
pub fn Layout.runs(self, worker: Count, count: Count) -> List<Run> {
  require worker < @worker_count(), count <= @tiles_per_worker()

  claim result == @own_runs(worker)[..count]

  List.filled_by(count, distance => Run.whole(@tile(worker, distance)))
}

// The run can't be empty. If its pairs are all inside one block, that block is given twice.
pub fn Layout.blocks_read_by(self, run: Run) -> [Count; 2] {
  claim if @is_dealt(run.tile) {
    every pair: Pair {
      if run.tile.has(pair) {
        result[0] == @blocks.block_of(pair.first) and result[1] == @blocks.block_of(pair.second)
      }
    }
  }

  [@blocks.block_of(run.tile.firsts.start), @blocks.block_of(run.tile.seconds.start)]
}

pub fn Layout.blocks_needed_by(self, runs: [Run]) -> Set<Count> {
  proved require every run in runs { run.size() > 0 and @is_dealt(run.tile) }

  claim never panics
  claim every block in result {
    any pair in pairs_in(runs) { @reads(pair, block) }
  }

  claim every run in runs { @has_blocks_of(result, run.tile) }

  var blocks = Set<Count>()
  for at, run in runs {
    invariant every block in blocks {
      any pair in pairs_in(runs) { @reads(pair, block) }
    }

    invariant every earlier in runs[..at] { @has_blocks_of(blocks, earlier.tile) }

    spec first = run.tile.pair_at(run.start)
    prove run.pairs()[0] == first and @has_pair(first)
    prove pairs_in(runs).has(first)
    [low, high] = @blocks_read_by(run)
    blocks.add(low)
    blocks.add(high)
  }

  blocks
}

pub fn Layout.tile(self, worker: Count, distance: Count) -> Tile {
  require worker < @worker_count(), distance < @tiles_per_worker()

  from = ahead(worker, @cover.anchors[distance], @worker_count())
  to = ahead(from, distance, @worker_count())
  low = @blocks.span(min(from, to))
  high = @blocks.span(max(from, to))

  // Opposite blocks are the same distance apart both ways, so they meet at two workers, who take
  // half of the pairs each.
  firsts = if 2 * distance != @worker_count() {
    low
  } else if from < to {
    Span { ..low, end: middle(low) }
  } else {
    Span { ..low, start: middle(low) }
  }

  Tile { firsts, seconds: high }
}

// Finds the tile that has a pair.
pub fn Layout.slot_of(self, pair: Pair) -> Slot {
  require @has_pair(pair)

  claim result.worker < @worker_count() and result.distance < @tiles_per_worker()
  claim @tile(result.worker, result.distance).has(pair)
  claim @holds(result.worker, @blocks.block_of(pair.first))
  claim @holds(result.worker, @blocks.block_of(pair.second))

  low = @blocks.block_of(pair.first)
  high = @blocks.block_of(pair.second)
  upward = high - low
  downward = @worker_count() - upward
  starts_low = if upward == downward {
    pair.first < middle(@blocks.span(low))
  } else {
    upward < downward
  }

  (from, distance) = if starts_low { (low, upward) } else { (high, downward) }
  Slot { worker: behind(from, @cover.anchors[distance], @worker_count()), distance }
}

fn middle(span: Span) -> u32 { u32(span.start + span.size() / 2) }

pub spec fn Layout.own_runs(self, worker: Count) -> [Run] {
  require worker < @worker_count()

  range_list(0, @tiles_per_worker()).map(distance => Run.whole(@tile(worker, distance)))
}

pub spec fn Layout.reads(self, pair: Pair, block: Count) -> Bool {
  @has_pair(pair)
    and (@blocks.block_of(pair.first) == block or @blocks.block_of(pair.second) == block)
}

pub spec fn Layout.has_blocks_of(self, blocks: Set<Count>, tile: Tile) -> Bool {
  tile.firsts.start < @item_count()
    and tile.seconds.start < @item_count()
    and blocks.has(@blocks.block_of(tile.firsts.start))
    and blocks.has(@blocks.block_of(tile.seconds.start))
}

// Whether a tile is the one that `slot_of` finds for each of its pairs, which all read the same two
// blocks.
pub spec fn Layout.is_dealt(self, tile: Tile) -> Bool {
  every pair: Pair {
    if tile.has(pair) {
      @has_pair(pair)
        and tile == @tile(@slot_of(pair).worker, @slot_of(pair).distance)
        and @blocks.block_of(pair.first) == @blocks.block_of(tile.firsts.start)
        and @blocks.block_of(pair.second) == @blocks.block_of(tile.seconds.start)
    }
  }
}
