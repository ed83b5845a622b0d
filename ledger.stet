// Keeps track of who has which pairs and blocks, as workers drop out, come back and are rebalanced.
//
// Only the differences from the layout are stored, since all of the tiles together would take
// memory in proportion to the square of the worker count.

part proofs/ledger

import ./blocks { Count }
import ./layout { Layout, own_runs_have_each_pair_once, tile_is_dealt }
import ./owners { Owners }
import ./run { Run, distinct_pairs_are_limited, locate, pairs_in, runs_list_each_pair_once, split }
import ./tile { Pair, Tile, pairs_among }

pub type Ledger {
  pub readonly layout: Layout,
  pub readonly shares: List<Share>,  // One for each worker.
  owners: Map<Tile, Owners>,         // For each tile from which anything has been handed over.
}
  claim @shares.size == @layout.worker_count()
  claim every worker, share in @shares {
    every block in share.extra_blocks { block < @shares.size and not @layout.holds(worker, block) }
  }
  claim every share in @shares { share.tiles_cut <= @layout.tiles_per_worker() }
  claim every share in @shares {
    every run in share.runs { run.size() > 0 }
  }
  claim every share in @shares { share.has_dropped_out or needs_its_blocks(share, @layout) }

// A worker's walk is its uncut tiles and then `runs`, whether or not it has dropped out.
pub data Share {
  has_dropped_out: Bool = false,
  // How many of its own tiles, counted from the last, are cut. Whatever it keeps of those is stored
  // in `runs`. A dropout cuts them all.
  tiles_cut: u32 = 0,
  runs: List<Run> = [],
  extra_blocks: Set<Count> = Set(),
}

// What one survivor gains from one dropout.
pub data Gain { pair_count: Int = 0, blocks: List<Count> = [] }

// A run that a rebalance moves, and the worker that takes it.
pub data Handover { run: Run, taker: Count }

pub fn Ledger.new(take layout: Layout) -> Ledger {
  claim terminates
  claim result.is_sound() and identical(result.layout, old layout)
  claim every share in result.shares { not share.has_dropped_out and share.extra_blocks.is_empty() }

  shares = List.filled(layout.worker_count(), Share {})
  ledger = Ledger { layout, shares, owners: Map() }
  proof starts_sound(ledger)
  ledger
}

// All of a worker's runs, in the order of its walk.
pub fn Ledger.runs(self, worker: Count) -> List<Run> {
  require worker < @shares.size

  claim result == @work(worker)

  @layout.runs(worker, @uncut_tiles(worker)) + @shares[worker].runs
}

fn Ledger.uncut_tiles(self, worker: Count) -> Count {
  require worker < @shares.size

  @layout.tiles_per_worker() - @shares[worker].tiles_cut
}

// How many pairs a survivor got by a dropout, and has had ever since.
pub fn Ledger.inherited_pair_count(self, worker: Count) -> Int {
  require worker < @shares.size
  proved require pairs_in(@shares[worker].runs).size <= Int.max_value()

  claim never panics
  claim 0 <= result <= pairs_in(@shares[worker].runs).size

  runs = @shares[worker].runs
  var count = 0
  for at, run in runs {
    invariant 0 <= count <= pairs_in(runs[..at]).size

    prove pairs_in(runs) == pairs_in(runs[..at]) + run.pairs() + pairs_in(runs[at + 1..])
    count += run.size() * Int(run.is_inherited)
  }

  count
}

pub fn Ledger.blocks(self, worker: Count) -> List<Count> {
  require worker < @shares.size

  claim result.size == @layout.cover.offsets.size + @shares[worker].extra_blocks.size
  claim result.all_distinct(block => block) and every block in result { block < @shares.size }
  claim every block in 0..@shares.size { result.has(block) == @holds(worker, block) }

  @layout.blocks_of(worker) + @shares[worker].extra_blocks.keys()
}

pub fn Ledger.holds(self, worker: Count, block: Count) -> Bool {
  require worker < @shares.size, block < @shares.size

  @layout.holds(worker, block) or @shares[worker].extra_blocks.has(block)
}

pub fn Ledger.has_other_survivor(self, worker: Count) -> Bool {
  claim never panics
  claim result == @has_survivor_besides(worker)

  for other, share in @shares {
    if other != worker and not share.has_dropped_out { return true }
  }

  false
}

pub fn Ledger.owner(self, pair: Pair) -> Count {
  require @layout.has_pair(pair)

  slot = @layout.slot_of(pair)
  tile = @layout.tile(slot.worker, slot.distance)
  owners = @owners.get(tile) else return slot.worker
  owners.owner_of(tile.index_of(pair)) else slot.worker
}

// Leaves a worker with just the runs that it has finished, and gives each of its other runs to the
// heir at the same index. Returns each heir's gain.
pub fn Ledger.retire(
  edit self,
  worker: Count,
  take finished: List<Run>,
  unfinished: [Run],
  heirs: [Count],
) -> Map<Count, Gain> {
  require worker < @shares.size, heirs.size == unfinished.size
  require every heir in heirs {
    heir < @shares.size and heir != worker and not @shares[heir].has_dropped_out
  }

  proved require @is_sound(), every run in finished + unfinished { run.size() > 0 }
  proved require pairs_in(finished) + pairs_in(unfinished) == pairs_in(@work(worker))
  proved require every part in finished + unfinished {
    any run in @work(worker) { run.tile == part.tile }
  }

  claim never panics
  claim @is_sound() and @only_moved_from(old self, worker)
  claim @has_gains(result, old self, worker)
  claim @work(worker) == old finished and @shares[worker].has_dropped_out
  claim identical(@shares[worker].extra_blocks, old @shares[worker].extra_blocks)

  spec before = self
  proof walks_fit_in_an_int(self)
  edit share = @shares[worker]
  share.has_dropped_out = true
  share.tiles_cut = u32(@layout.tiles_per_worker())
  share.runs = finished
  proof leaving_is_accounted_for(before, self, worker, unfinished)
  var gains = Map<Count, Gain>()
  for at, run in unfinished {
    invariant @has_gains(gains, before, worker)
    invariant every _, gain in gains { gain.pair_count <= pairs_in(unfinished[..at]).size }

    // No run comes back to the lost worker.
    invariant @work(worker) == old finished and @shares[worker].has_dropped_out

    // The runs that are still waiting count as the lost worker's, so no pair is ever unaccounted
    // for.
    invariant @is_sound_with(unfinished[at..])

    prove pairs_in(unfinished[..at + 1]).size == pairs_in(unfinished[..at]).size + run.size()
    prove pairs_in(unfinished) == pairs_in(unfinished[..at + 1]) + pairs_in(unfinished[at + 1..])
    spec earlier = self
    spec earlier_gains = gains
    (heir, inherited) = (heirs[at], Run { ..run, is_inherited: true })
    fetched = @hand_over(inherited, heir)
    edit gain = gains.get_or_insert(heir, Gain {})
    gain.pair_count += run.size()
    gain.blocks.append(fetched)
    proof handover_is_in_the_gains(
      before, earlier, self, worker, earlier_gains, gains, inherited, heir,
    )
    proof handover_is_accounted_for(earlier, self, unfinished[at..], inherited, heir)
    proof moves_add_up(before, earlier, self, worker)
  }

  gains
}

// Makes a worker a survivor again, with the runs that it had finished, and with only the extra
// blocks that those read.
pub fn Ledger.restore(edit self, worker: Count) {
  require worker < @shares.size and @shares[worker].has_dropped_out
  proved require @is_sound()

  claim never panics
  claim terminates
  claim @is_sound() and @is_after_cut(old self, worker, [])
  claim not @shares[worker].has_dropped_out
  claim every block in @shares[worker].extra_blocks {
    (old @shares)[worker].extra_blocks.has(block)
  }

  spec before = self
  edit share = @shares[worker]
  share.has_dropped_out = false
  share.release_unread_blocks(@layout)
  proof shortening_is_a_cut(before, self, worker, [])
  proof cut_is_accounted_for(before, self, worker, [], [])
}

// Leaves a survivor with the first pairs of its walk, and with only the extra blocks that those
// read. Returns the rest of its runs, which have to be handed out.
pub fn Ledger.shorten(edit self, worker: Count, length: Int) -> List<Run> {
  require worker < @shares.size and not @shares[worker].has_dropped_out, length >= 0
  proved require length <= @pairs(worker).size
  proved require every run in @work(worker) { @layout.is_dealt(run.tile) }

  claim never panics
  claim terminates
  claim @is_after_cut(old self, worker, result) and @pairs(worker).size == length
  claim not @shares[worker].has_dropped_out
  claim every block in @shares[worker].extra_blocks {
    (old @shares)[worker].extra_blocks.has(block)
  }

  claim every run in result { run.size() > 0 }

  spec before = self
  runs = @runs(worker)
  (whole, pairs_after) = locate(runs[..@uncut_tiles(worker)], length)
  (kept, lost) = split(runs[whole..], pairs_after)

  edit share = @shares[worker]
  share.tiles_cut = u32(@layout.tiles_per_worker() - whole)
  share.runs = kept
  share.release_unread_blocks(@layout)
  proof shortening_is_a_cut(before, self, worker, lost)
  lost
}

// Uncut tiles read only the pattern's blocks, so just the stored runs can need an extra one.
fn Share.release_unread_blocks(edit self, layout: Layout) {
  proved require every run in @runs { run.size() > 0 and layout.is_dealt(run.tile) }

  claim never panics
  claim needs_its_blocks(self, layout) and keeps_read_blocks(self, old self, layout)
  claim every block in @extra_blocks { (old @extra_blocks).has(block) }

  needed = layout.blocks_needed_by(@runs)
  @extra_blocks.retain(block => needed.has(block))
}

// Gives out the runs that `shorten` returned.
pub fn Ledger.hand_out(edit self, handovers: [Handover]) {
  spec waiting = handovers.map(handover => handover.run)

  proved require @is_sound_with(waiting)
  proved require every handover in handovers {
    handover.run.size() > 0
      and handover.taker < @shares.size
      and not @shares[handover.taker].has_dropped_out
  }

  claim never panics
  claim terminates
  claim @is_sound() and @has_handed_out(old self, handovers)

  spec before = self
  for at, handover in handovers {
    invariant @is_sound_with(waiting[at..]) and @has_handed_out(before, handovers[..at])

    spec earlier = self
    run = Run { ..handover.run, is_inherited: false }
    _ = @hand_over(run, handover.taker)
    proof handover_is_accounted_for(earlier, self, waiting[at..], run, handover.taker)
    proof handovers_add_up(before, earlier, self, handovers[..at], handover, run)
  }
}

// Gives a run to an heir or a taker, and returns the blocks that it has to fetch. The run goes at
// the end of its walk, so positions that it has saved stay good.
fn Ledger.hand_over(edit self, run: Run, receiver: Count) -> List<Count> {
  require receiver < @shares.size and not @shares[receiver].has_dropped_out
  proved require @layout.is_dealt(run.tile), run.size() > 0

  claim never panics
  claim @is_after_handover(old self, run, receiver) and @has_new_blocks(old self, receiver, result)

  prove @layout.has_pair(run.tile.pair_at(run.start))
  spec before = self
  @owners.get_or_insert(run.tile, Owners.new()).assign(run, receiver)
  edit share = @shares[receiver]
  share.runs.push(run)

  var fetched = List<Count>()
  [low, high] = @layout.blocks_read_by(run)
  if not @layout.holds(receiver, low) and share.extra_blocks.add(low) { fetched.push(low) }
  if not @layout.holds(receiver, high) and share.extra_blocks.add(high) { fetched.push(high) }
  proof new_blocks_are_needed(@layout, before.shares[receiver], @shares[receiver], run)
  proof owners_follow_the_record(before, self, run, receiver)
  fetched
}

// The claims above are written in terms of these definitions, which are never compiled.

pub spec fn Ledger.work(self, worker: Count) -> [Run] {
  require worker < @shares.size

  @layout.own_runs(worker)[..@uncut_tiles(worker)] + @shares[worker].runs
}

pub spec fn Ledger.pairs(self, worker: Count) -> [Pair] {
  require worker < @shares.size

  pairs_in(@work(worker))
}

pub spec fn Ledger.can_inherit(self, heir: Int, lost: Count) -> Bool {
  0 <= heir < @shares.size and heir != lost and not @shares[heir].has_dropped_out
}

pub spec fn Ledger.has_survivor_besides(self, lost: Count) -> Bool {
  any heir in 0..@shares.size { @can_inherit(heir, lost) }
}

// Whether a run has some pairs, from one of a worker's tiles.
pub spec fn Ledger.is_part_of_work(self, worker: Count, part: Run) -> Bool {
  worker < @shares.size and part.size() > 0 and any run in @work(worker) { run.tile == part.tile }
}

pub spec fn Ledger.holds_blocks_of(self, worker: Count, run: Run) -> Bool {
  worker < @shares.size
    and run.tile.firsts.start < @layout.item_count()
    and run.tile.seconds.start < @layout.item_count()
    and @holds(worker, @layout.blocks.block_of(run.tile.firsts.start))
    and @holds(worker, @layout.blocks.block_of(run.tile.seconds.start))
}

// The walks of the first few workers, one after another.
pub spec fn Ledger.first_walks(self, count: Count) -> [Pair] {
  require count <= @shares.size

  if count == 0 { [] } else { @first_walks(count - 1) + @pairs(count - 1) }
}

// Whether each of a survivor's extra blocks has an item of a pair in its stored runs.
spec fn needs_its_blocks(share: Share, layout: Layout) -> Bool {
  opaque

  every block in share.extra_blocks {
    any pair in pairs_in(share.runs) { layout.reads(pair, block) }
  }
}

// Whether a share still has each extra block that it had and that its stored runs read.
spec fn keeps_read_blocks(share: Share, before: Share, layout: Layout) -> Bool {
  every run in share.runs {
    every pair: Pair {
      every block in before.extra_blocks {
        if run.tile.has(pair) and layout.reads(pair, block) { share.extra_blocks.has(block) }
      }
    }
  }
}

// Every pair is in the runs of its owner, once, and in nobody else's. Every worker holds the blocks
// that its runs read.
pub spec fn Ledger.is_sound(self) -> Bool { @is_sound_with([]) }

// The same, in the middle of a change, while some runs are waiting to be handed over. Until then,
// their pairs count as their owners'.
pub spec fn Ledger.is_sound_with(self, waiting: [Run]) -> Bool {
  (every worker in 0..@shares.size {
    every pair: Pair { @accounts_for(worker, pair, waiting) }
  })
    and (every pair: Pair {
      if @layout.has_pair(pair) { @owner(pair) < @shares.size }
    })
    and (every worker in 0..@shares.size {
      every run in @work(worker) {
        @layout.is_dealt(run.tile) and @can_compare(worker, run.tile)
      }
    })
    and every run in waiting { @layout.is_dealt(run.tile) }
}

spec fn Ledger.accounts_for(self, worker: Count, pair: Pair, waiting: [Run]) -> Bool {
  require worker < @shares.size

  if @layout.has_pair(pair) and @owner(pair) == worker {
    times_in(@work(worker), pair) + times_in(waiting, pair) == 1
  } else {
    times_in(@work(worker), pair) == 0
  }
}

pub spec fn times_in(runs: [Run], pair: Pair) -> Int {
  claim result >= 0

  runs.count(run => run.has(pair))
}

spec fn Ledger.can_compare(self, worker: Count, tile: Tile) -> Bool {
  require worker < @shares.size

  every pair: Pair {
    if tile.has(pair) { @holds_items(worker, pair) }
  }
}

pub spec fn Ledger.holds_items(self, worker: Count, pair: Pair) -> Bool {
  require worker < @shares.size

  @layout.has_pair(pair)
    and @holds(worker, @layout.blocks.block_of(pair.first))
    and @holds(worker, @layout.blocks.block_of(pair.second))
}

// Whether the other workers have kept their blocks, and their pairs in the same places in their
// walks. Those who had dropped out haven't changed at all.
pub spec fn Ledger.only_moved_from(self, before: Ledger, lost: Count) -> Bool {
  identical(@layout, before.layout) and every worker in 0..@shares.size {
    if worker != lost {
      before.work(worker).is_prefix_of(@work(worker))
        and @shares[worker].has_dropped_out == before.shares[worker].has_dropped_out
        and (every block in before.shares[worker].extra_blocks {
          @shares[worker].extra_blocks.has(block)
        })
        and if @shares[worker].has_dropped_out { identical(@shares[worker], before.shares[worker]) }
    }
  }
}

// Whether the gains say exactly how the other workers have changed.
pub spec fn Ledger.has_gains(self, gains: Map<Count, Gain>, before: Ledger, lost: Count) -> Bool {
  opaque

  identical(@layout, before.layout)
    and (every heir, gain in gains { heir != lost and @has_gained(before, heir, gain) })
    and every worker in 0..@shares.size {
      worker == lost or gains.has(worker) or identical(@shares[worker], before.shares[worker])
    }
}

pub spec fn Ledger.has_gained(self, before: Ledger, heir: Count, gain: Gain) -> Bool {
  require identical(@layout, before.layout)

  heir < @shares.size
    and not @shares[heir].has_dropped_out
    and gain.pair_count > 0
    and @pairs(heir).size == before.pairs(heir).size + gain.pair_count
    and @has_new_blocks(before, heir, gain.blocks)
}

// Whether these are the blocks that a worker holds and didn't before, each listed once.
spec fn Ledger.has_new_blocks(self, before: Ledger, worker: Count, blocks: [Count]) -> Bool {
  identical(@layout, before.layout)
    and worker < @shares.size
    and blocks.all_distinct(block => block)
    and (every block in blocks { block < @shares.size })
    and every block in 0..@shares.size {
      blocks.has(block) == (@holds(worker, block) and not before.holds(worker, block))
    }
}

// Whether one worker has lost the end of its walk, and nothing has been done with it yet.
pub spec fn Ledger.is_after_cut(self, before: Ledger, worker: Count, freed: [Run]) -> Bool {
  identical(@layout, before.layout)
    and identical(@owners, before.owners)
    and worker < @shares.size
    and (every other in 0..@shares.size {
      other == worker or identical(@shares[other], before.shares[other])
    })
    and @pairs(worker) + pairs_in(freed) == before.pairs(worker)
    and (every part in @work(worker) + freed {
      any run in before.work(worker) { run.tile == part.tile }
    })
    and every run in @work(worker) {
      if before.can_compare(worker, run.tile) { @can_compare(worker, run.tile) }
    }
}

// Whether each worker has just gained the pairs that the handovers give it.
pub spec fn Ledger.has_handed_out(self, before: Ledger, handovers: [Handover]) -> Bool {
  identical(@layout, before.layout) and every worker in 0..@shares.size {
    @has_grown_by(before, worker, pairs_for(worker, handovers))
  }
}

// Whether a worker has more pairs at the end of its walk, and has kept its blocks.
pub spec fn Ledger.has_grown_by(self, before: Ledger, worker: Count, pair_count: Int) -> Bool {
  identical(@layout, before.layout)
    and worker < @shares.size
    and before.pairs(worker).is_prefix_of(@pairs(worker))
    and @pairs(worker).size == before.pairs(worker).size + pair_count
    and @shares[worker].has_dropped_out == before.shares[worker].has_dropped_out
    and (every block in before.shares[worker].extra_blocks {
      @shares[worker].extra_blocks.has(block)
    })
    and if pair_count == 0 { identical(@shares[worker], before.shares[worker]) }
}

pub spec fn pairs_for(worker: Int, handovers: [Handover]) -> Int {
  claim result >= 0

  handovers.sum(handover => if handover.taker == worker { handover.run.size() } else { 0 })
}

// What `hand_over` changes, and what it leaves alone.
spec fn Ledger.is_after_handover(self, before: Ledger, run: Run, receiver: Count) -> Bool {
  identical(@layout, before.layout)
    and receiver < @shares.size
    and not @shares[receiver].has_dropped_out
    and (every worker in 0..@shares.size {
      worker == receiver or identical(@shares[worker], before.shares[worker])
    })
    and @can_compare(receiver, run.tile)
    and (every pair: Pair {
      if @layout.has_pair(pair) {
        @owner(pair) == if run.has(pair) { receiver } else { before.owner(pair) }
      }
    })
    and every worker in 0..@shares.size {
      @work(worker)
          == (if worker == receiver { before.work(worker) + [run] } else { before.work(worker) })
        and @shares[worker].has_dropped_out == before.shares[worker].has_dropped_out
        and every block in before.shares[worker].extra_blocks {
          @shares[worker].extra_blocks.has(block)
        }
    }
}
