// Keeps track of who has which pairs and blocks, as workers drop out.
//
// Only the differences from the layout are stored, since all of the tiles together would take
// memory in proportion to the square of the worker count.

import ./blocks { Count }
import ./layout { Layout }
import ./run { Run }
import ./tile { Pair, Tile }

pub type Ledger {
  pub readonly layout: Layout,
  pub readonly shares: List<Share>,  // One for each worker.
  // What has been handed over from each tile, oldest first.
  handovers: Map<Tile, List<Handover>>,
}

pub data Share {
  has_dropped_out: Bool = false,
  // For a survivor, the runs that it has inherited, which come after its own tiles. For a worker
  // that has dropped out, the runs that it had finished.
  runs: List<Run> = [],
  extra_blocks: Set<Count> = Set(),
}

data Handover { run: Run, heir: Count }

pub fn Ledger.new(take layout: Layout) -> Ledger {
  shares = List.filled(layout.worker_count(), Share {})
  Ledger { layout, shares, handovers: Map() }
}

// All of a worker's runs, in the order of its walk.
pub fn Ledger.runs(self, worker: Count) -> List<Run> {
  share = @shares[worker]
  if share.has_dropped_out { share.runs } else { @layout.runs(worker) + share.runs }
}

pub fn Ledger.blocks(self, worker: Count) -> List<Count> {
  @layout.blocks_of(worker) + @shares[worker].extra_blocks.keys()
}

pub fn Ledger.holds(self, worker: Count, block: Count) -> Bool {
  @layout.holds(worker, block) or @shares[worker].extra_blocks.has(block)
}

pub fn Ledger.owner(self, pair: Pair) -> Count {
  slot = @layout.slot_of(pair)
  handovers = @handovers.get(@layout.tile(slot.worker, slot.distance)) else return slot.worker
  handovers.last_where(handover => handover.run.has(pair))?.heir else slot.worker
}

// Leaves a worker with just the runs that it has finished, and gives each of its other runs to the
// heir at the same index.
pub fn Ledger.retire(
  edit self,
  worker: Count,
  take finished: List<Run>,
  unfinished: [Run],
  heirs: [Count],
) {
  require heirs.size == unfinished.size

  @shares[worker].has_dropped_out = true
  @shares[worker].runs = finished
  for at, run in unfinished { @hand_over(run, heirs[at]) }
}

// The run goes at the end of the heir's walk, so positions that the heir has saved stay good.
fn Ledger.hand_over(edit self, run: Run, heir: Count) {
  require heir < @shares.size and not @shares[heir].has_dropped_out

  @handovers.get_or_insert(run.tile, []).push(Handover { run, heir })
  @shares[heir].runs.push(run)
  for block in @layout.blocks_read_by(run) {
    if not @layout.holds(heir, block) { @shares[heir].extra_blocks.add(block) }
  }
}
