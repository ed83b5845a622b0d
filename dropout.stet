// Reassigns the pairs of a worker that has dropped out, and says who got what.

import ./blocks { Count }
import ./heirs { LostRun }
import ./ledger {
  Gain, Ledger, loads_are_within_the_walks, work_reads_held_blocks, walks_fit_in_an_int,
}
import ./run { Run, pairs_in, sizes_add_up, split, total_size }

// Returns each heir's gain. There has to be a survivor, unless the worker has finished its walk.
pub fn reassign(edit ledger: Ledger, worker: Count, position: Int) -> Map<Count, Gain> {
  require worker < ledger.shares.size, position >= 0
  proved require ledger.is_sound()
  proved require position >= ledger.pairs(worker).size or ledger.has_survivor_besides(worker)

  claim never panics
  claim terminates
  claim every _, gain in result {
    every block in gain.blocks { block < ledger.shares.size }
  }

  claim ledger.is_sound() and ledger.only_moved_from(old ledger, worker)
  claim ledger.has_gains(result, old ledger, worker)
  claim ledger.shares[worker].has_dropped_out
  claim identical(ledger.shares[worker].extra_blocks, (old ledger).shares[worker].extra_blocks)
  claim if position <= (old ledger).pairs(worker).size {
    ledger.pairs(worker) == (old ledger).pairs(worker)[..position]
  }

  (finished, unfinished) = split(ledger.runs(worker), position)
  chosen = choose_heirs(ledger, worker, unfinished)
  ledger.retire(worker, finished, unfinished, chosen)
}

fn choose_heirs(ledger: Ledger, worker: Count, runs: [Run]) -> List<Count> {
  require worker < ledger.shares.size
  proved require ledger.is_sound(), runs.size == 0 or ledger.has_survivor_besides(worker)
  proved require pairs_in(runs).size <= ledger.pairs(worker).size
  proved require every run in runs { ledger.is_part_of_work(worker, run) }

  claim never panics
  claim terminates
  claim result.size == runs.size
  claim every heir in result { ledger.can_inherit(heir, worker) }

  lost_runs = lost_runs_of(ledger, worker, runs)
  inherited = loads_without(ledger, worker)
  proof walks_fit_in_an_int(ledger)
  holders = holders_of(ledger, ledger.blocks(worker))
  prove heirs.loads_fit(lost_runs, inherited)
  heirs.choose(lost_runs, inherited, holders)
}

fn lost_runs_of(ledger: Ledger, worker: Count, runs: [Run]) -> List<LostRun> {
  proved require worker < ledger.shares.size, ledger.is_sound()
  proved require every run in runs { ledger.is_part_of_work(worker, run) }

  claim never panics
  claim result.size == runs.size and result.sum(lost => lost.pair_count) == pairs_in(runs).size
  claim every lost in result {
    every block in lost.blocks { block < ledger.shares.size and ledger.holds(worker, block) }
  }

  proof sizes_add_up(runs)
  prove every run in runs { ledger.holds_blocks_of(worker, run) } by {
    work_reads_held_blocks(ledger, worker, run)
  }

  runs.map(run => LostRun { pair_count: run.size(), blocks: ledger.layout.blocks_read_by(run) })
}

// How many pairs each worker has inherited, or none if it can't inherit from this one.
fn loads_without(ledger: Ledger, lost: Count) -> List<Int?> {
  proved require lost < ledger.shares.size, ledger.is_sound()

  claim never panics
  claim result.size == ledger.shares.size
  claim every other, load in result {
    (load is not none) == ledger.can_inherit(other, lost) and (load else 0) >= 0
  }

  claim result.sum(load => load else 0) + ledger.pairs(lost).size
    <= ledger.first_walks(ledger.shares.size).size

  proof walks_fit_in_an_int(ledger)
  loads = List.filled_by(ledger.shares.size, other => {
    is_gone = other == lost or ledger.shares[other].has_dropped_out
    if is_gone { none } else { some(ledger.inherited_pair_count(other)) }
  })

  proof loads_are_within_the_walks(ledger, lost, loads)
  loads
}

fn holders_of(ledger: Ledger, blocks: [Count]) -> Map<Count, Set<Count>> {
  proved require every block in blocks { block < ledger.shares.size }

  claim never panics
  claim heirs.are_workers(result, ledger.shares.size)
    and every block in blocks { result.has(block) }

  // Most extra blocks aren't among these, and a flag says so sooner than the map does.
  var is_wanted = List.filled(ledger.shares.size, false)
  for block in blocks { is_wanted[block] = true }

  var holders = Map.of(blocks, block => (block, Set.of(ledger.layout.holders_of(block))))
  for worker, share in ledger.shares {
    // The prover only finds this by its longer search.
    invariant heirs.are_workers(holders, ledger.shares.size)

    if share.has_dropped_out { continue }
    for block in share.extra_blocks {
      invariant heirs.are_workers(holders, ledger.shares.size)

      if is_wanted[block] and edit holders.get(block) is some(workers) { workers.add(worker) }
    }
  }

  holders
}
