// Reassigns the pairs of a worker that has dropped out, and reports who got what.

import ./blocks { Count }
import ./heirs { Job }
import ./ledger { Gain, Ledger, stored_runs_are_in_the_walk, walks_fit_in_an_int }
import ./run { Run, split, total_size }

// Returns each heir's gain. There has to be a survivor, unless the worker has finished its walk.
pub fn reassign(edit ledger: Ledger, worker: Count, position: Int) -> Map<Count, Gain> {
  require worker < ledger.shares.size, position >= 0
  proved require ledger.is_sound()

  claim ledger.is_sound() and ledger.only_moved_from(old ledger, worker)
  claim ledger.is_reported_by(result, old ledger, worker)
  claim ledger.shares[worker].has_dropped_out
  claim identical(ledger.shares[worker].extra_blocks, (old ledger).shares[worker].extra_blocks)
  claim if position <= (old ledger).pairs(worker).size {
    ledger.pairs(worker) == (old ledger).pairs(worker)[..position]
  }

  (finished, unfinished) = split(ledger.runs(worker), position)
  chosen = choose_heirs(ledger, worker, unfinished)
  ledger.retire(worker, finished, unfinished, chosen)
}

fn choose_heirs(ledger: Ledger, worker: Count, runs: [Run]) -> List<Count> {
  proved require ledger.is_sound()

  proof walks_fit_in_an_int(ledger)
  proof stored_runs_are_in_the_walk(ledger)
  jobs = runs.map(run => Job { pair_count: run.size(), blocks: ledger.layout.blocks_read_by(run) })
  inherited = List.filled_by(ledger.shares.size, other => {
    share = ledger.shares[other]
    if other == worker or share.has_dropped_out { none } else { some(total_size(share.runs)) }
  })

  heirs.choose(jobs, inherited, holders_of(ledger, ledger.blocks(worker)))
}

fn holders_of(ledger: Ledger, blocks: [Count]) -> Map<Count, Set<Count>> {
  var holders = Map.of(blocks, block => (block, Set.of(ledger.layout.holders_of(block))))
  for worker, share in ledger.shares {
    if share.has_dropped_out { continue }
    for block in share.extra_blocks {
      if edit holders.get(block) is some(workers) { workers.add(worker) }
    }
  }

  holders
}
