// Chooses who takes over each run of a worker that has dropped out.
//
// The aim is for the survivors to inherit about as many pairs as one another, over all dropouts,
// and to fetch few blocks. Any choice of survivors would give a correct plan.

part proofs/heirs

import ./blocks { Count, max_count }

// A run that needs an heir: its size, and the two blocks that it reads, which may be the same one.
pub data LostRun { pair_count: Int, blocks: [Count; 2] } where pair_count > 0

// Returns a survivor for each run.
//
// `inherited` says how many pairs each worker has inherited so far, and has none for one that's
// gone. `holders` says who holds each block that a run reads.
pub fn choose(
  runs: [LostRun],
  inherited: [Int?],
  take holders: Map<Count, Set<Count>>,
) -> List<Count> {
  proved require can_choose(runs, inherited, holders)

  claim never panics
  claim terminates
  claim result.size == runs.size
  claim every heir in result { heir < inherited.size and inherited[heir] is not none }

  if runs.is_empty() { return [] }
  room = room_below_fair_share(runs, inherited)
  var chooser = Chooser { room, holders, first_with_room: 0 }
  var heirs: List<Count> = List.filled(runs.size, 0)

  // The small runs come last, so that they fill the gaps.
  order = List.filled_by(runs.size, at => at).sorted_by(at => -runs[at].pair_count)
  proof order_has_every_run(runs, order)
  for done, at in order {
    invariant chooser.room.sum() >= order[done..].sum(next => pairs_of(runs, next))
    invariant every worker, left in chooser.room { left <= 0 or inherited[worker] is not none }
    invariant every run in runs {
      every block in run.blocks { chooser.holders.has(block) }
    }

    invariant every placed in order[..done] {
      heirs[placed] < inherited.size and inherited[heirs[placed]] is not none
    }

    prove order[done..].sum(next => pairs_of(runs, next))
      == runs[at].pair_count + order[done + 1..].sum(next => pairs_of(runs, next))
    prove order[done + 1..].sum(next => pairs_of(runs, next)) >= 0
    heirs[at] = chooser.assign(runs[at])
  }

  heirs
}

// The survivors' room adds up to at least the runs, so somebody has room while a run is left.
fn room_below_fair_share(runs: [LostRun], inherited: [Int?]) -> List<Int> {
  proved require any load in inherited { load is not none }
  proved require loads_fit(runs, inherited)

  claim never panics
  claim result.size == inherited.size and result.sum() >= runs.sum(run => run.pair_count)
  claim every worker, left in result { left <= 0 or inherited[worker] is not none }

  loads = inherited.filter_map(load => load)
  proof survivors_have_all_of_the_load(inherited)
  fair_share = (loads.sum() + runs.sum(run => run.pair_count)).ceil_div(loads.size)
  room = inherited.map(load => if load is some(pairs) { fair_share - pairs } else { 0 })
  proof room_adds_up(inherited, fair_share, room)
  room
}

type Chooser { room: List<Int>, holders: Map<Count, Set<Count>>, first_with_room: Count }
  claim @first_with_room <= @room.size <= max_count
  claim every worker in 0..@first_with_room { @room[worker] <= 0 }
  claim are_workers(@holders, @room.size)

// A run isn't cut to fit its heir's room, since each piece could cost somebody a block.
fn Chooser.assign(edit self, run: LostRun) -> Count {
  proved require @room.sum() > 0, every block in run.blocks { @holders.has(block) }

  claim never panics
  claim result < @room.size and (old @room)[result] > 0
  claim @room == (old @room).with_item_at(result, (old @room)[result] - run.pair_count)
  claim every block: Count { @holders.has(block) == (old @holders).has(block) }

  heir = @best_holder(run) else @anyone_with_room()
  @room[heir] -= run.pair_count
  for block in run.blocks { @holders[block].add(heir) }
  heir
}

// Of the workers with room that hold one of the blocks, prefers those that hold both, and then the
// one with the most room.
fn Chooser.best_holder(self, run: LostRun) -> Count? {
  proved require every block in run.blocks { @holders.has(block) }

  claim never panics
  claim if result is some(worker) { worker < @room.size and @room[worker] > 0 }

  var best: Count? = none, best_rank = (false, 0)
  for side, block in run.blocks {
    // Every worker that holds both blocks is among the holders of the first.
    if best_rank.0 { break }
    holders_of_other = @holders[run.blocks[1 - side]]
    for worker in @holders[block] {
      if @room[worker] <= 0 { continue }
      rank = (side == 0 and holders_of_other.has(worker), @room[worker])
      if rank > best_rank { (best, best_rank) = (worker, rank) }
    }
  }

  best
}

fn Chooser.anyone_with_room(edit self) -> Count {
  proved require @room.sum() > 0

  claim never panics
  claim terminates
  claim result < @room.size and @room[result] > 0

  while @room[@first_with_room] <= 0 {
    decreases @room.size - @first_with_room

    @first_with_room += 1
  }

  @first_with_room
}

// The claims above are written in terms of these definitions, which are never compiled.

pub spec fn can_choose(
  runs: [LostRun],
  inherited: [Int?],
  holders: Map<Count, Set<Count>>,
) -> Bool {
  inherited.size <= max_count
    and (runs.size == 0 or any load in inherited { load is not none })
    and loads_fit(runs, inherited)
    and are_workers(holders, inherited.size)
    and every run in runs {
      every block in run.blocks { holders.has(block) }
    }
}

pub spec fn loads_fit(runs: [LostRun], inherited: [Int?]) -> Bool {
  (every load in inherited { (load else 0) >= 0 })
    and inherited.sum(load => load else 0) + runs.sum(run => run.pair_count) <= Int.max_value()
}

pub spec fn are_workers(holders: Map<Count, Set<Count>>, worker_count: Int) -> Bool {
  every _, workers in holders {
    every worker in workers { worker < worker_count }
  }
}
