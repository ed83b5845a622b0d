// Chooses who takes over each run of a worker that has dropped out.
//
// The aim is for the survivors to inherit about as many pairs as one another, over all dropouts,
// and to fetch few blocks. Any choice of survivors would give a correct plan.

import ./blocks { Count }

// A run that needs a new worker, and the two blocks that it reads, which may be the same one.
pub data Job { pair_count: Int, blocks: [Count; 2] } where pair_count > 0

// Returns a survivor for each job.
//
// `inherited` says how many pairs each worker has inherited so far, and has none for one that's
// gone. `holders` says who holds each block that a job reads.
pub fn choose(jobs: [Job], inherited: [Int?], take holders: Map<Count, Set<Count>>) -> List<Count> {
  if jobs.is_empty() { return [] }
  room = room_below_fair_share(jobs, inherited)
  var chooser = Chooser { room, holders, first_with_room: 0 }
  var heirs: List<Count> = List.filled(jobs.size, 0)

  // The small jobs come last, so that they fill the gaps.
  for at in List.filled_by(jobs.size, at => at).sorted_by(at => -jobs[at].pair_count) {
    heirs[at] = chooser.assign(jobs[at])
  }

  heirs
}

// The survivors' room adds up to at least the jobs, so somebody has room while a job is left.
fn room_below_fair_share(jobs: [Job], inherited: [Int?]) -> List<Int> {
  loads = inherited.filter_map(load => load)
  fair_share = (loads.sum() + jobs.sum(job => job.pair_count)).ceil_div(loads.size)
  inherited.map(load => if load is some(pairs) { fair_share - pairs } else { 0 })
}

type Chooser { room: List<Int>, holders: Map<Count, Set<Count>>, first_with_room: Count }

// A job isn't cut to fit its heir's room, since each piece could cost somebody a block.
fn Chooser.assign(edit self, job: Job) -> Count {
  heir = @best_holder(job) else @anyone_with_room()
  @room[heir] -= job.pair_count
  for block in job.blocks { @holders[block].add(heir) }
  heir
}

// Of the workers with room that hold one of the blocks, prefers those that hold both, and then the
// one with the most room.
fn Chooser.best_holder(self, job: Job) -> Count? {
  var best: Count? = none, best_rank = (false, 0)
  for side, block in job.blocks {
    holders_of_other = @holders[job.blocks[1 - side]]
    for worker in @holders[block] {
      if @room[worker] <= 0 { continue }
      rank = (holders_of_other.has(worker), @room[worker])
      if rank > best_rank { (best, best_rank) = (worker, rank) }
    }
  }

  best
}

fn Chooser.anyone_with_room(edit self) -> Count {
  while @room[@first_with_room] <= 0 { @first_with_room += 1 }
  @first_with_room
}
