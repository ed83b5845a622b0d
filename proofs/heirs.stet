// Shows that the survivors have room for all of the jobs.

part of heirs

spec fn pairs_of(jobs: [Job], at: Int) -> Int {
  claim result >= 0

  jobs.get(at)?.pair_count else 0
}

proof fn order_has_every_job(jobs: [Job], order: [Int]) {
  require is_permutation(order, range_list(0, jobs.size))

  claim order.sum(at => pairs_of(jobs, at)) == jobs.sum(job => job.pair_count)
  claim every at in 0..jobs.size { order.has(at) }
  claim every at in order { 0 <= at < jobs.size }
}

proof fn survivors_have_all_of_the_load(inherited: [Int?]) {
  claim inherited.filter_map(load => load).sum() == inherited.sum(load => load else 0)
  claim inherited.filter_map(load => load).size == inherited.count(load => load is not none)

  if inherited.size > 0 {
    survivors_have_all_of_the_load(inherited[..inherited.size - 1])
  }
}

proof fn room_adds_up(inherited: [Int?], fair_share: Int, room: [Int]) {
  require room.size == inherited.size
  require every worker, load in inherited {
    room[worker] == if load is some(pairs) { fair_share - pairs } else { 0 }
  }

  claim room.sum()
    == fair_share * inherited.count(load => load is not none) - inherited.sum(load => load else 0)

  if room.size > 0 {
    room_adds_up(inherited[..room.size - 1], fair_share, room[..room.size - 1])
  }
}
