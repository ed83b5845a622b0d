// Shows that the survivors have room for all of the runs.

part of heirs

spec fn pairs_of(runs: [LostRun], at: Int) -> Int {
  claim result >= 0

  runs.get(at)?.pair_count else 0
}

proof fn order_has_every_run(runs: [LostRun], order: [Int]) {
  require is_permutation(order, range_list(0, runs.size))

  claim order.sum(at => pairs_of(runs, at)) == runs.sum(run => run.pair_count)
  claim every at in 0..runs.size { order.has(at) }
  claim every at in order { 0 <= at < runs.size }
}

proof fn survivors_have_all_of_the_load(inherited: [Int?]) {
  claim inherited.filter_map(load => load).sum() == inherited.sum(load => load else 0)
  claim inherited.filter_map(load => load).size == inherited.count(load => load is not none)

  if inherited.size > 0 {
    survivors_have_all_of_the_load(inherited[..inherited.size - 1])
  }
}

proof fn room_adds_up(inherited: [Int?], fair_share: Int, room: [Int]) {
  require room.size == inherited.size
  require every worker, load in inherited {
    room[worker] == if load is some(pairs) { fair_share - pairs } else { 0 }
  }

  claim room.sum()
    == fair_share * inherited.count(load => load is not none) - inherited.sum(load => load else 0)

  if room.size > 0 {
    room_adds_up(inherited[..room.size - 1], fair_share, room[..room.size - 1])
  }
}
