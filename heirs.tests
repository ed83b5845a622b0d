fn lost(pair_count: Int) -> LostRun { LostRun { pair_count, blocks: [0, 1] } }

fn holding(block_0: [Count], block_1: [Count]) -> Map<Count, Set<Count>> {
  Map.of_pairs([(0, Set.of(block_0)), (1, Set.of(block_1))])
}

test "a worker with both blocks comes before one with either, and that before one with neither" {
  expect choose([lost(9), lost(9), lost(9)], [0, 0, 0], holding([1, 2], [2])) == [2, 1, 0]
}

test "a worker that's gone, or has inherited its fair share, is passed over" {
  expect choose([lost(9)], [none, 50, 0], holding([0, 1], [0, 1])) == [2]
}

test "the large runs are placed first" {
  expect choose([lost(5), lost(10), lost(5)], [0, 0], holding([0], [0])) == [1, 0, 1]
}

test "with no runs, no survivor is needed" { expect choose([], [none], Map()).is_empty() }

test "nobody at or above the fair share gets another run" (sizes: List<u8>, loads: List<u8?>) {
  runs = sizes.map(size => lost(Int(size) + 1))
  inherited = loads.map(load => load.map(pairs => Int(pairs))) + [some(0)]
  survivors = inherited.filter_map(load => load)
  total = survivors.sum() + runs.sum(each => each.pair_count)

  var after = copy inherited, smallest_run = Map<Count, Int>()
  for at, heir in choose(runs, inherited, holding([0], [])) {
    size = runs[at].pair_count
    after[heir] = (after[heir] else panic("a worker that's gone was chosen")) + size
    smallest_run[heir] = min(smallest_run.get(heir) else size, size)
  }

  for heir, size in smallest_run {
    expect after[heir] is some(load) and (load - size) * survivors.size < total
  }
}
