import ./run { split }

test "a tile that's handed on twice belongs in part to each of three workers" {
  var ledger = Ledger.new(Layout.new(12, 4))

  // Worker 0 starts with the three pairs inside block 0, and gets through one of them.
  (finished, unfinished) = split(ledger.runs(0), 1)
  gains = ledger.retire(0, finished, unfinished, unfinished.map(_ => 1))
  expect gains == Map<Count, Gain>.of_pairs([(1, Gain { pair_count: 14, blocks: [0] })])
  expect ledger.holds(1, 0) and ledger.blocks(1).sorted() == [0, 1, 2, 3]

  // Worker 1 gets through its own 15 pairs, and one more.
  (finished_later, left) = split(ledger.runs(1), 16)
  _ = ledger.retire(1, finished_later, left, left.map(_ => 3))

  expect ledger.owner(Pair { first: 0, second: 1 }) == 0
  expect ledger.owner(Pair { first: 0, second: 2 }) == 1
  expect ledger.owner(Pair { first: 1, second: 2 }) == 3
  expect ledger.owner(Pair { first: 6, second: 7 }) == 2
}
