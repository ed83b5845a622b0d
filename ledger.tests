test "a tile that's handed on twice belongs in part to each of three workers" {
  var ledger = Ledger.new(Layout.new(12, 4))

  // Worker 0 starts with the three pairs inside block 0, and gets through one of them.
  (finished, unfinished) = split(ledger.runs(0), 1)
  gains = ledger.retire(0, finished, unfinished, unfinished.map(_ => 1))
  expect gains == Map<Count, Gain>.of_pairs([(1, Gain { pair_count: 14, blocks: [0] })])
  expect ledger.holds(1, 0) and ledger.blocks(1).sorted() == [0, 1, 2, 3]

  // Worker 1 gets through its own 15 pairs, and one more.
  (finished_later, left) = split(ledger.runs(1), 16)
  _ = ledger.retire(1, finished_later, left, left.map(_ => 3))

  expect ledger.owner(Pair { first: 0, second: 1 }) == 0
  expect ledger.owner(Pair { first: 0, second: 2 }) == 1
  expect ledger.owner(Pair { first: 1, second: 2 }) == 3
  expect ledger.owner(Pair { first: 6, second: 7 }) == 2
}

fn move(edit ledger: Ledger, from: Count, length: Int, to: Count) {
  ledger.hand_out(ledger.shorten(from, length).map(run => Handover { run, heir: to }))
}

test "a walk is shortened partway through a tile, and the blocks follow the pairs" {
  var ledger = Ledger.new(Layout.new(70, 7))
  move(edit ledger, from: 1, length: 195, to: 0)
  expect total_size(ledger.runs(0)) == 495 and total_size(ledger.runs(1)) == 195
  expect ledger.owner(Pair { first: 29, second: 44 }) == 1
  expect ledger.owner(Pair { first: 20, second: 45 }) == 0
  expect ledger.blocks(0).sorted() == [0, 1, 2, 3, 4]

  move(edit ledger, from: 0, length: 345, to: 1)
  expect ledger.owner(Pair { first: 20, second: 45 }) == 1
  expect ledger.blocks(0).sorted() == [0, 1, 3]
}

test "a run that moves again and again is only recorded once" {
  var ledger = Ledger.new(Layout.new(70, 7))
  for _ in 0..5 {
    move(edit ledger, from: 1, length: 195, to: 0)
    move(edit ledger, from: 0, length: 345, to: 1)
  }

  expect ledger.handovers.values().map(handovers => handovers.size) == [1, 1]
}

test "only pairs that came by a dropout, and have stayed, are inherited" {
  var ledger = Ledger.new(Layout.new(70, 7))
  move(edit ledger, from: 1, length: 195, to: 0)
  (finished, unfinished) = split(ledger.runs(2), 145)
  _ = ledger.retire(2, finished, unfinished, unfinished.map(_ => 0))
  expect ledger.inherited_pair_count(0) == 200 and ledger.inherited_pair_count(1) == 0

  move(edit ledger, from: 0, length: 525, to: 1)
  move(edit ledger, from: 1, length: 195, to: 0)
  expect ledger.inherited_pair_count(0) == 30

  move(edit ledger, from: 0, length: 50, to: 3)
  expect ledger.inherited_pair_count(0) == 0 and ledger.inherited_pair_count(3) == 0
}
