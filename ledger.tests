import ./run { total_size }

test "a tile that's handed on twice belongs in part to each of three workers" {
  var ledger = Ledger.new(Layout.new(12, 4))

  // Worker 0 starts with the three pairs inside block 0, and gets through one of them.
  (finished, unfinished) = split(ledger.runs(0), 1)
  gains = ledger.retire(0, finished, unfinished, unfinished.map(_ => 1))
  expect gains == Map<Count, Gain>.of_pairs([(1, Gain { pair_count: 14, blocks: [0] })])
  expect ledger.holds(1, 0) and ledger.blocks(1).sorted() == [0, 1, 2, 3]

  // Worker 1 gets through its own 15 pairs, and one more.
  (finished_later, left) = split(ledger.runs(1), 16)
  _ = ledger.retire(1, finished_later, left, left.map(_ => 3))

  expect ledger.owner(Pair { first: 0, second: 1 }) == 0
  expect ledger.owner(Pair { first: 0, second: 2 }) == 1
  expect ledger.owner(Pair { first: 1, second: 2 }) == 3
  expect ledger.owner(Pair { first: 6, second: 7 }) == 2
}

fn move(edit ledger: Ledger, from: Count, length: Int, to: Count) {
  ledger.hand_out(ledger.shorten(from, length).map(run => Handover { run, taker: to }))
}

test "a walk is shortened partway through a tile, and the blocks follow the pairs" {
  var ledger = Ledger.new(Layout.new(70, 7))
  move(edit ledger, from: 1, length: 195, to: 0)
  expect total_size(ledger.runs(0)) == 495 and total_size(ledger.runs(1)) == 195
  expect ledger.owner(Pair { first: 29, second: 44 }) == 1
  expect ledger.owner(Pair { first: 20, second: 45 }) == 0
  expect ledger.blocks(0).sorted() == [0, 1, 2, 3, 4]

  move(edit ledger, from: 0, length: 345, to: 1)
  expect ledger.owner(Pair { first: 20, second: 45 }) == 1
  expect ledger.blocks(0).sorted() == [0, 1, 3]
}

test "a run that moves again and again is only recorded once" {
  var ledger = Ledger.new(Layout.new(70, 7)), records = List<List<Owners>>()
  for _ in 0..5 {
    move(edit ledger, from: 1, length: 195, to: 0)
    move(edit ledger, from: 0, length: 345, to: 1)
    records.push(ledger.owners.values())
  }

  expect records[0].size == 2 and records.all(record => record == records[0])
}

test "only pairs that came by a dropout, and have stayed, are inherited" {
  var ledger = Ledger.new(Layout.new(70, 7))
  move(edit ledger, from: 1, length: 195, to: 0)
  (finished, unfinished) = split(ledger.runs(2), 145)
  _ = ledger.retire(2, finished, unfinished, unfinished.map(_ => 0))
  expect ledger.inherited_pair_count(0) == 200 and ledger.inherited_pair_count(1) == 0

  move(edit ledger, from: 0, length: 525, to: 1)
  move(edit ledger, from: 1, length: 195, to: 0)
  expect ledger.inherited_pair_count(0) == 30

  move(edit ledger, from: 0, length: 50, to: 3)
  expect ledger.inherited_pair_count(0) == 0 and ledger.inherited_pair_count(3) == 0
}

fn leave(edit ledger: Ledger, worker: Count, length: Int, heir: Count) {
  (finished, unfinished) = split(ledger.runs(worker), length)
  _ = ledger.retire(worker, finished, unfinished, unfinished.map(_ => heir))
}

test "a worker is restored with its finished runs, and just the extra blocks that they read" {
  var ledger = Ledger.new(Layout.new(70, 7))
  leave(edit ledger, 2, length: 0, heir: 0)
  leave(edit ledger, 0, length: 350, heir: 1)
  finished = ledger.runs(0)
  expect ledger.blocks(0).sorted() == [0, 1, 2, 3, 5]

  ledger.restore(0)
  expect ledger.runs(0) == finished and ledger.blocks(0).sorted() == [0, 1, 2, 3]
}

test "a restored worker's finished pairs are inherited only if they were before" {
  // Worker 0 has 345 pairs of its own, 150 from a rebalance, and then 200 from a dropout.
  var ledger = Ledger.new(Layout.new(70, 7))
  move(edit ledger, from: 1, length: 195, to: 0)
  leave(edit ledger, 2, length: 145, heir: 0)

  length = each(0, 50, 345, 400, 495, 525, 695)
  for _ in 0..2 {
    leave(edit ledger, 0, length, heir: 3)
    ledger.restore(0)
    expect ledger.inherited_pair_count(0) == max(length - 495, 0)
  }

  leave(edit ledger, 4, length: 300, heir: 0)
  expect ledger.inherited_pair_count(0) == max(length - 495, 0) + 45
}

test "a run that two workers keep leaving to each other is only recorded once" {
  var ledger = Ledger.new(Layout.new(70, 7)), records = List<List<Owners>>()
  for turn in 0..10 {
    leave(edit ledger, turn % 2, length: 0, heir: 1 - turn % 2)
    ledger.restore(turn % 2)
    if turn % 2 == 1 { records.push(ledger.owners.values()) }
  }

  expect records[0].size == 8 and records.all(record => record == records[0])
}
