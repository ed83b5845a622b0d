// Users save positions and histories, which only mean something for the same walks in the same
// order. So a change that alters these numbers breaks their unfinished jobs, and needs a new major
// version.

import allpairs { Plan, Report }

import ./rules { pair_counts }

type Fingerprint { value: Int = 0 }

fn Fingerprint.add(edit self, numbers: [Int]) {
  for number in numbers { @value = (@value * 257 + number) % 1_000_000_007 }
}

fn Fingerprint.add_walk(edit self, plan: Plan, worker: Int) {
  for pair in plan.walk(worker) { @add([worker, pair.first, pair.second]) }
}

// Drops a worker a third of the way through its walk, and adds who took over what.
fn Fingerprint.add_dropout(edit self, edit plan: Plan, lost: Int) {
  for takeover in plan.drop_out(lost, finished: plan.pair_count(lost) / 3) {
    @add([takeover.worker, takeover.pair_count])
    @add(takeover.extra_blocks.map(block => block.index))
  }
}

fn after_three_dropouts(worker_count: Int) -> Int {
  var plan = Plan.new(200, worker_count), print = Fingerprint {}
  for lost in [1, 0, 3] { _ = plan.drop_out(lost, finished: plan.pair_count(lost) / 3) }
  for worker in 0..worker_count { print.add_walk(plan, worker) }
  print.value
}

// These use the search, a perfect cover and a ruler.
expect [16, 91, 100].map(after_three_dropouts) == [144_923_249, 859_818_873, 782_864_906]

// With an item to a block, one walk shows which two blocks meet at each distance. The other walks
// are rotations of it.
fn covers(worker_counts: [Int]) -> Int {
  var print = Fingerprint {}
  for count in worker_counts {
    plan = Plan.new(count, count)
    print.add(plan.offsets())
    print.add_walk(plan, 0)
  }

  print.value
}

fn covers_between(low: Int, high: Int) -> Int {
  covers(List.filled_by(high - low + 1, at => low + at))
}

test covers_between {
  1, 64     => 784_912_805
  65, 200   => 323_849_743
  201, 700  => 198_041_809
  701, 1100 => 976_148_170
}

// Of the orders in the range, those that are powers of primes give a perfect cover.
fn covers_of_orders(low: Int, high: Int) -> Int {
  covers(List.filled_by(high - low + 1, at => low + at).map(q => q * q + q + 1))
}

test covers_of_orders {
  33, 64   => 757_385_332
  65, 81   => 53_612_582
  125, 128 => 595_327_701
  256, 257 => 661_113_855
}

expect covers([2000, 4096, 10_000, 65_536, 100_000, 1_000_000]) == 12_289_619

// Ties between heirs depend on the order of the cover's offsets, which no walk shows beforehand.
fn heirs_between(low: Int, high: Int) -> Int {
  var print = Fingerprint {}
  for count in low..=high {
    var plan = Plan.new(3 * count + count / 2, count)
    for lost in [1, 0, count - 1] { print.add_dropout(edit plan, lost) }
  }

  print.value
}

test heirs_between {
  4, 64   => 750_681_259
  65, 200 => 513_222_733
}

fn down_to_one_worker(item_count: Int, worker_count: Int) -> Int {
  var plan = Plan.new(item_count, worker_count), print = Fingerprint {}
  for step in 1..worker_count { print.add_dropout(edit plan, step * 11 % worker_count) }
  for worker in 0..worker_count { print.add_walk(plan, worker) }
  print.value
}

test down_to_one_worker {
  10, 2   => 986_006_794
  9, 20   => 826_631_829
  100, 13 => 409_644_153
  150, 70 => 125_444_598
}

// Who takes which pairs is the package's choice, but every machine has to make the same one.
fn after_rebalances(item_count: Int, worker_count: Int) -> Int {
  var plan = Plan.new(item_count, worker_count), print = Fingerprint {}
  for round in 0..3 {
    reports = List.filled_by(worker_count - round, at => round + at).map(worker => {
      Report { worker, position: plan.pair_count(worker) / 5, speed: (worker * 7 + round) % 5 }
    })

    for change in plan.rebalance(reports) {
      print.add([change.worker, change.pairs_gained, change.pairs_lost])
      print.add((change.blocks_to_fetch + change.blocks_to_release).map(block => block.index))
    }

    print.add_dropout(edit plan, round)
  }

  for worker in 0..worker_count { print.add_walk(plan, worker) }
  print.value
}

test after_rebalances {
  70, 7    => 913_725_153
  9, 20    => 751_316_025
  200, 16  => 169_645_689
  300, 91  => 431_213_919
  450, 100 => 523_394_115
}

// Each round, one worker comes back to inherit from another, and then they all report.
fn after_comebacks(item_count: Int, worker_count: Int) -> Int {
  var plan = Plan.new(item_count, worker_count), print = Fingerprint {}
  for lost in [0, 1, 0, 2] {
    print.add_dropout(edit plan, 3)
    print.add(plan.bring_back(3).map(block => block.index))
    print.add_dropout(edit plan, lost)
    print.add(plan.bring_back(lost).map(block => block.index))
    _ = plan.rebalance(List.filled_by(worker_count, worker => {
      Report { worker, position: plan.pair_count(worker) / 2, speed: 1 + worker % 3 }
    }))
  }

  for worker in 0..worker_count { print.add_walk(plan, worker) }
  print.value
}

test after_comebacks {
  70, 7    => 188_446_187
  9, 20    => 333_310_315
  200, 16  => 353_279_911
  300, 91  => 302_509_682
  450, 100 => 520_271_994
}

// The last pairs of one walk are shared out again and again, so a few tiles are cut into many runs,
// some of which fit a worker's room and some of which don't.
fn after_long_ending(item_count: Int, worker_count: Int, left: Int) -> Int {
  var plan = Plan.new(item_count, worker_count), print = Fingerprint {}
  var positions = pair_counts(plan)
  positions[0] -= left
  for round in 1..=30 {
    reports = List.filled_by(worker_count, worker => {
      speed = Int(worker == round % worker_count) + worker * round * 7919 % 1009 % (1 + round % 7)
      Report { worker, position: positions[worker], speed }
    })

    for change in plan.rebalance(reports) {
      print.add([change.worker, change.pairs_gained, change.pairs_lost])
      print.add((change.blocks_to_fetch + change.blocks_to_release).map(block => block.index))
    }

    for report in reports {
      positions[report.worker] = min(report.position + round % 2, plan.pair_count(report.worker))
    }
  }

  for worker in 0..worker_count { print.add_walk(plan, worker) }
  print.value
}

test after_long_ending {
  300, 7, 1500  => 388_332_776
  400, 16, 4000 => 692_763_234
  600, 40, 4000 => 272_082_550
  900, 70, 5000 => 713_295_570
}
