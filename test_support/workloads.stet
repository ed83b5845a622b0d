// The reports that test_support/rebalance_cost.stet times, and that the programs in slow/ measure.

import allpairs { Plan, Report }
import random

pub type Speeds =
  | one_slow
  | within_5
  | within_10
  | within_50
  | within_1000_times
  | powers_of_two
  | half_idle
  | half_idle_and_uneven
  | one_working

// Some kinds of speeds single out one worker, which is the chosen one.
pub fn Speeds.reports(self, positions: [Int], chosen: Int, edit rng: random.Rng) -> List<Report> {
  var reports = List<Report>()
  for worker, position in positions {
    reports.push(Report { worker, position, speed: @draw(worker == chosen, edit rng) })
  }

  reports
}

fn Speeds.draw(self, is_chosen: Bool, edit rng: random.Rng) -> Int {
  match self {
    :one_slow => if is_chosen { 1 } else { 2 }
    :within_5 => 950 + rng.below(101)
    :within_10 => 90 + rng.below(21)
    :within_50 => 500 + rng.below(1001)
    :within_1000_times => 1 + rng.below(1000)
    :powers_of_two => 1 << rng.below(32)
    :half_idle => rng.below(2)
    :half_idle_and_uneven => if is_chosen { 1 } else { rng.below(2) * (1000 + rng.below(1000)) }
    :one_working => Int(is_chosen)
  }
}

// Everybody has finished but worker 0, which has some pairs left.
pub fn positions_near_the_end(plan: Plan, left: Int) -> List<Int> {
  var positions = List<Int>()
  for worker in 0..plan.worker_count() { positions.push(plan.pair_count(worker)) }
  positions[0] -= left
  positions
}

// Every worker reports a speed within 10% of the mean, and then moves on by that many pairs.
pub fn straggler_round(edit positions: List<Int>, round: Int) -> List<Report> {
  reports = List.filled_by(positions.size, worker => {
    Report { worker, position: positions[worker], speed: 90 + worker * round * 7919 % 1009 % 21 }
  })

  for report in reports { positions[report.worker] += report.speed }
  reports
}
