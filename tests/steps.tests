// Checks that README.md's steps leave one result for each pair, whatever goes wrong.

import allpairs { Dropout }
import random

import ./job { Job, Message }

// Worker 2 is given up for lost after 120 pairs, and doesn't know it.
fn job_with_lost_worker() -> Job {
  var job = Job.new(70, 7)
  job.work(2, 120)
  job.save(2)
  _ = job.drop_out(2)
  job
}

test "a position that a lost machine saved doesn't count after its return" {
  var job = job_with_lost_worker()
  job.work(2, 80)
  job.save(2)
  job.bring_back(2)
  _ = job.drop_out(1)
  expect job.plan.pair_count(2) == 220

  takeovers = job.drop_out(2)
  job.expect_clean_finish()
  expect job.plan.dropouts.last() == Dropout { worker: 2, finished: 120 }
  expect takeovers.map(each => (each.worker, each.pair_count)) == [(4, 100)]
}

test "a report that a lost machine sent is never used" {
  var job = job_with_lost_worker()
  late = job.report(2, ahead: 0, speed: 1)
  expect job.rebalance([late]).is_empty()
  job.bring_back(2)
  expect job.rebalance([late]).is_empty()
  _ = job.drop_out(1)
  expect job.rebalance([late]).is_empty()

  for machine in [0, 2] { job.catch_up(machine) }
  job.work(0)
  job.work(2, 50)
  fresh = [job.report(0, ahead: 0, speed: 1), job.report(2, ahead: 0, speed: 1)]
  expect job.rebalance([late] + fresh) == fresh
  expect fresh.map(each => each.report.position) == [445, 170]
  expect job.plan.pair_count(2) == 195 and job.plan.pair_count(0) == 470
  expect job.rebalance([late]).is_empty()
  job.expect_clean_finish()
}

test "a lost machine that catches up doesn't take over from its replacement" {
  var job = job_with_lost_worker()
  spare = job.add_machine(2)
  job.bring_back(spare)
  _ = job.drop_out(1)
  for machine in [spare, 2] { job.catch_up(machine) }
  job.work(spare, 30)
  job.work(2)
  for machine in [spare, 2] { job.save(machine) }

  _ = job.drop_out(2)
  expect job.plan.dropouts.last() == Dropout { worker: 2, finished: 150 }
  job.expect_clean_finish()
}

test "a promise outlasts a restart" {
  var job = Job.new(70, 7)
  job.work(0)
  job.work(1, 40)
  job.save(1)
  mine = job.report(1, ahead: 5, speed: 1)
  job.restart(1)
  job.work(1)
  expect job.position(1) == 45

  is_used = each(true, false)
  if is_used {
    _ = job.rebalance([job.report(0, ahead: 0, speed: 1), mine])
  } else {
    expect job.turn_down(mine)
    job.tell_unused(1, mine)
    expect job.rebalance([mine]).is_empty()
  }

  for machine in [0, 1] {
    job.catch_up(machine)
    job.work(machine)
  }

  expect (job.position(0), job.position(1)) == if is_used { (495, 195) } else { (345, 345) }
  job.expect_clean_finish()
}

test "the answer to an earlier report doesn't end a promise, even to stop at the same place" {
  var job = Job.new(70, 7)
  earlier = job.report(1, ahead: 5, speed: 1)
  expect job.turn_down(earlier)
  job.tell_unused(1, earlier)

  _ = job.rebalance([job.report(1, ahead: 5, speed: 1)])
  job.catch_up(1)
  _ = job.report(1, ahead: 5, speed: 1)
  job.restart(1)
  job.tell_unused(1, earlier)
  job.catch_up(1)
  job.work(1)
  expect job.position(1) == 5
  job.expect_clean_finish()
}

// Anything may happen next. A message may arrive at any time after it's sent, and more than once.
fn run_at_random(worker_count: Int, seed: Int) {
  var job = Job.new(24, worker_count), rng = random.new(seed)
  var sent = List<Message>(), turned_down = List<Message>()
  for _ in 0..600 {
    workers = job.workers()
    machine = rng.below(workers.size)
    worker = workers[machine]
    match rng.below(50) {
      0 | 1 if job.can_lose(worker) => { _ = job.drop_out(worker) }
      2..=4 if job.plan.has_dropped_out(worker) => job.bring_back(machine)
      5 if job.plan.has_dropped_out(worker) => job.bring_back(job.add_machine(worker))
      6..=9 => {
        sent.push(job.promise(machine) else job.report(machine, rng.below(5), speed: rng.below(4)))
      }
      10..=13 => { _ = job.rebalance(sent.filter(_ => rng.below(2) == 0)) }
      14..=21 => job.catch_up(machine, rng.below(4))
      22..=27 => job.save(machine)
      28..=31 => job.restart(machine)
      32..=34 if rng.choice(sent.last_items(4)) is some(message) => {
        if job.turn_down(message) { turned_down.push(message) }
      }
      35..=37 => {
        if rng.choice(turned_down.filter(each => each.report.worker == worker)) is some(message) {
          job.tell_unused(machine, message)
        }
      }
      else => job.work(machine, rng.below(4))
    }
  }

  job.expect_clean_finish()
}

test "each pair has one result, whatever restarts, returns and late messages there are" {
  run_at_random(each(2, 3, 7), each(1..=40))
}
