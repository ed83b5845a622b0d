// Checks that README.md's steps leave one result for each pair, however late the news comes.

import allpairs { Dropout }

import ./job { Job }

// Worker 2 is given up for lost after 120 pairs, and doesn't know it.
fn job_with_lost_worker() -> Job {
  var job = Job.new(70, 7)
  job.work(2, 120)
  job.save(2)
  _ = job.drop_out(2)
  job
}

test "a position that a lost machine saved doesn't count after its return" {
  var job = job_with_lost_worker()
  job.work(2, 80)
  job.save(2)
  job.bring_back(2)
  _ = job.drop_out(1)
  expect job.plan.pair_count(2) == 220

  takeovers = job.drop_out(2)
  job.expect_clean_finish()
  expect job.plan.dropouts.last() == Dropout { worker: 2, finished: 120 }
  expect takeovers.map(each => (each.worker, each.pair_count)) == [(4, 100)]
}

test "a report that a lost machine sent is never used" {
  var job = job_with_lost_worker()
  late = job.report(2, ahead: 0, speed: 1)
  expect job.rebalance([late]).is_empty()
  job.bring_back(2)
  expect job.rebalance([late]).is_empty()
  _ = job.drop_out(1)
  expect job.rebalance([late]).is_empty()

  for machine in [0, 2] { job.catch_up(machine) }
  job.work(0)
  job.work(2, 50)
  fresh = [job.report(0, ahead: 0, speed: 1), job.report(2, ahead: 0, speed: 1)]
  expect job.rebalance([late] + fresh) == fresh
  expect fresh.map(each => each.position) == [445, 170]
  expect job.plan.pair_count(2) == 195 and job.plan.pair_count(0) == 470
  expect job.rebalance([late]).is_empty()
  job.expect_clean_finish()
}
