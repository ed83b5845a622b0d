// Runs a job in which nothing is late or restarts, so that no pair may even be compared twice. Each
// worker has its own plan, and they compare pairs, report and catch up with the history in any
// order, while others rebalance, drop out or return. tests/steps.tests has the harder jobs.

import random

import ./job { Job, Message }
import ./roster { Roster }

const item_count = 40
const pair_count = item_count * (item_count - 1) / 2

test "every pair is compared once, however far behind the workers' plans are" {
  can_come_back = each(false, true)
  var job = Job.new(item_count, each(2, 7, 12)), rng = random.new(each(1..=10))
  var roster = Roster.new(job.plan.worker_count()), sent = List<Message>()

  // No machine is replaced, so each has its worker's number.
  while job.compared.size < pair_count {
    at = rng.below(roster.survivors.size)
    worker = roster.survivors[at]
    match rng.below(200) {
      0 if roster.survivors.size > 1 => {
        // It saves all that it has done, and does no more until it's back.
        job.save(worker)
        _ = job.drop_out(roster.lose(at))
        sent.retain(each => each.report.worker != worker)
      }
      1..=10 if sent.any(each => each.report.speed > 0) or sent.size == roster.survivors.size => {
        // With no speed at all, somebody has to be given one.
        sent[0].report.speed += 1
        expect job.rebalance(sent) == sent
        sent.clear()
      }
      11..=30 if job.promise(worker) is none => {
        sent.push(job.report(worker, ahead: rng.below(5), speed: rng.below(4)))
      }
      31..=60 => job.catch_up(worker, 1)
      61 if can_come_back and not roster.gone.is_empty() => {
        back = roster.bring_back(rng.below(roster.gone.size))
        job.bring_back(back)
        job.catch_up(back)
      }
      else => job.work(worker, 1)
    }
  }

  job.expect_clean_finish()
  expect Set.of(job.compared).size == pair_count and job.compared.size == pair_count
}
