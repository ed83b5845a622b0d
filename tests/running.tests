// Runs a job in which nothing is late or restarts, so that no pair may even be compared twice. Each
// worker has its own plan, and they compare pairs, report and catch up with the history in any
// order, while others rebalance, drop out or return. tests/steps.tests has the harder jobs.

import allpairs { Block, Dropout, Event, Pair, Plan, Report, Walk }
import random

import ./rules { expect_same, holds }

type Worker { id: Int, plan: Plan, walk: Walk, loaded: List<Block>, promise: Int? = none }

fn Worker.new(id: Int, plan: Plan) -> Worker {
  Worker { id, plan, walk: plan.walk(id), loaded: plan.blocks(id) }
}

// It starts again from what the dropout said that it had finished, and has made no promise.
fn Worker.after(lost: Dropout, plan: Plan, take loaded: List<Block>) -> Worker {
  Worker { id: lost.worker, plan, walk: plan.walk(lost.worker, from: lost.finished), loaded }
}

fn Worker.compare_one(edit self, edit compared: Set<Pair>) {
  if @walk.position == @promise { return }
  pair = @walk.next() else return
  expect holds(@loaded, pair.first) and holds(@loaded, pair.second)
  expect compared.add(pair)
}

fn Worker.report(edit self, ahead: Int, speed: Int) -> Report {
  position = min(@walk.position + ahead, @plan.pair_count(@id))
  @promise = position
  Report { worker: @id, position, speed }
}

fn Worker.repeat(edit self, event: Event) {
  match event {
    :dropout(lost) => {
      for takeover in @plan.drop_out(lost.worker, lost.finished) {
        if takeover.worker == @id { @loaded.extend(takeover.extra_blocks) }
      }
    }
    :rebalance(reports) => {
      for change in @plan.rebalance(reports) {
        if change.worker != @id { continue }
        @loaded.retain(block => not change.blocks_to_release.has(block))
        @loaded.extend(change.blocks_to_fetch)
      }

      if reports.any(report => report.worker == @id) { @promise = none }
    }
    :comeback(id) => { _ = @plan.bring_back(id) }
  }

  @walk = @plan.walk(@id, from: @walk.position)
}

test "every pair is compared once, however far behind the workers' plans are" {
  can_come_back = each(false, true)
  var plan = Plan.new(40, each(2, 7, 12)), rng = random.new(each(1..=10))
  var workers = List<Worker>(), compared = Set<Pair>(), reports = List<Report>()
  var gone = List<Dropout>()
  for id in 0..plan.worker_count() { workers.push(Worker.new(id, plan)) }

  while compared.size < 40 * 39 / 2 {
    at = rng.below(workers.size)
    match rng.below(200) {
      0 if workers.size > 1 => {
        lost = workers.remove(at)
        reports.retain(report => report.worker != lost.id)
        _ = plan.drop_out(lost.id, lost.walk.position)
        gone.push(Dropout { worker: lost.id, finished: lost.walk.position })
      }
      1..=10 if reports.any(report => report.speed > 0) or reports.size == workers.size => {
        // With no speed at all, somebody has to be given one.
        reports[0].speed += 1
        _ = plan.rebalance(reports)
        reports.clear()
      }
      11..=30 if workers[at].promise is none => {
        reports.push(workers[at].report(ahead: rng.below(5), speed: rng.below(4)))
      }
      31..=60 => {
        if plan.history.get(workers[at].plan.history.size) is some(event) {
          workers[at].repeat(event)
        }
      }
      61 if can_come_back and not gone.is_empty() => {
        lost = gone.remove(rng.below(gone.size))
        blocks = plan.bring_back(lost.worker)
        workers.push(Worker.after(lost, plan, blocks))
      }
      else => workers[at].compare_one(edit compared)
    }
  }

  for edit worker in workers {
    for event in plan.history[worker.plan.history.size..] { worker.repeat(event) }
    expect worker.walk.next() is none
    expect worker.loaded.sorted_by(block => block.index) == plan.blocks(worker.id)
    expect_same(worker.plan, plan)
  }
}
