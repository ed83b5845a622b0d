// Checks a rebalance's reports, and turns them into the lengths that the walks should have.

part of allpairs

// The reports have to be in order of worker, so that any repeats are side by side.
fn Plan.checked_loads(self, reports: [Report]) -> List<Load> fails Problem {
  proved require every at in 1..reports.size { reports[at - 1].worker <= reports[at].worker }

  claim never panics
  claim terminates
  claim if fails problem { @is_fault_of(reports, problem) }
  claim if succeeds {
    @are_loads_of(result, reports) and any load in result { load.speed > 0 }
  }

  var loads = List<Load>()
  for at, report in reports {
    invariant @are_loads_of(loads, reports[..at])

    if at > 0 and reports[at - 1].worker == report.worker {
      fail Problem.repeated_worker(report.worker)
    }

    if @has_dropped_out(report.worker) { fail Problem.already_dropped_out(report.worker) }
    pair_count = @pair_count(report.worker)
    if not 0 <= report.position <= pair_count { fail Problem.bad_position(report.position) }
    if not 0 <= report.speed <= max_speed { fail Problem.bad_speed(report.speed) }
    loads.push(Load { unfinished: pair_count - report.position, speed: report.speed })
  }

  if loads.all(load => load.speed == 0) { fail Problem.no_speed }
  loads
}

fn goals_for(reports: [Report], loads: [Load], portions: [Int]) -> List<Goal> {
  proved require loads.size == reports.size, portions.size == reports.size
  proved require every at, report in reports {
    0 <= report.worker <= max_count
      and report.position >= 0
      and portions[at] >= 0
      and report.position + max(loads[at].unfinished, portions[at]) <= Int.max_value()
  }

  claim never panics
  claim are_goals_for(result, reports, loads, portions)

  var goals = List<Goal>()
  for at, report in reports {
    goals.push(Goal {
      worker: report.worker,
      before: report.position + loads[at].unfinished,
      after: report.position + portions[at],
    })
  }

  goals
}
