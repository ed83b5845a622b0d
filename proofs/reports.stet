// Follows a rebalance's reports as they're sorted, and turned into loads, portions and goals.

part of allpairs

spec fn Plan.are_loads_of(self, loads: [Load], reports: [Report]) -> Bool {
  loads.size == reports.size and is_in_order(reports) and every at, report in reports {
    @is_good(report)
      and loads[at].unfinished == @unfinished(report)
      and loads[at].speed == report.speed
  }
}

spec fn are_goals_for(goals: [Goal], reports: [Report], loads: [Load], portions: [Int]) -> Bool {
  goals.size == reports.size
    and loads.size == reports.size
    and portions.size == reports.size
    and every at, goal in goals {
      goal.worker == reports[at].worker
        and goal.before == reports[at].position + loads[at].unfinished
        and goal.after == reports[at].position + portions[at]
    }
}

proof fn order_changes_no_verdict(plan: Plan, reports: [Report], ordered: [Report]) {
  require is_permutation(ordered, reports)

  claim plan.can_rebalance(ordered) == plan.can_rebalance(reports)
  claim every problem: Problem {
    if plan.is_fault_of(ordered, problem) { plan.is_fault_of(reports, problem) }
  }

  claim every problem: Problem {
    if plan.is_fault_of(reports, problem) { not plan.can_rebalance(reports) }
  }
}

proof fn walks_in_order_fit(plan: Plan, reports: [Report], limit: Count) {
  require limit <= plan.worker_count(), is_in_order(reports)
  require every report in reports { 0 <= report.worker < limit }

  claim reports.size <= limit
  claim reports.sum(report => plan.pairs(report.worker).size) <= plan.ledger.first_walks(limit).size

  if reports.last() is some(last) {
    walks_in_order_fit(plan, reports[..reports.size - 1], last.worker)
    first_walks_grow(plan.ledger, last.worker + 1, limit)
  }
}

// The sums over the loads are the sums over the reports.
proof fn loads_add_up(plan: Plan, reports: [Report], loads: [Load]) {
  require plan.are_loads_of(loads, reports)

  claim loads.sum(load => load.unfinished) == reports.sum(report => plan.unfinished(report))
  claim loads.sum(load => load.speed) == reports.sum(report => report.speed)

  if loads.size > 0 {
    loads_add_up(plan, reports[..loads.size - 1], loads[..loads.size - 1])
  }
}

// A worker could be given all of the unfinished pairs without overflow.
proof fn loads_fit(plan: Plan, reports: [Report], loads: [Load]) {
  require plan.are_loads_of(loads, reports)

  spec total = loads.sum(load => load.unfinished)

  claim loads.size <= max_count and total <= Int.max_value()
  claim every report in reports { report.position + total <= Int.max_value() }

  walks_fit_in_an_int(plan.ledger)
  walks_in_order_fit(plan, reports, plan.worker_count())
  loads_add_up(plan, reports, loads)
  prove total + reports.sum(report => report.position)
    == reports.sum(report => plan.pairs(report.worker).size)
  prove every report in reports { 0 <= report.position <= reports.sum(each => each.position) }
}

proof fn goals_add_up(goals: [Goal], reports: [Report], loads: [Load], portions: [Int]) {
  require are_goals_for(goals, reports, loads, portions)

  claim goals.sum(goal => goal.after - goal.before)
    == portions.sum() - loads.sum(load => load.unfinished)

  if goals.size > 0 {
    last = goals.size - 1
    goals_add_up(goals[..last], reports[..last], loads[..last], portions[..last])
  }
}

proof fn goals_are_allowed(
  plan: Plan,
  reports: [Report],
  loads: [Load],
  portions: [Int],
  goals: [Goal],
) {
  require plan.are_loads_of(loads, reports), are_goals_for(goals, reports, loads, portions)
  require portions.sum() == loads.sum(load => load.unfinished)

  claim are_goals_of(goals, plan.ledger) and goals.sum(goal => goal.after - goal.before) == 0

  goals_add_up(goals, reports, loads, portions)
}

proof fn same_workers_survive(before: Ledger, after: Ledger, goals: [Goal]) {
  require meets_goals(after, before, goals)

  claim every worker, share in after.shares {
    share.has_dropped_out == before.shares[worker].has_dropped_out
  }
}

proof fn shares_are_fair(
  before: Plan,
  after: Plan,
  reports: [Report],
  loads: [Load],
  portions: [Int],
  goals: [Goal],
) {
  require before.are_loads_of(loads, reports), is_fair(loads, portions)
  require are_goals_for(goals, reports, loads, portions),
    meets_goals(after.ledger, before.ledger, goals)

  claim after.has_fair_shares(before, reports)
  claim every report in reports {
    before.pairs(report.worker)[..report.position].is_prefix_of(after.pairs(report.worker))
  }

  prove every at, report in reports {
    after.unfinished(report) == portions[at]
      and before.pairs(report.worker)[..report.position].is_prefix_of(after.pairs(report.worker))
  } by {
    prove meets(after.ledger, before.ledger, goals[at])
  }

  loads_add_up(before, reports, loads)
  prove reports.map(report => after.unfinished(report)) == portions
}

proof fn order_changes_no_share(before: Plan, after: Plan, reports: [Report], ordered: [Report]) {
  require is_permutation(ordered, reports), after.has_fair_shares(before, ordered)

  claim after.has_fair_shares(before, reports)

  permutation_sum(ordered, reports, report => report.speed)
}

proof fn only_reporters_change(
  before: Plan,
  after: Plan,
  reports: [Report],
  ordered: [Report],
  goals: [Goal],
) {
  require is_permutation(ordered, reports), meets_goals(after.ledger, before.ledger, goals)
  require goals.size == ordered.size, every at, goal in goals { goal.worker == ordered[at].worker }

  claim every worker in 0..after.worker_count() {
    after.has_same_share(before, worker)
      or (reports.any(report => report.worker == worker)
        and any goal in goals { goal.worker == worker and goal.after != goal.before })
  }
}

spec fn Plan.lists_difference(
  self,
  list: [Block],
  indexes: Set<Count>,
  left_out: Set<Count>,
) -> Bool {
  @is_block_list(list) and every item in 0..@item_count() {
    index = @ledger.layout.blocks.block_of(item)
    list.any(block => block.has(item)) == (indexes.has(index) and not left_out.has(index))
  }
}

proof fn growth_is_listed(
  smaller: Plan,
  larger: Plan,
  worker: Count,
  pair_count: Int,
  added: [Block],
) {
  require pair_count > 0, larger.ledger.has_grown_by(smaller.ledger, worker, pair_count)

  spec (few, many) =
    (smaller.ledger.shares[worker].extra_blocks, larger.ledger.shares[worker].extra_blocks)

  require larger.lists_difference(added, many, few) or smaller.lists_difference(added, many, few)

  claim larger.has_added(smaller, worker, pair_count, added)

  prove every item in 0..larger.item_count() {
    Int(larger.holds(worker, item))
      == Int(smaller.holds(worker, item)) + Int(added.any(block => block.has(item)))
  } by {
    index = larger.ledger.layout.blocks.block_of(item)
    prove added.any(block => block.has(item)) == (many.has(index) and not few.has(index))
    cases larger.ledger.layout.holds(worker, index)
  }
}

proof fn fetched_block_is_read(before: Plan, after: Plan, change: Change, block: Block) {
  require identical(after.ledger.layout, before.ledger.layout), after.has_changed(before, change)
  require change.blocks_to_fetch.has(block)

  claim after.has_gained_a_reader(before, change.worker, block)

  worker = change.worker
  blocks = after.ledger.layout.blocks
  prove after.has_added(before, worker, change.pairs_gained, change.blocks_to_fetch)
  prove after.is_block(block) and block.has(block.start)
  prove change.blocks_to_fetch.any(each => each.has(block.start))
  prove after.holds(worker, block.start) and not before.holds(worker, block.start)
  prove blocks.span(block.index).start == block.start and blocks.span(block.index).end == block.end
  prove blocks.block_of(block.start) == block.index
  prove not after.is_dealt(worker, block.start)
  held_block_is_needed(after, worker, block)
  walk_reads_only_held_blocks(before.ledger, worker)
  prove every pair in before.pairs(worker) {
    not block.has(pair.first) and not block.has(pair.second)
  }
}
