// Shows that shortening some walks, and then filling the rooms of others, meets every goal.

part of rebalance

// Whether the walks that are too long have been shortened, and the others' rooms worked out.
spec fn is_ready(ledger: Ledger, first: Ledger, goals: [Goal], rooms: [Int]) -> Bool {
  identical(ledger.layout, first.layout)
    and rooms.size == ledger.shares.size
    and (every goal in goals { is_ready_for(ledger, first, goal, rooms) })
    and every worker, room in rooms {
      room >= 0
        and (goals.any(goal => goal.worker == worker)
          or (room == 0 and identical(ledger.shares[worker], first.shares[worker])))
    }
}

spec fn is_ready_for(ledger: Ledger, first: Ledger, goal: Goal, rooms: [Int]) -> Bool {
  require identical(ledger.layout, first.layout), rooms.size == ledger.shares.size

  goal.worker < rooms.size
    and if goal.after < goal.before {
      rooms[goal.worker] == 0 and meets(ledger, first, goal)
    } else {
      rooms[goal.worker] == goal.after - goal.before
        and identical(ledger.shares[goal.worker], first.shares[goal.worker])
    }
}

proof fn goal_is_untouched(ledger: Ledger, first: Ledger, goals: [Goal], at: Size, rooms: [Int]) {
  require at < goals.size, are_goals_of(goals, first), is_ready(ledger, first, goals[..at], rooms)

  spec worker = goals[at].worker

  claim worker < rooms.size and rooms[worker] == 0 and not ledger.shares[worker].has_dropped_out
  claim identical(ledger.shares[worker], first.shares[worker])
  claim ledger.pairs(worker) == first.pairs(worker)
    and ledger.pairs(worker).size == goals[at].before
}

proof fn one_more_is_ready(
  first: Ledger,
  before: Ledger,
  after: Ledger,
  goals: [Goal],
  at: Size,
  earlier_rooms: [Int],
  rooms: [Int],
) {
  require at < goals.size,
    are_goals_of(goals, first),
    is_ready(before, first, goals[..at], earlier_rooms)
  require identical(after.layout, first.layout), rooms.size == earlier_rooms.size
  require is_ready_for(after, first, goals[at], rooms)
  require every worker, room in rooms {
    worker == goals[at].worker
      or (room == earlier_rooms[worker] and identical(after.shares[worker], before.shares[worker]))
  }

  claim is_ready(after, first, goals[..at + 1], rooms)

  prove every goal in goals[..at] { is_ready_for(after, first, goal, rooms) }
}

proof fn handovers_are_allowed(
  ledger: Ledger,
  first: Ledger,
  goals: [Goal],
  offers: [Run],
  rooms: [Int],
  handovers: [Handover],
) {
  require are_goals_of(goals, first), is_ready(ledger, first, goals, rooms)
  require ledger.is_sound_with(offers), shares_out(handovers, offers, rooms)

  spec runs = handovers.map(handover => handover.run)

  claim ledger.is_sound_with(runs)
  claim every handover in handovers {
    handover.run.size() > 0
      and handover.taker < ledger.shares.size
      and not ledger.shares[handover.taker].has_dropped_out
  }

  prove every pair: Pair {
    times_in(runs, pair) == handovers.count(each => each.run.has(pair))
  }
}

proof fn full_rooms_meet_the_goals(
  first: Ledger,
  ready: Ledger,
  after: Ledger,
  goals: [Goal],
  rooms: [Int],
  handovers: [Handover],
) {
  require is_ready(ready, first, goals, rooms), after.has_handed_out(ready, handovers)
  require every worker, room in rooms { pairs_for(worker, handovers) == room }

  claim meets_goals(after, first, goals)

  prove every goal in goals { meets(after, first, goal) }
}
