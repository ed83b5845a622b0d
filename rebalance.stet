// Moves pairs from the ends of some survivors' walks to the ends of others'.

part proofs/rebalance

import ./blocks { Count }
import ./ledger { Handover, Ledger, cut_is_accounted_for, pairs_for, times_in }
import ./pool { shares_out }
import ./run { Run, pairs_in, sizes_add_up }
import ./takers
import ./tile { Pair }

// A survivor, the length of its walk, and the length that it should have.
pub data Goal { worker: Count, before: Int, after: Int } where before >= 0 and after >= 0

pub fn resize(edit ledger: Ledger, goals: [Goal]) {
  proved require ledger.is_sound(), are_goals_of(goals, ledger)
  proved require goals.sum(goal => goal.after - goal.before) == 0

  claim never panics
  claim terminates
  claim ledger.is_sound() and meets_goals(ledger, old ledger, goals)

  spec first = ledger
  var offers = List<Run>(), rooms = List.filled(ledger.shares.size, 0)
  for at, goal in goals {
    invariant ledger.is_sound_with(offers) and every run in offers { run.size() > 0 }

    // The walks so far have been shortened, or have their rooms, and the others are untouched.
    invariant is_ready(ledger, first, goals[..at], rooms)
    invariant rooms.sum() - pairs_in(offers).size
      == goals[..at].sum(each => each.after - each.before)

    spec (earlier, earlier_rooms) = (ledger, rooms)
    proof goal_is_untouched(ledger, first, goals, at, rooms)
    if goal.after < goal.before {
      freed = ledger.shorten(goal.worker, goal.after)
      proof cut_is_accounted_for(earlier, ledger, goal.worker, offers, freed)
      offers.append(freed)
    } else {
      rooms[goal.worker] = goal.after - goal.before
    }

    proof one_more_is_ready(first, earlier, ledger, goals, at, earlier_rooms, rooms)
  }

  spec (ready, all_offers, all_rooms) = (ledger, offers, rooms)
  proof sizes_add_up(offers)
  handovers = takers.choose(ledger, offers, rooms)
  proof handovers_are_allowed(ledger, first, goals, all_offers, all_rooms, handovers)
  ledger.hand_out(handovers)
  proof full_rooms_meet_the_goals(first, ready, ledger, goals, all_rooms, handovers)
}

// Whether the goals are for different survivors, and start from their walks.
pub spec fn are_goals_of(goals: [Goal], ledger: Ledger) -> Bool {
  goals.all_distinct(goal => goal.worker) and every goal in goals {
    goal.worker < ledger.shares.size
      and not ledger.shares[goal.worker].has_dropped_out
      and goal.before == ledger.pairs(goal.worker).size
  }
}

// Whether each goal has been met, and no other worker has changed.
pub spec fn meets_goals(after: Ledger, before: Ledger, goals: [Goal]) -> Bool {
  identical(after.layout, before.layout)
    and (every goal in goals { meets(after, before, goal) })
    and every worker in 0..after.shares.size {
      goals.any(goal => goal.worker == worker)
        or identical(after.shares[worker], before.shares[worker])
    }
}

pub spec fn meets(after: Ledger, before: Ledger, goal: Goal) -> Bool {
  if goal.after < goal.before {
    before.has_grown_by(after, goal.worker, goal.before - goal.after)
  } else {
    after.has_grown_by(before, goal.worker, goal.after - goal.before)
  }
}
