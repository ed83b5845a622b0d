// Moves pairs from the ends of some survivors' walks to the ends of others'.

import ./blocks { Count }
import ./ledger { Ledger }
import ./run { Run }
import ./takers

// A survivor, the length of its walk, and the length that it should have.
pub data Goal { worker: Count, before: Int, after: Int }

// The goals have to be for different workers, and can't change the total.
pub fn resize(edit ledger: Ledger, goals: [Goal]) {
  var offers = List<Run>(), rooms = List.filled(ledger.shares.size, 0)
  for goal in goals {
    if goal.after < goal.before {
      offers.append(ledger.shorten(goal.worker, goal.after))
    } else {
      rooms[goal.worker] = goal.after - goal.before
    }
  }

  ledger.hand_out(takers.choose(ledger, offers, rooms))
}
