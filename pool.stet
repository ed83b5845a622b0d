// Holds the runs that a rebalance has freed, and cuts them to fit the workers that take them.

import ./blocks { Count }
import ./ledger { Handover }
import ./run { Run }

pub type Pool {
  pub readonly offers: List<Run>,  // What's left of each run.
  pub readonly rooms: List<Int>,   // How many more pairs each worker has to take.
  pub readonly handovers: List<Handover> = [],
  offers_used_up: Size = 0,
}

// The rooms have to add up to the pairs on offer.
pub fn Pool.new(take offers: List<Run>, take rooms: List<Int>) -> Pool { Pool { offers, rooms } }

// Gives a worker as much of an offer as it has room for.
pub fn Pool.give(edit self, offer: Size, worker: Count) {
  require offer < @offers.size, worker < @rooms.size

  run = @offers[offer]
  count = min(run.size(), @rooms[worker])
  if count == 0 { return }
  @handovers.push(Handover { run: Run { ..run, end: run.start + count }, heir: worker })
  @offers[offer] = Run { ..run, start: run.start + count }
  @rooms[worker] -= count
}

// The first offer that has pairs left. Somebody has to have room.
pub fn Pool.first_offer(edit self) -> Size {
  while @offers[@offers_used_up].size() == 0 { @offers_used_up += 1 }
  @offers_used_up
}
