// Holds the runs that a rebalance has freed, and cuts them to fit the workers that take them. In
// whatever order they're given out, no pair is lost or repeated, and nobody gets too many.

import ./blocks { Count }
import ./ledger { Handover, pairs_for, times_in }
import ./run { Run }
import ./tile { Pair }

pub type Pool {
  pub readonly offers: List<Run>,  // What's left of each run.
  pub readonly rooms: List<Int>,   // How many more pairs each worker has to take.
  pub readonly handovers: List<Handover>,
  offers_used_up: Size = 0,
  pub readonly starting_offers: ProofOnly<List<Run>>,
  pub readonly starting_rooms: ProofOnly<List<Int>>,
}
  claim @offers.size == @starting_offers.size and @rooms.size == @starting_rooms.size
  claim @rooms.sum() == @offers.sum(run => run.size())
  claim @offers_used_up <= @offers.size
    and every at in 0..@offers_used_up { @offers[at].size() == 0 }
  claim every at, run in @offers { run.tile == @starting_offers[at].tile }
  claim every handover in @handovers { is_cut_from(handover, @starting_offers, @starting_rooms) }
  claim every worker, room in @rooms {
    room >= 0 and room + pairs_for(worker, @handovers) == @starting_rooms[worker]
  }
  claim every pair: Pair {
    times_in(@offers, pair) + @handovers.count(each => each.run.has(pair))
      == times_in(@starting_offers, pair)
  }

pub fn Pool.new(take offers: List<Run>, take rooms: List<Int>) -> Pool {
  proved require rooms.sum() == offers.sum(run => run.size()), every room in rooms { room >= 0 }

  // Each handover uses up an offer or fills a room.
  var handovers = List<Handover>()
  handovers.reserve(offers.size + rooms.count(room => room > 0))
  Pool {
    starting_offers: proof_only(offers),
    starting_rooms: proof_only(rooms),
    offers,
    rooms,
    handovers,
  }
}

// Gives a worker as much of an offer as it has room for.
pub fn Pool.give(edit self, offer: Size, worker: Count) {
  require offer < @offers.size, worker < @rooms.size

  claim never panics
  claim @follows(old self)
  claim @rooms[worker] == max((old @rooms)[worker] - (old @offers)[offer].size(), 0)

  run = @offers[offer]
  count = min(run.size(), @rooms[worker])
  if count == 0 { return }
  @handovers.push(Handover { run: Run { ..run, end: run.start + count }, taker: worker })
  @offers[offer] = Run { ..run, start: run.start + count }
  @rooms[worker] -= count
}

pub fn Pool.earliest_offer_left(edit self) -> Size {
  proved require any room in @rooms { room > 0 }

  claim never panics
  claim terminates
  claim @follows(old self) and @rooms == old @rooms
  claim result < @offers.size and @offers[result].size() > 0

  while @offers[@offers_used_up].size() == 0 {
    decreases @offers.size - @offers_used_up

    @offers_used_up += 1
  }

  @offers_used_up
}

// Whether this is the same pool, and nobody's room has grown.
pub spec fn Pool.follows(self, before: Pool) -> Bool {
  identical(@starting_offers, before.starting_offers)
    and identical(@starting_rooms, before.starting_rooms)
    and every worker, room in @rooms { room <= before.rooms[worker] }
}

// Whether the handovers have each offered pair once, and fill each room exactly.
pub spec fn shares_out(handovers: [Handover], offers: [Run], rooms: [Int]) -> Bool {
  (every handover in handovers { is_cut_from(handover, offers, rooms) })
    and (every worker, room in rooms { pairs_for(worker, handovers) == room })
    and every pair: Pair {
      handovers.count(each => each.run.has(pair)) == times_in(offers, pair)
    }
}

pub spec fn is_cut_from(handover: Handover, offers: [Run], rooms: [Int]) -> Bool {
  handover.run.size() > 0
    and handover.taker < rooms.size
    and rooms[handover.taker] > 0
    and any run in offers { run.tile == handover.run.tile }
}

pub proof fn full_rooms_use_up_the_pool(pool: Pool) {
  require every room in pool.rooms { room == 0 }

  claim shares_out(pool.handovers, pool.starting_offers, pool.starting_rooms)
}
