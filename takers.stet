// Chooses who takes which of the runs that a rebalance has freed.
//
// The aim is to fetch few blocks, and any choice would give a correct plan. The workers take turns.
// In its turn, a worker takes the runs whose blocks it holds, and then fetches whichever block lets
// it take the most runs, again and again.

import ./blocks { Count }
import ./ledger { Handover, Ledger }
import ./pool { Pool }
import ./run { Run }

// Gives each worker exactly as many pairs as it has room for. The rooms have to add up to the pairs
// on offer.
pub fn choose(ledger: Ledger, take offers: List<Run>, take rooms: List<Int>) -> List<Handover> {
  var takers = List<Taker>()
  for worker, room in rooms {
    if room > 0 { takers.push(Taker { worker, blocks: ledger.blocks(worker) }) }
  }

  var level = rooms.max() else 0
  var chooser = Chooser.new(ledger, Pool.new(offers, rooms))

  // Nobody fetches a block for a run that somebody else could take without one.
  for edit taker in takers { chooser.take_turn(edit taker, level) }

  // If each filled its whole room at once, the last would be left with scraps of every block.
  while level > 0 {
    level /= 2
    for edit taker in takers {
      if chooser.pool.rooms[taker.worker] > level { chooser.take_turn(edit taker, level) }
    }
  }

  chooser.pool.handovers
}

// A worker with room, and its blocks, including those that it has decided to fetch.
data Taker { worker: Count, blocks: List<Count> }

// An offer that reads some block, and the other block that it reads, which may be the same one.
data Link { offer: Size, other: Count }

type Chooser {
  pool: Pool,
  blocks_read: List<[Count; 2]>,  // For each offer.
  links: List<List<Link>>,        // For each block.
}

fn Chooser.new(ledger: Ledger, take pool: Pool) -> Chooser {
  blocks_read = pool.offers.map(run => ledger.layout.blocks_read_by(run))
  var links = List.filled(ledger.shares.size, List<Link>())
  for offer, blocks in blocks_read {
    links[blocks[0]].push(Link { offer, other: blocks[1] })
    links[blocks[1]].push(Link { offer, other: blocks[0] })
  }

  Chooser { pool, blocks_read, links }
}

type Turn {
  worker: Count,
  held: List<Count> = [],
  is_held: List<Bool>,
  // For each block, 2 for every run that it would let the worker take whole, and 1 for every other,
  // up to the worker's room. Counting pairs instead would have everybody cut into the large runs,
  // and leave all of the scraps to the last.
  worth: List<Int>,
  candidates: List<Count> = [],  // The blocks that have some worth.
}

// The worker takes what its blocks allow, and fetches more until its room is at most `level`.
fn Chooser.take_turn(edit self, edit taker: Taker, level: Int) {
  worker = taker.worker
  var turn = Turn {
    worker,
    is_held: List.filled(@links.size, false),
    worth: List.filled(@links.size, 0),
  }

  for block in taker.blocks { @hold(edit turn, block) }
  while @pool.rooms[worker] > level {
    if turn.best_block() is some(block) {
      @hold(edit turn, block)
    } else {
      // No one block would help, so it has to fetch two.
      offer = @pool.first_offer()
      @pool.give(offer, worker)
      [low, high] = @blocks_read[offer]
      @hold(edit turn, low)
      @hold(edit turn, high)
    }
  }

  taker.blocks = turn.held
}

// Takes the offers between a block and those that are held already, and counts the others.
fn Chooser.hold(edit self, edit turn: Turn, block: Count) {
  room = @pool.rooms[turn.worker]
  if room == 0 or turn.is_held[block] { return }
  turn.is_held[block] = true
  turn.held.push(block)
  @links[block].retain(link => @pool.offers[link.offer].size() > 0)
  for link in @links[block] {
    if turn.is_held[link.other] {
      @pool.give(link.offer, turn.worker)
    } else {
      edit worth = turn.worth[link.other]
      if worth == 0 { turn.candidates.push(link.other) }
      fits = @pool.offers[link.offer].size() <= room
      worth += min(if fits { 2 } else { 1 }, room - worth)
    }
  }
}

fn Turn.best_block(self) -> Count? {
  var best: Count? = none, best_worth = 0
  for block in @candidates {
    if not @is_held[block] and @worth[block] > best_worth {
      (best, best_worth) = (block, @worth[block])
    }
  }

  best
}
