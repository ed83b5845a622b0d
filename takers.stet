// Chooses who takes which of the runs that a rebalance has freed.
//
// The aim is to fetch few blocks, and any choice would give a correct plan. The workers take turns.
// In its turn, a worker takes the runs whose blocks it holds, and then fetches whichever block lets
// it take the most runs, again and again.

import ./blocks { Count, max_count }
import ./ledger { Handover, Ledger }
import ./pool { Pool, full_rooms_use_up_the_pool, shares_out }
import ./run { Run }

// Gives each worker exactly as many pairs as it has room for.
pub fn choose(ledger: Ledger, take offers: List<Run>, take rooms: List<Int>) -> List<Handover> {
  proved require rooms.size == ledger.shares.size, every room in rooms { room >= 0 }
  proved require rooms.sum() == offers.sum(run => run.size())
  proved require every run in offers { run.size() > 0 and ledger.layout.is_dealt(run.tile) }

  claim never panics
  claim terminates
  claim shares_out(result, old offers, old rooms)

  var level = rooms.max() else 0
  var chooser = Chooser.new(ledger, Pool.new(offers, rooms))
  spec start = chooser.pool

  // Nobody fetches a block for a run that somebody else could take without one.
  chooser.take_turns(above: 0, down_to: level)

  // If each filled its whole room at once, the last would be left with scraps of every block.
  while level > 0 {
    invariant chooser.pool.follows(start) and every room in chooser.pool.rooms { room <= level }
    decreases level

    level /= 2
    chooser.take_turns(above: level, down_to: level)
  }

  proof full_rooms_use_up_the_pool(chooser.pool)
  chooser.pool.handovers
}

// An offer that reads some block, and the other block that it reads, which may be the same one.
data Link { offer: Size, other: Count }

type Chooser {
  pool: Pool,
  blocks_read: List<[Count; 2]>,  // For each offer.
  links: List<List<Link>>,        // For each block.
  // For each worker with room, its blocks and those that it will fetch.
  holdings: List<List<Count>>,
}
  claim @links.size == @holdings.size == @pool.rooms.size and @links.size <= max_count
  claim @blocks_read.size == @pool.offers.size
  claim every blocks in @blocks_read { blocks[0] < @links.size and blocks[1] < @links.size }
  claim every blocks in @holdings {
    every block in blocks { block < @links.size }
  }
  claim every links in @links {
    every link in links { link.offer < @blocks_read.size and link.other < @links.size }
  }

fn Chooser.new(ledger: Ledger, take pool: Pool) -> Chooser {
  proved require pool.rooms.size == ledger.shares.size
  proved require every run in pool.offers { run.size() > 0 and ledger.layout.is_dealt(run.tile) }

  claim never panics
  claim identical(result.pool, old pool)

  var links = List.filled(pool.rooms.size, List<Link>()), blocks_read = List<[Count; 2]>()
  for offer, run in pool.offers {
    invariant blocks_read.size == offer and links.size == pool.rooms.size
    invariant every blocks in blocks_read { blocks[0] < links.size and blocks[1] < links.size }
    invariant every each in links {
      every link in each { link.offer < offer and link.other < links.size }
    }

    prove ledger.layout.has_pair(run.tile.pair_at(run.start))
    [low, high] = ledger.layout.blocks_read_by(run)
    blocks_read.push([low, high])
    links[low].push(Link { offer, other: high })
    links[high].push(Link { offer, other: low })
  }

  var holdings = List<List<Count>>()
  for worker, room in pool.rooms {
    holdings.push(if room > 0 { ledger.blocks(worker) } else { [] })
  }

  Chooser { pool, blocks_read, links, holdings }
}

// Each worker whose room is above one level takes a turn, which brings it down to another.
fn Chooser.take_turns(edit self, above: Int, down_to: Int) {
  require 0 <= above <= down_to

  claim never panics
  claim terminates
  claim @pool.follows(old @pool) and every room in @pool.rooms { room <= down_to }

  for worker in 0..@holdings.size {
    if @pool.rooms[worker] > above { @take_turn(worker, down_to) }
  }
}

type Turn {
  worker: Count,
  held: List<Count> = [],
  is_held: List<Bool>,
  // For each block, 2 for every run that it would let the worker take whole, and 1 for every other,
  // up to the worker's room. Counting pairs instead would have everybody cut into the large runs,
  // and leave all of the scraps to the last.
  worth: List<Int>,
  candidates: List<Count> = [],  // The blocks that have some worth.
}
  claim @worker < @is_held.size == @worth.size and every worth in @worth { worth >= 0 }
  claim every block in @held { block < @is_held.size }
  claim every block in @candidates { block < @is_held.size }

// The worker takes what its blocks allow, and fetches more until its room is at most `level`.
fn Chooser.take_turn(edit self, worker: Count, level: Int) {
  require worker < @holdings.size, level >= 0

  claim never panics
  claim terminates
  claim @pool.follows(old @pool) and @pool.rooms[worker] <= level

  var turn = Turn {
    worker,
    is_held: List.filled(@links.size, false),
    worth: List.filled(@links.size, 0),
  }

  for block in replace(edit @holdings[worker], []) { @hold(edit turn, block) }

  while @pool.rooms[worker] > level {
    decreases turn.blocks_lacking() + @pool.rooms[worker]

    if turn.best_block() is some(block) {
      @hold(edit turn, block)
    } else {
      // No one block would help, so it has to fetch two.
      offer = @pool.first_offer()
      @pool.give(offer, worker)
      [low, high] = @blocks_read[offer]
      @hold(edit turn, low)
      @hold(edit turn, high)
    }
  }

  @holdings[worker] = turn.held
}

// Takes the offers between a block and those that are held already, and counts the others.
fn Chooser.hold(edit self, edit turn: Turn, block: Count) {
  require block < turn.is_held.size, turn.is_held.size == @links.size

  claim never panics
  claim @pool.follows(old @pool)
  claim turn.worker == old turn.worker and turn.is_held.size == old turn.is_held.size
  claim turn.blocks_lacking()
    == (old turn).blocks_lacking()
      - Int((old @pool.rooms)[turn.worker] > 0 and not (old turn.is_held)[block])

  room = @pool.rooms[turn.worker]
  if room == 0 or turn.is_held[block] { return }
  turn.is_held[block] = true
  turn.held.push(block)
  @links[block].retain(link => @pool.offers[link.offer].size() > 0)
  for link in @links[block] {
    invariant @pool.follows(old @pool)

    if turn.is_held[link.other] {
      @pool.give(link.offer, turn.worker)
    } else {
      edit worth = turn.worth[link.other]
      if worth == 0 { turn.candidates.push(link.other) }
      fits = @pool.offers[link.offer].size() <= room
      worth += min(if fits { 2 } else { 1 }, room - worth)
    }
  }
}

fn Turn.best_block(self) -> Count? {
  claim never panics
  claim if result is some(block) { block < @is_held.size and not @is_held[block] }

  var best: Count? = none, best_worth = 0
  for block in @candidates {
    if not @is_held[block] and @worth[block] > best_worth {
      (best, best_worth) = (block, @worth[block])
    }
  }

  best
}

spec fn Turn.blocks_lacking(self) -> Int { @is_held.count(is_held => not is_held) }
