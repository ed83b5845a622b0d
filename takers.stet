// Chooses who takes which of the runs that a rebalance has freed.
//
// The aim is to fetch few blocks, and any choice would give a correct plan. The workers take turns.
// In its turn, a worker takes the runs whose blocks it holds, and then fetches whichever block lets
// it take the most runs, again and again.

import ./blocks { Count }
import ./holding { Holding }
import ./ledger { Handover, Ledger }
import ./links { Links }
import ./pool { Pool, full_rooms_use_up_the_pool, shares_out }
import ./run { Run }

// Gives each worker exactly as many pairs as it has room for.
pub fn choose(ledger: Ledger, take offers: List<Run>, take rooms: List<Int>) -> List<Handover> {
  proved require rooms.size == ledger.shares.size, every room in rooms { room >= 0 }
  proved require rooms.sum() == offers.sum(run => run.size())
  proved require every run in offers { run.size() > 0 and ledger.layout.is_dealt(run.tile) }

  claim never panics
  claim terminates
  claim shares_out(result, old offers, old rooms)

  var level = rooms.max() else 0
  var chooser = Chooser.new(ledger, Pool.new(offers, rooms))
  spec start = chooser.pool

  // Nobody fetches a block for a run that somebody else could take without one.
  chooser.take_without_fetching()

  // If each filled its whole room at once, the last would be left with scraps of every block.
  while level > 0 {
    // No room is above the level, so they're all full when it reaches 0.
    invariant chooser.pool.follows(start) and every room in chooser.pool.rooms { room <= level }
    decreases level

    level /= 2
    chooser.take_turns(level)
  }

  proof full_rooms_use_up_the_pool(chooser.pool)
  chooser.pool.handovers
}

type Chooser {
  pool: Pool,
  links: Links,
  largest_offer: Int,
  // For each worker with room, the blocks of its Holding, which is only made for a turn.
  held_blocks: List<List<Count>>,
}
  claim @links.block_count == @held_blocks.size == @pool.rooms.size
  claim @links.offer_count() == @pool.offers.size
  claim every blocks in @held_blocks {
    every block in blocks { block < @links.block_count }
  }

fn Chooser.new(ledger: Ledger, take pool: Pool) -> Chooser {
  proved require pool.rooms.size == ledger.shares.size
  proved require every run in pool.offers { run.size() > 0 and ledger.layout.is_dealt(run.tile) }

  claim never panics
  claim identical(result.pool, old pool)

  var links = Links.new(pool.rooms.size), largest_offer = 0
  for run in pool.offers {
    prove ledger.layout.has_pair(run.tile.pair_at(run.start))
    [low, high] = ledger.layout.blocks_read_by(run)
    links.add(low, high)
    largest_offer = max(largest_offer, run.size())
  }

  var held_blocks = List<List<Count>>()
  for worker, room in pool.rooms {
    held_blocks.push(if room > 0 { ledger.blocks(worker) } else { [] })
  }

  Chooser { pool, links, largest_offer, held_blocks }
}

// Each worker takes the offers whose blocks it starts with.
fn Chooser.take_without_fetching(edit self) {
  claim never panics
  claim terminates
  claim @pool.follows(old @pool)

  for worker in 0..@pool.rooms.size {
    if @pool.rooms[worker] == 0 { continue }
    var holding = Holding.new(@links.block_count)
    for block in copy @held_blocks[worker] {
      holding.add(block)
      @take_offers(worker, block, holding)
    }
  }
}

// The worker takes the offers between a block and those that it holds, until it has no room.
fn Chooser.take_offers(edit self, worker: Count, block: Count, holding: Holding) {
  require worker < @pool.rooms.size, block < holding.block_count() == @links.block_count

  claim never panics
  claim terminates
  claim @pool.follows(old @pool)

  for number in 0..@links.start_batches(block) {
    if @pool.rooms[worker] == 0 { return }
    batch = @links.batch(block, number, holding)
    for link in batch { @pool.offers.prefetch(link.offer) }
    for link in batch { @give(link.offer, worker) }
  }
}

fn Chooser.give(edit self, offer: Size, worker: Count) {
  require offer < @pool.offers.size, worker < @pool.rooms.size

  claim never panics
  claim @pool.follows(old @pool)
  claim @pool.rooms[worker] == max((old @pool.rooms)[worker] - (old @pool.offers)[offer].size(), 0)

  @pool.give(offer, worker)
  if @pool.offers[offer].size() == 0 { @links.use_up(offer) }
}

// Each worker whose room is above a level takes a turn, which brings it down to that.
fn Chooser.take_turns(edit self, level: Int) {
  require level >= 0

  claim never panics
  claim terminates
  claim @pool.follows(old @pool) and every room in @pool.rooms { room <= level }

  for worker in 0..@pool.rooms.size {
    if @pool.rooms[worker] > level { @take_turn(worker, level) }
  }
}

type Turn {
  worker: Count,
  holding: Holding,
  // For each block, 2 for every run that it would let the worker take whole, and 1 for every other,
  // up to the worker's room. Counting pairs instead would have everybody cut into the large runs,
  // and leave all of the scraps to the last.
  worth: List<Int>,
  candidates: List<Count> = [],  // The blocks whose worth has risen from 0.
}
  claim @worker < @holding.block_count() == @worth.size and every worth in @worth { worth >= 0 }
  claim every block in @candidates { block < @worth.size }

// The worker fetches blocks, and takes what they allow, until its room is at most `level`.
fn Chooser.take_turn(edit self, worker: Count, level: Int) {
  require worker < @pool.rooms.size, 0 <= level < @pool.rooms[worker]

  claim never panics
  claim terminates
  claim @pool.follows(old @pool) and @pool.rooms[worker] <= level

  block_count = @links.block_count
  var turn = Turn { worker, holding: Holding.new(block_count), worth: List.filled(block_count, 0) }

  // The worker still has room, so it has already taken every offer between these blocks.
  for block in replace(edit @held_blocks[worker], []) {
    turn.holding.add(block)
    @count_offers(edit turn, block, @pool.rooms[worker])
  }

  while @pool.rooms[worker] > level {
    decreases turn.holding.blocks_lacking() + @pool.rooms[worker]

    if turn.best_block() is some(block) {
      @fetch(edit turn, block)
    } else {
      // No one block would help, so it has to fetch two.
      offer = @pool.earliest_offer_left()
      @give(offer, worker)
      [low, high] = @links.blocks_read(offer)
      @fetch(edit turn, low)
      @fetch(edit turn, high)
    }
  }

  @held_blocks[worker] = turn.holding.blocks
}

// Takes the offers between a block and those that are held already, and counts the others.
fn Chooser.fetch(edit self, edit turn: Turn, block: Count) {
  require block < turn.worth.size == @links.block_count
  require turn.worker < @pool.rooms.size

  claim never panics
  claim @pool.follows(old @pool)
  claim turn.worker == old turn.worker and turn.worth.size == old turn.worth.size
  claim turn.holding.blocks_lacking()
    == (old turn.holding).blocks_lacking()
      - Int((old @pool.rooms)[turn.worker] > 0 and not (old turn.holding).has(block))

  room = @pool.rooms[turn.worker]
  if room == 0 or turn.holding.has(block) { return }
  turn.holding.add(block)
  @take_offers(turn.worker, block, turn.holding)
  if @pool.rooms[turn.worker] > 0 { @count_offers(edit turn, block, room) }
}

// Adds each of a held block's offers to the worth of the block that its link leads to.
fn Chooser.count_offers(edit self, edit turn: Turn, block: Count, room: Int) {
  require block < turn.worth.size == @links.block_count, room > 0

  claim never panics
  claim identical(@pool, old @pool)
  claim turn.worker == old turn.worker and turn.holding == old turn.holding

  all_fit = @largest_offer <= room
  @links.scan(block, links => {
    // Each block is written after the candidates, and kept if it's new. That's faster than a
    // branch.
    var count = turn.candidates.size
    turn.candidates.grow_by(links.size, 0)
    for link in links {
      invariant every each in turn.worth { each >= 0 }

      edit worth = turn.worth[link.other]
      turn.candidates[count] = link.other
      count += Int(worth == 0)
      fits = all_fit or @pool.offers[link.offer].size() <= room
      worth += min(1 + Int(fits), room - worth)
    }

    turn.candidates.truncate(count)
  })
}

fn Turn.best_block(self) -> Count? {
  claim never panics
  claim if result is some(block) { block < @worth.size and not @holding.has(block) }

  var best: Count? = none, best_worth = 0
  for block in @candidates {
    if @worth[block] > best_worth and not @holding.has(block) {
      (best, best_worth) = (block, @worth[block])
    }
  }

  best
}
