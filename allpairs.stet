// Shares the comparison of every item with every other among workers, so that each worker needs
// only a fraction of the data.
//
// Items and workers are numbered from 0. The package never sees the items themselves.

pub module

import ./blocks { max_count }
import ./dropout
import ./layout { Layout }
import ./ledger { Ledger }
import ./problem
import ./run { total_size }
import ./tile
import ./walk as walks

pub type Count = blocks.Count
pub type Pair = tile.Pair
pub type Problem = problem.Problem
pub type Walk = walks.Walk

// The items from `start` up to, but not including, `end`.
pub data Block { index: Int, start: Int, end: Int }

// A worker that dropped out, and how many pairs of its walk stayed with it.
pub data Dropout { worker: Int, finished: Int }

// What a survivor takes on when another worker drops out: some pairs at the end of its walk, and
// the blocks that it has to fetch for them.
pub data Takeover { worker: Int, pair_count: Int, extra_blocks: List<Block> }

// Says who holds which items, and who compares which pairs. It depends only on the calls that made
// it, so each machine can work out its own copy.
pub type Plan {
  ledger: Ledger,
  // To rebuild this plan, make a new one with the same counts and repeat these in order.
  pub readonly dropouts: List<Dropout> = [],
}
  claim @ledger.is_sound()

pub fn Plan.new(item_count: Int, worker_count: Int) -> Plan fails Problem {
  if not 0 <= item_count <= max_count { fail Problem.bad_item_count(item_count) }
  if not 1 <= worker_count <= max_count { fail Problem.bad_worker_count(worker_count) }
  Plan { ledger: Ledger.new(Layout.new(item_count, worker_count)) }
}

pub fn Plan.item_count(self) -> Int { @ledger.layout.item_count() }

pub fn Plan.worker_count(self) -> Int { @ledger.layout.worker_count() }

// The pattern, in order. Worker w starts with block (w + offset) % worker_count for each offset.
pub fn Plan.offsets(self) -> List<Int> {
  @ledger.layout.cover.offsets.map(offset => Int(offset)).sorted()
}

// The blocks that a worker has to hold, in order. Blocks with no items are left out.
pub fn Plan.blocks(self, worker: Int) -> List<Block> fails Problem {
  @described(@ledger.blocks(@checked_worker(worker)))
}

// The block that an item is in.
pub fn Plan.block_of(self, item: Int) -> Block fails Problem {
  @block(@ledger.layout.blocks.block_of(@checked_item(item)))
}

// The length of a worker's whole walk, worked out without walking it.
pub fn Plan.pair_count(self, worker: Int) -> Int fails Problem {
  total_size(@ledger.runs(@checked_worker(worker)))
}

// A walk through a worker's pairs. To resume one, pass the `position` that it had reached.
pub fn Plan.walk(self, worker: Int, from: Int = 0) -> Walk fails Problem {
  runs = @ledger.runs(@checked_worker(worker))
  if not 0 <= from <= total_size(runs) { fail Problem.bad_position(from) }
  walks.resume(runs, from)
}

// The worker whose walk has the pair of these two items, which may be given in either order.
pub fn Plan.owner(self, a: Int, b: Int) -> Int fails Problem {
  one = @checked_item(a)
  other = @checked_item(b)
  if one == other { fail Problem.same_item(one) }
  @ledger.owner(Pair { first: min(one, other), second: max(one, other) })
}

pub fn Plan.has_dropped_out(self, worker: Int) -> Bool fails Problem {
  @ledger.shares[@checked_worker(worker)].has_dropped_out
}

// Gives a worker's pairs to the survivors, and returns what each heir takes on, in order of worker.
// If you still have the results of its first few pairs, pass their number as `finished`, and they
// stay with it.
//
// A Walk that was made earlier doesn't grow. An heir resumes from its position to get the rest.
pub fn Plan.drop_out(edit self, worker: Int, finished: Int = 0) -> List<Takeover> fails Problem {
  if @has_dropped_out(worker) { fail Problem.already_dropped_out(worker) }
  pair_count = @pair_count(worker)
  if not 0 <= finished <= pair_count { fail Problem.bad_position(finished) }
  is_last = @dropouts.size == @worker_count() - 1
  if is_last and finished < pair_count { fail Problem.no_survivor }

  gains = dropout.reassign(edit @ledger, worker, finished)
  @dropouts.push(Dropout { worker, finished })
  takeovers = gains.map((heir, gain) => {
    Takeover { worker: heir, pair_count: gain.pair_count, extra_blocks: @described(gain.blocks) }
  })

  takeovers.sorted_by(takeover => takeover.worker)
}

fn Plan.checked_worker(self, worker: Int) -> Count {
  if 0 <= worker < @worker_count() { worker } else { fail Problem.no_such_worker(worker) }
}

fn Plan.checked_item(self, item: Int) -> Count {
  if 0 <= item < @item_count() { item } else { fail Problem.no_such_item(item) }
}

fn Plan.block(self, index: Count) -> Block {
  span = @ledger.layout.blocks.span(index)
  Block { index, start: span.start, end: span.end }
}

fn Plan.described(self, indexes: [Count]) -> List<Block> {
  indexes.sorted().map(index => @block(index)).filter(block => block.start < block.end)
}
