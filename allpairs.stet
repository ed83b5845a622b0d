// Shares the comparison of every item with every other among workers, so that each worker needs
// only a fraction of the data.
//
// Items and workers are numbered from 0. The package never sees the items themselves.
//
// This file has the public types and calls. plan/definitions.stet defines the terms in their
// claims.

pub module

part plan/definitions, plan/goals, plan/results, proofs/allpairs, proofs/reports

import ./blocks { max_count }
import ./dropout
import ./layout { Layout, max_worker_count }
import ./ledger {
  Gain, Ledger, first_walks_grow, only_heirs_change, others_keep_their_work,
  walk_has_just_the_owned_pairs, walk_reads_every_extra_block, walk_reads_only_held_blocks,
  walks_fit_in_an_int,
}
import ./portions { Load, divide, goes_first, is_fair, is_near, max_speed, surplus }
import ./problem
import ./rebalance { Goal, are_goals_of, meets, meets_goals }
import ./run { total_size }
import ./tile
import ./walk as walks

// A number of items, or an item's number. It's an Int from 0 to 2^32 - 1.
pub type Count = blocks.Count

pub type Pair = tile.Pair
pub type Problem = problem.Problem
pub type Walk = walks.Walk

// The items from `start` up to, but not including, `end`.
pub data Block { index: Int, start: Int, end: Int }

pub fn Block.has(self, item: Int) -> Bool { @start <= item < @end }

// A worker that dropped out, and how many pairs of its walk stayed with it.
pub data Dropout { worker: Int, finished: Int }

// What a survivor takes on when another worker drops out: some pairs at the end of its walk, and
// the blocks that it has to fetch for them.
pub data Takeover { worker: Int, pair_count: Int, extra_blocks: List<Block> }

// A survivor's promise not to pass `position` until it has made a new walk from the rebalanced
// plan. Its speed is from 0 to 2^32 - 1, in any unit that the other reports share.
pub data Report { worker: Int, position: Int, speed: Int }

// How a rebalance changed a worker. It either gains pairs and may have blocks to fetch, or loses
// pairs and may have blocks to release.
pub data Change {
  worker: Int,
  pairs_gained: Int = 0,
  pairs_lost: Int = 0,
  blocks_to_fetch: List<Block> = [],
  blocks_to_release: List<Block> = [],
}

// An accepted call of `drop_out`, `rebalance` or `bring_back`. The reports are in order of worker,
// and a comeback has the worker's number.
pub type Event = dropout(Dropout) | rebalance(List<Report>) | comeback(Int)

// Says who holds which items, and who compares which pairs. It depends only on the calls that made
// it, so each machine can work out its own copy. `uses nothing` keeps clocks and chance out of
// them.
pub type Plan {
  ledger: Ledger,
  // To rebuild this plan, make a new one with the same counts and repeat these in order.
  pub readonly history: List<Event> = [],
  // Every accepted dropout, in order, even if the worker has come back since.
  pub readonly dropouts: List<Dropout> = [],
}
  claim @ledger.is_sound()
  claim if @history.is_empty() {
    every share in @ledger.shares { share.extra_blocks.is_empty() }
  }
  claim @dropouts
    == @history.filter_map(event => if event is :dropout(lost) { some(lost) } else { none })
  claim every worker, share in @ledger.shares {
    share.has_dropped_out == is_out_after(@history, worker)
  }

pub fn Plan.new(item_count: Int, worker_count: Int) -> Plan fails Problem uses nothing {
  claim succeeds == (0 <= item_count < 1 << 32 and 1 <= worker_count <= 1_000_000)
  claim if fails problem {
    match problem {
      :bad_item_count(count) => count == item_count and not 0 <= count < 1 << 32
      :bad_worker_count(count) => {
        count == worker_count and not 1 <= count <= 1_000_000 and 0 <= item_count < 1 << 32
      }
      else => false
    }
  }

  claim if fails { Layout.new never called }
  claim if succeeds {
    result.item_count() == item_count and result.worker_count() == worker_count
  }

  claim if succeeds { result.dropouts.is_empty() and result.history.is_empty() }
  claim if succeeds {
    every worker in 0..worker_count {
      every item in 0..item_count { result.holds(worker, item) == result.is_dealt(worker, item) }
    }
  }

  if not 0 <= item_count <= max_count { fail Problem.bad_item_count(item_count) }
  if not 1 <= worker_count <= max_worker_count { fail Problem.bad_worker_count(worker_count) }
  Plan { ledger: Ledger.new(Layout.new(item_count, worker_count)) }
}

pub fn Plan.item_count(self) -> Int { @ledger.layout.item_count() }

pub fn Plan.worker_count(self) -> Int { @ledger.layout.worker_count() }

// The pattern, in order. Worker w starts with block (w + offset) % worker_count for each offset.
pub fn Plan.offsets(self) -> List<Int> {
  claim never panics
  claim terminates
  claim result.is_sorted() and result.all_distinct(offset => offset)
  claim every offset: Int { result.has(offset) == @has_offset(offset) }
  claim result.size <= (3 * @worker_count() / 2).isqrt() + 2

  @ledger.layout.cover.offsets.map(offset => Int(offset)).sorted()
}

// The blocks that a worker has to hold, in order. Blocks with no items are left out.
pub fn Plan.blocks(self, worker: Int) -> List<Block> fails Problem {
  claim never panics
  claim terminates
  claim if 0 <= worker < @worker_count() { succeeds } else { fails :no_such_worker(worker) }
  claim if succeeds { @is_block_list(result) }
  claim if succeeds {
    every item in 0..@item_count() { result.any(block => block.has(item)) == @holds(worker, item) }
  }

  claim if succeeds {
    every pair in @pairs(worker) {
      result.any(block => block.has(pair.first)) and result.any(block => block.has(pair.second))
    }
  } by {
    walk_reads_only_held_blocks(@ledger, worker)
  }

  claim if succeeds and @history.is_empty() { result.size <= (3 * @worker_count() / 2).isqrt() + 2 }

  claim if succeeds {
    every item in 0..@item_count() {
      if @is_dealt(worker, item) { @holds(worker, item) }
    }
  }

  // Beyond its pattern, a survivor holds no block that its walk doesn't read.
  claim if succeeds and not @is_out(worker) {
    every block in result {
      @is_dealt(worker, block.start)
        or any pair in @pairs(worker) { block.has(pair.first) or block.has(pair.second) }
    }
  } by {
    prove every block in result { block.has(block.start) and @holds(worker, block.start) }
    prove every block in result {
      @is_dealt(worker, block.start)
        or any pair in @pairs(worker) { block.has(pair.first) or block.has(pair.second) }
    } by {
      held_block_is_needed(self, worker, block)
    }
  }

  @block_list(@ledger.blocks(@checked_worker(worker)))
}

// The block that an item is in.
pub fn Plan.block_of(self, item: Int) -> Block fails Problem {
  claim never panics
  claim terminates
  claim if 0 <= item < @item_count() { succeeds } else { fails :no_such_item(item) }
  claim if succeeds { @is_block(result) and result.has(item) }

  @block(@ledger.layout.blocks.block_of(@checked_item(item)))
}

// The length of a worker's whole walk, worked out without walking it.
pub fn Plan.pair_count(self, worker: Int) -> Int fails Problem {
  claim never panics
  claim terminates
  claim if 0 <= worker < @worker_count() { succeeds } else { fails :no_such_worker(worker) }
  claim if succeeds { result == @pairs(worker).size }

  proof walks_fit_in_an_int(@ledger)
  total_size(@ledger.runs(@checked_worker(worker)))
}

// A walk through a worker's pairs. To resume one, pass the `position` that it had reached.
pub fn Plan.walk(self, worker: Int, from: Int = 0) -> Walk fails Problem {
  claim never panics
  claim terminates
  claim if not 0 <= worker < @worker_count() {
    fails :no_such_worker(worker)
  } else if not 0 <= from <= @pairs(worker).size {
    fails :bad_position(from)
  } else {
    succeeds
  }

  claim if succeeds {
    result.position == from and result.remaining() == @pairs(worker)[from..]
  }

  runs = @ledger.runs(@checked_worker(worker))
  proof walks_fit_in_an_int(@ledger)
  if not 0 <= from <= total_size(runs) { fail Problem.bad_position(from) }
  walks.resume(runs, from)
}

// The worker whose walk has the pair of these two items, which may be given in either order.
pub fn Plan.owner(self, a: Int, b: Int) -> Int fails Problem {
  claim never panics
  claim terminates
  claim succeeds == (a != b and 0 <= a < @item_count() and 0 <= b < @item_count())
  claim if fails problem {
    match problem {
      :no_such_item(item) => (item == a or item == b) and not 0 <= item < @item_count()
      :same_item(item) => item == a and item == b
      else => false
    }
  }

  claim if succeeds {
    @is_only_owner(result, Pair { first: min(a, b), second: max(a, b) })
  }

  one = @checked_item(a)
  other = @checked_item(b)
  if one == other { fail Problem.same_item(one) }
  pair = Pair { first: min(one, other), second: max(one, other) }
  proof walk_has_just_the_owned_pairs(@ledger, pair)
  @ledger.owner(pair)
}

// Whether a worker has dropped out, and hasn't come back since.
pub fn Plan.has_dropped_out(self, worker: Int) -> Bool fails Problem {
  claim never panics
  claim terminates
  claim if 0 <= worker < @worker_count() { succeeds } else { fails :no_such_worker(worker) }
  claim if succeeds { result == @is_out(worker) }

  @ledger.shares[@checked_worker(worker)].has_dropped_out
}

// Gives a worker's pairs to the survivors, and returns what each heir takes on, in order of worker.
// If you still have the results of its first few pairs, pass their number as `finished`, and they
// stay with it. A position that it saved before it learned of its latest return doesn't count, and
// the plan can't check that.
//
// A Walk that was made earlier doesn't grow. An heir resumes from its position to get the rest.
pub fn Plan.drop_out(edit self, worker: Int, finished: Int = 0) -> List<Takeover> fails Problem
    uses nothing {
  claim never panics
  claim terminates
  claim succeeds == (old self).can_drop_out(worker, finished)
  claim if fails { identical(self, old self) }
  claim if fails problem {
    match problem {
      :no_such_worker(named) => named == worker and not 0 <= worker < @worker_count()
      :already_dropped_out(named) => named == worker and @is_out(worker)
      :bad_position(named) => named == finished and not 0 <= finished <= @pairs(worker).size
      :no_survivor => @is_last_survivor(worker) and finished < @pairs(worker).size
      else => false
    }
  }

  claim @item_count() == (old self).item_count() and @worker_count() == (old self).worker_count()
  claim every offset: Int { @has_offset(offset) == (old self).has_offset(offset) }
  claim if succeeds { @dropouts == old @dropouts + [Dropout { worker, finished }] }
  claim if succeeds {
    @history == old @history + [Event.dropout(Dropout { worker, finished })]
  }

  claim if succeeds { @pairs(worker) == (old self).pairs(worker)[..finished] }
  claim every other in 0..@worker_count() {
    other == worker or (old self).pairs(other).is_prefix_of(@pairs(other))
  }

  // Nobody loses a block, and those who are out gain neither blocks nor pairs.
  claim every other in 0..@worker_count() {
    every item in 0..@item_count() {
      if (old self).holds(other, item) { @holds(other, item) }
    }
  }

  claim every other in 0..@worker_count() {
    every item in 0..@item_count() {
      if @is_out(other) { @holds(other, item) == (old self).holds(other, item) }
    }
  }

  claim every other in 0..@worker_count() {
    if (old self).is_out(other) { @pairs(other) == (old self).pairs(other) }
  }

  // The result has each heir once, says exactly what it gained, and leaves out nobody who changed.
  claim if succeeds {
    every at in 1..result.size { result[at - 1].worker < result[at].worker }
  }

  claim if succeeds {
    every takeover in result { @has_taken_over(old self, takeover) }
  }

  claim if succeeds {
    every other in 0..@worker_count() {
      other == worker
        or result.any(takeover => takeover.worker == other)
        or @has_same_share(old self, other)
    }
  }

  if @has_dropped_out(worker) { fail Problem.already_dropped_out(worker) }
  pair_count = @pair_count(worker)
  if not 0 <= finished <= pair_count { fail Problem.bad_position(finished) }
  if finished < pair_count and not @ledger.has_other_survivor(worker) { fail Problem.no_survivor }

  spec before = @ledger
  gains = dropout.reassign(edit @ledger, worker, finished)
  proof others_keep_their_work(before, @ledger, worker)
  proof only_heirs_change(before, @ledger, worker, gains)
  @dropouts.push(Dropout { worker, finished })
  @history.push(:dropout(Dropout { worker, finished }))
  takeovers = @takeovers(gains)
  proof takeovers_are_exact(old self, self, worker, gains, takeovers)
  takeovers
}

// Makes a worker that has dropped out a survivor again, and returns the blocks that it now has to
// hold, in order. Its walk is just the pairs that it had finished, until a rebalance or a dropout
// gives it more.
//
// A Walk from before its dropout still has pairs that are now somebody else's. So it has to make a
// new one, from the position that the dropout gave as `finished`. No position that it saved or
// reported before it learned of this return may be used again.
pub fn Plan.bring_back(edit self, worker: Int) -> List<Block> fails Problem uses nothing {
  claim never panics
  claim terminates
  claim if not 0 <= worker < @worker_count() {
    fails :no_such_worker(worker)
  } else if not (old self).is_out(worker) {
    fails :not_dropped_out(worker)
  } else {
    succeeds
  }

  claim if fails { identical(self, old self) }
  claim @item_count() == (old self).item_count() and @worker_count() == (old self).worker_count()
  claim every offset: Int { @has_offset(offset) == (old self).has_offset(offset) }
  claim @dropouts == old @dropouts
  claim if succeeds { @history == old @history + [Event.comeback(worker)] }
  claim every other in 0..@worker_count() {
    @is_out(other) == (other != worker and (old self).is_out(other))
  }

  // No pair moves, no other worker changes, and this one gains no block.
  claim @pairs(worker) == (old self).pairs(worker)
  claim every other in 0..@worker_count() { other == worker or @has_same_share(old self, other) }
  claim every item in 0..@item_count() {
    if @holds(worker, item) { (old self).holds(worker, item) }
  }

  // The result is what it holds, and is enough for its walk.
  claim if succeeds { @is_block_list(result) }
  claim if succeeds {
    every item in 0..@item_count() { result.any(block => block.has(item)) == @holds(worker, item) }
  }

  claim if succeeds {
    every pair in @pairs(worker) {
      result.any(block => block.has(pair.first)) and result.any(block => block.has(pair.second))
    }
  }

  if not @has_dropped_out(worker) { fail Problem.not_dropped_out(worker) }
  @ledger.restore(worker)
  @history.push(:comeback(worker))
  @blocks(worker)
}

// Shares the reporting workers' unfinished pairs among them in proportion to their speeds, and
// returns how each one changed, in order of worker. The order of the reports doesn't matter.
//
// A Walk that was made earlier doesn't shrink or grow. So each reporting worker has to make a new
// one before it passes the position that it reported, even if it restarts. The plan can't check
// that, or that a report was made after the worker learned of its latest return.
pub fn Plan.rebalance(edit self, reports: [Report]) -> List<Change> fails Problem uses nothing {
  claim never panics
  claim terminates
  claim succeeds == (old self).can_rebalance(reports)
  claim if fails { identical(self, old self) }
  claim if fails problem { @is_fault_of(reports, problem) }
  claim @item_count() == (old self).item_count() and @worker_count() == (old self).worker_count()
  claim every offset: Int { @has_offset(offset) == (old self).has_offset(offset) }
  claim @dropouts == old @dropouts
  claim if succeeds {
    @history.size == old @history.size + 1
      and (old @history).is_prefix_of(@history)
      and @history[@history.size - 1] is :rebalance(kept)
      and is_permutation(kept, reports)
      and is_in_order(kept)
  }

  claim if succeeds { @has_fair_shares(old self, reports) }

  // No pair moves that a worker may have reached, and nothing changes for one that didn't report.
  claim if succeeds {
    every report in reports {
      (old self).pairs(report.worker)[..report.position].is_prefix_of(@pairs(report.worker))
    }
  }

  claim every other in 0..@worker_count() {
    reports.any(report => report.worker == other) or @has_same_share(old self, other)
  }

  // The result has each worker once, says exactly how it changed, and leaves out nobody who did.
  claim if succeeds {
    every at in 1..result.size { result[at - 1].worker < result[at].worker }
  }

  claim if succeeds {
    every change in result { @has_changed(old self, change) }
  }

  // A block is only fetched for a pair that was gained.
  claim if succeeds {
    every change in result {
      every block in change.blocks_to_fetch { @has_gained_a_reader(old self, change.worker, block) }
    }
  } by {
    fetched_block_is_read(old self, self, change, block)
  }

  claim if succeeds {
    every other in 0..@worker_count() {
      result.any(change => change.worker == other) or @has_same_share(old self, other)
    }
  }

  spec before = self
  ordered = reports.sorted_by(report => report.worker)
  proof order_changes_no_verdict(self, reports, ordered)
  loads = @checked_loads(ordered)
  proof loads_fit(self, ordered, loads)
  portions = divide(loads)
  goals = goals_for(ordered, loads, portions)
  proof goals_are_allowed(self, ordered, loads, portions, goals)
  old_extras = goals.map(goal => @ledger.shares[goal.worker].extra_blocks)
  rebalance.resize(edit @ledger, goals)
  proof same_workers_survive(before.ledger, @ledger, goals)
  spec listed = ordered
  @history.push(:rebalance(ordered))
  proof shares_are_fair(before, self, listed, loads, portions, goals)
  proof order_changes_no_share(before, self, reports, listed)
  proof only_reporters_change(before, self, reports, listed, goals)
  @changes(proof_only(before), goals, old_extras)
}

fn Plan.has_worker(self, worker: Int) -> Bool { 0 <= worker < @worker_count() }

fn Plan.checked_worker(self, worker: Int) -> Count {
  if @has_worker(worker) { worker } else { fail Problem.no_such_worker(worker) }
}

fn Plan.checked_item(self, item: Int) -> Count {
  if 0 <= item < @item_count() { item } else { fail Problem.no_such_item(item) }
}
