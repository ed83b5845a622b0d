// Turns what the ledger keeps into the Blocks, Takeovers and Changes that the calls return.

part of allpairs

fn Plan.block(self, index: Count) -> Block {
  require index < @worker_count()

  claim result.index == index and (result.start == result.end or @is_block(result))
  claim every item in 0..@item_count() {
    result.has(item) == (@ledger.layout.blocks.block_of(item) == index)
  }

  span = @ledger.layout.blocks.span(index)
  Block { index, start: span.start, end: span.end }
}

// The blocks with these indexes, in order, leaving out any that are empty.
fn Plan.block_list(self, indexes: [Count]) -> List<Block> {
  proved require every index in indexes { index < @worker_count() }

  claim never panics
  claim result.size <= indexes.size
  claim if indexes.all_distinct(index => index) { @is_block_list(result) }
  claim every item in 0..@item_count() {
    result.any(block => block.has(item)) == indexes.has(@ledger.layout.blocks.block_of(item))
  }

  listed = indexes.sorted().map(index => @block(index)).filter(block => block.start < block.end)
  prove every block in listed { indexes.has(block.index) and block == @block(block.index) }
  listed
}

fn Plan.takeovers(self, gains: Map<Count, Gain>) -> List<Takeover> {
  proved require every _, gain in gains {
    every index in gain.blocks { index < @worker_count() }
  }

  claim never panics
  claim every at in 1..result.size { result[at - 1].worker < result[at].worker }
  claim every heir, _ in gains { result.any(takeover => takeover.worker == heir) }
  claim every takeover in result {
    0 <= takeover.worker <= max_count
      and gains.has(takeover.worker)
      and @matches_gain(takeover, gains[takeover.worker])
  }

  heirs = gains.keys().sorted()

  // Inside `gains.map`, an importer's release couldn't prove what `block_list` requires.
  var takeovers = List<Takeover>()
  for done, heir in heirs {
    invariant takeovers.size == done and every at in 0..done { takeovers[at].worker == heirs[at] }

    gain = gains[heir]
    extra_blocks = @block_list(gain.blocks)
    takeovers.push(Takeover { worker: heir, pair_count: gain.pair_count, extra_blocks })
  }

  takeovers
}

spec fn Plan.matches_gain(self, takeover: Takeover, gain: Gain) -> Bool {
  takeover.pair_count == gain.pair_count
    and (if gain.blocks.all_distinct(index => index) { @is_block_list(takeover.extra_blocks) })
    and every item in 0..@item_count() {
      takeover.extra_blocks.any(block => block.has(item))
        == gain.blocks.has(@ledger.layout.blocks.block_of(item))
    }
}

// `old_extras` has the extra blocks that each goal's worker held before the goals were met.
fn Plan.changes(
  self,
  before: ProofOnly<Plan>,
  goals: [Goal],
  old_extras: [Set<Count>],
) -> List<Change> {
  proved require are_goals_of(goals, before.ledger), meets_goals(@ledger, before.ledger, goals)
  proved require every at in 0..goals.size {
    every earlier in 0..at { goals[earlier].worker < goals[at].worker }
  }

  proved require old_extras.size == goals.size
  proved require every at, goal in goals {
    identical(old_extras[at], before.ledger.shares[goal.worker].extra_blocks)
  }

  claim never panics
  claim every at in 1..result.size { result[at - 1].worker < result[at].worker }
  claim every change in result { @has_changed(before, change) }
  claim every goal in goals {
    goal.after == goal.before or result.any(change => change.worker == goal.worker)
  }

  var changes = List<Change>()
  for at, goal in goals {
    invariant every later in at..goals.size {
      every change in changes { change.worker < goals[later].worker }
    }

    if goal.after != goal.before { changes.push(@change(before, goal, old_extras[at])) }
  }

  changes
}

fn Plan.change(self, before: ProofOnly<Plan>, goal: Goal, old_extras: Set<Count>) -> Change {
  proved require meets(@ledger, before.ledger, goal), goal.after != goal.before
  proved require not before.ledger.shares[goal.worker].has_dropped_out
  proved require identical(old_extras, before.ledger.shares[goal.worker].extra_blocks)

  claim never panics
  claim result.worker == goal.worker and @has_changed(before, result)

  worker = goal.worker
  extras = @ledger.shares[worker].extra_blocks
  if goal.after > goal.before {
    blocks_to_fetch = @difference(extras, old_extras)
    proof growth_is_listed(before, self, worker, goal.after - goal.before, blocks_to_fetch)
    Change { worker, pairs_gained: goal.after - goal.before, blocks_to_fetch }
  } else {
    blocks_to_release = @difference(old_extras, extras)

    // A loss is a gain with the two plans swapped.
    proof growth_is_listed(self, before, worker, goal.before - goal.after, blocks_to_release)
    Change { worker, pairs_lost: goal.before - goal.after, blocks_to_release }
  }
}

fn Plan.difference(self, indexes: Set<Count>, left_out: Set<Count>) -> List<Block> {
  proved require every index in indexes { index < @worker_count() }

  claim never panics
  claim @lists_difference(result, indexes, left_out)

  @block_list(indexes.keys().filter(index => not left_out.has(index)))
}
