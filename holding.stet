// The blocks that one worker holds while a rebalance is worked out, including those it will fetch.

import ./blocks { Count }

// This has a flag for every block in the plan, so make one for a worker at a time.
pub type Holding {
  pub readonly blocks: List<Count> = [],  // In the order that they were added.
  is_held: List<Bool>,
}
  claim every block in @blocks { block < @is_held.size }

pub fn Holding.new(block_count: Count) -> Holding {
  Holding { is_held: List.filled(block_count, false) }
}

pub fn Holding.block_count(self) -> Size { @is_held.size }

pub fn Holding.has(self, block: Count) -> Bool {
  require block < @block_count()

  @is_held[block]
}

pub fn Holding.add(edit self, block: Count) {
  require block < @block_count()

  @is_held[block] = true
  @blocks.push(block)
}

pub spec fn Holding.blocks_lacking(self) -> Int { @is_held.count(is_held => not is_held) }
