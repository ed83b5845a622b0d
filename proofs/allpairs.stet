// Carries the ledger's facts over to the terms that users see.

part of allpairs

proof fn held_block_is_needed(plan: Plan, worker: Count, block: Block) {
  require plan.is_block(block), plan.holds(worker, block.start)
  require not plan.ledger.shares[worker].has_dropped_out

  claim plan.is_dealt(worker, block.start)
    or any pair in plan.pairs(worker) { block.has(pair.first) or block.has(pair.second) }

  blocks = plan.ledger.layout.blocks
  prove blocks.span(block.index).start == block.start and blocks.span(block.index).end == block.end
  prove blocks.block_of(block.start) == block.index
  prove plan.is_dealt(worker, block.start) == plan.ledger.layout.holds(worker, block.index)
  walk_reads_every_extra_block(plan.ledger, worker)
}

proof fn takeovers_are_exact(
  before: Plan,
  after: Plan,
  lost: Count,
  gains: Map<Count, Gain>,
  takeovers: [Takeover],
) {
  require after.ledger.has_gains(gains, before.ledger, lost)
  require every takeover in takeovers {
    0 <= takeover.worker <= max_count
      and gains.has(takeover.worker)
      and after.matches_gain(takeover, gains[takeover.worker])
  }

  claim every takeover in takeovers { after.has_taken_over(before, takeover) } by {
    prove after.ledger.has_gained(before.ledger, takeover.worker, gains[takeover.worker])
  }
}
