// The terms in which a plan's claims are written, and two lemmas for callers who build on them.
// None of this is compiled.

part of allpairs

// Everything that a worker's walk yields, in order.
pub spec fn Plan.pairs(self, worker: Int) -> [Pair] {
  if 0 <= worker < @worker_count() { @ledger.pairs(worker) } else { [] }
}

// Whether a worker's blocks have an item.
pub spec fn Plan.holds(self, worker: Int, item: Int) -> Bool {
  0 <= worker < @worker_count()
    and 0 <= item < @item_count()
    and @ledger.holds(worker, @ledger.layout.blocks.block_of(item))
}

pub spec fn Plan.is_out(self, worker: Int) -> Bool { is_out_after(@history, worker) }

// Whether a worker has a dropout with no comeback after it.
pub spec fn is_out_after(history: [Event], worker: Int) -> Bool {
  last = history.last() else return false
  match last {
    :dropout(lost) if lost.worker == worker => true
    :comeback(back) if back == worker => false
    else => is_out_after(history[..history.size - 1], worker)
  }
}

pub spec fn Plan.is_last_survivor(self, worker: Int) -> Bool {
  every other in 0..@worker_count() { @is_out(other) == (other != worker) }
}

// Whether an item is in one of the blocks that the pattern gives to a worker.
pub spec fn Plan.is_dealt(self, worker: Int, item: Int) -> Bool {
  0 <= item < @item_count()
    and @has_offset((@ledger.layout.blocks.block_of(item) - worker).floor_mod(@worker_count()))
}

pub spec fn Plan.has_offset(self, offset: Int) -> Bool {
  0 <= offset < @worker_count() and @ledger.layout.cover.offsets.has(offset)
}

// The items are cut into as many equal parts as there are workers, and each cut is rounded up. A
// block is a part that has some items.
pub spec fn Plan.is_block(self, block: Block) -> Bool {
  0 <= block.index < @worker_count()
    and block.start == (block.index * @item_count()).ceil_div(@worker_count())
    and block.end == ((block.index + 1) * @item_count()).ceil_div(@worker_count())
    and 0 <= block.start < block.end <= @item_count()
}

// Whether these are blocks, in order and with no repeats.
pub spec fn Plan.is_block_list(self, list: [Block]) -> Bool {
  (every block in list { @is_block(block) })
    and every at in 1..list.size { list[at - 1].index < list[at].index }
}

// Whether a pair is in this worker's walk once, and in no other walk at all.
pub spec fn Plan.is_only_owner(self, owner: Int, pair: Pair) -> Bool {
  0 <= owner < @worker_count()
    and every worker in 0..@worker_count() { @pairs(worker).count_of(pair) == Int(worker == owner) }
}

// Whether a takeover says exactly how many pairs a survivor has gained, and which blocks.
pub spec fn Plan.has_taken_over(self, before: Plan, takeover: Takeover) -> Bool {
  heir = takeover.worker
  0 <= heir < @worker_count()
    and not @is_out(heir)
    and takeover.pair_count > 0
    and @pairs(heir).size == before.pairs(heir).size + takeover.pair_count
    and @is_block_list(takeover.extra_blocks)
    and every item in 0..@item_count() {
      takeover.extra_blocks.any(block => block.has(item))
        == (@holds(heir, item) and not before.holds(heir, item))
    }
}

// Whether a worker has the same walk and the same blocks in both plans.
pub spec fn Plan.has_same_share(self, before: Plan, worker: Int) -> Bool {
  @pairs(worker) == before.pairs(worker)
    and every item in 0..@item_count() { @holds(worker, item) == before.holds(worker, item) }
}

// A survivor can drop out at any point of its walk, but the last one only at the end.
pub spec fn Plan.can_drop_out(self, worker: Int, finished: Int) -> Bool {
  0 <= worker < @worker_count()
    and not @is_out(worker)
    and 0 <= finished <= @pairs(worker).size
    and (not @is_last_survivor(worker) or finished == @pairs(worker).size)
}

// A rebalance needs good reports from different workers, and a speed above 0.
pub spec fn Plan.can_rebalance(self, reports: [Report]) -> Bool {
  (every report in reports { @is_good(report) })
    and reports.all_distinct(report => report.worker)
    and reports.any(report => report.speed > 0)
}

pub spec fn Plan.is_good(self, report: Report) -> Bool {
  0 <= report.worker < @worker_count()
    and not @is_out(report.worker)
    and 0 <= report.position <= @pairs(report.worker).size
    and 0 <= report.speed < 1 << 32
}

// Whether a problem is a true reason to refuse some reports.
pub spec fn Plan.is_fault_of(self, reports: [Report], problem: Problem) -> Bool {
  match problem {
    :no_such_worker(named) => {
      reports.any(report => report.worker == named) and not 0 <= named < @worker_count()
    }
    :already_dropped_out(named) => reports.any(report => report.worker == named) and @is_out(named)
    :repeated_worker(named) => reports.count(report => report.worker == named) > 1
    :bad_position(named) => {
      any report in reports {
        report.position == named and not 0 <= named <= @pairs(report.worker).size
      }
    }
    :bad_speed(named) => reports.any(report => report.speed == named) and not 0 <= named < 1 << 32
    :no_speed => reports.all(report => report.speed <= 0)
    else => false
  }
}

pub spec fn is_in_order(reports: [Report]) -> Bool {
  every at in 0..reports.size {
    every earlier in 0..at { reports[earlier].worker < reports[at].worker }
  }
}

pub spec fn Plan.unfinished(self, report: Report) -> Int {
  @pairs(report.worker).size - report.position
}

// Whether the same unfinished pairs are now shared in proportion to speed, to within a pair each.
// Rounding up goes first to those that had more than their exact share, and then to the lowest.
pub spec fn Plan.has_fair_shares(self, before: Plan, reports: [Report]) -> Bool {
  total = reports.sum(report => before.unfinished(report))
  speed = reports.sum(report => report.speed)
  reports.sum(report => @unfinished(report)) == total
    and @is_rounded_fairly(before, reports, total, speed)
}

pub spec fn Plan.is_rounded_fairly(
  self,
  before: Plan,
  reports: [Report],
  total: Int,
  speed: Int,
) -> Bool {
  (every report in reports { is_near(@unfinished(report), report.speed, total, speed) })
    and every up in reports {
      every down in reports {
        if surplus(@unfinished(up), up.speed, total, speed) > 0
            and surplus(@unfinished(down), down.speed, total, speed) < 0 {
          goes_first(
            surplus(before.unfinished(up), up.speed, total, speed) > 0,
            surplus(before.unfinished(down), down.speed, total, speed) > 0,
            up.worker < down.worker,
          )
        }
      }
    }
}

// Whether a worker has only gained, or only lost, and exactly what a change says.
pub spec fn Plan.has_changed(self, before: Plan, change: Change) -> Bool {
  not @is_out(change.worker)
    and if change.pairs_gained > 0 {
      @has_added(before, change.worker, change.pairs_gained, change.blocks_to_fetch)
        and change.pairs_lost == 0
        and change.blocks_to_release.is_empty()
    } else {
      before.has_added(self, change.worker, change.pairs_lost, change.blocks_to_release)
        and change.pairs_gained == 0
        and change.blocks_to_fetch.is_empty()
    }
}

// Whether a worker has all that it has in another plan, and just these pairs and blocks besides.
pub spec fn Plan.has_added(
  self,
  other: Plan,
  worker: Int,
  pair_count: Int,
  added: [Block],
) -> Bool {
  0 <= worker < @worker_count()
    and pair_count > 0
    and other.pairs(worker).is_prefix_of(@pairs(worker))
    and @pairs(worker).size == other.pairs(worker).size + pair_count
    and @is_block_list(added)
    and every item in 0..@item_count() {
      Int(@holds(worker, item))
        == Int(other.holds(worker, item)) + Int(added.any(block => block.has(item)))
    }
}

// Whether a block has an item of a pair that's been added to a worker's walk.
pub spec fn Plan.has_gained_a_reader(self, before: Plan, worker: Int, block: Block) -> Bool {
  any pair in @pairs(worker) {
    (block.has(pair.first) or block.has(pair.second)) and not before.pairs(worker).has(pair)
  }
}

// No walk has anything but pairs of distinct items, each written one way round.
pub proof fn walks_have_only_real_pairs(plan: Plan, worker: Int) {
  claim every pair in plan.pairs(worker) { pair.first < pair.second < plan.item_count() }

  if 0 <= worker < plan.worker_count() { walk_reads_only_held_blocks(plan.ledger, worker) }
}

// The blocks are as even as they can be.
pub proof fn blocks_are_even(plan: Plan, block: Block) {
  require plan.is_block(block)

  claim plan.item_count() / plan.worker_count() <= block.end - block.start
  claim block.end - block.start <= plan.item_count().ceil_div(plan.worker_count())
}
