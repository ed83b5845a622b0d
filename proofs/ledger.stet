// Shows that a ledger starts sound, and that each step of a change keeps it so.

part of ledger

proof fn starts_sound(ledger: Ledger) {
  require ledger.owners.is_empty()
  require every share in ledger.shares {
    not share.has_dropped_out and share.tiles_cut == 0 and share.runs.is_empty()
  }

  claim ledger.is_sound()

  prove every worker in 0..ledger.shares.size {
    every pair: Pair {
      times_in(ledger.work(worker), pair)
        == Int(ledger.layout.has_pair(pair) and ledger.owner(pair) == worker)
    }
  } by {
    own_runs_have_each_pair_once(ledger.layout, worker, pair)
  }

  prove every worker in 0..ledger.shares.size {
    every distance, run in ledger.layout.own_runs(worker) {
      ledger.layout.is_dealt(run.tile) and ledger.can_compare(worker, run.tile)
    }
  } by {
    tile_is_dealt(ledger.layout, worker, distance)
  }
}

proof fn leaving_is_accounted_for(before: Ledger, after: Ledger, lost: Count, waiting: [Run]) {
  require before.is_sound(), lost < before.shares.size
  require identical(after.layout, before.layout), identical(after.owners, before.owners)
  require every worker in 0..after.shares.size {
    worker == lost or identical(after.shares[worker], before.shares[worker])
  }

  require identical(after.shares[lost].extra_blocks, before.shares[lost].extra_blocks)
  require pairs_in(after.work(lost)) + pairs_in(waiting) == pairs_in(before.work(lost))
  require every part in after.work(lost) + waiting {
    any run in before.work(lost) { run.tile == part.tile }
  }

  claim after.is_sound_with(waiting) and after.only_moved_from(before, lost)

  cut_is_accounted_for(before, after, lost, [], waiting)
}

pub proof fn cut_is_accounted_for(
  before: Ledger,
  after: Ledger,
  loser: Count,
  waiting: [Run],
  freed: [Run],
) {
  require before.is_sound_with(waiting), after.is_after_cut(before, loser, freed)

  claim after.is_sound_with(waiting + freed)

  prove every worker in 0..after.shares.size {
    worker == loser or after.work(worker) == before.work(worker)
  }

  prove every worker in 0..after.shares.size {
    every pair: Pair { after.accounts_for(worker, pair, waiting + freed) }
  } by {
    runs_list_each_pair_once(after.work(loser), pair)
    runs_list_each_pair_once(freed, pair)
    runs_list_each_pair_once(before.work(loser), pair)
  }
}

// A return counts as a shortening that frees nothing.
proof fn shortening_is_a_cut(before: Ledger, after: Ledger, worker: Count, freed: [Run]) {
  require identical(after.layout, before.layout), identical(after.owners, before.owners)
  require worker < before.shares.size, after.uncut_tiles(worker) <= before.uncut_tiles(worker)
  require every other in 0..after.shares.size {
    other == worker or identical(after.shares[other], before.shares[other])
  }

  spec (was, now) = (before.shares[worker], after.shares[worker])
  spec runs = before.work(worker)
  spec whole = after.uncut_tiles(worker)

  require pairs_in(now.runs) + pairs_in(freed) == pairs_in(runs[whole..])
  require every part in now.runs + freed {
    any run in runs[whole..] { run.tile == part.tile }
  }

  require keeps_read_blocks(now, was, before.layout)

  claim after.is_after_cut(before, worker, freed)
  claim after.pairs(worker) == pairs_in(runs[..whole]) + pairs_in(now.runs)

  prove after.work(worker) == runs[..whole] + now.runs
  prove pairs_in(runs) == pairs_in(runs[..whole]) + pairs_in(runs[whole..])
  prove every distance, run in runs[..whole] { after.can_compare(worker, run.tile) } by {
    prove run.tile == before.layout.tile(worker, distance)
    tile_is_dealt(before.layout, worker, distance)
  }

  prove every run in now.runs {
    if before.can_compare(worker, run.tile) { after.can_compare(worker, run.tile) }
  }
}

proof fn owners_follow_the_record(before: Ledger, after: Ledger, run: Run, receiver: Count) {
  require identical(after.layout, before.layout), before.layout.is_dealt(run.tile)
  require after.owners.has(run.tile)
  require every tile: Tile {
    tile == run.tile or identical(after.owners.get(tile), before.owners.get(tile))
  }

  require every index in 0..run.tile.pair_count() {
    after.owners[run.tile].owner_of(index)
      == if run.start <= index < run.end {
        some(receiver)
      } else if before.owners.has(run.tile) {
        before.owners[run.tile].owner_of(index)
      } else {
        none
      }
  }

  claim every pair: Pair {
    if after.layout.has_pair(pair) {
      after.owner(pair) == if run.has(pair) { receiver } else { before.owner(pair) }
    }
  } by {
    slot = before.layout.slot_of(pair)
    if before.layout.tile(slot.worker, slot.distance) == run.tile {
      prove after.owner(pair)
        == (after.owners[run.tile].owner_of(run.tile.index_of(pair)) else slot.worker)
    } else {
      prove not run.has(pair)
    }
  }
}

proof fn handovers_add_up(
  first: Ledger,
  before: Ledger,
  after: Ledger,
  earlier: [Handover],
  handover: Handover,
  run: Run,
) {
  require before.has_handed_out(first, earlier), run.size() == handover.run.size() > 0
  require after.is_after_handover(before, run, handover.taker)

  claim after.has_handed_out(first, earlier + [handover])

  prove every worker in 0..after.shares.size {
    after.has_grown_by(first, worker, pairs_for(worker, earlier + [handover]))
  } by {
    prove before.has_grown_by(first, worker, pairs_for(worker, earlier))
    if worker == handover.taker {
      prove after.pairs(worker) == before.pairs(worker) + run.pairs()
    }
  }
}

// Whether a run is the first that's waiting, apart from whether it's inherited.
spec fn is_first_of(run: Run, waiting: [Run]) -> Bool {
  waiting.size > 0 and run == Run { ..waiting[0], is_inherited: run.is_inherited }
}

proof fn handover_is_accounted_for(
  before: Ledger,
  after: Ledger,
  waiting: [Run],
  run: Run,
  receiver: Count,
) {
  require is_first_of(run, waiting)
  require before.is_sound_with(waiting), after.is_after_handover(before, run, receiver)

  claim after.is_sound_with(waiting[1..])

  prove every worker in 0..after.shares.size {
    every pair: Pair { after.accounts_for(worker, pair, waiting[1..]) }
  } by {
    pair_follows_its_run(before, after, waiting, run, receiver, worker, pair)
  }

  prove every worker in 0..after.shares.size {
    every each in after.work(worker) {
      after.layout.is_dealt(each.tile) and after.can_compare(worker, each.tile)
    }
  } by {
    if before.work(worker).has(each) { blocks_are_kept(before, after, worker, each.tile) }
  }
}

proof fn pair_follows_its_run(
  before: Ledger,
  after: Ledger,
  waiting: [Run],
  run: Run,
  receiver: Count,
  worker: Count,
  pair: Pair,
) {
  require worker < before.shares.size, is_first_of(run, waiting), before.layout.is_dealt(run.tile)
  require before.accounts_for(worker, pair, waiting)
  require if before.layout.has_pair(pair) {
    before.owner(pair) < before.shares.size
      and before.accounts_for(before.owner(pair), pair, waiting)
  }

  require after.is_after_handover(before, run, receiver)

  claim after.accounts_for(worker, pair, waiting[1..])

  prove times_in(waiting, pair) == Int(run.has(pair)) + times_in(waiting[1..], pair)

  // A waiting pair is in no walk, so handing it over takes it from nobody else.
  prove if run.has(pair) {
    before.layout.has_pair(pair)
      and times_in(before.work(worker), pair) == 0
      and times_in(waiting[1..], pair) == 0
  }

  prove after.work(worker)
    == if worker == receiver { before.work(worker) + [run] } else { before.work(worker) }
}

proof fn blocks_are_kept(before: Ledger, after: Ledger, worker: Count, tile: Tile) {
  require identical(after.layout, before.layout), worker < before.shares.size
  require every block in before.shares[worker].extra_blocks {
    after.shares[worker].extra_blocks.has(block)
  }

  require before.can_compare(worker, tile)

  claim after.can_compare(worker, tile)
}

proof fn handover_is_in_the_gains(
  first: Ledger,
  before: Ledger,
  after: Ledger,
  lost: Count,
  gains_before: Map<Count, Gain>,
  gains: Map<Count, Gain>,
  run: Run,
  heir: Count,
) {
  require heir != lost, run.size() > 0, gains.has(heir)
  require before.has_gains(gains_before, first, lost), before.only_moved_from(first, lost)
  require after.is_after_handover(before, run, heir)
  require every other: Count {
    other == heir or identical(gains.get(other), gains_before.get(other))
  }

  spec earlier = gains_before.get(heir) else Gain {}

  require gains[heir].pair_count == earlier.pair_count + run.size()
  require earlier.blocks.is_prefix_of(gains[heir].blocks)
  require after.has_new_blocks(before, heir, gains[heir].blocks[earlier.blocks.size..])

  claim after.has_gains(gains, first, lost)

  prove before.has_new_blocks(first, heir, earlier.blocks)
  prove before.pairs(heir).size == first.pairs(heir).size + earlier.pair_count
  prove after.pairs(heir).size == before.pairs(heir).size + run.size()
  new_blocks_add_up(
    first,
    before,
    after,
    heir,
    earlier.blocks,
    gains[heir].blocks[earlier.blocks.size..],
  )
  prove gains[heir].blocks == earlier.blocks + gains[heir].blocks[earlier.blocks.size..]
  prove after.has_gained(first, heir, gains[heir])
  prove every other, gain in gains { other != lost and after.has_gained(first, other, gain) } by {
    if other != heir {
      prove before.has_gained(first, other, gain)
      prove identical(after.shares[other], before.shares[other])
    }
  }
}

proof fn new_blocks_add_up(
  first: Ledger,
  second: Ledger,
  third: Ledger,
  worker: Count,
  earlier: [Count],
  later: [Count],
) {
  require second.has_new_blocks(first, worker, earlier), third.has_new_blocks(second, worker, later)
  require every block in first.shares[worker].extra_blocks {
    second.shares[worker].extra_blocks.has(block)
  }

  require every block in second.shares[worker].extra_blocks {
    third.shares[worker].extra_blocks.has(block)
  }

  claim third.has_new_blocks(first, worker, earlier + later)

  prove every block in earlier { second.holds(worker, block) }
}

proof fn moves_add_up(first: Ledger, second: Ledger, third: Ledger, lost: Count) {
  require second.only_moved_from(first, lost), third.only_moved_from(second, lost)

  claim third.only_moved_from(first, lost)
}

pub proof fn walk_has_just_the_owned_pairs(ledger: Ledger, pair: Pair) {
  require ledger.is_sound(), ledger.layout.has_pair(pair)

  claim ledger.owner(pair) < ledger.shares.size
  claim every worker in 0..ledger.shares.size {
    ledger.pairs(worker).count_of(pair) == Int(worker == ledger.owner(pair))
  } by {
    runs_list_each_pair_once(ledger.work(worker), pair)
  }
}

pub proof fn walk_reads_only_held_blocks(ledger: Ledger, worker: Count) {
  require ledger.is_sound(), worker < ledger.shares.size

  claim every pair in ledger.pairs(worker) { ledger.holds_items(worker, pair) } by {
    runs_list_each_pair_once(ledger.work(worker), pair)
  }
}

pub proof fn others_keep_their_work(before: Ledger, after: Ledger, lost: Count) {
  require after.only_moved_from(before, lost)

  claim every worker in 0..after.shares.size {
    worker == lost or before.pairs(worker).is_prefix_of(after.pairs(worker))
  }

  claim every worker in 0..after.shares.size {
    every block in 0..after.shares.size {
      if worker != lost and before.holds(worker, block) { after.holds(worker, block) }
    }
  }
}

pub proof fn only_heirs_change(
  before: Ledger,
  after: Ledger,
  lost: Count,
  gains: Map<Count, Gain>,
) {
  require after.has_gains(gains, before, lost)

  claim identical(after.layout, before.layout)
  claim every worker in 0..after.shares.size {
    worker == lost
      or gains.has(worker)
      or (after.pairs(worker) == before.pairs(worker)
        and identical(after.shares[worker], before.shares[worker]))
  }
}

proof fn new_blocks_are_needed(layout: Layout, before: Share, after: Share, run: Run) {
  require needs_its_blocks(before, layout), after.runs == before.runs + [run], run.size() > 0
  require every block in after.extra_blocks {
    before.extra_blocks.has(block) or layout.reads(run.tile.pair_at(run.start), block)
  }

  claim needs_its_blocks(after, layout)

  prove pairs_in(after.runs) == pairs_in(before.runs) + run.pairs()
  prove run.pairs()[0] == run.tile.pair_at(run.start)
}

pub proof fn walk_reads_every_extra_block(ledger: Ledger, worker: Count) {
  require worker < ledger.shares.size

  claim if not ledger.shares[worker].has_dropped_out {
    every block in ledger.shares[worker].extra_blocks {
      any pair in ledger.pairs(worker) { ledger.layout.reads(pair, block) }
    }
  }

  share = ledger.shares[worker]
  if not share.has_dropped_out { prove needs_its_blocks(share, ledger.layout) }
}

// The walks together have no pair twice, so they're no longer than the list of all pairs.
pub proof fn walks_fit_in_an_int(ledger: Ledger) {
  require ledger.is_sound()

  claim ledger.first_walks(ledger.shares.size).size <= pairs_among(ledger.layout.item_count())
  claim every worker in 0..ledger.shares.size { ledger.pairs(worker).size <= Int.max_value() }

  walks = ledger.first_walks(ledger.shares.size)
  prove every pair: Pair { walks.count_of(pair) <= Int(ledger.layout.has_pair(pair)) } by {
    first_walks_have_their_own_pairs(ledger, ledger.shares.size, pair)
  }

  distinct_pairs_are_limited(walks, ledger.layout.item_count())
  first_walks_are_longer(ledger, ledger.shares.size)
}

proof fn first_walks_have_their_own_pairs(ledger: Ledger, count: Count, pair: Pair) {
  require ledger.is_sound(), count <= ledger.shares.size

  claim ledger.first_walks(count).count_of(pair)
    == Int(ledger.layout.has_pair(pair) and ledger.owner(pair) < count)

  if count > 0 {
    first_walks_have_their_own_pairs(ledger, count - 1, pair)
    runs_list_each_pair_once(ledger.work(count - 1), pair)
  }
}

proof fn first_walks_are_longer(ledger: Ledger, count: Count) {
  require count <= ledger.shares.size

  claim every worker in 0..count { ledger.pairs(worker).size <= ledger.first_walks(count).size }

  if count > 0 { first_walks_are_longer(ledger, count - 1) }
}

pub proof fn loads_are_within_the_walks(ledger: Ledger, lost: Count, loads: [Int?]) {
  require lost < ledger.shares.size, loads.size <= ledger.shares.size
  require every worker, load in loads {
    (load else 0) <= if worker == lost { 0 } else { ledger.pairs(worker).size }
  }

  claim loads.sum(load => load else 0)
      + (if lost < loads.size { ledger.pairs(lost).size } else { 0 })
    <= ledger.first_walks(loads.size).size

  if loads.size > 0 {
    loads_are_within_the_walks(ledger, lost, loads[..loads.size - 1])
  }
}

pub proof fn work_reads_held_blocks(ledger: Ledger, worker: Count, run: Run) {
  require ledger.is_sound(), ledger.is_part_of_work(worker, run)

  claim ledger.holds_blocks_of(worker, run)

  pair = run.tile.pair_at(run.start)
  prove ledger.layout.is_dealt(run.tile) and ledger.can_compare(worker, run.tile)
  prove run.tile.has(pair) and ledger.holds_items(worker, pair)
}

pub proof fn first_walks_grow(ledger: Ledger, fewer: Count, more: Count) {
  require fewer <= more <= ledger.shares.size
  decreases more

  claim ledger.first_walks(fewer).size <= ledger.first_walks(more).size

  if fewer < more { first_walks_grow(ledger, fewer, more - 1) }
}
