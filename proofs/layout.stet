// Shows that the layout's tiles have each pair once.

part of layout

pub proof fn own_runs_have_each_pair_once(layout: Layout, worker: Count, pair: Pair) {
  require worker < layout.worker_count()

  claim layout.own_runs(worker).count(run => run.has(pair))
    == Int(layout.has_pair(pair) and layout.slot_of(pair).worker == worker)

  runs = layout.own_runs(worker)
  prove every distance, run in runs {
    run.has(pair) == (layout.has_pair(pair) and layout.slot_of(pair) == Slot { worker, distance })
  } by {
    if layout.tile(worker, distance).has(pair) {
      tiles_are_disjoint(layout, worker, distance, pair)
    }
  }

  if layout.has_pair(pair) and layout.slot_of(pair).worker == worker {
    count_differs_at(runs, layout.slot_of(pair).distance, run => run.has(pair), _ => false)
  }
}

pub proof fn tile_is_dealt(layout: Layout, worker: Count, distance: Count) {
  require worker < layout.worker_count(), distance < layout.tiles_per_worker()

  claim layout.is_dealt(layout.tile(worker, distance))
  claim every pair: Pair {
    if layout.tile(worker, distance).has(pair) {
      layout.has_pair(pair) and layout.slot_of(pair).worker == worker
    }
  }

  tile = layout.tile(worker, distance)
  prove every pair: Pair {
    if tile.has(pair) {
      layout.has_pair(pair) and layout.slot_of(pair) == Slot { worker, distance }
    }
  } by {
    tiles_are_disjoint(layout, worker, distance, pair)
  }

  prove every pair: Pair {
    if tile.has(pair) {
      layout.blocks.block_of(pair.first) == layout.blocks.block_of(tile.firsts.start)
        and layout.blocks.block_of(pair.second) == layout.blocks.block_of(tile.seconds.start)
    }
  } by {
    from = ahead(worker, layout.cover.anchors[distance], layout.worker_count())
    to = ahead(from, distance, layout.worker_count())
    low = layout.blocks.span(min(from, to))
    high = layout.blocks.span(max(from, to))
    prove low.has(pair.first) and low.has(tile.firsts.start)
    prove high.has(pair.second) and high.has(tile.seconds.start)
    prove layout.blocks.block_of(pair.first) == min(from, to)
    prove layout.blocks.block_of(tile.firsts.start) == min(from, to)
    prove layout.blocks.block_of(pair.second) == max(from, to)
    prove layout.blocks.block_of(tile.seconds.start) == max(from, to)
  }
}

// A pair is in no tile but the one that `slot_of` finds.
pub proof fn tiles_are_disjoint(layout: Layout, worker: Count, distance: Count, pair: Pair) {
  require worker < layout.worker_count(), distance < layout.tiles_per_worker()
  require layout.tile(worker, distance).has(pair)

  claim layout.has_pair(pair) and layout.slot_of(pair) == Slot { worker, distance }

  from = ahead(worker, layout.cover.anchors[distance], layout.worker_count())
  to = ahead(from, distance, layout.worker_count())
  prove layout.blocks.span(min(from, to)).has(pair.first)
  prove layout.blocks.span(max(from, to)).has(pair.second)
  prove layout.has_pair(pair)
  prove layout.blocks.block_of(pair.first) == min(from, to)
  prove layout.blocks.block_of(pair.second) == max(from, to)
}
