import ./layout { Layout }
import ./tile { Pair }

// With 70 items, worker w of 7 holds blocks w, w + 1 and w + 3. Each offer is the 100 pairs between
// two blocks, and each answer is a worker, two blocks and a number of pairs.
fn chosen(offers: [(Count, Count)], take rooms: List<Int>) -> List<(Int, Int, Int, Int)> {
  ledger = Ledger.new(Layout.new(70, 7))
  runs = offers.map(((low, high)) => {
    slot = ledger.layout.slot_of(Pair { first: 10 * low, second: 10 * high })
    Run.whole(ledger.layout.tile(slot.worker, slot.distance))
  })

  choose(ledger, runs, rooms).map(handover => {
    [low, high] = ledger.layout.blocks_read_by(handover.run)
    (handover.taker, low, high, handover.run.size())
  })
}

test "a run goes to a worker that holds its blocks, before anybody fetches one" {
  expect chosen([(1, 2), (5, 6)], [100, 100, 0, 0, 0, 0, 0]) == [(1, 1, 2, 100), (0, 5, 6, 100)]
}

test "a worker fetches the block that brings it the most runs" {
  expect chosen([(0, 2), (0, 5), (3, 5)], [200, 0, 0, 0, 0, 0, 100])
    == [(6, 0, 2, 100), (0, 0, 5, 100), (0, 3, 5, 100)]
  expect chosen([(0, 2), (0, 5), (3, 5)], [200, 100, 0, 0, 0, 0, 0])
    == [(0, 0, 5, 100), (0, 3, 5, 100), (1, 0, 2, 100)]
}

test "a run is cut to fit" {
  expect chosen([(0, 1)], [30, 0, 69, 0, 0, 1, 0]) == [(0, 0, 1, 30), (2, 0, 1, 69), (5, 0, 1, 1)]
}

test "with no offers, nobody takes anything" { expect chosen([], [0, 0, 0, 0, 0, 0, 0]).is_empty() }
