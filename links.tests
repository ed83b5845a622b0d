type Block = Int where 0 <= it < 4
type Step = add(Block, Block) | use_up(u8) | tidy(Block)

test "a block's links lead on from just its offers that are left, in order" (steps: List<Step>) {
  var links = Links.new(4), offers = List<(Int, Int)>(), used_up = Set<Int>()
  for step in steps {
    match step {
      :add(low, high) => {
        links.add(low, high)
        offers.push((low, high))
      }
      :use_up(pick) => {
        if offers.is_empty() { continue }
        links.use_up(Int(pick) % offers.size)
        used_up.add(Int(pick) % offers.size)
      }
      :tidy(block) => links.tidy(block)
    }

    for block in 0..4 {
      var expected = List<Link>()
      for offer, (low, high) in offers {
        if used_up.has(offer) or (block != low and block != high) { continue }
        expected.push(Link { offer, other: u32(low + high - block) })
      }

      expect links.by_block[block].filter(link => not link.is_used_up) == expected
      expect links.by_block[block].all(link => not link.is_used_up or link.other == block)
    }
  }
}

test "tidying waits until over a third of a block's links are used up" {
  var links = Links.new(2)
  for _ in 0..3 { links.add(0, 1) }
  for (offer, left) in [(1, 3), (0, 1)] {
    links.use_up(offer)
    links.scan(0, shown => { expect shown.size == left })
  }
}

test "the batches have each offer that's left between a block and the held ones, in order" {
  offer_count = each(0, 1, batch_size, 2 * batch_size + 1)
  var links = Links.new(3), holding = Holding.new(3), found = List<Int>()
  for offer in 0..offer_count { links.add(0, offer % 3) }
  for offer in 0..offer_count by 5 { links.use_up(offer) }
  for block in [0, 1] { holding.add(block) }

  for number in 0..links.start_batches(0) {
    for link in links.batch(0, number, holding) {
      found.push(link.offer)
      links.use_up(link.offer)
    }
  }

  offers = List.filled_by(offer_count, offer => offer)
  expect found == offers.filter(offer => offer % 3 != 2 and offer % 5 != 0)
}
