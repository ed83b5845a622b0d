type Block = Int where 0 <= it < 4
type Step = add(Block, Block) | use_up(u8) | tidy(Block)

test "a block's links lead on from just its offers that are left, in order" (steps: List<Step>) {
  var links = Links.new(4), offers = List<(Int, Int)>(), used_up = Set<Int>()
  for step in steps {
    match step {
      :add(low, high) => {
        links.add(low, high)
        offers.push((low, high))
      }
      :use_up(pick) => {
        if offers.is_empty() { continue }
        links.use_up(Int(pick) % offers.size)
        used_up.add(Int(pick) % offers.size)
      }
      :tidy(block) => links.tidy(block)
    }

    for block in 0..4 {
      var expected = List<Link>()
      for offer, (low, high) in offers {
        if used_up.has(offer) or (block != low and block != high) { continue }
        expected.push(Link { offer, other: u32(low + high - block) })
      }

      expect links.by_block[block].filter(link => link.other != links.spare_block) == expected
    }
  }
}

test "tidying waits until over a third of a block's links lead to the spare one" {
  var links = Links.new(2)
  for _ in 0..3 { links.add(0, 1) }
  for (offer, left) in [(1, 3), (0, 1)] {
    links.use_up(offer)
    links.tidy(0)
    expect links.by_block[0].size == left
  }
}
