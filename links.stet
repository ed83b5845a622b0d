// Finds the runs that a rebalance has on offer by the blocks that they read.
//
// A large rebalance goes through tens of millions of links, and has no time to look up whether each
// one's offer is used up. So when it is, its links are led to a spare block, one past the last.

import ./blocks { Count }

// An offer that reads some block, and the other block that it reads, which may be the same one.
pub data Link { offer: Size, other: u32 }

// A block that an offer reads, and the place of the offer's link among that block's.
data End { block: u32, at: Size }

pub type Links {
  pub readonly spare_block: Count,
  pub readonly by_block: List<List<Link>>,  // In order of offer.
  pub readonly ends: List<[End; 2]> = [],   // For each offer.
  spare_counts: List<Int>,                  // How many of each block's links lead to the spare.
}
  claim every ends in @ends {
    ends[0].block <= @spare_block and ends[1].block <= @spare_block
  }
  claim every links in @by_block {
    every link in links { link.offer < @ends.size and link.other <= @spare_block }
  }
  claim @by_block.size == @spare_counts.size == @spare_block + 1
    and every block, links in @by_block {
      0 <= @spare_counts[block] <= links.count(link => link.other == @spare_block)
    }

pub fn Links.new(block_count: Count) -> Links {
  claim never panics
  claim result.spare_block == block_count and result.ends.is_empty()

  Links {
    spare_block: block_count,
    by_block: List.filled(block_count + 1, List<Link>()),
    spare_counts: List.filled(block_count + 1, 0),
  }
}

// Adds the next offer, which reads these blocks.
pub fn Links.add(edit self, low: Count, high: Count) {
  require low < @spare_block, high < @spare_block

  claim never panics
  claim @spare_block == old @spare_block and @ends.size == old @ends.size + 1

  offer = @ends.size
  @ends.push([
    End { block: u32(low), at: @by_block[low].size },
    End { block: u32(high), at: @by_block[high].size },
  ])

  @by_block[low].push(Link { offer, other: u32(high) })
  if low != high { @by_block[high].push(Link { offer, other: u32(low) }) }
}

pub fn Links.blocks_read(self, offer: Size) -> [Count; 2] {
  require offer < @ends.size

  claim result[0] <= @spare_block and result[1] <= @spare_block

  [Int(@ends[offer][0].block), Int(@ends[offer][1].block)]
}

// Leads an offer's links to the spare block, unless that's been done already.
pub fn Links.use_up(edit self, offer: Size) {
  require offer < @ends.size

  claim never panics
  claim @has_same_offers(old self)

  for end in @ends[offer] {
    edit link = @by_block[end.block].get(end.at) else continue
    if link.offer != offer or link.other == @spare_block { continue }
    link.other = u32(@spare_block)
    @spare_counts[end.block] += 1
  }
}

// Removes a block's links to the spare one, if there are enough for that to pay.
pub fn Links.tidy(edit self, block: Count) {
  require block <= @spare_block

  claim never panics
  claim @has_same_offers(old self)

  if @spare_counts[block] <= @by_block[block].size / 3 { return }
  spare = @spare_block
  @by_block[block].retain(link => link.other != spare)
  @spare_counts[block] = 0
  for at, link in @by_block[block] {
    for edit end in @ends[link.offer] {
      if end.block == block { end.at = at }
    }
  }
}

pub spec fn Links.has_same_offers(self, before: Links) -> Bool {
  @spare_block == before.spare_block and @ends.size == before.ends.size
}
