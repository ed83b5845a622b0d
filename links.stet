// Finds the runs that a rebalance has on offer by the blocks that they read.
//
// A large rebalance goes through tens of millions of links, and has no time to look up whether each
// one's offer is used up. So such links are marked, and are cleared away many at a time.

import ./blocks { Count }
import ./holding { Holding }

// A batch's offers load from memory together, and a search can still stop early.
const batch_size = 1024

// An offer that reads some block, and the other block that it reads, which may be the same one. If
// the offer is used up, its link leads back to its own block, and so never to a new one.
pub data Link { offer: Size, other: u32, is_used_up: Bool = false }

// A block that an offer reads, and the place of the offer's link among that block's.
data End { block: u32, at: Size }

pub type Links {
  pub readonly block_count: Count,
  by_block: List<List<Link>>,  // In order of offer.
  ends: List<[End; 2]> = [],   // For each offer.
  used_up_counts: List<Int>,   // How many of each block's links are used up.
}
  claim every ends in @ends {
    ends[0].block < @block_count and ends[1].block < @block_count
  }
  claim every links in @by_block {
    every link in links { link.offer < @ends.size and link.other < @block_count }
  }
  claim @by_block.size == @used_up_counts.size == @block_count and every block, links in @by_block {
    0 <= @used_up_counts[block] <= links.count(link => link.is_used_up)
  }

pub fn Links.new(block_count: Count) -> Links {
  claim never panics
  claim result.block_count == block_count and result.offer_count() == 0

  Links {
    block_count,
    by_block: List.filled(block_count, List<Link>()),
    used_up_counts: List.filled(block_count, 0),
  }
}

pub fn Links.offer_count(self) -> Size { @ends.size }

// Adds the next offer, which reads these blocks.
pub fn Links.add(edit self, low: Count, high: Count) {
  require low < @block_count, high < @block_count

  claim never panics
  claim @block_count == old @block_count and @offer_count() == (old self).offer_count() + 1

  offer = @ends.size
  @ends.push([
    End { block: u32(low), at: @by_block[low].size },
    End { block: u32(high), at: @by_block[high].size },
  ])

  @by_block[low].push(Link { offer, other: u32(high) })
  if low != high { @by_block[high].push(Link { offer, other: u32(low) }) }
}

pub fn Links.blocks_read(self, offer: Size) -> [Count; 2] {
  require offer < @offer_count()

  claim result[0] < @block_count and result[1] < @block_count

  [Int(@ends[offer][0].block), Int(@ends[offer][1].block)]
}

// Shows a block's links to `visit`, in order of offer. Up to a third of them may be used up.
pub fn Links.scan(edit self, block: Count, visit: fn([Link])) {
  require block < @block_count

  @tidy(block)
  visit(@by_block[block])
}

// Starts a search of a block's links, and returns how many batches it will take.
pub fn Links.start_batches(edit self, block: Count) -> Size {
  require block < @block_count

  @tidy(block)
  @by_block[block].size.ceil_div(batch_size)
}

// The links of one batch that lead to a held block, and aren't used up.
pub fn Links.batch(self, block: Count, number: Size, holding: Holding) -> List<Link> {
  require block < @block_count, holding.block_count() == @block_count
  require number <= @by_block[block].size / batch_size

  claim never panics
  claim every link in result { link.offer < @offer_count() }

  nearby = @by_block[block][number * batch_size..].first_items(batch_size)

  // An `and` would add a branch that's hard to predict, and slow a large rebalance by a tenth.
  batch = nearby.filter(link => Int(holding.has(link.other)) + Int(not link.is_used_up) == 2)
  for link in batch { @ends.prefetch(link.offer) }
  batch
}

// Marks an offer's links as used up, unless that's been done already. No link changes its place.
pub fn Links.use_up(edit self, offer: Size) {
  require offer < @offer_count()

  claim never panics
  claim @has_same_offers(old self)

  for end in @ends[offer] {
    // If the offer was used up earlier, `tidy` may have removed its link. That leaves `end.at` past
    // the last link, or at the link of another offer, which mustn't be marked.
    edit link = @by_block[end.block].get(end.at) else continue
    if link.offer != offer or link.is_used_up { continue }
    link = Link { offer, other: end.block, is_used_up: true }
    @used_up_counts[end.block] += 1
  }
}

// Removes a block's used-up links, if there are enough for that to pay.
fn Links.tidy(edit self, block: Count) {
  require block < @block_count

  claim never panics
  claim @has_same_offers(old self)

  if @used_up_counts[block] <= @by_block[block].size / 3 { return }
  @by_block[block].retain(link => not link.is_used_up)
  @used_up_counts[block] = 0
  for at, link in @by_block[block] {
    for edit end in @ends[link.offer] {
      if end.block == block { end.at = at }
    }
  }
}

pub spec fn Links.has_same_offers(self, before: Links) -> Bool {
  @block_count == before.block_count and @offer_count() == before.offer_count()
}
