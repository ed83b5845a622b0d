// Cuts the items into consecutive blocks, whose sizes differ by at most one.

// Up to this many items, the number of pairs fits in an Int.
pub const max_count = 0xffff_ffff

// A number of items or of blocks, or a position among them.
pub type Count = Int where 0 <= it <= max_count

// The items from `start` up to, but not including, `end`. A plan can store millions of spans, so
// their ends take just the 32 bits that a Count needs.
pub data Span { start: u32, end: u32 } where start <= end

pub fn Span.size(self) -> Count { @end - @start }

pub fn Span.has(self, item: Int) -> Bool { @start <= item < @end }

// If there are fewer items than blocks, some of the blocks are empty.
pub data Blocks { item_count: Count, block_count: Count } where block_count >= 1

pub fn Blocks.span(self, block: Count) -> Span {
  require block < @block_count

  Span { start: @start_of(block), end: @start_of(block + 1) }
}

// The larger blocks are spread around the circle, so that they fall to many different workers.
fn Blocks.start_of(self, block: Count) -> u32 {
  require block <= @block_count

  u32((u64(block) * u64(@item_count)).ceil_div(u64(@block_count)))
}

pub fn Blocks.block_of(self, item: Count) -> Count {
  require item < @item_count

  claim result < @block_count
  claim every block in 0..@block_count { @span(block).has(item) == (block == result) }

  Int(u64(item) * u64(@block_count) / u64(@item_count))
}
