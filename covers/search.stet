// Finds the smallest cover of a small circle, by trying every set of marks that could be one.

import ../blocks { Count }

// Each size up to this takes at most about 15 ms. The time then grows quickly, to 10 s for 80.
pub const max_size = 64

pub type SmallSize = Int where 1 <= it <= max_size

// Returns none if every cover has more than `most` marks.
pub fn marks(size: SmallSize, most: Size) -> List<Count>? {
  require most >= 1

  claim if result is some(found) { found.size <= most }

  if size == 1 { return some([0]) }

  // Some two marks are 1 apart, so every cover can be rotated to start like this.
  var marks: List<Count> = [0, 1]
  distances: u64 = (u64(1) << (size / 2 + 1)) - 1
  missing = distances & ~u64(0b11)

  for spare in 0..=most - 2 {
    if extend(edit marks, spare, missing, size) { return marks }
  }

  none
}

// Tries to measure the missing distances, which have a bit each, by adding some higher marks. If it
// can't, it leaves the marks as they were.
fn extend(edit marks: List<Count>, spare: Size, missing: u64, size: SmallSize) -> Bool {
  decreases spare

  claim if result { marks.size <= old marks.size + spare } else { marks.size == old marks.size }

  if missing == 0 { return true }
  if spare == 0 { return false }

  // Each new mark measures at most one distance with each mark before it.
  if missing.count_ones() > spare * marks.size + spare * (spare - 1) / 2 { return false }

  for next in (marks[marks.size - 1] + 1)..size {
    var measured: u64 = 0
    for mark in marks { measured |= u64(1) << min(next - mark, size - (next - mark)) }

    marks.push(next)

    // allow(deep-input): there's a level for each mark, and no size here needs more than 9.
    if extend(edit marks, spare - 1, missing & ~measured, size) { return true }
    _ = marks.pop()
  }

  false
}
