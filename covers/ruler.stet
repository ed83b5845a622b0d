// Wichmann's rulers, which give a cover of any size with about sqrt(1.5 * size) marks.
//
// A ruler that measures every length up to half the circle is a cover, because no two positions
// are further apart than that. See B. Wichmann, "A note on restricted difference bases" (1963).

part proofs/ruler

import ../blocks { Count }
import ./cover { behind, measures, most_offsets }

// The ruler W(r, s), in the paper's letters: r shapes its two ends, and s counts the long gaps
// between them.
data Ruler { r: Int, s: Int }

pub fn marks(size: Count) -> List<Count> {
  require size >= 1

  claim terminates
  claim every mark in result { mark < size }
  claim result.size <= most_offsets(size)
  claim every distance in 0..=size / 2 { measures(result, distance, size) }

  ruler = with_fewest_marks(size / 2)
  proof some_ruler_is_short(size)
  marks = ruler.around(size)
  prove every distance in 0..=size / 2 { measures(marks, distance, size) } by {
    ruler_measures(ruler, marks, distance, size)
  }

  marks
}

// Where the marks fall when the ruler is wrapped around a circle.
fn Ruler.around(self, size: Count) -> List<Count> {
  proved require @is_small(), size >= 1

  claim result.size == @mark_count() and every mark in result { mark < size }
  claim @is_laid(result, size, 6)

  var marks: List<Count> = [0], position = 0
  for stretch, (gap, times) in @gaps() {
    invariant marks.size == 1 + @gaps()[..stretch].sum(each => each.1)
    invariant position == @start(stretch).floor_mod(size) and marks.has(position)
    invariant @is_laid(marks, size, stretch)

    for done in 0..times {
      invariant position == @at(stretch, done).floor_mod(size)
      invariant @is_laid(marks, size, stretch)
      invariant every step in 0..=done { marks.has(@at(stretch, step).floor_mod(size)) }

      proof wraps_around(@at(stretch, done), gap, size)
      position = (position + gap).floor_mod(size)
      marks.push(position)
    }
  }

  marks
}

fn with_fewest_marks(length: Count) -> Ruler {
  claim result.is_small() and result.start(6) >= length
  claim every r in 0..=length.isqrt() { result.mark_count() <= marks_to_reach(length, r) }

  var best = reaching(length, 0)
  for r in 1..length.isqrt() + 1 {
    invariant every tried in 0..r { best.mark_count() <= marks_to_reach(length, tried) }

    ruler = reaching(length, r)
    if ruler.mark_count() < best.mark_count() { best = ruler }
  }

  best
}

// The shortest ruler with these ends that has at least this length.
fn reaching(length: Count, r: Int) -> Ruler {
  require r >= 0

  claim result.r == r and result.s >= 0 and result.mark_count() == marks_to_reach(length, r)
  claim result.s <= length and result.start(6) >= length

  ends = 4 * r * r + 8 * r + 3
  Ruler { r, s: max(length - ends, 0).ceil_div(4 * r + 3) }
}

fn Ruler.mark_count(self) -> Int { 4 * @r + @s + 3 }

// Each gap between neighboring marks, and how many times in a row it comes.
fn Ruler.gaps(self) -> [(Int, Int); 6] {
  [(1, @r), (@r + 1, 1), (2 * @r + 1, @r), (4 * @r + 3, @s), (2 * @r + 2, @r + 1), (1, @r)]
}

spec fn marks_to_reach(length: Int, r: Int) -> Int {
  require r >= 0

  4 * r + 3 + max(length - (4 * r * r + 8 * r + 3), 0).ceil_div(4 * r + 3)
}

// For a given number of marks, the longest ruler has an r of about a sixth of that number.
proof fn some_ruler_is_short(size: Count) {
  require size >= 1

  spec most = most_offsets(size)
  spec r = (most - 1) / 6

  claim 0 <= r <= (size / 2).isqrt() and marks_to_reach(size / 2, r) <= most

  // With the marks that are left over as its long gaps, that ruler reaches half the circle.
  prove size / 2 <= 4 * r * r + 8 * r + 3 + (most - 4 * r - 3) * (4 * r + 3) by {
    // This is what rounding r down leaves over.
    cases (most - 1) % 6
  }
}
