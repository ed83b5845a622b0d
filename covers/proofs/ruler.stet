// Shows that a ruler measures every length up to its own, by naming two marks for each.

part of ruler

// Where each of the six stretches of equal gaps starts. Stretch 6 is the ruler's end.
spec fn Ruler.start(self, stretch: Int) -> Int {
  middle = (@r + 1) * (2 * @r + 1) + @s * (4 * @r + 3)
  match stretch {
    0 => 0
    1 => @r
    2 => 2 * @r + 1
    3 => (@r + 1) * (2 * @r + 1)
    4 => middle
    5 => middle + (@r + 1) * (2 * @r + 2)
    else => middle + (@r + 1) * (2 * @r + 2) + @r
  }
}

spec fn Ruler.is_small(self) -> Bool { 0 <= @r <= 1 << 16 and 0 <= @s <= 1 << 32 }

// Whether the list has every mark of the first few stretches, wrapped around the circle.
spec fn Ruler.is_laid(self, marks: [Count], size: Count, stretches: Int) -> Bool {
  require @is_small(), size >= 1, stretches <= 6

  every stretch in 0..stretches {
    every step in 0..=@gaps()[stretch].1 { marks.has(@at(stretch, step).floor_mod(size)) }
  }
}

// The position of the mark that's some gaps into a stretch.
spec fn Ruler.at(self, stretch: Int, step: Int) -> Int {
  require @is_small(), 0 <= stretch < 6

  @start(stretch) + step * @gaps()[stretch].0
}

spec data Mark { stretch: Int, step: Int }

spec fn mark(stretch: Int, step: Int) -> Mark { Mark { stretch, step } }

// Whether these are two of the ruler's marks, and that far apart.
spec fn Ruler.spans(self, ends: (Mark, Mark), length: Int) -> Bool {
  require @is_small()

  (from, to) = ends
  0 <= from.stretch < 6
    and 0 <= from.step <= @gaps()[from.stretch].1
    and 0 <= to.stretch < 6
    and 0 <= to.step <= @gaps()[to.stretch].1
    and @at(to.stretch, to.step) - @at(from.stretch, from.step) == length
}

// The mark at some multiple of 2r + 1.
spec fn odd_mark(times: Int) -> Mark {
  if times == 0 { mark(0, 0) } else { mark(2, times - 1) }
}

// Two marks that are as far apart as some odd gaps of 2r + 1 and some even ones of 2r + 2. A long
// gap stands for one of each.
spec fn Ruler.across(self, odds: Int, evens: Int) -> (Mark, Mark) {
  require @is_small(), 0 <= odds <= @s + @r + 1, 0 <= evens <= @s + @r + 1
  require odds - evens <= @r + 1, evens - odds <= @r + 1

  claim @spans(result, odds * (2 * @r + 1) + evens * (2 * @r + 2))

  if odds >= @s and evens >= @s {
    (odd_mark(@r + 1 - (odds - @s)), mark(4, evens - @s))
  } else if odds >= evens {
    (odd_mark(@r + 1 - (odds - evens)), mark(3, evens))
  } else {
    (mark(3, @s - odds), mark(4, evens - odds))
  }
}

spec fn Ruler.short_ends(self, length: Int) -> (Mark, Mark) {
  require @is_small(), 0 <= length < (@r + 1) * (2 * @r + 2)

  claim @spans(result, length)

  times = length / (2 * @r + 1)
  rest = length % (2 * @r + 1)
  if rest > @r {
    (mark(0, 2 * @r + 1 - rest), mark(2, times))
  } else if rest >= times {
    (mark(4, @r + 1 - times), mark(5, rest - times))
  } else {
    @across(times - rest, rest)
  }
}

spec fn Ruler.middle_ends(self, length: Int) -> (Mark, Mark) {
  require @is_small(), (@r + 1) * (2 * @r + 2) <= length <= @start(4)

  claim @spans(result, length)

  times = (length - @start(3) + @r) / (4 * @r + 3)
  rest = (length - @start(3) + @r) % (4 * @r + 3) - @r
  if rest <= 0 {
    (mark(0, -rest), mark(3, times))
  } else if rest <= @r {
    @across(times + @r + 1 - rest, times + rest)
  } else if rest <= 2 * @r + 1 {
    (mark(3, @s - times), mark(5, rest - @r - 1))
  } else {
    @across(times + 3 * @r + 3 - rest, times + rest - 2 * @r - 1)
  }
}

spec fn Ruler.long_ends(self, length: Int) -> (Mark, Mark) {
  require @is_small(), @start(4) < length <= @start(5)

  claim @spans(result, length)

  times = (@start(5) - length) / (2 * @r + 1)
  rest = (@start(5) - length) % (2 * @r + 1)
  if rest > @r {
    (mark(2, times), mark(5, 2 * @r + 1 - rest))
  } else if rest >= times {
    (mark(0, rest - times), mark(4, @r + 1 - times))
  } else {
    (odd_mark(times - rest), mark(4, @r + 1 - rest))
  }
}

proof fn wraps_around(position: Int, gap: Int, size: Count) {
  require size >= 1

  claim (position.floor_mod(size) + gap).floor_mod(size) == (position + gap).floor_mod(size)
}

proof fn ruler_measures(ruler: Ruler, marks: [Count], distance: Int, size: Count) {
  require ruler.is_small(), 0 <= distance < size, distance <= ruler.start(6)
  require ruler.is_laid(marks, size, 6)

  claim measures(marks, distance, size)

  ends = if distance > ruler.start(5) {
    (mark(0, 0), mark(5, distance - ruler.start(5)))
  } else if distance > ruler.start(4) {
    ruler.long_ends(distance)
  } else if distance >= (ruler.r + 1) * (2 * ruler.r + 2) {
    ruler.middle_ends(distance)
  } else {
    ruler.short_ends(distance)
  }

  prove ruler.spans(ends, distance)
  from = ruler.at(ends.0.stretch, ends.0.step)
  to = ruler.at(ends.1.stretch, ends.1.step)
  wraps_around(from, distance, size)
  prove marks.has(from.floor_mod(size)) and marks.has(to.floor_mod(size))
  prove behind(to.floor_mod(size), from.floor_mod(size), size) == distance
}
