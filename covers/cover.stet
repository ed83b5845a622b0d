// A cyclic difference cover: offsets on a circle, such that every distance around the circle
// separates some two of them. So any two positions are both in some rotation of the offsets.

import ../blocks { Count }

pub type Cover {
  pub readonly size: Count,  // The number of positions on the circle.
  pub readonly offsets: Set<Count>,
  // For each distance up to half the circle, an offset that has another that far ahead of it.
  pub readonly anchors: List<Count>,
}
  claim @size >= 1 and @anchors.size == @size / 2 + 1
  claim every offset in @offsets { offset < @size }
  claim every distance, anchor in @anchors {
    anchor < @size and @offsets.has(anchor) and @offsets.has(ahead(anchor, distance, @size))
  }

// Returns none if the marks miss a distance. Marks that no distance needs are left out, since each
// would cost every worker a block.
pub fn Cover.of(size: Count, marks: [Count]) -> Cover? {
  require size >= 1, every mark in marks { mark < size }

  claim terminates
  claim if result is some(cover) { cover.size == size and cover.offsets.size <= marks.size }
  claim if every distance in 0..=size / 2 { measures(marks, distance, size) } { result is not none }

  var found: List<Count?> = List.filled(size / 2 + 1, none)
  for done, from in marks {
    invariant are_measured(found, marks, size)
    invariant every earlier in marks[..done] { has_distances(found, earlier, marks, size) }

    for to in marks {
      distance = behind(to, from, size)
      if distance < found.size and found[distance] is none { found[distance] = from }
    }
  }

  var offsets = Set<Count>(), anchors = List<Count>()
  for distance, each in found {
    anchor = try each
    offsets.add(anchor)
    offsets.add(ahead(anchor, distance, size))
    anchors.push(anchor)
  }

  proof pigeonhole(offsets.keys(), offset => offset, marks)
  Cover { size, offsets, anchors }
}

// The position that's some steps further around a circle.
pub fn ahead(position: Count, steps: Count, size: Count) -> Count {
  require position < size, steps < size

  if position + steps < size { position + steps } else { position + steps - size }
}

// The position that's some steps back around a circle.
pub fn behind(position: Count, steps: Count, size: Count) -> Count {
  require position < size, steps < size

  if position >= steps { position - steps } else { position - steps + size }
}

// No cover that the package chooses has more offsets than this.
pub spec fn most_offsets(size: Count) -> Int { (3 * size / 2).isqrt() + 2 }

// Whether each anchor that's been found is a mark, with another mark its distance ahead.
spec fn are_measured(found: [Count?], marks: [Count], size: Count) -> Bool {
  found.size <= size and every distance, each in found {
    if each is some(anchor) {
      anchor < size and marks.has(anchor) and marks.has(ahead(anchor, distance, size))
    }
  }
}

// Whether some mark has another that far ahead of it.
pub spec fn measures(marks: [Count], distance: Int, size: Count) -> Bool {
  any from in marks {
    any to in marks {
      from < size and to < size and behind(to, from, size) == distance
    }
  }
}

// Whether an anchor has been found for the distance from one mark to each of some others.
spec fn has_distances(found: [Count?], from: Count, others: [Count], size: Count) -> Bool {
  every to in others {
    if from < size and to < size and behind(to, from, size) < found.size {
      found[behind(to, from, size)] is not none
    }
  }
}
