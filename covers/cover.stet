// A cyclic difference cover: offsets on a circle, such that every distance around the circle
// separates some two of them. So any two positions are both in some rotation of the offsets.

import ../blocks { Count }

pub type Cover {
  pub readonly size: Count,  // The number of positions on the circle.
  pub readonly offsets: Set<Count>,
  // For each distance up to half the circle, an offset that has another that far ahead of it.
  pub readonly anchors: List<Count>,
}
  claim @size >= 1 and @anchors.size == @size / 2 + 1
  claim every offset in @offsets { offset < @size }
  claim every distance, anchor in @anchors {
    anchor < @size and @offsets.has(anchor) and @offsets.has(ahead(anchor, distance, @size))
  }

// Returns none if the marks miss a distance. Marks that no distance needs are left out, since each
// would cost every worker a block.
pub fn Cover.of(size: Count, marks: [Count]) -> Cover? {
  require size >= 1, every mark in marks { mark < size }

  claim if result is some(cover) { cover.size == size }

  var found: List<Count?> = List.filled(size / 2 + 1, none)
  for from in marks {
    for to in marks {
      distance = behind(to, from, size)
      if distance < found.size and found[distance] is none { found[distance] = from }
    }
  }

  var offsets = Set<Count>(), anchors = List<Count>()
  for distance, each in found {
    anchor = try each
    offsets.add(anchor)
    offsets.add(ahead(anchor, distance, size))
    anchors.push(anchor)
  }

  Cover { size, offsets, anchors }
}

// The position that's some steps further around a circle.
pub fn ahead(position: Count, steps: Count, size: Count) -> Count {
  require position < size, steps < size

  if position + steps < size { position + steps } else { position + steps - size }
}

// The position that's some steps back around a circle.
pub fn behind(position: Count, steps: Count, size: Count) -> Count {
  require position < size, steps < size

  if position >= steps { position - steps } else { position - steps + size }
}
