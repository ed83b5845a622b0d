// Singer's perfect difference sets. If q is a power of a prime, q + 1 marks cover a circle of
// q * q + q + 1 positions and measure no distance twice, so no cover could be smaller.
//
// The marks are where a sequence over the field of order q is 0. Each term of the sequence is a
// weighted sum of the three before it, and a fair share of all weights give a perfect set.

import ../blocks { Count }
import ./cover { Cover }
import ./draws { Draws }
import ./field { Field }

// Returns none if there's no such set of this size.
pub fn perfect_cover(size: Count) -> Cover? {
  require size >= 1

  claim if result is some(cover) {
    cover.size == size and cover.offsets.size <= size.isqrt() + 1
  }

  order = size.isqrt()
  if order * order + order + 1 != size { return none }
  field = try Field.of(order)

  // Weights that are tried in order can fail for a long run. The draws are fixed, since every
  // machine has to find the same cover.
  var draws = Draws.new()
  loop {
    marks = zeros(field, [draws.below(order), draws.below(order), draws.below(order)], size)
    if marks.size == order + 1 and Cover.of(size, marks) is some(cover) { return cover }
  }
}

fn zeros(field: Field, weights: [Int; 3], size: Count) -> List<Count> {
  claim every position in result { position < size }

  var positions = List<Count>(), terms = [0, 0, 1]
  for position in 0..size {
    if terms[0] == 0 { positions.push(position) }
    var next = 0
    for i in 0..3 { next = field.add(next, field.multiply(weights[i], terms[i])) }
    terms = [terms[1], terms[2], next]
  }

  positions
}
