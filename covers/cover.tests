test "marks are accepted exactly when their rotations bring every two positions together" {
  size = each(1..9)
  for subset in 0..(1 << size) {
    var marks = List<Count>()
    for mark in 0..size {
      if ((subset >> mark) & 1) == 1 { marks.push(mark) }
    }

    var met = Set<(Int, Int)>()
    for turn in 0..size {
      for a in marks {
        for b in marks { met.add(((a + turn) % size, (b + turn) % size)) }
      }
    }

    expect (Cover.of(size, marks) is not none) == (met.size == size * size)
  }
}

test "a mark that no distance needs is left out" {
  expect Cover.of(7, [0, 1, 2, 3, 5])?.offsets == Set<Count>.of([0, 1, 2, 3])
}
