test "a walk resumes from any position, across runs and past empty ones" {
  low = Span { start: 0, end: 3 }
  triangle = Tile { firsts: low, seconds: low }
  rectangle = Tile { firsts: low, seconds: Span { start: 7, end: 9 } }
  runs = [
    Run.whole(triangle),
    Run { tile: rectangle, start: 1, end: 1 },
    Run { tile: rectangle, start: 2, end: 5 },
  ]

  pairs = [(0, 1), (0, 2), (1, 2), (2, 7), (0, 8), (1, 8)]
  from = each(0..=6)
  var walk = resume(runs, from)
  for position in from..pairs.size {
    expect walk.position == position
    expect walk.next() == Pair { first: pairs[position].0, second: pairs[position].1 }
  }

  expect walk.next() is none
  expect walk.next() is none
  expect walk.position == pairs.size
}
