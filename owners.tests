import ./blocks { Span }
import ./tile { Tile }

type Index = Int where 0 <= it < 12

// The tile has 12 pairs.
fn run_of(start: Int, end: Int) -> Run {
  tile = Tile { firsts: Span { start: 0, end: 3 }, seconds: Span { start: 3, end: 7 } }
  Run { tile, start, end }
}

test "each pair belongs to the worker that was last given it" (moves: List<(Index, Index, u8)>) {
  var owners = Owners.new(), expected: List<Count?> = List.filled(12, none)
  for (a, b, owner) in moves {
    owners.assign(run_of(min(a, b), max(a, b) + 1), owner)
    for index in min(a, b)..=max(a, b) { expected[index] = Int(owner) }
    expect List.filled_by(12, index => owners.owner_of(index)) == expected
  }
}

test "a run that moves again and again takes no more room" {
  var owners = Owners.new()
  for turn in 0..10 { owners.assign(run_of(5, 10), owner: turn % 2) }
  expect owners.cuts == [Cut { start: 5, owner: 1 }, Cut { start: 10, owner: none }]
}

test "a tile that moves whole has no cuts" {
  var owners = Owners.new()
  owners.assign(run_of(0, 12), owner: 3)
  expect owners.cuts.is_empty() and owners.owner_of(11) == 3
}
