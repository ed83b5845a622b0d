type Index = Int where 0 <= it <= 12

test "each pair belongs to the heir that was last given it" (moves: List<(Index, Index, u8)>) {
  var owners = Owners.new(), expected: List<Count?> = List.filled(13, none)
  for (a, b, heir) in moves {
    owners.assign(min(a, b), max(a, b), heir)
    for index in min(a, b)..max(a, b) { expected[index] = Int(heir) }
    expect List.filled_by(13, index => owners.heir_of(index)) == expected
  }
}

test "a run that moves again and again takes no more room" {
  var owners = Owners.new()
  for turn in 0..10 { owners.assign(50, 100, heir: turn % 2) }
  expect owners.cuts == [Cut { start: 50, heir: 1 }, Cut { start: 100, heir: none }]
}
