test "a holding has just the blocks that were added, and keeps their order" {
  var holding = Holding.new(4)
  for block in [3, 0] { holding.add(block) }
  expect holding.blocks == [3, 0]
  expect [0, 1, 2, 3].map(block => holding.has(block)) == [true, false, false, true]
}
