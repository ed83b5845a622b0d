test "the blocks follow one another, and are even to within one item" {
  blocks = Blocks { item_count: each(0..30), block_count: each(1..12) }
  smallest = blocks.item_count / blocks.block_count
  var next_item = 0
  for block in 0..blocks.block_count {
    span = blocks.span(block)
    expect span.start == next_item
    expect smallest <= span.size() <= smallest + 1
    for item in span.start..span.end { expect blocks.block_of(item) == block }
    next_item = span.end
  }

  expect next_item == blocks.item_count
}

test "the largest counts don't overflow" {
  blocks = Blocks { item_count: max_count, block_count: max_count }
  expect blocks.span(max_count - 1) == Span { start: max_count - 1, end: max_count }
  expect blocks.block_of(max_count - 1) == max_count - 1
}
