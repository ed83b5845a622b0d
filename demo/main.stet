// Finds the words that differ by one letter. Seven workers share the comparisons, each loading only
// its own blocks of the list, and one of them is lost partway through.

import allpairs { Block, Plan }

// This stands for a file or a table that's too large for one worker.
const words: List<Text> = [
  "cold", "fish", "lamp", "word", "tree", "ship", "moon", "cord", "dish", "bark", "rain",
  "free", "warm", "shop", "milk", "ward", "lump", "noon", "card", "silk", "gate",
]

type Worker { id: Int, loaded: Map<Int, Text> = Map(), position: Int = 0 }

fn Worker.load(edit self, blocks: [Block]) {
  for block in blocks {
    for item in block.start..block.end { @loaded[item] = words[item] }
  }
}

// Carries on from the saved position, until the walk ends or has reached `until`.
fn Worker.work(edit self, plan: Plan, edit found: List<Text>, until: Int? = none) {
  var walk = plan.walk(@id, from: @position)
  while @position != until and walk.next() is some(pair) {
    (a, b) = (@loaded[pair.first], @loaded[pair.second])
    if differ_by_one_letter(a, b) { found.push("{a}/{b}") }
    @position = walk.position
  }
}

fn differ_by_one_letter(a: Str, b: Str) -> Bool {
  if a.size != b.size { return false }
  var differences = 0
  for at in 0..a.size { differences += Int(a[at] != b[at]) }
  differences == 1
}

fn indexes(blocks: [Block]) -> List<Int> { blocks.map(block => block.index) }

fn main() {
  var plan = Plan.new(words.size, 7), found = List<Text>()
  var workers = List.filled_by(plan.worker_count(), id => Worker { id })
  for edit worker in workers {
    blocks = plan.blocks(worker.id)
    worker.load(blocks)
    Console.print(
      "worker {worker.id}: blocks {indexes(blocks)}, {plan.pair_count(worker.id)} pairs"
    )
  }

  lost = 2
  for edit worker in workers {
    worker.work(plan, edit found, until: if worker.id == lost { 10 } else { none })
  }

  Console.print("worker {lost} drops out after {workers[lost].position} pairs")
  for takeover in plan.drop_out(lost, finished: workers[lost].position) {
    edit heir = workers[takeover.worker]
    heir.load(takeover.extra_blocks)
    heir.work(plan, edit found)
    extra = indexes(takeover.extra_blocks)
    Console.print("worker {heir.id}: {takeover.pair_count} more pairs, extra blocks {extra}")
  }

  compared = workers.sum(worker => worker.position)
  Console.print("{compared} pairs compared: {found.sorted().join(" ")}")
}
