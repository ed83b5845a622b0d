# allpairs
Shares the comparison of every item with every other among workers, so that each worker needs only a fraction of the data. Given many more items than workers, each of 100 workers holds 12% of the items, and each of 1,000 holds under 4%. The package only deals in numbers: you store the items, compare them and run the workers.

Add it with `stet add DIR you/allpairs`, where DIR is this folder. Then:

```stet
import you/allpairs { Plan }

fn main() {
  var plan = Plan.new(70, 7)  // 70 items and 7 workers, both numbered from 0.

  // Worker 5 loads three of the seven blocks.
  for block in plan.blocks(5) { Console.print("load {block.start}..{block.end}") }

  // It goes through its pairs. Save `walk.position` together with the results so far, and pass it
  // as `from` to carry on after a restart.
  var walk = plan.walk(5, from: 0)
  while walk.next() is some(pair) { Console.print("compare {pair.first} with {pair.second}") }
  Console.print("{walk.position} of {plan.pair_count(5)} done")

  // Worker 2 is lost. Its pairs are added to the ends of other workers' walks.
  for takeover in plan.drop_out(2) {
    Console.print("worker {takeover.worker} gains {takeover.pair_count} pairs")
    for block in takeover.extra_blocks { Console.print("  and loads {block.start}..{block.end}") }
  }

  Console.print("worker {plan.owner(20, 21)} now compares 20 with 21")
}
```
demo/main.stet is a whole job, which loses a worker partway through.

| Call | What it gives |
|-|-|
| `Plan.new(item_count, worker_count)` | A plan, for 0 to 2^32 - 1 items and 1 to 1,000,000 workers. It takes about 90 bytes a worker. Any other counts are refused at once, and if both are bad, the item count is the one that's named. |
| `blocks(worker)` | The blocks that it has to hold. Each is the items from `start` up to, but not including, `end`. |
| `walk(worker, from)` | Its pairs, from a position that's 0 by default. Use it in a `for`, or call `next`. In each pair, `first < second`. |
| `pair_count(worker)` | The length of its whole walk. |
| `owner(a, b)` | The worker that compares two items, given in either order. |
| `drop_out(worker, finished)` | Reassigns its pairs, apart from the first `finished`, which is 0 by default. Returns each heir's added pair count and extra blocks. |
| `dropouts`, `has_dropped_out(worker)` | Who has dropped out so far. |
| `block_of(item)`, `offsets()` | An item's block, and the pattern that the workers rotate. |

A call that's refused fails with a `Problem`, and changes nothing.

**A plan doesn't need to be sent or saved.** Each machine makes its own from the two counts, and repeats `dropouts` in the same order, so have one machine decide that order. They all need the same version of this package. A Walk that was made before a dropout doesn't grow, so an heir makes a new one from its position.

## How it works
There's a block for each worker, and the blocks are set in a circle. A *difference cover* is a set of offsets in which every distance around the circle occurs, such as 0, 1 and 3 on a circle of 7. Worker w holds block w + offset for each offset, and compares one pair of blocks at each distance.

| Workers | The cover | Blocks for each worker |
|-|-|-|
| q² + q + 1, where q is a power of a prime (7, 13, 73, 91, 1,057…) | Singer's | q + 1, the fewest possible |
| Any other count up to 64 | Found by a full search | The fewest that any cover has |
| Any other | Wichmann's ruler | About √(1.5 × workers), some 22% above the lower bound |

At the start, loads are within half a percent of each other with 1,000 items to a block, and about 15% with 10. With one or two, the busiest worker can have 1.8 times the mean. With fewer items than workers it's worse, so use fewer workers.

A lost worker's pairs go to the survivors a pair of blocks at a time. Each goes to one that has inherited less than its share, and if possible to one that has the blocks already. So a survivor can be a pair of blocks above its share, which matters with few workers: after one of 4 is lost, the busiest has half as many pairs again as the least busy.

A walk takes about 2 ns a pair, and `owner` well under a microsecond. Time and memory depend on the workers and the dropouts, and not on the item count:

| Workers | `Plan.new` | `pair_count` | The first `drop_out` |
|-:|-:|-:|-:|
| 1,000 | 0.03 ms | 0.01 ms | 0.4 ms |
| 100,000 | 2 ms | 1 ms | 0.2 s |
| 1,000,000 | 30 ms | 20 ms | 20 s |

Those are for rulers. A searched cover takes up to 15 ms, and a perfect one can take 20 times as long as a ruler. Each dropout adds about 110 bytes for every worker in the plan, and makes the next one slower. Losing 100 of 1,000 workers takes 60 ms in all, but losing 1,000 of 10,000 takes 35 s and 1 GB, on each machine that has the plan.

## What's proved
What's said of a plan holds for every plan that `Plan.new` returns, and after any dropouts.

**Pairs**
- Every pair of distinct items is in exactly one worker's walk, once, and `owner` names that worker. The walks have nothing else.
- `pair_count` is the length of the walk, and a resumed walk yields exactly the pairs from that position on.

**Blocks**
- The blocks differ in size by at most one item, and `block_of` gives the one that has an item.
- A worker's blocks have both items of every pair in its walk. They're listed in order, once each, and none is empty.
- A worker starts with just the blocks of its rotated pattern. `offsets` gives that pattern in order, and it has at most √(1.5 × workers) + 2 offsets.
- A survivor holds another block only if a pair in its walk reads it. There's no other limit on those, and the last survivor may need them all.

**Dropouts**
- A dropout leaves every other worker's pairs where they were in its walk, and only adds to the end. The lost worker keeps just the pairs that it had finished.
- Nobody loses a block. A worker that has dropped out gains no blocks or pairs, then or later.
- `drop_out` reports each heir once, in order, with exactly the number of pairs and the blocks that it gained. The other survivors' walks and blocks don't change.
- `dropouts` lists the accepted dropouts in order, and `has_dropped_out` agrees with it. A refused one changes nothing.

**Calls**
- `Plan.new` refuses exactly the counts that are outside 0 to 2^32 - 1 items and 1 to 1,000,000 workers, before it starts on a plan.
- `Plan.new` never panics or overflows for a worker count above 64 that isn't of the form q² + q + 1. It starts no search for those, and its loops over the ruler, the cover and the workers all end.
- A call is refused only for a number that's out of range, an item paired with itself, a worker that has already dropped out, or a last worker that hasn't finished. Those are always refused, with a `Problem` that names a true reason and the number at fault.
- Apart from `Plan.new`, every call in the table comes to an end with no panic or overflow, and so does a walk's `next`. So `drop_out` always finds heirs.

The proofs take Stet's standard library as given, and say nothing about time or running out of memory. Your own release proves again the ones that your calls rely on, which takes about half a minute the first time. test/promises.stet shows how to build on them.

**Checked by `Plan.new` on every call,** with a panic if a bug broke it: that the offsets cover every distance.

**Only tested:**
- That `Plan.new` returns for the other worker counts, which search for a cover. All of those are tried: the tests take every count up to 10,000, every allowed one of the form q² + q + 1, and a million.
- That refusing a count takes next to no time or memory.
- That every count with a perfect cover gets it, that the searched and the perfect covers are the smallest possible, that loads are even, and that heirs are chosen as described above.
- That a program which imports the package can be released. slow/importer.sh tries that for the example above, and tries the proofs for each method alone. `stet test --scripts` doesn't run it, so run it after a change.
- That the same calls give the same plan, from one version to the next. The covers of the counts above are pinned, and so are the heirs of some dropouts for each count from 4 to 200. The compiler checks that `Plan.new` and `drop_out` read no clock, random source or other port.
