# allpairs
This package shares the comparison of every item with every other among workers, so that each worker needs only a fraction of the data. You give it an item count and a worker count. It cuts the items into *blocks*, and makes a *plan* that says which blocks each worker holds, and which pairs it compares. A worker's pairs come in a fixed order, which is its *walk*, so one number says how far it has got. The plan can also move pairs when a worker is lost or slow, and take a lost worker back.

Given many more items than workers, each of 100 workers starts with 12% of the items, and each of 1,000 starts with under 4%. That only holds at the start of a job. A worker that gains pairs may have to fetch more blocks, and those can pile up, with no limit.

The package only deals in numbers. You still have to store and load the items, compare them, and keep the results. You also run the workers, notice when one is lost or slow, save their progress, and carry the messages between them.

## A whole job
Add the package with `stet add DIR you/allpairs`, where DIR is this folder. This program finds the names that occur twice in a list. It runs seven workers one after another, and loses one of them partway through.

```stet
import you/allpairs { Block, Plan }

// This stands for a file or a table that's too large for one worker.
const names: List<Text> = [
  "Ada", "Bo", "Cy", "Di", "Eli", "Flo", "Gus", "Bo", "Hal", "Ivy", "Eli", "Jo", "Kit", "Ada",
]

type Worker { id: Int, loaded: Map<Int, Text> = Map(), position: Int = 0 }

fn Worker.load(edit self, blocks: [Block]) {
  for block in blocks {
    for item in block.start..block.end { @loaded[item] = names[item] }
  }
}

// Compares pairs from where it left off, until it reaches `end`.
fn Worker.work(edit self, plan: Plan, end: Int) {
  var walk = plan.walk(@id, from: @position)
  while walk.position < end and walk.next() is some(pair) {
    if @loaded[pair.first] == @loaded[pair.second] {
      Console.print("worker {@id} finds {@loaded[pair.first]} at {pair.first} and {pair.second}")
    }
  }

  @position = walk.position
}

fn main() {
  // Items and workers are both numbered from 0.
  var plan = Plan.new(names.size, 7), workers = List.filled_by(7, id => Worker { id })

  // Each loads three of the seven blocks. Worker 2 stops after four pairs, and the others finish.
  for edit worker in workers {
    worker.load(plan.blocks(worker.id))
    worker.work(plan, end: if worker.id == 2 { 4 } else { plan.pair_count(worker.id) })
  }

  // Worker 2 is lost. Its other pairs are added to the ends of its heirs' walks.
  for takeover in plan.drop_out(2, finished: workers[2].position) {
    edit heir = workers[takeover.worker]
    Console.print("worker {heir.id} takes over {takeover.pair_count.with_noun("pair", "pairs")}")
    heir.load(takeover.extra_blocks)
    heir.work(plan, end: plan.pair_count(heir.id))
  }

  Console.print("{workers.sum(worker => worker.position)} pairs were compared")
  Console.print("the pair of 4 and 10 belongs to worker {plan.owner(4, 10)}")
}
```
It prints:
```text
worker 0 finds Bo at 1 and 7
worker 6 finds Ada at 0 and 13
worker 1 takes over 4 pairs
worker 1 finds Eli at 4 and 10
worker 3 takes over 4 pairs
worker 6 takes over 1 pair
91 pairs were compared
the pair of 4 and 10 belongs to worker 1
```
demo/main.stet is a similar job that you can run from this folder. If your workers run on machines of their own, follow the steps in "Running a job" too.

## The calls
A worker that hasn't dropped out, or has come back since, is a *survivor*. One that gains pairs from a dropout is an *heir*.

| Call | What it gives |
|-|-|
| `Plan.new(item_count, worker_count)` | A plan, for 0 to 2^32 - 1 items and 1 to 1,000,000 workers. Any other counts are refused at once, and if both are bad, the item count is the one that's named. |
| `blocks(worker)` | The blocks that it has to hold. Each is the items from `start` up to, but not including, `end`. |
| `walk(worker, from)` | Its pairs, from a position that's 0 by default. Use it in a `for`, or call `next`. In each pair, `first < second`. |
| `pair_count(worker)` | The length of its whole walk. |
| `owner(a, b)` | The worker that compares two items, given in either order. |
| `drop_out(worker, finished)` | Reassigns its pairs, apart from the first `finished`, which is 0 by default. Returns each heir's added pair count and extra blocks. |
| `rebalance(reports)` | Shares the reporting workers' unfinished pairs among them, in proportion to their speeds. Returns the pairs that each gained or lost, and the blocks to fetch or release. |
| `bring_back(worker)` | Makes a worker that has dropped out a survivor again, with just its finished pairs. Returns the blocks that it now has to hold. |
| `history` | The accepted dropouts, rebalances and returns, in order, even if they moved nothing. Each is a `:dropout(dropout)`, a `:rebalance(reports)` or a `:comeback(worker)`. |
| `dropouts` | Every accepted dropout, in order. A worker that came back stays in it, and can be in it more than once. |
| `has_dropped_out(worker)` | Whether it's out at the moment. |
| `block_of(item)`, `offsets()` | An item's block, and the pattern that the workers rotate. |

A call that's refused fails with a `Problem`, and changes nothing.

A job ends when its slowest worker does, so `rebalance` moves pairs from the ends of slow workers' walks to the ends of fast ones'. Each `Report` has a survivor, a position in its walk, and a relative speed from 0 to 2^32 - 1. The pairs from those positions on are shared out by speed, to within one pair. Speed 0 leaves a worker nothing more to do, but it can get work later, from a rebalance or a dropout. Workers that don't report aren't changed, and needn't stop. A block is only released if no pair of the worker's whole walk reads it, and that includes the pairs that it has finished.

When a lost machine returns or is replaced, `bring_back` makes its number a survivor again, even if all of the workers are out. No pair moves, so its walk is just the pairs that it had finished. It holds its pattern's blocks, and any others that those pairs read. From then on it can report, be an heir, or drop out and come back again.

## Running a job
**A plan doesn't need to be sent or saved.** Each machine makes its own from the two counts, and repeats the calls in `history` in the same order. So have one machine decide that order, and call it the *deciding machine*. They all need the same version of this package.

The steps below allow for workers that restart at any moment, messages that arrive late or twice, and a machine that goes on working, saving and reporting after it was given up for lost.

### Two rules that the plan can't check
A position is just a number, so the plan can't tell that one is stale. The steps keep to these two rules. **If they're broken, pairs are skipped or compared twice with no warning.**

- **A position counts, whether saved or reported, only if the worker made it after it learned of its latest return.** A machine that was given up for lost may have got further than the plan says, and those pairs are now somebody else's. With no position that counts, the worker stands where its latest dropout left it.
- **A promise outlasts a restart.** A report is a promise not to pass a position. That's needed because a Walk that was made earlier doesn't shrink, so a worker that carried on with one would compare pairs that are now somebody else's. The worker saves its promise before sending the report, and keeps it until it has repeated the rebalance that used the report, or is told that none will.

### What a worker does
**Starting.** Its machine makes the plan, loads its `blocks`, and makes a walk from position 0. It only works while its plan has its worker as a survivor, with as many returns as the `returns` that's described next.

**Saving.** It saves these in one write, to a place that no other machine writes:
- Its position, and its results up to there.
- `returns`, which says how many times its worker had come back when the machine took it up. It's 0 at the start of the job, and is only set again by "Coming back" below. A replacement has none until then, and does no work.
- `entries`, which is how many entries of `history` it has repeated.
- Its promise, if it has one, and how many reports it has made.

**Following a dropout.** It repeats each new entry of the history on its own plan, in order. If it's an heir, it loads the extra blocks. A Walk that was made before the dropout doesn't grow, so it also makes a new one from its position. If the dropout is its own worker's, it stops.

**Reporting for a rebalance.**
1. It picks a position at or a little ahead of where it is, and saves that report as its promise.
2. Only then does it send the report, along with its `returns` and a number that's one more than its last report's.
3. It works up to the position at most, and makes no other report while it has a promise.
4. It repeats the history up to the next rebalance that has a report of its own. It fetches and releases its blocks, and makes a new walk from where it really is. Only then does its promise end.

It may be told instead that a report won't be used. That ends the promise for the report that's named, and for no other.

**Restarting.** It goes back to what it last saved. It rebuilds its plan from the first `entries` of the history, loads its `blocks`, and makes a walk from its position. Those entries don't end its promise or start it afresh, since it has acted on them already. If it has a promise, it keeps to it, and sends that report again. It takes any later entries as new.

**Coming back.** Only the machine that's named with a return takes the worker up.
1. It repeats the history up to the return, and loads the blocks that `bring_back` gives.
2. It throws away its old Walk, position and promise, and any results past the `finished` of the latest dropout.
3. It sets `returns` to the number of the worker's returns so far, including this one.
4. It makes a new walk from that `finished`. To get work, it reports for a rebalance.

### What the deciding machine does
It makes each change on its own plan, and sends everybody the new entry of `history`.

**Finding where a worker stands.** It counts the `:comeback(worker)` entries in its own history. A survivor's position counts only if the `returns` that came with it equals that number. A survivor stands at its saved position if that counts, and otherwise at the `finished` of its latest dropout, or at 0 if it has had none.

**Dropping a worker out.** It passes where the worker stands as `finished`, and never a reported position, which can be ahead of the results. It keeps the worker's results up to there. It throws away any that the lost machine has past that, or saves later.

**Retiring a machine.** It drops the machine's worker out. A worker that only reported speed 0 can still be an heir, and if its machine has been turned off, those pairs wait.

**Rebalancing.**
1. It gathers the reports. Just before it calls `rebalance`, it throws away those of workers that are out, and those whose positions don't count.
2. It answers each report in just one of two ways, and saves that before it tells anybody. If a report was used, the new entry of `history` is the answer. If the call is refused, or a report won't be used, it tells the worker so, and names the report by its `returns` and its number.
3. If a report arrives again, it isn't used, and gets the same answer.

**Bringing a worker back.** It calls `bring_back`, and sends the new entry with the name of the one machine that's to take the worker up. From then on, no position of that worker's that was made earlier counts, whenever it arrives.

**Finishing.** The job is done when each survivor stands at its `pair_count`.

### An example of a rebalance
This follows worker 1 as it reports, waits, and learns that worker 0 has taken half of what it had left.

```stet
import you/allpairs { Pair, Plan, Report }

fn compare(_pair: Pair) {}  // Your comparison goes here.

// A machine saves this with its results.
data Saved { returns: Int = 0, entries: Int = 0, position: Int, reports: Int = 0, promise: Report? }

fn main() {
  var plan = Plan.new(70, 7)

  // This is worker 1, which has compared 40 pairs. It promises to stop after 5 more, and saves that
  // before it sends the report.
  mine = Report { worker: 1, position: min(40 + 5, plan.pair_count(1)), speed: 1 }
  var saved = Saved { position: 40, reports: 1, promise: mine }

  // It keeps working while it waits, and this is just as right after a restart. Test the position
  // before calling `next`, which passes a pair.
  var walk = plan.walk(1, from: saved.position)
  while walk.position != saved.promise?.position and walk.next() is some(pair) { compare(pair) }
  Console.print("worker 1 waits at {walk.position}")

  // The reports arrive. Worker 0 has finished, and is just as fast.
  reports = [Report { worker: 0, position: 345, speed: 1 }, mine]
  for change in plan.rebalance(reports) {
    if change.worker != mine.worker { continue }
    for block in change.blocks_to_release { Console.print("free {block.start}..{block.end}") }
    for block in change.blocks_to_fetch { Console.print("load {block.start}..{block.end}") }
  }

  // That entry used its report, so the promise ends. The old walk would still go on to 345.
  saved = Saved { ..saved, entries: plan.history.size, position: walk.position, promise: none }
  walk = plan.walk(1, from: saved.position)
  while walk.next() is some(pair) { compare(pair) }
  Console.print("worker 1 stops after {walk.position} pairs")
}
```
It prints:
```text
worker 1 waits at 45
worker 1 stops after 195 pairs
```

### An example of a return
Here worker 2 is given up for lost after 120 pairs, but runs on to 200 before it's brought back.

```stet
import you/allpairs { Pair, Plan, Report }

fn compare(_pair: Pair) {}  // Your comparison goes here.

// This is the part of what a machine saves that the deciding machine reads.
data Saved { returns: Int, position: Int }

fn returns_of(plan: Plan, worker: Int) -> Int {
  plan.history.count(event => event == :comeback(worker))
}

// The deciding machine passes this as `finished`.
fn standing(plan: Plan, worker: Int, saved: Saved) -> Int {
  if saved.returns == returns_of(plan, worker) { return saved.position }
  plan.dropouts.last_where(lost => lost.worker == worker)?.finished else 0
}

fn main() {
  var plan = Plan.new(70, 7), saved = Saved { returns: 0, position: 120 }
  finished = standing(plan, 2, saved)
  _ = plan.drop_out(2, finished)

  // Worker 2's machine runs on. Once it's brought back, what it saved no longer counts.
  saved = Saved { returns: 0, position: 200 }
  blocks = plan.bring_back(2)
  Console.print("worker 2 stands at {standing(plan, 2, saved)}")

  // It learns of its return, and starts afresh. It has nothing to do yet.
  for block in blocks { Console.print("load {block.start}..{block.end}") }
  saved = Saved { returns: returns_of(plan, 2), position: finished }

  // It saves this as its promise, and sends it with its `returns`, so that it counts. Worker 1 is
  // just as fast, and promises to stop at 145.
  mine = Report { worker: 2, position: saved.position, speed: 1 }
  var reports: List<Report> = [Report { worker: 1, position: 145, speed: 1 }]
  if saved.returns == returns_of(plan, 2) { reports.push(mine) }
  for change in plan.rebalance(reports) {
    if change.worker != mine.worker { continue }
    for block in change.blocks_to_fetch { Console.print("load {block.start}..{block.end}") }
  }

  var walk = plan.walk(2, from: saved.position)
  while walk.next() is some(pair) { compare(pair) }
  Console.print("worker 2 stops after {walk.position} pairs")
}
```
It prints:
```text
worker 2 stands at 120
load 20..30
load 30..40
load 50..60
load 10..20
load 40..50
worker 2 stops after 270 pairs
```

## How it works
There's a block for each worker, and the blocks are set in a circle. A *difference cover* is a set of offsets in which every distance around the circle occurs, such as 0, 1 and 3 on a circle of 7. Worker w holds block w + offset for each offset, and compares one pair of blocks at each distance.

| Workers | The cover | Blocks for each worker |
|-|-|-|
| q² + q + 1, where q is a power of a prime (7, 13, 73, 91, 1,057…) | Singer's | q + 1, the fewest possible |
| Any other count up to 64 | Found by a full search | The fewest that any cover has |
| Any other | Wichmann's ruler | About √(1.5 × workers), some 22% above the lower bound |

At the start, loads are within half a percent of each other with 1,000 items to a block, and about 15% with 10. With one or two, the busiest worker can have 1.8 times the mean. With fewer items than workers it's worse, so use fewer workers.

A lost worker's pairs go to the survivors a pair of blocks at a time. Each goes to one that has inherited less than its share, and if possible to one that has the blocks already. So a survivor can be a pair of blocks above its share, which matters with few workers: after one of 4 is lost, the busiest has half as many pairs again as the least busy. Only pairs that a worker got by a dropout, and has had ever since, count as inherited. A worker that comes back has had its finished pairs all along. Reported positions and speeds play no part in choosing heirs.

In a rebalance, the workers that gain pairs first take those whose blocks they have. Then they take turns to fetch whichever block brings them the most work. That keeps the fetched blocks few, but not always the fewest possible.

## Costs
Time and memory depend on the workers and the history, and not on the item count. Every machine that has the plan pays them.

The times come from two machines. **The yardstick is a walk, which takes 2 ns a pair on the *fast machine*, and about 4 ns on the *slow machine*.** To try yours, add up the 45 million pairs of `Plan.new(300_000, 1000).walk(1)` in a program from `stet build`. The figures for memory hold on either machine, though a plan in which many pairs have moved can take up to a quarter less.

### Plans, dropouts and returns
This table, and the other times in this section, are from the fast machine. There `owner` takes a microsecond or less.

| Workers | `Plan.new` | `pair_count` | The first `drop_out` |
|-:|-:|-:|-:|
| 1,000 | 0.03 ms | 0.01 ms | 0.4 ms |
| 100,000 | 2 ms | 1 ms | 0.2 s |
| 1,000,000 | 30 ms | 20 ms | 20 s |

The table is for rulers. A searched cover takes up to 15 ms, and a perfect one can take 20 times as long as a ruler. A new plan takes about 90 bytes a worker.

Each dropout adds about 110 bytes for every worker in the plan, or 150 if nearly all are lost, and makes the next one slower. Losing 100 of 1,000 workers takes 60 ms in all, but losing 1,000 of 10,000 takes 35 s and 1 GB. After one dropout, `bring_back` takes 0.02 ms with 1,000 workers, and 50 ms with 1,000,000.

### One rebalance
On the fast machine, rebalancing all of 1,000 workers takes under a second, and `owner` a few microseconds at most. That holds for any item count and positions, in at least a plan's first 100 rebalances. The limits stretch in proportion on a machine that's slower or busy, so if your walk takes 4 ns a pair, allow two seconds.

This table is from the slow machine. It's for one `rebalance` of a new plan with 2^32 - 1 items, with every position at 0. The memory is the whole program's peak, and slow/measure.stet repeats any row.

| Workers | Reporting | Speeds | Time | Memory | Blocks at the start | Fetched by a worker that gains: mean, most |
|-:|-:|-|-:|-:|-:|-:|
| 8 | All | One at half speed | 0.04 ms | Under 1 MB | 4 | 1.0, 2 |
| 100 | All | Within 50% of the mean | 1 ms | Under 1 MB | 12 | 5.0, 10 |
| 1,000 | All | One at half speed | 15 ms | 1 MB | 39 | 1.6, 4 |
| 1,000 | All | Within 5% | 24 ms | 3 MB | 39 | 3.6, 15 |
| 1,000 | All | Within 50% | 0.1 s | 15 MB | 39 | 16, 33 |
| 1,000 | All | Half of them at 0 | 0.3 s | 60 MB | 39 | 29, 44 |
| 1,000 | All | All but one at 0 | 0.3 s | 115 MB | 39 | 961, 961 |
| 10,000 | All | One at half speed | 1.2 s | 15 MB | 122 | 1.5, 5 |
| 10,000 | All | Within 5% | 3.3 s | 150 MB | 122 | 9.8, 32 |
| 10,000 | All | Within 50% | 19 s | 1.4 GB | 122 | 56, 110 |
| 100,000 | 100 | Within 50% | 0.7 s | 135 MB | 387 | 291, 584 |
| 100,000 | All | One at half speed | 130 s | 450 MB | 387 | 1.5, 7 |
| 1,000,000 | 10 | Within 50% | 0.8 s | 280 MB | 1,225 | 580, 846 |
| 1,000,000 | 1,000 | One at half speed | 20 s | 230 MB | 1,225 | 35, 61 |

Each report costs a `pair_count`, and each pair of blocks that moves costs about 230 bytes. A plan has workers² / 2 of those, so **with over 10,000 workers, rebalance just some of them.** A move that's too large isn't refused, and will run out of memory.

### Many rebalances
This table, and the other times in this section, are from the slow machine. Among a plan's first 100, the slowest rebalance of 1,000 workers that was measured took 0.6 s, and moved most of the pairs for a second time.

Each rebalance can cut a pair of blocks in two for every report, so later calls get slower. With 1,000 workers, every position at 0 and speeds within 50%, the thousandth takes 0.4 s, and the plan has then grown to some 270 MB. It's worse at the end of a job, when the cuts all fall in the same few blocks. In the table, all of the workers keep sharing one's last 10^13 pairs, with speeds within 10%, and slow/long_history.stet repeats any row.

| Workers | Rebalances | The slowest | `owner` for those pairs | Memory |
|-:|-:|-:|-:|-:|
| 8 | 100 | 0.1 ms | 0.07 µs | Under 1 MB |
| 8 | 1,000 | 1.2 ms | 0.1 µs | 2 MB |
| 8 | 10,000 | 23 ms | 0.15 µs | 16 MB |
| 100 | 100 | 2.5 ms | 0.08 µs | 2 MB |
| 100 | 1,000 | 33 ms | 0.2 µs | 22 MB |
| 1,000 | 100 | 0.1 s | 0.2 µs | 22 MB |
| 1,000 | 1,000 | 1.7 s | 0.2 µs | 210 MB |

The times for `owner` come from asking about the same pairs many times, and the first time can take about 1 µs. A machine that restarts repeats the whole history, which takes about 6 s for 100 of these rebalances of 1,000 workers.

### Blocks that pile up
A worker keeps every block that its walk reads, so blocks pile up over a job with many changes, and there's no limit on that. One job of 10,000,000 items and 1,000 workers had 1,000 evenly spaced dropouts, at the workers' true positions. Each worker came back 50 dropouts later, and every tenth dropout was followed by a rebalance with equal speeds. The survivors began with 39 of the 1,000 blocks, and ended with 106 on average and 192 at most, though 95% of the workers were always there.

## What's proved
Stet's prover has shown that these statements are true for every input. What's said of a plan holds for every plan that `Plan.new` returns, and after any mix of dropouts, rebalances and returns. It's about the walks that the plan gives now. A Walk that was made earlier may have pairs that are now somebody else's, so running workers also have to follow the steps in "Running a job", which aren't proved.

**Pairs**
- Every pair of distinct items is in exactly one worker's walk, once, and `owner` names that worker. The walks have nothing else.
- `pair_count` is the length of the walk, and a resumed walk yields exactly the pairs from that position on.

**Blocks**
- The blocks differ in size by at most one item, and `block_of` gives the one that has an item.
- A worker's blocks have both items of every pair in its walk. They're listed in order, once each, and none is empty.
- A worker starts with just the blocks of its rotated pattern, and always keeps those. `offsets` gives that pattern in order, and it has at most √(1.5 × workers) + 2 offsets.
- A survivor holds another block only if a pair in its walk reads it. There's no other limit on those, and the last survivor may need them all.

**Dropouts**
- A dropout leaves every other worker's pairs where they were in its walk, and only adds to the end. The lost worker keeps just the pairs that it had finished.
- Nobody loses a block in a dropout. The lost worker gains no blocks or pairs, then or while it's out.
- `drop_out` reports each heir once, in order, with exactly the number of pairs and the blocks that it gained. The other survivors' walks and blocks don't change.
- `dropouts` lists the accepted dropouts in order. A refused one changes nothing.
- `has_dropped_out` says whether the history has a dropout of that worker with no return after it.

**Rebalances**
- The reporting workers' unfinished pairs add up as before, and each is left with its exact share rounded down or up. Rounding up goes first to those that had more than their share, and then to the lowest numbers.
- A walk only loses pairs from its end, or only gains them there. The pairs before a reported position stay where they were, and a worker that didn't report keeps the same walk and blocks.
- A worker fetches a block only if a pair that it gained reads it.
- `rebalance` lists each worker that changed once, in order, with exactly the number of pairs and the blocks that it gained or lost. The others' walks and blocks don't change.
- `history` gets one entry for each accepted dropout or rebalance, with its arguments, and the reports in order of worker. `dropouts` is just the dropouts in it. A refused rebalance changes nothing.

**Returns**
- A return changes nobody's walk, and no other worker's blocks. The worker is no longer out, and gains no block.
- `bring_back` lists exactly the blocks that the worker now holds, in order: its pattern's blocks, and any others that its finished pairs read.
- `history` gets one entry for each accepted return, and `dropouts` doesn't change. A refused return changes nothing.

**Calls**
- `Plan.new` refuses exactly the counts that are outside 0 to 2^32 - 1 items and 1 to 1,000,000 workers, before it starts on a plan.
- `Plan.new` never panics or overflows for a worker count above 64 that isn't of the form q² + q + 1. For those counts it builds the cover without a search, and each of its loops ends.
- A call is refused only for a number that's out of range, an item paired with itself, a dropout or a report of a worker that's out, a return of one that isn't, a last survivor that hasn't finished, a worker that reports twice, or reports with no speed above 0. Those are always refused, with a `Problem` that names a true reason and any number at fault.
- Apart from `Plan.new`, every call in the table comes to an end with no panic or overflow, and so does a walk's `next`. So `drop_out` always finds heirs.

The proofs take Stet's standard library as given, and say nothing about time or running out of memory. Your own release proves again the ones that your calls rely on, which takes about half a minute the first time. slow/promises.stet shows how to build on them.

That the offsets cover every distance is checked by `Plan.new` on every call, and it would panic if a bug broke that.

## What's only tested
- `Plan.new` returns for the worker counts that search for a cover, which are those up to 64 and those of the form q² + q + 1. All of those are tried: the tests take every count up to 10,000, every allowed one of that form, and a million.
- Refusing a count takes next to no time or memory.
- Every count with a perfect cover gets it, and the searched and the perfect covers are the smallest possible.
- Loads are even, and heirs are chosen as "How it works" says, including which pairs count as inherited.
- A rebalance fetches few blocks.
- A rebalance of 1,000 workers takes under a second, and `owner` a few microseconds at most. test/rebalance_cost.sh tries large moves, and 100 rebalances at the end of a job with all kinds of speeds. It stretches its limits by the yardstick. The other costs were only measured.
- The steps in "Running a job" leave one result for each pair. They're run in random orders, with workers that restart at any moment, messages that arrive late or twice, and lost or replaced machines that go on working, saving and reporting. The deciding machine never restarts in those tests.
- A program that imports the package can be released. test/importer.sh proves and runs the examples above in a project of its own, and checks what they print. slow/importer.sh releases them, and tries the proofs for each method alone. `stet test --scripts` doesn't run that one, so run it after a change.
- The same calls give the same plan, whatever the order of the reports, and from one version to the next. The tests compare with recorded results: the covers of the counts above, the heirs of some dropouts for each count from 4 to 200, a few mixes with rebalances and returns, and many rebalances at the end of a job. The compiler checks that `Plan.new`, `drop_out`, `rebalance` and `bring_back` read no clock, random source or other port.

To work on the package, start with AGENTS.md, which says what belongs in each folder.
