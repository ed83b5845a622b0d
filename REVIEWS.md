# Reviews

## 2027-01-08, at 030e371
One bug, which is about time. I saw no wrong answer and no panic.

### Bug: repeated rebalances near the end of a job take seconds each
**Input.** There are 10,000,000 items and 1,000 workers. All have finished but worker 0, which has 100,000,000 pairs left. They all report 100 times, with speeds within 10% of the mean, and each compares about 100 pairs in between. Build this with `stet build`:

```stet
import allpairs { Plan, Report }

fn main() {
  var plan = Plan.new(10_000_000, 1000)
  var positions = List.filled_by(1000, worker => plan.pair_count(worker))
  positions[0] -= 100_000_000
  for round in 1..=100 {
    reports = List.filled_by(1000, worker => {
      Report { worker, position: positions[worker], speed: 90 + worker * round * 7919 % 1009 % 21 }
    })

    start = Clock.monotonic()
    _ = plan.rebalance(reports)
    Console.print("rebalance {round}: {Clock.monotonic() - start}")
    for report in reports { positions[report.worker] += report.speed }
  }
}
```

**The right answer.** Each call takes under a second. NOTES.md says "Rebalancing all of 1,000 workers has to take under a second, for any item count." README.md says that a rebalance makes later calls "a little slower", that the thousandth takes 0.25 s, and that the slowest that was measured took 0.5 s. Sharing out one straggler's pairs is just what `rebalance` is for.

**What it did.** From the 45th on, the calls took over a second, though each after the first moves only about 3% of the unfinished pairs:

| Rebalance | 1 | 10 | 20 | 30 | 40 | 50 | 70 | 100 |
|-|-:|-:|-:|-:|-:|-:|-:|-:|
| Time | 6 ms | 34 ms | 0.18 s | 0.41 s | 1.0 s | 1.6 s | 3.5 s | 9.6 s |

The hundred calls took 268 s in all, in just 30 MB. Every machine that repeats the history makes those calls too, and the reporting workers wait at their positions meanwhile.

It isn't just those numbers:
- With 2^32 - 1 items, 10^13 pairs left and random speeds within 10%, the 35th call took 1.3 s and the 65th 6.7 s.
- Long jobs with few workers slow down too, with no straggler. With 100,000,000 items, speeds within 10% and evenly spaced rebalances, 3,000 of them took 170 s for 100 workers. For 8 workers, I stopped a job of 20,000 after 200 s, before its 4,000th.
- Whole jobs of 1,000 workers with up to 2,000 evenly spaced rebalances were fine, at under 0.3 s a call.

### For the owner to decide
The package does what it says in each of these, but a user could be hurt. Each starts from 70 items and 7 workers.

1. **A report from a machine that doesn't know it was given up can have pairs compared twice.** README.md says to throw away reports "from before the dropout", but such a machine can send one after it, and a `Report` has nothing to date it by. Worker 2 drops out with 120 finished, and then sends position 120 and speed 1. It's brought back, and starts afresh as README.md says. Worker 1 drops out with none finished, and worker 2 compares the 100 pairs that it inherits. A rebalance of that report, with worker 0 finished and at speed 1, is accepted and gives 50 of those pairs to worker 0. Should the plan refuse such a report, or should the steps say to use none that was made before the worker learned of its return?
2. **A worker that restarts forgets its promise.** README.md says to save `walk.position`, but not the position that was reported. In its example of rebalancing, if worker 1 restarts after reporting, and carries on from 40 before the new entry reaches it, it compares 150 pairs that are now worker 0's.
3. **A worker that reported speed 0 can be an heir,** as README.md and NOTES.md say. Workers 0 and 1 report position 0, with speeds 1 and 0, so that worker 1 can be retired. Worker 2 then drops out with none finished, and worker 1 inherits 100 pairs. If it has been turned off, those wait until somebody drops it out too.

### What I tried
- 3,000 random histories of 60 calls, of which about 100,000 were accepted, with 0 to 2^32 - 1 items and 1 to 74 workers. Positions and speeds were often at their limits. After each call I checked the owners, the counts and the blocks that the results said to load: for every pair up to 40 items, and by samples above that. Then I repeated each history with its reports reversed. All agreed.
- With 1,000 workers: three rounds of every worker leaving and returning, 999 lost and then brought back, and the loss of a worker that had every pair. The slowest rebalance after those took 0.63 s.
- A dropout, a return and a rebalance with 1,000,000 workers and 2^32 - 1 items, which took 10 s and 280 MB. I didn't run a rebalance out of memory, since the owner has settled that.
- The first loads for up to 200 workers, at 1, 2, 10 and 1,000 items to a block and up to one more. They're close to README.md's figures: with 10, the widest gap was 18%.
- How blocks pile up over a job with 100 rebalances and speeds within 50%. The most that a worker ended with was 8 of 8, 26 of 100 and 82 of 1,000.
- slow/importer.sh, and the release of an importer that mixes all three changes and writes the history as JSON. Both passed.
- Four slips in a copy of the code: two wrong numbers in a `Problem`, a block's end, and extra blocks kept on a return. `stet prove` refused each.
