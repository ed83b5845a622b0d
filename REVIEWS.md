# Reviews

## 2027-01-08, second review, at 19149c9
Two bugs, one about time and a small one about memory. I saw no wrong answer and no panic. The first review's bug and questions, below, are still open.

### Bug 1: one large rebalance of 1,000 workers takes over a second, and the gate fails on it
**Input.** Run `sh test/rebalance_cost.sh`. It usually stops at the second of these two calls, on `Plan.new(1500, 1000)` with all 1,000 workers reporting position 0:
1. The even workers have speed 2, and the odd ones 1.
2. The even workers have speed 0, and the odd ones 1.

**The right answer.** Each call takes under a second. NOTES.md says "Rebalancing all of 1,000 workers has to take under a second, for any item count", and names no machine.

**What it did.** The second call took 1.0 to 1.4 s, with nothing else running. The test panicked in all five of my runs. One was `stet test --thorough --scripts` on a clean clone, where it was the only failure, and `stet prove --thorough` passed.

**This depends on the machine.** The same commit passed the gate when it landed. Mine has 4 cores, and takes two to four times as long as README.md's table: 0.65 to 0.93 s for "Half of them at 0", against 0.24 s. So README.md's machine would probably stay under a second, here and below, but a slower one doesn't. Unlike the first review's bug, it needs no long history and no straggler.

The test's cases aren't the slowest. In these, all 1,000 workers report position 0:

| Items | Before it | Speeds | Time |
|-:|-|-|-:|
| 10,000,000 | Workers 0 to 998 drop out with none finished, and then all come back | Equal | 1.3 to 1.6 s |
| 2^32 - 1 | 601 rebalances with speeds within 50%, one with the even workers at 0, and one with equal speeds | All but every tenth at 0 | 2.0 s |

### Bug 2: losing most of the workers takes over three times the memory that README.md gives
**Input.** On `Plan.new(10_000_000, 1000)`, drop out workers 0, 1, 2 and so on, with none finished.

**The right answer.** README.md says "Each dropout adds about 110 bytes for every worker in the plan", and NOTES.md says that many dropouts "may cost what it says". A user would size each machine by that, since each has the plan, and running out of memory stops the program.

**What it did.** The figure holds until about half are lost. Losing the 999 in a scattered order took the same memory.

| Lost | 100 of 1,000 | 500 of 1,000 | 900 of 1,000 | 999 of 1,000 | 1,999 of 2,000 |
|-|-:|-:|-:|-:|-:|
| By README.md | 11 MB | 55 MB | 99 MB | 110 MB | 440 MB |
| The program's peak | Up to 13 MB | 63 MB | 160 MB | 380 MB | 1.6 GB |

### For the owner to decide
These are numbered on from the first review's.

4. **A position that was saved before a return can have pairs skipped, with no warning.** With 70 items and 7 workers, worker 2 drops out with 120 finished, but runs on and saves position 200. It's brought back. Worker 1 drops out with none finished, so worker 2 inherits 100 pairs, and its walk has 220. Worker 2 is then lost again before it hears of its return, and `drop_out(2, 200)` is called with the position that it saved. That's accepted, and 80 pairs are never compared. `walk(2, from: 200)` after a restart skips the same 80. README.md tells the worker not to use a saved position when it returns, but tells nobody to erase it. Should the steps have it reset to `finished` before `bring_back` is called?
5. **Workers that keep leaving and returning pile up blocks.** I ran a job of 10,000,000 items and 1,000 workers, with 1,000 evenly spaced dropouts at the workers' true positions. Each came back 50 dropouts later, and every tenth dropout was followed by a rebalance with equal speeds. The survivors began with 39 blocks, and ended with 106 on average and 192 at most, though 95% of the workers were always there. README.md promises no limit, but its opening says "under 4%", and it has no figure for such a job. Should it have one?

### What I tried
- The same 300 random histories of 30 calls, with up to 140 workers and 2^32 - 1 items, in an optimized build, a development build, JavaScript and Wasm. All four gave the same blocks and sampled pairs.
- Five more importers, each released and run: a walk in a `for`, one plan read by seven tasks, a history with positions above 2^53 read back from JSON and repeated, only a refused `Plan.new`, and `must only panic explicitly`. All were right. The compiler refuses a `for` over a Walk in a `var`, so that can't save a stale position by accident.
- The rules for choosing heirs, by the check in tests/heirs.tests, over 540 histories of 80 calls. Unlike that file's, these had rebalances of just some workers, at any position and with speed 0. All held.
- Up to 10,000 dropouts and returns in a job, with 8, 100 and 1,000 workers. No dropout took over 35 ms, no return over 1 ms, and no rebalance over 0.3 s.
- About 90 random histories of 1,000 workers, with mass losses, mass returns and very uneven speeds. I timed the slowest again alone, and their worst rebalance took 1.7 s, which is bug 1.
- `owner` on the first review's input. For the straggler's pairs it took 0.04 µs at first, 17 µs after 10 rebalances and 89 µs after 30, where README.md says "well under a microsecond". Whoever fixes that bug should time this too.
- The first loads for seven worker counts from 256 to 1,057, at 1, 2, 10 and 1,000 items to a block and up to one more. They're within README.md's figures. `Plan.new` took at most 39 ms for a searched cover, and 0.42 s for a count of the form q² + q + 1.

## 2027-01-08, at 030e371
One bug, which is about time. I saw no wrong answer and no panic.

### Bug: repeated rebalances near the end of a job take seconds each
**Input.** There are 10,000,000 items and 1,000 workers. All have finished but worker 0, which has 100,000,000 pairs left. They all report 100 times, with speeds within 10% of the mean, and each compares about 100 pairs in between. Build this with `stet build`:

```stet
import allpairs { Plan, Report }

fn main() {
  var plan = Plan.new(10_000_000, 1000)
  var positions = List.filled_by(1000, worker => plan.pair_count(worker))
  positions[0] -= 100_000_000
  for round in 1..=100 {
    reports = List.filled_by(1000, worker => {
      Report { worker, position: positions[worker], speed: 90 + worker * round * 7919 % 1009 % 21 }
    })

    start = Clock.monotonic()
    _ = plan.rebalance(reports)
    Console.print("rebalance {round}: {Clock.monotonic() - start}")
    for report in reports { positions[report.worker] += report.speed }
  }
}
```

**The right answer.** Each call takes under a second. NOTES.md says "Rebalancing all of 1,000 workers has to take under a second, for any item count." README.md says that a rebalance makes later calls "a little slower", that the thousandth takes 0.25 s, and that the slowest that was measured took 0.5 s. Sharing out one straggler's pairs is just what `rebalance` is for.

**What it did.** From the 45th on, the calls took over a second, though each after the first moves only about 3% of the unfinished pairs:

| Rebalance | 1 | 10 | 20 | 30 | 40 | 50 | 70 | 100 |
|-|-:|-:|-:|-:|-:|-:|-:|-:|
| Time | 6 ms | 34 ms | 0.18 s | 0.41 s | 1.0 s | 1.6 s | 3.5 s | 9.6 s |

The hundred calls took 268 s in all, in just 30 MB. Every machine that repeats the history makes those calls too, and the reporting workers wait at their positions meanwhile.

It isn't just those numbers:
- With 2^32 - 1 items, 10^13 pairs left and random speeds within 10%, the 35th call took 1.3 s and the 65th 6.7 s.
- Long jobs with few workers slow down too, with no straggler. With 100,000,000 items, speeds within 10% and evenly spaced rebalances, 3,000 of them took 170 s for 100 workers. For 8 workers, I stopped a job of 20,000 after 200 s, before its 4,000th.
- Whole jobs of 1,000 workers with up to 2,000 evenly spaced rebalances were fine, at under 0.3 s a call.

### For the owner to decide
The package does what it says in each of these, but a user could be hurt. Each starts from 70 items and 7 workers.

1. **A report from a machine that doesn't know it was given up can have pairs compared twice.** README.md says to throw away reports "from before the dropout", but such a machine can send one after it, and a `Report` has nothing to date it by. Worker 2 drops out with 120 finished, and then sends position 120 and speed 1. It's brought back, and starts afresh as README.md says. Worker 1 drops out with none finished, and worker 2 compares the 100 pairs that it inherits. A rebalance of that report, with worker 0 finished and at speed 1, is accepted and gives 50 of those pairs to worker 0. Should the plan refuse such a report, or should the steps say to use none that was made before the worker learned of its return?
2. **A worker that restarts forgets its promise.** README.md says to save `walk.position`, but not the position that was reported. In its example of rebalancing, if worker 1 restarts after reporting, and carries on from 40 before the new entry reaches it, it compares 150 pairs that are now worker 0's.
3. **A worker that reported speed 0 can be an heir,** as README.md and NOTES.md say. Workers 0 and 1 report position 0, with speeds 1 and 0, so that worker 1 can be retired. Worker 2 then drops out with none finished, and worker 1 inherits 100 pairs. If it has been turned off, those wait until somebody drops it out too.

### What I tried
- 3,000 random histories of 60 calls, of which about 100,000 were accepted, with 0 to 2^32 - 1 items and 1 to 74 workers. Positions and speeds were often at their limits. After each call I checked the owners, the counts and the blocks that the results said to load: for every pair up to 40 items, and by samples above that. Then I repeated each history with its reports reversed. All agreed.
- With 1,000 workers: three rounds of every worker leaving and returning, 999 lost and then brought back, and the loss of a worker that had every pair. The slowest rebalance after those took 0.63 s.
- A dropout, a return and a rebalance with 1,000,000 workers and 2^32 - 1 items, which took 10 s and 280 MB. I didn't run a rebalance out of memory, since the owner has settled that.
- The first loads for up to 200 workers, at 1, 2, 10 and 1,000 items to a block and up to one more. They're close to README.md's figures: with 10, the widest gap was 18%.
- How blocks pile up over a job with 100 rebalances and speeds within 50%. The most that a worker ended with was 8 of 8, 26 of 100 and 82 of 1,000.
- slow/importer.sh, and the release of an importer that mixes all three changes and writes the history as JSON. Both passed.
- Four slips in a copy of the code: two wrong numbers in a `Problem`, a block's end, and extra blocks kept on a return. `stet prove` refused each.
