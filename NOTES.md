# Notes

## Open questions about the spec
- **Does a worker that drops out lose the pairs that it had finished?** The spec doesn't say. By default all of its pairs are reassigned. A caller that has kept some results says how far the walk got, and those pairs stay with the worker that dropped out.
- **How small is a "small pattern"?** It's taken to mean at most √(1.5 × workers) + 2 offsets, and not always the smallest possible, which takes too long to find for large counts.

## Rules that must always hold
1. Every pair of distinct items is in exactly one worker's walk, once, and `owner` names that worker. This stays so however many workers drop out.
2. A worker is never asked to compare an item that isn't in its blocks.
3. A worker's predicted pair count is exactly the length of its walk.
4. A resumed walk neither repeats nor skips a pair, even if others dropped out in between.
5. When a worker drops out, nobody else's pairs move, and the report lists exactly how many pairs each heir gains, and which blocks.
6. Machines that give the same counts, and the same dropouts in the same order, get the same plan. Only a new major version may change it.
7. A worker starts with just its pattern's blocks, and gains a block only for a pair that it inherits.
8. A dropout that's allowed always finds heirs, and never panics.

## Other rules
- The item count stops at 2^32 - 1, so that the number of pairs fits in an Int. The worker count has the same limit, but memory runs out first, as a plan takes about 120 bytes a worker.
- With fewer items than workers, some blocks are empty. Those are never listed, and a worker may have no pairs, or hold a block that none of its pairs reads.
- A worker that has dropped out can't come back or drop out again. It still owns and walks the pairs that it had finished, and its list of blocks stays as it was.
- The last worker can drop out only if it has finished its whole walk.
- Heirs are chosen by how many pairs they've inherited. How far they've got isn't known, so it isn't considered.
- An item has no pair with itself, so `owner(a, a)` is refused.
