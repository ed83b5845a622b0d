# Notes

## Open questions about the spec
- **Does a worker that drops out lose the pairs that it had finished?** The spec doesn't say. By default all of its pairs are reassigned. A caller that has kept some results says how far the walk got, and those pairs stay with the worker that dropped out.
- **How small is a "small pattern"?** It's taken to mean at most √(1.5 × workers) + 2 offsets, and not always the smallest possible, which takes too long to find for large counts.
- **How even do the loads have to be?** The spec doesn't say. They're uneven with only a few items to a block: with 14 items and 100 workers, 77 have no pairs and one holds half of the items. They're also uneven after a dropout among a few workers, since a pair of blocks isn't divided among heirs. Using fewer blocks than workers would help with the first, and dividing a pair of blocks with the second, at the cost of more fetching. Either changes the plans, so it needs a new major version.
- **How many dropouts does a large plan have to bear?** A lost worker's pairs are spread over as many heirs as possible, which keeps loads even. But every machine records each handover, so losing 1,000 of 10,000 workers takes 1 GB and 35 s. Using a few heirs each time would be cheaper and less even, and needs a new major version.

## Rules that must always hold
1. Every pair of distinct items is in exactly one worker's walk, once, and `owner` names that worker. This stays so however many workers drop out.
2. A worker is never asked to compare an item that isn't in its blocks.
3. A worker's predicted pair count is exactly the length of its walk.
4. A resumed walk neither repeats nor skips a pair, even if others dropped out in between.
5. When a worker drops out, nobody else's pairs move, and the report lists exactly how many pairs each heir gains, and which blocks.
6. Machines that give the same counts, and the same dropouts in the same order, get the same plan. Only a new major version may change it.
7. A worker starts with just its pattern's blocks, and gains a block only for a pair that it inherits.
8. A dropout that's allowed always finds heirs, and never panics.
9. A program that imports the package can be proved and released, whichever calls it makes.
10. A plan is made exactly when there are 0 to 2^32 - 1 items and 1 to 1,000,000 workers. Any other counts get a `Problem` that the caller can catch, without first using up time or memory.

## Other rules
- The item count stops at 2^32 - 1, so that the number of pairs fits in an Int. The worker count stops at 1,000,000, so that a new plan takes at most about 90 MB.
- With fewer items than workers, some blocks are empty. Those are never listed, and a worker may have no pairs, or hold a block that none of its pairs reads.
- A worker that has dropped out can't come back or drop out again. It still owns and walks the pairs that it had finished, and its list of blocks stays as it was.
- The last worker can drop out only if it has finished its whole walk.
- Heirs are chosen by how many pairs they've inherited. How far they've got isn't known, so it isn't considered.
- An item has no pair with itself, so `owner(a, a)` is refused.
