# Notes

## Open questions about the spec
None.

## Rules that must always hold
1. Every pair of distinct items is in exactly one worker's walk, once, and `owner` names that worker. This stays so however many workers drop out.
2. A worker is never asked to compare an item that isn't in its blocks.
3. A worker's predicted pair count is exactly the length of its walk.
4. A resumed walk neither repeats nor skips a pair, even if others dropped out in between.
5. When a worker drops out, nobody else's pairs move, and the report lists exactly how many pairs each heir gains, and which blocks.
6. Machines that give the same counts, and the same dropouts in the same order, get the same plan. Only a new major version may change it.
7. A worker starts with just its pattern's blocks, and gains a block only for a pair that it inherits.
8. A dropout that's allowed always finds heirs, and never panics.
9. A program that imports the package can be proved and released, whichever calls it makes.
10. A plan is made exactly when there are 0 to 2^32 - 1 items and 1 to 1,000,000 workers. Any other counts get a `Problem` that the caller can catch, without first using up time or memory.
11. `Plan.new` returns for every allowed count, and one that has a perfect cover gets that cover.

## Other rules
- The item count stops at 2^32 - 1, so that the number of pairs fits in an Int. The worker count stops at 1,000,000, so that a new plan takes at most about 90 MB.
- The spec's "small pattern" means at most √(1.5 × workers) + 2 offsets, and not always the fewest possible.
- Loads only have to be as even as README.md describes, both in a new plan and after a dropout. Many dropouts may cost what it says, and those figures have to stay there.
- More workers than items is allowed, and then some blocks are empty. Those are never listed, and a worker may have no pairs, or hold a block that none of its pairs reads.
- A worker that has dropped out can't come back or drop out again. It keeps its finished pairs only if the caller says how many there are, and then still owns and walks them. Its list of blocks stays as it was.
- The last worker can drop out only if it has finished its whole walk.
- Heirs are chosen by how many pairs they've inherited. How far they've got isn't known, so it isn't considered.
- An item has no pair with itself, so `owner(a, a)` is refused.
