# Notes

## Open questions about the spec
- Should a rebalance that would use up the machine's memory be refused? It takes about 280 bytes for each pair of blocks that moves, so 1.7 GB for 10,000 workers whose speeds vary by 50%, and a hundred times that for 100,000. The ticket gives no limit, so there's none, and README.md warns of it.

## Rules that must always hold
1. Every pair of distinct items is in exactly one worker's walk, once, and `owner` names that worker. This stays so after any mix of dropouts and rebalances.
2. A worker is never asked to compare an item that isn't in its blocks.
3. A worker's predicted pair count is exactly the length of its walk.
4. A resumed walk neither repeats nor skips a pair, even if others dropped out in between, or the plan was rebalanced and the worker kept to the position that it reported.
5. When a worker drops out, nobody else's pairs move, and the report lists exactly how many pairs each heir gains, and which blocks.
6. Machines that give the same counts, and the same dropouts and rebalances in the same order, get the same plan, whatever the order of the reports within a call. Only a new major version may change it.
7. A worker starts with just its pattern's blocks, and gains a block only for a pair that it gains. A survivor holds no other block that its walk doesn't read.
8. A dropout or a rebalance that's allowed always finds workers for its pairs, and never panics. One that's refused changes nothing.
9. A program that imports the package can be proved and released, whichever calls it makes.
10. A plan is made exactly when there are 0 to 2^32 - 1 items and 1 to 1,000,000 workers. Any other counts get a `Problem` that the caller can catch, without first using up time or memory.
11. `Plan.new` returns for every allowed count, and one that has a perfect cover gets that cover.
12. A rebalance leaves each reporting worker exactly its share of their unfinished pairs. A worker only loses its excess or gains what it lacks, at the end of its walk.
13. A rebalance never moves a pair that's before a reported position, or changes a worker that didn't report.
14. A rebalance lists each worker that changed, once and in order, with exactly the pairs and blocks that it gained or lost.

## Other rules
- The item count stops at 2^32 - 1, so that the number of pairs fits in an Int. The worker count stops at 1,000,000, so that a new plan takes at most about 90 MB.
- The spec's "small pattern" means at most √(1.5 × workers) + 2 offsets, and not always the fewest possible.
- Loads only have to be as even as README.md describes, both in a new plan and after a dropout. Many dropouts may cost what it says, and those figures have to stay there.
- More workers than items is allowed, and then some blocks are empty. Those are never listed, and a worker may have no pairs, or hold a block that none of its pairs reads.
- A worker that has dropped out can't come back or drop out again. It keeps its finished pairs only if the caller says how many there are, and then still owns and walks them. Its list of blocks stays as it was.
- The last worker can drop out only if it has finished its whole walk.
- Heirs are chosen by how many pairs they've inherited. Only pairs that a worker got by a dropout, and has had ever since, count. Reported positions and speeds aren't considered, so a worker that reported speed 0 can be an heir.
- A share is in proportion to speed. Of the shares that aren't whole, those of workers that already have more than their share are rounded up first, and the lowest numbers break ties.
- The plan's history lists a rebalance's reports in order of worker, and lists an accepted rebalance even if it moved nothing.
- If a list of reports has several faults, the refusal may name any one of them.
- Rebalancing all of 1,000 workers has to take under a second, for any item count.
- An item has no pair with itself, so `owner(a, a)` is refused.
