# Notes

## Open questions about the spec
None.

## Rules that must always hold
1. Every pair of distinct items is in exactly one worker's walk, once, and `owner` names that worker. This stays so after any mix of dropouts, rebalances and returns.
2. A worker is never asked to compare an item that isn't in its blocks.
3. A worker's predicted pair count is exactly the length of its walk.
4. A resumed walk neither repeats nor skips a pair, even if others dropped out or came back in between, or the plan was rebalanced and the worker kept to the position that it reported.
5. When a worker drops out, nobody else's pairs move, and the report lists exactly how many pairs each heir gains, and which blocks.
6. Machines that give the same counts, and the same dropouts, rebalances and returns in the same order, get the same plan, whatever the order of the reports within a call. Only a new major version may change it.
7. A worker starts with just its pattern's blocks, and gains a block only for a pair that it gains. A survivor holds no other block that its walk doesn't read.
8. A dropout or a rebalance that's allowed always finds workers for its pairs, and never panics. One that's refused changes nothing.
9. A program that imports the package can be proved and released, whichever calls it makes.
10. A plan is made exactly when there are 0 to 2^32 - 1 items and 1 to 1,000,000 workers. Any other counts get a `Problem` that the caller can catch, without first using up time or memory.
11. `Plan.new` returns for every allowed count, and one that has a perfect cover gets that cover.
12. A rebalance leaves each reporting worker exactly its share of their unfinished pairs. A worker only loses its excess or gains what it lacks, at the end of its walk.
13. A rebalance never moves a pair that's before a reported position, or changes a worker that didn't report.
14. A rebalance lists each worker that changed, once and in order, with exactly the pairs and blocks that it gained or lost.
15. A return changes nobody's walk, and no other worker's blocks. It's allowed exactly when the worker is dropped out at that moment, and one that's refused changes nothing.
16. Workers that follow README.md's steps have every pair's result kept exactly once, whatever restarts, returns and late reports there are. A position counts only if the worker made it after it learned of its latest return, and a promise outlasts a restart. The plan can't check either, and README.md has to say so.

## Other rules
- The item count stops at 2^32 - 1, so that the number of pairs fits in an Int. The worker count stops at 1,000,000, so that a new plan takes at most about 90 MB.
- The spec's "small pattern" means at most √(1.5 × workers) + 2 offsets, and not always the fewest possible.
- Loads only have to be as even as README.md describes, both in a new plan and after a dropout. Many dropouts may cost what it says, and those figures have to stay there.
- More workers than items is allowed, and then some blocks are empty. Those are never listed, and a worker may have no pairs, or hold a block that none of its pairs reads.
- A worker that's dropped out can't report or drop out again until it comes back. It keeps its finished pairs only if the caller says how many there are, and then still owns and walks them. Its list of blocks stays as it was while it's out.
- A worker comes back as a survivor like any other, any number of times. So by rule 7 it holds its pattern's blocks and those that its finished pairs read, and no longer any others that it had.
- The last survivor can drop out only if it has finished its whole walk. A worker can come back even if all of them are out.
- Heirs are chosen by how many pairs they've inherited. Only pairs that a worker got by a dropout, and has had ever since, count. One that comes back has had its finished pairs all along, so those count just as they did before it left. Reported positions and speeds aren't considered, so a worker that reported speed 0 can be an heir. README.md has to say to retire a machine by dropping it out.
- A share is in proportion to speed. Of the shares that aren't whole, those of workers that already have more than their share are rounded up first, and the lowest numbers break ties.
- The plan's history lists a rebalance's reports in order of worker, and lists an accepted rebalance even if it moved nothing. It lists each return in its place, and the list of dropouts keeps every accepted dropout, so a worker can be in it more than once.
- If a list of reports has several faults, the refusal may name any one of them.
- Rebalancing all of 1,000 workers has to take under a second, and finding an owner a few microseconds at most, for any item count and positions, in at least a plan's first 100 rebalances. That's on a machine that meets README.md's yardstick, and the limits stretch in proportion on a slower or busy one. Longer histories may cost what README.md says, and those figures have to stay there.
- A rebalance that's too large for memory isn't refused. README.md's warning and figures have to stay there.
- An item has no pair with itself, so `owner(a, a)` is refused.
