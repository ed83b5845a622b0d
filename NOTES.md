# Notes

## Open questions about the spec
None.

## Rules that must always hold
1. Every pair of distinct items is in exactly one worker's walk, once, and `owner` names that worker. This stays so after any mix of dropouts, rebalances and returns.
2. A worker is never asked to compare an item that isn't in its blocks. It starts with just its pattern's blocks, and gains a block only for a pair that it gains. A survivor holds no other block that its walk doesn't read.
3. A worker's predicted pair count is exactly the length of its walk.
4. A resumed walk neither repeats nor skips a pair, even if others dropped out or came back in between, or the plan was rebalanced and the worker kept to the position that it reported.
5. A change leaves other workers alone. A dropout moves only the lost worker's pairs. A rebalance never moves a pair that's before a reported position, or changes a worker that didn't report. A return changes nobody's walk, and no other worker's blocks.
6. A rebalance leaves each reporting worker exactly its share of their unfinished pairs. A worker only loses its excess or gains what it lacks, at the end of its walk.
7. A dropout lists each heir, and a rebalance each worker that changed, once and in order, with exactly the pairs and blocks that it gained or lost.
8. A dropout or a rebalance that's allowed always finds workers for its pairs, and never panics. A return is allowed exactly when the worker is dropped out at that moment.
9. A call that's refused fails with a `Problem` that the caller can catch, and changes nothing.
10. `Plan.new` returns a plan for every count from 0 to 2^32 - 1 items and 1 to 1,000,000 workers, with a perfect cover if the count has one. It refuses any other counts without first using up time or memory. Within those limits, the number of pairs fits in an Int, and a new plan takes at most about 90 MB.
11. Machines that give the same counts, and the same dropouts, rebalances and returns in the same order, get the same plan, whatever the order of the reports within a call. Only a new major version may change it.
12. Workers that follow README.md's steps have every pair's result kept exactly once, whatever restarts, returns and late reports there are. A position counts only if the worker made it after it learned of its latest return, and a promise outlasts a restart. The plan can't check either, and README.md has to say so.
13. A program that imports the package can be proved and released, whichever calls it makes.

## Other rules
- README.md sets how even the loads have to be, how fast a rebalance and `owner` have to be, and what many dropouts and long histories may cost. Those figures have to stay there. So do its warnings about running out of memory, and about retiring a machine.
- With more workers than items, some blocks are empty, and a worker may have no pairs, or hold a block that none of its pairs reads.
- If a list of reports has several faults, the refusal may name any one of them.
