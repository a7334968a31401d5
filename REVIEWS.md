# Reviews

## 2027-01-09, at 1138a2c
**No bug found.**

Tried, through a program that adds the package as README.md says:
- 100,000 random forests of up to 44 nodes, against a separate model with exact fractions. They covered all three calls, both forms, skipping on and off, possible and impossible progress, many ties, free nodes, nearly equal ratios of huge numbers, and times near 2^63 - 1. Every field and every refusal matched. With up to 10 nodes left to order, the sum also matched a search for the least.
- 40,000 short lists with mixes of faults, including cycles and the largest and smallest Ints. Each refusal was the one that NOTES.md puts first.
- What README.md calls only tested. Turning skipping off changed neither the sum nor the others' order in any of the 39,000 plans that still fitted the clock. Taking the free nodes out of 60,000 small forests never moved a node with both a duration and a weight.
- A million nodes in eight shapes, most of them shuffled: whole, with blocked nodes and with skipping, in both forms. The slowest call took 2.7 seconds.
- README.md's three examples and the demo. Two programs that say `must not panic` and `must terminate` were released with an empty cache: slow/importer.sh, and one that only calls `replan`.

### For the owner to decide
Both are as README.md and NOTES.md say, so neither counts as a bug. Nodes are (parent, duration, weight).

1. **Skipping can delay valuable work that's blocked for now.** Take (none, 25, 0) and (0, 10, 30), parents first, with 1 blocked. With skipping on, 0 is skipped and the order is empty. If 1 is freed at time 100, it finishes at 135. With skipping off, 0 is done during the wait, and 1 finishes at 110. The answer doesn't tell such a node from one that nothing will ever need. This is the second open question in NOTES.md.
2. **A skipped node's duration can still get the list refused.** (none, 1, 1) and (none, 2^63 - 1, 0), with skipping on, fails with `:total_duration_too_large`, though the order would end at time 1. It would hit a caller who writes "never" as the largest Int. The ticket says that a fault in a skipped node still counts, but also that a node is skipped whatever its duration.

### What's called proved
One sentence said more than its claim: that a replan's merges meet the same conditions as a whole plan's. The claim on `replan` allows an extra merge into a node that's been left out. With (none, 5, 0) done and (0, 1, 1) left, the prover accepts an answer that has [1] both as a final group and as merged into 0. The program gives no such answer, and README.md now lists this as only tested.
