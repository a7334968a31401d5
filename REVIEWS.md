# Reviews

## 2027-01-09, at 1138a2c
**No bug found.**

Tried, through a program that adds the package as README.md says:
- 100,000 random forests of up to 44 nodes, against a separate model with exact fractions. They covered all three calls, both forms, skipping on and off, possible and impossible progress, many ties, free nodes, nearly equal ratios of huge numbers, and times near 2^63 - 1. Every field and every refusal matched. With up to 10 nodes left to order, the sum also matched a search for the least.
- 40,000 short lists with mixes of faults, including cycles and the largest and smallest Ints. Each refusal was the one that NOTES.md puts first.
- What README.md calls only tested. Turning skipping off changed neither the sum nor the others' order in any of the 39,000 plans that still fitted the clock. Taking the free nodes out of 60,000 small forests never moved a node with both a duration and a weight.
- A million nodes in eight shapes, most of them shuffled: whole, with blocked nodes and with skipping, in both forms. The slowest call took 2.7 seconds.
- README.md's three examples and the demo. Two programs that say `must not panic` and `must terminate` were released with an empty cache: slow/importer.sh, and one that only calls `replan`.

### For the owner to decide
Both are as README.md and NOTES.md say, so neither counts as a bug. Nodes are (parent, duration, weight).

1. **Skipping can delay valuable work that's blocked for now.** Take (none, 25, 0) and (0, 10, 30), parents first, with 1 blocked. With skipping on, 0 is skipped and the order is empty. If 1 is freed at time 100, it finishes at 135. With skipping off, 0 is done during the wait, and 1 finishes at 110. The answer doesn't tell such a node from one that nothing will ever need. This is the second open question in NOTES.md.
2. **A skipped node's duration can still get the list refused.** (none, 1, 1) and (none, 2^63 - 1, 0), with skipping on, fails with `:total_duration_too_large`, though the order would end at time 1. It would hit a caller who writes "never" as the largest Int. The ticket says that a fault in a skipped node still counts, but also that a node is skipped whatever its duration.

### What's called proved
One sentence said more than its claim: that a replan's merges meet the same conditions as a whole plan's. The claim on `replan` allows an extra merge into a node that's been left out. With (none, 5, 0) done and (0, 1, 1) left, the prover accepts an answer that has [1] both as a final group and as merged into 0. The program gives no such answer, and README.md now lists this as only tested.

## 2027-01-09, second review, at 99ef22a
**No bug found.** It looked where the review above didn't, and left README.md's proved rules unchecked, as the issue asked.

Tried, through programs that add the package:
- 3,000 jobs of 40 steps each, on forests of up to about 300 nodes. Between replans, work was finished, committed, blocked, freed, added or given new numbers, and skipping was switched. No step was refused and no node was lost. The order, groups and merges after the committed nodes were always those of the same nodes planned alone, and their sum was the least that a different, bottom-up method found.
- At each of those steps, changing the units, the time, and the order of `done` and `blocked`, none of which moved a node. Committing the whole answer gave the same sum.
- Other targets. Native, JavaScript and Wasm builds gave identical answers on 5,000 forests with nearly equal ratios, at sizes around 2^31, 2^32, 2^53 and the largest that fit. A chain of 200,000 nodes took at most 1.3 seconds in JavaScript, and ran in Wasm, `stet run` and a caller's test too. Eight tasks that planned one list at once agreed.
- 2^20 nodes in 13 shapes meant to strain the sort, the heap and the search for leads, on a 256 KB stack. Each ran in both forms: with skipping, and then with its order all committed, all done, and with every node blocked. The slowest call took 2.4 seconds, and the run needed under 400 MB.
- With an empty cache: `stet prove deps`, the release on one core of a caller that says `must not panic` and `must terminate`, and the release as Wasm of a library with claims of its own about `replan`. The package's own `stet release` passed too, and all 12 refusals' messages fit their faults.

### For the owner to decide
None of these breaks a written rule.

1. **Blocked work's prerequisites lose their urgency even with skipping off.** This is wider than item 1 above. Take (none, 25, 0), (0, 10, 30) and (none, 100, 1), parents first, with 1 blocked. The order is [2, 0], since the rest is planned alone. If 1 is freed at time 25, while 2 is under way, it finishes at 135. Had 0 gone first, it would finish at 35. A caller who expects a short block has to commit 0 themselves.
2. **A caller under `must not panic` can't look up a merge's `into` as the demo does.** With a list whose size isn't known in advance, `for merge in horn.parents_first(nodes).merges { … nodes[merge.into] … }` stops its release with "Can't prove `0 <= merge.into < nodes.size`". So does `children_first`, though `replan` passes. The unproved index is the caller's own, and `nodes.get(merge.into)` works.
3. **A library for Python can't pass on the package's types.** One that exports a function taking `[Node]` is refused, because Node "is in a private module". The same library builds for JavaScript and Wasm. README.md only offers the package to Stet programs.
