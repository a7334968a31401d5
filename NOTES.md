# Notes

## Open questions about the spec
None.

## Rules that must always hold
1. In a plan of the whole list, every node appears exactly once, after its parent, or before it in the children-first form.
2. In a plan of what's left, every node is done, held, skipped or in the order, and just one of those, once. Nothing is in the order unless its prerequisites are done or come before it.
3. No other valid order of the same nodes, which starts with any committed ones, has a smaller weighted sum of finishing times.
4. Ratios are compared exactly, however large the numbers, and ties follow the original order. Children-first ties are read from the end, and a node with no duration and no weight has its own rule, which README.md gives under Ties.
5. The finishing times and their weighted sum are those of the order that's returned, counting on from the given time. A done, held or skipped node has no finishing time.
6. If the first nodes of a plan are done on time and marked done, and nothing else changes, planning again keeps the rest's order and finishing times.
7. The groups are the ones that the method formed, and their totals are those of their nodes. The final ones cover the order after any committed nodes, with ratios that never rise. A group's nodes descend from its lead, and a merge's `into` leads the group that held the parent.
8. Every real tree gets an order, and so does any possible progress through it whose finishing times fit in an Int. Anything else, including a negative weight, is refused with a reason that's true, and never crashes or hangs the caller.
9. A program that says `must not panic` or `must terminate` can add the package and still be released, even if it looks up the nodes that an answer names with no check of its own.
10. A node is never skipped if it has a weight above 0, or if a node that has one waits for it.
11. With skipping off, nothing is skipped, and the option has no effect on any answer.
12. Blocking a node never gets another one skipped.
13. A merge only ever goes into a node that's in the order and isn't committed.

## Other rules
- An empty list gives an empty plan.
- If several things are wrong with the list, the first node with a number out of range is reported: for its parent, or else its duration, or else its weight. If there's no such node, a total that's too large is reported, the durations' before the weights'. A cycle is only reported if nothing else is wrong with the list.
- Planning again reports the first of these that applies:
  1. What's wrong with the whole list, even among done, held or skipped nodes.
  2. A negative time.
  3. Reading done, then committed, then blocked, the first number that isn't a node, or that has already been named.
  4. The first done node, as given, with a prerequisite that isn't done.
  5. The first committed node with a prerequisite that's neither done nor committed before it.
  6. A finishing time above 2^63 - 1. Only the nodes in the order count toward it.
- A held node's cause is itself if it's blocked. Otherwise it's the earliest in the list of all the blocked nodes that it waits for, even one that's behind another blocked node.
- A committed node that's finished moves to `done`. One that's left in both is refused as named twice.
- With skipping on, a node of weight 0 is skipped, whatever its duration, unless it's done, committed or held, or a node that has a weight waits for it, whether that node is in the order or held.
- With no progress and skipping off, planning again gives the order, times, sum, groups and merges of a plan of the whole list.
- Two neighboring groups may have the same ratio. A child's group that ties with its parent's is merged into it only if the tie goes to the child.
