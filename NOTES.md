# Notes

## Open questions about the spec
None.

## Rules that must always hold
1. Every node is done, held, skipped or in the order, and just one of those, once. In a plan of the whole list, they're all in the order. Nothing is in the order unless its prerequisites (its parent, or its children when children come first) are done or come before it.
2. No other valid order of the same nodes, which starts with any committed ones, has a smaller weighted sum of finishing times.
3. Ratios are compared exactly, however large the numbers, and ties follow the original order. Children-first ties are read from the end, and a node with no duration and no weight has its own rule, which README.md gives under Ties.
4. The finishing times and their weighted sum are those of the order that's returned, counting on from the given time. A done, held or skipped node has no finishing time.
5. If the first nodes of a plan are done on time and marked done, and nothing else changes, planning again keeps the rest's order and finishing times.
6. The groups are the ones that the method formed, and their totals are those of their nodes. The final ones cover the order after any committed nodes, with ratios that never rise. A group's nodes descend from its lead. A merge's `into` leads the group that held the parent, and is always a node that's in the order and isn't committed.
7. Every real tree gets an order, and so does any possible progress through it whose finishing times fit in an Int. Anything else, including a negative weight, is refused with a reason that's true, and never crashes or hangs the caller.
8. A program that says `must not panic` or `must terminate` can add the package and still be released, even if it looks up the nodes that an answer names with no check of its own.
9. A node is never skipped if skipping is off, if it has a weight above 0, or if a node that has one waits for it. Blocking a node never gets another one skipped.

## Other rules
- An empty list gives an empty plan.
- If several things are wrong with the list, the first node with a number out of range is reported: for its parent, or else its duration, or else its weight. If there's no such node, a total that's too large is reported, the durations' before the weights'. A cycle is only reported if nothing else is wrong with the list.
- Two neighboring groups may have the same ratio. A child's group that ties with its parent's is merged into it only if the tie goes to the child.
