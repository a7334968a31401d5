# Notes

## Open questions about the spec
- **Which way do ties go when children come first?** Where the input lists a parent before its child, "the original order" can be read from either end. We read it from the end, which mirrors the parents-first rule: the last place goes to the latest node that can have it, and so on backward. Take three equal nodes, where 2 is a child of 0. We give [2, 0, 1], and reading from the start would give [1, 2, 0].
- **What is the ratio of a node with no duration and no weight?** It costs the same anywhere, so 0/0 could be said to tie with everything. We attach it to its parent's group at once (for a root, at the start, or at the end when children come first), even where the original order would have cost no more. So the list [folder A, its two items, folder B, its item], with equal items, comes back with both folders first. If the list's order always decided, that list would stay as it is, but a folder that's listed late would hold back its items in a tie. README.md has the exact rule, under Ties.
- **May a weight be negative?** The spec says that it's how much a delay matters, so we refuse one. If it were allowed, it would mean that a node is better done late.

## Rules that must always hold
1. Every node appears exactly once, after its parent, or before it in the children-first form.
2. No other valid order has a smaller weighted sum of finishing times.
3. Ratios are compared exactly, however large the numbers, and ties follow the original order.
4. The finishing times and their weighted sum are those of the order that's returned.
5. The groups are the ones that the method formed, and their totals are those of their nodes. The final ones cover the order, with ratios that never rise. A group's nodes descend from its lead, and a merge's `into` leads the group that held the parent.
6. Every real tree gets an order. Anything else is refused with a reason that's true, and never crashes or hangs the caller.
7. A program that says `must not panic` or `must terminate` can add the package and still be released.

## Other rules
- An empty list gives an empty plan.
- If several things are wrong, the first node with a number out of range is reported: for its parent, or else its duration, or else its weight. If there's no such node, a total that's too large is reported, the durations' before the weights'. A cycle is only reported if nothing else is wrong.
- Two neighboring groups may have the same ratio. A child's group that ties with its parent's is merged into it only if the tie goes to the child.
