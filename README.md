# horn
Orders the nodes of a tree so that valuable ones are reached soonest while parents still come first, by Horn's method of merging groups. Use it to load a scene, restore a network or work through a syllabus, where a dull parent may guard something valuable.

Give each node a duration, and a weight for how much its delay matters. The nodes are done one at a time, and you get the order with the least sum of weight × finishing time.

## Use it
Add this folder to your project with `stet add DIR local/horn`.

```stet
import local/horn { Node }

fn main() {
  // A node is known by its position in the list.
  plan = horn.parents_first([
    Node { duration: 2, weight: 3 },
    Node { duration: 3, weight: 0 },  // This is worth nothing itself, but it guards the next.
    Node { parent: 1, duration: 1, weight: 20 },
    Node { parent: 1, duration: 5, weight: 1 },
  ])

  Console.print("{plan.order}")  // [1, 2, 0, 3]
  Console.print("{plan.finish_times}")  // [6, 3, 4, 11], by node
  Console.print("{plan.weighted_sum}")  // 109

  // [1, 2]: 20/4, then [0]: 3/2, then [3]: 1/5
  for group in plan.groups {
    Console.print("{plan.order[group.start..group.end]}: {group.weight}/{group.duration}")
  }
}
```

`horn.children_first(nodes)` is the same for work in which each node comes before its parent, such as an assembly. demo/main.stet plans the loading of a scene, with names for its nodes. Build it with `stet build demo/main.stet -o tmp/demo`.

| A plan's | Is |
|-|-|
| `order` | The nodes, from first to last. |
| `finish_times` | When each node is finished, by node. The work starts at time 0. |
| `weighted_sum` | Each node's weight times its finishing time, added up, as an i128. |
| `groups` | The order, cut into runs whose weight per unit of time never rises from one to the next. Each has its range in `order`, its totals, and the `lead` node that its others descend from. |
| `merges` | How the groups were built, step by step: which `group` was attached to its parent's, and the lead of the one that it went `into`. |

**Input.** There may be many roots, and a parent may be listed before or after its children. Durations and weights are whole numbers from 0 up, so scale any fractions first. A call fails with a `Problem` if a parent isn't in the list, a node is its own ancestor, a number is negative, or the durations or the weights add up to more than 2^63 - 1.

**Ties.** Ratios are compared exactly. Of several best orders, `parents_first` gives each place, from the first on, to the earliest node in your list that can have it. `children_first` gives each place, from the last back, to the latest. So a list that's already in a best order stays as it is. The exception is a *free* node, whose duration and weight are both 0, such as an empty folder. In `parents_first` it wins a place from any node that has a duration, and in `children_first` from any that has a weight. Between any other two nodes, your list's order decides. Among groups, 0/0 counts as the highest ratio in `parents_first`, and as the lowest in `children_first`.

**Speed.** It takes O(n log n) time. A million nodes took 0.03 to 1.8 seconds, depending on the tree's shape and the order of the list.

## Plan again
Part-way through the work, give `horn.replan` the whole list, with its current durations and weights, and your progress. The form is `:parents_first` or `:children_first`.

```stet
import local/horn { Node, Progress }

fn main() {
  nodes = [
    Node { duration: 20, weight: 4 },
    Node { duration: 30, weight: 9 },
    Node { parent: 1, duration: 12, weight: 2 },  // This is under way, with 12 left to go.
    Node { duration: 25, weight: 0 },
    Node { parent: 3, duration: 10, weight: 30 },
    Node { parent: 4, duration: 15, weight: 1 },
  ]

  progress = Progress { time: 60, done: [1], committed: [2], blocked: [4] }
  plan = horn.replan(nodes, :parents_first, progress)

  // 2 at 72, then 0 at 92, then 3 at 117
  for node in plan.order {
    if plan.finish_times[node] is some(time) { Console.print("{node} at {time}") }
  }

  Console.print("{plan.weighted_sum}")  // 512

  // 4 is held by 4, and 5 is held by 4
  for held in plan.held { Console.print("{held.node} is held by {held.cause}") }
}
```

Each part of the progress is optional, and a node may be named only once. So when a committed node is finished, move it to `done`.

| The progress's | Is |
|-|-|
| `time` | When the rest starts. It's 0 by default. |
| `done` | The nodes that are finished, in any order. |
| `committed` | The nodes that go next, in exactly this order. Put a job that's under way first, with its duration cut to what's left. To score an order of your own, commit all of it. |
| `blocked` | The nodes that can't be done for now. |

A node's *prerequisites* are its parent, or its children when children come first. It *waits for* those, and for all that they wait for. The answer is a `Replan`, which knows each node by its position in your list.

| A replan's | Is |
|-|-|
| `held` | Each `node` that's blocked or waits for a blocked one, in the list's order. Its `cause` is itself if it's blocked, or else the earliest in the list of the blocked nodes that it waits for, even one that's behind another blocked node. |
| `skipped` | The nodes that were [skipped](#skip-the-work-thats-worth-nothing), in the list's order. It's empty unless you ask for that. |
| `order` | The committed nodes, and then all the others that aren't done, held or skipped. Those come as they would in a plan of them alone, without their links to the nodes left out, so ties go as above. |
| `finish_times` | When each node is finished, by node, counting on from `time` with no pauses. It's none for a done, held or skipped node. |
| `weighted_sum` | The sum over the nodes in the order, at those times. |
| `groups`, `merges` | Those of that plan of the others, with ranges in this `order`. A committed node is in no group, so each `lead` and `into` is in the order after the committed nodes, and has a finishing time. |

**Limit.** A held node's weight doesn't bring its prerequisites forward, with skipping on or off, since nothing says how long the block will last. If you expect a short one, commit them.

**Refusals.** A fault in the list is a `Problem`, as above, even among done, held or skipped nodes. Otherwise a call fails with the first `ProgressProblem` that applies:
1. `:negative_time`.
2. `:unknown_node(number)` or `:named_twice(node)`, for the first such number in `done`, then `committed`, then `blocked`.
3. `:done_too_soon(node)`, for the first done node with a prerequisite that isn't done.
4. `:committed_too_soon(node)`, for the first committed node with a prerequisite that's neither done nor committed before it.
5. `:finish_time_too_large`, if a finishing time would be above 2^63 - 1. Only the nodes in the order count.

**Speed.** It takes O(n log n) time, for any progress. It plans the whole list to check it, and then plans what's left, so it's never faster than a plan of the whole list, however little is left. A million nodes took 0.1 to 4.3 seconds.

## Skip the work that's worth nothing
Pass `skip_worthless: true` to `horn.replan`, in either form and with or without progress, to leave out nodes of weight 0. It's off by default.

```stet
import local/horn { Node }

fn main() {
  nodes = [
    Node { duration: 20, weight: 4 },
    Node { parent: 0, duration: 40, weight: 0 },  // This is out of sight.
    Node { duration: 25, weight: 0 },  // This is worth nothing itself, but the next waits for it.
    Node { parent: 2, duration: 10, weight: 30 },
  ]

  plan = horn.replan(nodes, :parents_first, skip_worthless: true)
  Console.print("{plan.order}")  // [2, 3, 0]
  Console.print("{plan.skipped}")  // [1]
}
```

A node of weight 0 is skipped, whatever its duration, unless:
- It's done, committed or held. It stays so.
- A node that has a weight waits for it, whether that node is in the order or held. It's planned like any other, at its own weight of 0, and counts toward `:finish_time_too_large`.

So while one part of a product is late, its other parts are still made. A held node of weight 0 keeps nothing by itself. To give up on held work, set its weight to 0.

A skipped node isn't in the order or in any group, takes no time and has no finishing time. The others get the order, groups and merges that they'd have alone. Each call decides afresh, so don't mark a skipped node as done: it comes back if it gains a weight, or if a node that waits for it does.

**Limit.** A skipped node's duration still counts toward the list's total, which can't be above 2^63 - 1. So a huge duration isn't a way to say "never".

It still takes O(n log n) time. A million nodes took 0.1 to 5.2 seconds, and mostly under 2.

## What's proved
These hold for every input, in both forms. Nothing is left to a check at run time. The claims are in horn.stet and proved.stet, their terms in rules.stet, explanation.stet and progress_rules.stet, and the reasons in proofs/.

Of `parents_first` and `children_first`:
- Every node appears exactly once, after its parent, or before it in the children-first form.
- No other valid order has a smaller weighted sum of finishing times.
- Ties go as described above, in trees with free nodes too. That rule leaves only one possible order.
- A list that's already in a best order, and has no free node, stays as it is.
- The finishing times and the weighted sum are right for the order.
- Each group that's reported is a run of the order, and has that run's duration and weight. Its `lead` is its first node, or its last when children come first, and the others descend from that.
- The final groups cover the order, with no gap or overlap. Their ratios never rise, and equal ones are in the order of their leads.
- The merges are made from the highest ratio down, with ties to the earlier lead. When children come first it's from the lowest up, with ties to the later.
- Each merge's `into` is the lead of the group that held the parent at that point. By the rule above, that group's own turn hadn't come yet.
- Each `lead` and each `into` is a node of the list.
- Starting from single nodes, the merges build exactly the groups that are reported.
- A call succeeds exactly when the numbers are in range and some order is valid. It never panics or runs forever, though it can run out of memory.
- A refusal is true: the node that it names has that fault or is on a cycle, or the total is too large. Of several faults, it's the one that NOTES.md puts first. If there's a cycle, any node on one may be named.

Of `replan`, with skipping on or off unless a line says which:
- Every node is done, held, skipped or in the order, and just one of those, once. The order starts with the committed nodes, and nothing is in it unless its prerequisites are done or come before it.
- The held nodes, their order and their causes are as described above.
- The skipped nodes and their order are as described above. A node is never skipped if it has a weight, or if a node that has one waits for it. With skipping off, none is.
- If you block more nodes and change nothing else, no node is skipped that wasn't already.
- With skipping on, a node of weight 0 is in the order only if it's committed, or a node that has a weight waits for it, and that node is in the order or held.
- No other valid order of the same nodes that starts with the committed ones has a smaller weighted sum. Ties go by the same rule, which leaves only one possible order.
- The finishing times and the weighted sum are right for the order, and no other node has a time.
- If you do the first nodes of a plan on time, mark them done and ask again at that time with nothing else changed, the call succeeds, and the rest keeps its order and its finishing times.
- With no progress and skipping off, the order, the times and the sum are those of `parents_first` or `children_first`.
- The groups cover just the order after the committed nodes. Otherwise they and the merges follow the rules for a whole plan.
- A merge only goes `into` a node that's in the order, after the committed ones, and so has a finishing time. The same holds for each group's `lead`.
- A call succeeds exactly when none of the refusals applies. A refusal is true, and is the first that applies. It never panics or runs forever, though it can run out of memory.

## What's only tested
- That the groups and merges are, step for step, those of a slow, simple version of Horn's method. The rules above are proved, but not that only one list of merges meets them.
- That a replan's groups and merges are, step for step, those that the nodes after the committed ones would get if they were planned alone. With no progress and skipping off, that's the whole list's plan.
- That the weighted sum is the same with skipping on as with it off.
- That free nodes don't disturb the order of nodes that have both a duration and a weight. It's tested by adding empty folders to trees.
- That a program that says `must not panic` and `must terminate` can use the package. Its release proves those again. test/importer.sh releases a small one that must not panic, and that looks up each merge's target, and its time after planning again, for a list of any size. slow/importer.sh, which is run by hand, also must terminate, and looks up every node that an answer names.
- The wording of each `Problem` and `ProgressProblem`.
- The speed. test/large.stet runs a million nodes in seven shapes and as one cycle, and plans each shape again, part-way through and with skipping, both before and after its valuable nodes are blocked. It prints the times, and fails if a call takes over 30 seconds.

The tests also compare the orders and their ties with a search of all valid ones, on small trees with and without free nodes, and try mixes of faults in lists of up to three nodes. They compare `replan` with such a search and a plain model of its rules, on random progress, both possible and not, with skipping on and off.
