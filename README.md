# horn
This package orders the nodes of a tree so that valuable ones are reached soonest while parents still come first. Use it to load a scene, restore a network or work through a syllabus, where a dull parent may guard something valuable.

You give each node a duration, and a weight for how much its delay matters. The nodes are done one at a time with no pauses, and you get the order with the least sum of weight × finishing time. The package finds it by Horn's method, which keeps merging the group with the most weight per unit of time into its parent's group.

## Plan a list
Make a project with `stet new first tool empty`. In its folder, run `stet add DIR local/horn`, where DIR is this package's folder. Then put this in src/main.stet, and run `stet run src/main.stet`.

```stet
import local/horn { Node }

fn main() {
  // A node is known by its position in the list.
  plan = horn.parents_first([
    Node { duration: 2, weight: 3 },
    Node { duration: 3, weight: 0 },  // This is worth nothing itself, but it guards the next.
    Node { parent: 1, duration: 1, weight: 20 },
    Node { parent: 1, duration: 5, weight: 1 },
  ])

  Console.print("{plan.order}")  // [1, 2, 0, 3]
  Console.print("{plan.finish_times}")  // [6, 3, 4, 11]
  Console.print("{plan.weighted_sum}")  // 109
}
```

The work starts at time 0, and `finish_times` is listed by node, so node 0 is finished at 6. The sum is an i128. A plan also has the [groups and merges](#groups-and-merges) that explain it, which demo/main.stet prints for a game's scene.

There may be many roots, and a parent may be listed before or after its children. Durations and weights are whole numbers from 0 up, so scale any fractions first. If each node has to come before its parent, as in an assembly, call `horn.children_first` instead.

## Plan again
Part-way through the work, give `horn.replan` the whole list with its current numbers, the form (`:parents_first` or `:children_first`), and your progress.

```stet
import local/horn { Node, Progress }

fn main() {
  nodes = [
    Node { duration: 30, weight: 9 },
    Node { parent: 0, duration: 12, weight: 2 },  // This is under way, with 12 left to go.
    Node { duration: 20, weight: 4 },
    Node { duration: 10, weight: 30 },
    Node { parent: 3, duration: 15, weight: 1 },
    Node { duration: 40, weight: 0 },
  ]

  progress = Progress { time: 60, done: [0], committed: [1], blocked: [3] }
  plan = horn.replan(nodes, :parents_first, progress, skip_worthless: true)

  for node in plan.order {
    // 1 at 72, then 2 at 92
    if plan.finish_times[node] is some(time) { Console.print("{node} at {time}") }
  }

  Console.print("{plan.held.map(held => held.node)}")  // [3, 4]
  Console.print("{plan.skipped}")  // [5]
}
```

The progress and each of its parts are optional, and a node may be named only once.
- `time` is when the rest starts, which is 0 by default.
- `done` has the finished nodes, in any order.
- `committed` has the nodes that go next, in exactly that order. Put a job that's under way first, with its duration cut to what's left, and move it to `done` when it's finished. To score an order of your own, commit all of it.
- `blocked` has the nodes that can't be done for now. They're *held*, along with all that waits for them.

With `skip_worthless: true`, which is off by default, work of weight 0 that nothing valuable needs is *skipped*.

The order has the committed nodes, and then those that aren't done, held or skipped, as they'd be planned alone. Only the nodes in the order have a finishing time, or count in the sum.

## Finer points
A node's *prerequisites* are its parent, or its children when children come first. It *waits for* those, and for all that they wait for.

### Ties
Ratios are compared exactly. If several orders are equally good, your list decides:
- `parents_first` gives each place, from the first on, to the earliest node that can have it.
- `children_first` gives each place, from the last back, to the latest.

The one exception is a *free* node, whose duration and weight are both 0, such as an empty folder. In `parents_first` it wins a place from any node that has a duration, and in `children_first` from any that has a weight.

### Groups and merges
`groups` cuts the order, after any committed nodes, into runs whose weight per unit of time never rises. Each has its range `start..end` in the order, its total `duration` and `weight`, and the `lead` that its other nodes descend from. The lead is its first node, or its last when children come first.

`merges` tells how they were built. Each says which `group` was attached to its parent's, and gives the lead of the one that it went `into`. The merges go from the highest ratio down, with ties to the earlier lead, or when children come first, from the lowest up, with ties to the later. A ratio of 0/0 counts as the highest, or as the lowest when children come first.

### Held and skipped nodes
`held` and `skipped` are both in the list's order. A held node's `cause` is itself if it's blocked. Otherwise it's the earliest in the list of the blocked nodes that it waits for, even one that's behind another.

With skipping on, a node of weight 0 is skipped, whatever its duration, unless it's done, committed or held, or a node that has a weight waits for it. That node may be held, so while one part of a product is late, its other parts are still made. To give up on held work, set its weight to 0. Each call decides afresh, so don't mark a skipped node as done. It comes back if it gains a weight, or if a node that waits for it does.

### Refusals
A call fails with a `Problem` if a parent isn't in the list, a node is its own ancestor, a number is negative, or the durations or the weights add up to more than 2^63 - 1. That includes done, held and skipped nodes. Otherwise `replan` fails with the first `ProgressProblem` that applies:
1. `:negative_time` means that the time is below 0.
2. `:unknown_node` or `:named_twice` gives the first such number in `done`, then `committed`, then `blocked`.
3. `:done_too_soon` gives the first done node with a prerequisite that isn't done.
4. `:committed_too_soon` gives the first committed node with a prerequisite that's neither done nor committed before it.
5. `:finish_time_too_large` means that a node in the order would finish after 2^63 - 1.

### Limits
- A held node's weight doesn't bring its prerequisites forward, with skipping on or off, since nothing says how long the block will last. If you expect a short one, commit them.
- A skipped node's duration still counts toward the list's total, which can't be above 2^63 - 1. So a huge duration isn't a way to say "never".

### Speed
Every call takes O(n log n) time. A million nodes took up to 2 seconds to plan, and up to about 5 to plan again. `replan` plans the whole list to check it, so it's never faster than that, however little is left.

## What's proved
These hold for every input and in both forms. The claims are in horn.stet and proved.stet.
- Every node is done, held, skipped or in the order, and just one of those, once. The order starts with any committed nodes, and nothing is in it unless its prerequisites are done or come before it.
- No other valid order of the same nodes, with the same committed start, has a smaller weighted sum.
- Ties go as described, which leaves only one possible order. `parents_first` and `children_first` leave a list as it is if it's already in a best order and has no free node.
- The finishing times and the sum are right for the order, and no other node has a time.
- The groups and merges are as described, and groups of equal ratio are in the order of their leads. Starting from single nodes, the merges build exactly those groups.
- Each `lead` and each `into` is a node in the order, and isn't committed.
- The held nodes, their causes and the skipped nodes are as described.
- A node is never skipped if it has a weight, or if a node that has one waits for it. Blocking more nodes never gets another one skipped.
- With skipping on, a node of weight 0 is in the order only if it's committed, or if a node that has a weight, and is in the order or held, waits for it.
- If you do the first nodes of a replan on time, mark them done and ask again at that time with nothing else changed, the rest keeps its order and its times.
- With no progress and skipping off, `replan` gives the order, times and sum of the whole list's plan.
- A call fails exactly when a refusal applies. Its reason is true, and is the first that applies. NOTES.md gives the order of a list's faults, and any node on a cycle may be named.
- A call never panics or runs forever, though it can run out of memory.

## What's only tested
- The groups and merges are, step for step, those of a slow, simple version of Horn's method. It isn't proved that only one list of merges meets the rules above.
- A replan's groups and merges are those that the nodes after the committed ones would get alone. With no progress and skipping off, they're the whole list's.
- The weighted sum is the same with skipping on as with it off.
- Free nodes don't disturb the order of nodes that have both a duration and a weight.
- A program that says `must not panic` and `must terminate` can be released, even if it looks up every node that an answer names. slow/importer.sh releases one, and test/importer.sh releases a smaller one that only must not panic.
- The wording of each refusal is tested.
- The speed is tested by test/large.stet, on a million nodes in seven shapes and as one cycle.

The tests also compare the answers for small trees with a search of all valid orders. `stet test --scripts` runs all but slow/importer.sh, and `stet prove` checks the proofs.
