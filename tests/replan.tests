// Worked examples of planning again, with skipping off.

import horn { Form, Group, Held, Merge, Node, Progress, Replan }

const most = Int.max_value()

const scene: List<Node> = [
  Node { duration: 20, weight: 4 },
  Node { duration: 30, weight: 9 },
  Node { parent: 1, duration: 40, weight: 2 },
  Node { duration: 25, weight: 0 },
  Node { parent: 3, duration: 10, weight: 30 },
  Node { parent: 4, duration: 15, weight: 1 },
]

fn replan_scene(progress: Progress) -> Replan { horn.replan(scene, :parents_first, progress) }

fn times_in_order(plan: Replan) -> List<Int> {
  plan.order.map(node => plan.finish_times[node] else panic("each node in the order has a time"))
}

test "work that's on time keeps its plan" {
  whole = horn.replan(scene, :parents_first)
  expect whole.order == [3, 4, 1, 0, 5, 2]
  expect times_in_order(whole) == [25, 35, 65, 85, 100, 140]
  expect whole.weighted_sum == 2355

  plan = replan_scene(Progress { time: 25, done: [3] })
  expect plan.order == [4, 1, 0, 5, 2]
  expect plan.finish_times == [85, 65, 140, none, 35, 100]
  expect plan.weighted_sum == 2355
  expect plan.groups.map(group => plan.order[group.start..group.end]) == [[4], [1], [0], [5], [2]]
  expect plan.merges == [] and plan.held == []
}

test "late work is planned by its current weights" {
  var nodes = copy scene
  nodes[2].weight = 60
  plan = horn.replan(nodes, :parents_first, Progress { time: 38, done: [4, 3] })
  expect plan.order == [1, 2, 0, 5]
  expect times_in_order(plan) == [68, 108, 128, 143]
  expect plan.weighted_sum == 7747
  expect plan.groups == [
    Group { lead: 1, start: 0, end: 2, duration: 70, weight: 69 },
    Group { lead: 0, start: 2, end: 3, duration: 20, weight: 4 },
    Group { lead: 5, start: 3, end: 4, duration: 15, weight: 1 },
  ]
  expect plan.merges
    == [Merge { group: Group { lead: 2, start: 1, end: 2, duration: 40, weight: 60 }, into: 1 }]
}

test "committed nodes go first, and are in no group" {
  plan = replan_scene(Progress { time: 32, done: [1], committed: [2, 0] })
  expect plan.order == [2, 0, 3, 4, 5]
  expect times_in_order(plan) == [72, 92, 117, 127, 142]
  expect plan.weighted_sum == 4464
  expect plan.groups == [
    Group { lead: 3, start: 2, end: 4, duration: 35, weight: 30 },
    Group { lead: 5, start: 4, end: 5, duration: 15, weight: 1 },
  ]
  expect plan.merges
    == [Merge { group: Group { lead: 4, start: 3, end: 4, duration: 10, weight: 30 }, into: 3 }]
}

test "a merge goes into a node that's in the order, and not into one that's done" {
  nodes = [
    Node { duration: 5, weight: 2 },
    Node { parent: 0, duration: 3, weight: 0 },
    Node { parent: 1, duration: 1, weight: 20 },
  ]

  expect horn.parents_first(nodes).merges.map(merge => merge.into) == [1, 0]

  plan = horn.replan(nodes, :parents_first, Progress { time: 5, done: [0] })
  expect plan.order == [1, 2] and times_in_order(plan) == [8, 9]
  expect plan.merges
    == [Merge { group: Group { lead: 2, start: 1, end: 2, duration: 1, weight: 20 }, into: 1 }]
}

test "committing a whole order scores it" {
  expect replan_scene(Progress { committed: [0, 1, 2, 3, 4, 5] })
    is Replan { order: [0, 1, 2, 3, 4, 5], weighted_sum: 4600, groups: [], merges: [], .. }
}

test "blocked nodes, and those that wait for them, are held" {
  plan = replan_scene(Progress { time: 10, blocked: [4, 3] })
  expect plan.order == [1, 0, 2]
  expect plan.finish_times == [60, 40, 100, none, none, none]
  expect plan.weighted_sum == 800
  expect plan.held
    == [Held { node: 3, cause: 3 }, Held { node: 4, cause: 4 }, Held { node: 5, cause: 3 }]
}

test "the parts of a held assembly are still made" {
  assembly = [
    Node { duration: 1, weight: 1 },
    Node { parent: 0, duration: 2, weight: 1 },
    Node { parent: 0, duration: 3, weight: 9 },
    Node { parent: 1, duration: 4, weight: 2 },
    Node { parent: 1, duration: 1, weight: 1 },
    Node { parent: 2, duration: 4, weight: 1 },
    Node { parent: 2, duration: 2, weight: 0 },
  ]

  plan = horn.replan(assembly, :children_first, Progress { time: 2, done: [6], blocked: [4, 3] })
  expect plan.order == [5, 2]
  expect times_in_order(plan) == [6, 9]
  expect plan.weighted_sum == 87
  expect plan.held.map(held => (held.node, held.cause)) == [(0, 3), (1, 3), (3, 3), (4, 4)]
  expect plan.groups == [Group { lead: 2, start: 0, end: 2, duration: 7, weight: 10 }]
  expect plan.merges
    == [Merge { group: Group { lead: 5, start: 0, end: 1, duration: 4, weight: 1 }, into: 2 }]
}

test "a children-first tie goes the same way part-way through" {
  root = Node { duration: 1, weight: 1 }
  nodes = [root, root, Node { ..root, parent: 0 }]
  expect horn.replan(nodes, :children_first).order == [2, 0, 1]

  plan = horn.replan(nodes, :children_first, Progress { time: 1, done: [2] })
  expect plan.order == [0, 1]
  expect times_in_order(plan) == [2, 3]
  expect plan.weighted_sum == 5
}

test "progress that can't have been made is refused" {
  expect replan_scene(Progress { time: -1, done: [6] }) fails :negative_time
  expect replan_scene(Progress { done: [6] }) fails :unknown_node(6)
  expect replan_scene(Progress { done: [4], blocked: [4] }) fails :named_twice(4)
  expect replan_scene(Progress { done: [3], committed: [3] }) fails :named_twice(3)
  expect replan_scene(Progress { done: [4] }) fails :done_too_soon(4)
  expect horn.replan(scene, :children_first, Progress { done: [3] }) fails :done_too_soon(3)
  expect replan_scene(Progress { committed: [4, 3] }) fails :committed_too_soon(4)
  expect replan_scene(Progress { committed: [4], blocked: [3] }) fails :committed_too_soon(4)
}

test "a fault in the list comes first, even among done or held nodes" {
  form = each(Form.all)
  progress = each(Progress { done: [0, 1] }, Progress { blocked: [0, 1] }, Progress { time: -1 })
  root = Node { duration: 1, weight: 1 }
  ring = [Node { ..root, parent: 1 }, Node { ..root, parent: 0 }]
  expect horn.replan(ring, form, progress) fails :own_ancestor(0 | 1)
  expect horn.replan([root, Node { ..root, weight: -1 }], form, progress) fails :negative_weight(1)
  expect horn.replan(
    [root, Node { ..root, duration: most }],
    form,
    progress,
  ) fails :total_duration_too_large
}

test "the work may finish at the end of the clock, but no later" {
  plan = replan_scene(Progress { time: most - 140 })
  expect plan.order.last() == 2 and plan.finish_times[2] == most
  expect plan.weighted_sum == 424275113695319683037
  expect replan_scene(Progress { time: most - 139 }) fails :finish_time_too_large
  expect replan_scene(Progress { time: most, committed: [0, 2] }) fails :committed_too_soon(2)
}

test "done and held nodes don't count toward the end of the clock" {
  plan = replan_scene(Progress { time: most - 100, blocked: [2] })
  expect plan.order == [3, 4, 1, 0, 5] and plan.finish_times[5] == most
  expect replan_scene(Progress { time: most, done: [0, 1, 2, 3, 4, 5] })
    is Replan { order: [], weighted_sum: 0, .. }
}

test "work that takes no time can start at the end of the clock" {
  form = each(Form.all)
  progress = Progress { time: most }
  plan = horn.replan([Node { duration: 0, weight: most }], form, progress)
  expect plan.order == [0] and times_in_order(plan) == [most]
  expect plan.weighted_sum == 85070591730234615847396907784232501249

  longer = [Node { duration: 1, weight: most }]
  expect horn.replan(longer, form, progress) fails :finish_time_too_large
}

test "an empty list can be planned again at any time, but has no node to block" {
  form = each(Form.all)
  expect horn.replan([], form, Progress { time: most }) is Replan { order: [], weighted_sum: 0, .. }
  expect horn.replan([], form, Progress { time: most, blocked: [0] }) fails :unknown_node(0)
}
