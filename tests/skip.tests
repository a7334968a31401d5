// Worked examples of planning again with skipping on.

import horn { Form, Group, Held, Merge, Node, Progress, Replan }

const most = Int.max_value()

const mostly_worthless: List<Node> = [
  Node { duration: 20, weight: 4 },
  Node { duration: 30, weight: 9 },
  Node { parent: 1, duration: 40, weight: 0 },
  Node { duration: 25, weight: 0 },
  Node { parent: 3, duration: 10, weight: 0 },
  Node { parent: 0, duration: 15, weight: 6 },
  Node { duration: 0, weight: 0 },
]

fn skip_in(nodes: [Node], progress: Progress = Progress {}) -> Replan {
  horn.replan(nodes, :parents_first, progress, skip_worthless: true)
}

test "skipped nodes have no place, no time and no group" {
  expect horn.replan(mostly_worthless, :parents_first, skip_worthless: true) == Replan {
    order: [1, 0, 5],
    finish_times: [50, 30, none, none, none, 65, none],
    weighted_sum: 860,
    groups: [
      Group { lead: 1, start: 0, end: 1, duration: 30, weight: 9 },
      Group { lead: 0, start: 1, end: 3, duration: 35, weight: 10 },
    ],
    merges: [
      Merge { group: Group { lead: 5, start: 2, end: 3, duration: 15, weight: 6 }, into: 0 },
    ],
    held: [],
    skipped: [2, 3, 4, 6],
  }
}

test "skipping is off by default" {
  plan = horn.replan(mostly_worthless, :parents_first)
  expect plan.order == [6, 1, 0, 5, 2, 3, 4] and plan.finish_times[4] == 140
  expect plan.skipped == []
  expect horn.replan(mostly_worthless, :parents_first, skip_worthless: false) == plan
}

test "a committed or done node isn't skipped" {
  plan = skip_in(mostly_worthless, Progress { time: 30, done: [1], committed: [2] })
  expect plan.order == [2, 0, 5] and plan.skipped == [3, 4, 6]
  expect plan.finish_times == [90, none, 70, none, none, 105, none]
  expect plan.weighted_sum == 990

  later = skip_in(mostly_worthless, Progress { time: 70, done: [2, 1] })
  expect later.order == [0, 5] and later.skipped == [3, 4, 6]
  expect later.finish_times == [90, none, none, none, none, 105, none]
}

test "a held node isn't skipped" {
  plan = skip_in(mostly_worthless, Progress { blocked: [3] })
  expect plan.held == [Held { node: 3, cause: 3 }, Held { node: 4, cause: 3 }]
  expect plan.order == [1, 0, 5] and plan.skipped == [2, 6]
}

test "a worthless assembly is skipped, and its parts are still made" {
  nodes = [
    Node { duration: 5, weight: 0 },
    Node { parent: 0, duration: 2, weight: 1 },
    Node { parent: 0, duration: 3, weight: 9 },
  ]

  plan = horn.replan(nodes, :children_first, skip_worthless: true)
  expect plan.order == [2, 1] and plan.skipped == [0]
  expect plan.finish_times == [none, 5, 3] and plan.weighted_sum == 32
}

test "there may be nothing left that's worth doing" {
  expect skip_in(mostly_worthless, Progress { time: 65, done: [1, 0, 5] })
    is Replan { order: [], weighted_sum: 0, groups: [], merges: [], skipped: [2, 3, 4, 6], .. }
  expect skip_in([]) is Replan { order: [], skipped: [], .. }
}

test "a fault in a skipped node still counts" {
  var nodes = copy mostly_worthless
  nodes[2].duration = -1
  expect skip_in(nodes) fails :negative_duration(2)
  nodes[2].duration = most
  expect skip_in(nodes) fails :total_duration_too_large
  nodes[2] = Node { ..mostly_worthless[2], parent: 2 }
  expect skip_in(nodes) fails :own_ancestor(2)
  expect skip_in(mostly_worthless, Progress { done: [4] }) fails :done_too_soon(4)
  expect skip_in(mostly_worthless, Progress { committed: [4] }) fails :committed_too_soon(4)
}

test "skipped nodes don't count toward the end of the clock" {
  plan = skip_in(mostly_worthless, Progress { time: most - 65 })
  expect plan.order == [1, 0, 5] and plan.finish_times[5] == most
  expect plan.weighted_sum == 175244068700240739958
  expect skip_in(mostly_worthless, Progress { time: most - 64 }) fails :finish_time_too_large
  expect horn.replan(mostly_worthless, :parents_first, Progress {
    time: most - 65,
  }) fails :finish_time_too_large
}

// A chain that runs 3, 0, 4, 1, 2 from its root. Only its middle has a weight.
const chain: List<Node> = [
  Node { parent: 3, duration: 1, weight: 0 },
  Node { parent: 4, duration: 1, weight: 0 },
  Node { parent: 1, duration: 1, weight: 0 },
  Node { duration: 1, weight: 0 },
  Node { parent: 0, duration: 1, weight: 7 },
]

test "a node of weight 0 is kept if a valuable one waits for it" {
  expect skip_in(chain) is Replan { order: [3, 0, 4], skipped: [1, 2], .. }
  expect horn.replan(chain, :children_first, skip_worthless: true)
    is Replan { order: [2, 1, 4], skipped: [0, 3], .. }
}

test "a node of weight 0 is kept if the valuable one that waits for it is held" {
  progress = Progress { blocked: [4] }
  expect skip_in(chain, progress) is Replan { order: [3, 0], skipped: [], .. }
  expect horn.replan(chain, :children_first, progress, skip_worthless: true)
    is Replan { order: [2, 1], skipped: [], .. }
}

// A product, its three parts, and a spare that nothing needs.
const assembly: List<Node> = [
  Node { duration: 10, weight: 30 },
  Node { parent: 0, duration: 40, weight: 0 },
  Node { parent: 0, duration: 25, weight: 0 },
  Node { parent: 0, duration: 5, weight: 0 },
  Node { duration: 7, weight: 0 },
]

fn assemble(progress: Progress) -> Replan {
  horn.replan(assembly, :children_first, progress, skip_worthless: true)
}

test "the other parts are made while one is late" {
  plan = assemble(Progress { blocked: [3] })
  expect plan is Replan { order: [1, 2], weighted_sum: 0, skipped: [4], .. }
  expect plan.finish_times == [none, 40, 65, none, none]
  expect plan.held == [Held { node: 0, cause: 3 }, Held { node: 3, cause: 3 }]

  later = assemble(Progress { time: 65, done: [1, 2] })
  expect later is Replan { order: [3, 0], weighted_sum: 2400, skipped: [4], .. }
  expect later.finish_times == [80, none, none, 70, none]
}

test "a node that's kept for a held one isn't brought forward" {
  nodes = [
    Node { duration: 25, weight: 0 },
    Node { parent: 0, duration: 10, weight: 30 },
    Node { duration: 100, weight: 1 },
  ]

  plan = skip_in(nodes, Progress { blocked: [1] })
  expect plan is Replan { order: [2, 0], weighted_sum: 100, skipped: [], .. }
  expect plan.finish_times == [125, none, 100]
  expect horn.replan(nodes, :parents_first, Progress { blocked: [1] }) == plan

  early = skip_in(nodes, Progress { committed: [0], blocked: [1] })
  expect early.order == [0, 2] and early.finish_times == [25, none, 125]
}

test "a held node of weight 0 keeps nothing by itself, but a valuable one behind it does" {
  var nodes = [
    Node { duration: 25, weight: 0 },
    Node { parent: 0, duration: 5, weight: 0 },
    Node { parent: 1, duration: 10, weight: 30 },
    Node { parent: 0, duration: 8, weight: 0 },
  ]

  plan = skip_in(nodes, Progress { blocked: [1] })
  expect plan.order == [0] and plan.skipped == [3]
  expect plan.finish_times == [25, none, none, none]
  expect plan.held == [Held { node: 1, cause: 1 }, Held { node: 2, cause: 1 }]

  nodes[2].weight = 0
  given_up = skip_in(nodes, Progress { blocked: [1] })
  expect given_up.order == [] and given_up.skipped == [0, 3] and given_up.held == plan.held
}

test "a node that's kept for a held one counts toward the end of the clock" {
  plan = assemble(Progress { time: most - 65, blocked: [3] })
  expect plan.order == [1, 2] and plan.finish_times[2] == most
  expect assemble(Progress { time: most - 64, blocked: [3] }) fails :finish_time_too_large
}

test "a skipped node's duration counts toward the list's total" {
  (useful, endless) = (Node { duration: 1, weight: 1 }, Node { duration: most, weight: 0 })
  expect skip_in([useful, endless]) fails :total_duration_too_large
  expect skip_in([useful, Node { ..endless, duration: most - 1 }])
    is Replan { order: [0], skipped: [1], .. }
}

test "done, committed, held, skipped and planned nodes can all be in one answer" {
  nodes = [
    Node { duration: 4, weight: 20 },
    Node { parent: 0, duration: 6, weight: 0 },
    Node { parent: 0, duration: 2, weight: 1 },
    Node { duration: 3, weight: 9 },
    Node { parent: 3, duration: 5, weight: 0 },
    Node { parent: 3, duration: 1, weight: 0 },
    Node { duration: 8, weight: 0 },
    Node { parent: 6, duration: 2, weight: 2 },
    Node { parent: 1, duration: 3, weight: 0 },
  ]

  progress = Progress { time: 10, done: [8], committed: [7], blocked: [5] }
  expect horn.replan(nodes, :children_first, progress, skip_worthless: true) == Replan {
    order: [7, 2, 1, 0, 4],
    finish_times: [24, 20, 14, none, 29, none, none, 12, none],
    weighted_sum: 518,
    groups: [
      Group { lead: 0, start: 1, end: 4, duration: 12, weight: 21 },
      Group { lead: 4, start: 4, end: 5, duration: 5, weight: 0 },
    ],
    merges: [
      Merge { group: Group { lead: 1, start: 2, end: 3, duration: 6, weight: 0 }, into: 0 },
      Merge { group: Group { lead: 2, start: 1, end: 2, duration: 2, weight: 1 }, into: 0 },
    ],
    held: [Held { node: 3, cause: 5 }, Held { node: 5, cause: 5 }],
    skipped: [6],
  }
}

test "skipped work comes back when it gains a weight, with the work that it needs" {
  var nodes = [
    Node { duration: 20, weight: 4 },
    Node { duration: 25, weight: 0 },
    Node { parent: 1, duration: 10, weight: 0 },
  ]

  expect skip_in(nodes) is Replan { order: [0], skipped: [1, 2], .. }

  nodes[2].weight = 30
  plan = skip_in(nodes, Progress { time: 20, done: [0] })
  expect plan is Replan { order: [1, 2], weighted_sum: 1650, skipped: [], .. }
  expect plan.finish_times == [none, 45, 55]
}
