// The check of a Progress by itself. Planning from one is tested in tests/.

// Node 0 has the children 1 and 2, and 3 is a child of 2.
const family: List<Node> = [
  Node { duration: 1, weight: 1 },
  Node { parent: 0, duration: 1, weight: 1 },
  Node { parent: 0, duration: 1, weight: 1 },
  Node { parent: 2, duration: 1, weight: 1 },
]

test "done nodes may be given in any order, but need all of their prerequisites" {
  Progress { done: [3, 0, 2] }.check(family, :parents_first)
  Progress { done: [0, 2, 1, 3] }.check(family, :children_first)
  expect Progress { done: [3, 2, 1] }.check(family, :parents_first) fails :done_too_soon(2)
  expect Progress { done: [3, 2, 0] }.check(family, :children_first) fails :done_too_soon(0)
  expect Progress { done: [1], committed: [0] }.check(family, :parents_first) fails :done_too_soon(
    1
  )
}

test "a committed node's prerequisites are done or committed before it" {
  Progress { done: [0], committed: [2, 3] }.check(family, :parents_first)
  Progress { done: [3], committed: [2, 1, 0] }.check(family, :children_first)

  late = Progress { done: [3], committed: [2, 0, 1] }
  expect late.check(family, :children_first) fails :committed_too_soon(0)
  blocked = Progress { committed: [1], blocked: [0] }
  expect blocked.check(family, :parents_first) fails :committed_too_soon(1)
}

test "a number has to be a node's" {
  number = each(-1, 4, Int.min_value(), Int.max_value())
  progress = Progress { blocked: [number] }
  expect progress.check(family, each(Form.all)) fails :unknown_node(named) and named == number
}

test "of several faults, the time comes first, then the names, then the prerequisites" {
  var progress = Progress { time: -1, done: [3, 3, 9], committed: [1, 8], blocked: [1, 7] }

  // Each fault is mended once it's been reported, which uncovers the next.
  expect progress.check(family, :parents_first) fails :negative_time
  progress.time = 0
  expect progress.check(family, :parents_first) fails :named_twice(3)
  progress.done = [3, 9]
  expect progress.check(family, :parents_first) fails :unknown_node(9)
  progress.done = [3]
  expect progress.check(family, :parents_first) fails :unknown_node(8)
  progress.committed = [1]
  expect progress.check(family, :parents_first) fails :named_twice(1)
  progress.blocked = [7]
  expect progress.check(family, :parents_first) fails :unknown_node(7)
  progress.blocked = []
  expect progress.check(family, :parents_first) fails :done_too_soon(3)
  progress.done = []
  expect progress.check(family, :parents_first) fails :committed_too_soon(1)
  progress.done = [0]
  expect progress.check(family, :parents_first) succeeds
}

fn shown(problem: ProgressProblem) -> Text { "{problem}" }

test shown {
  :negative_time         => "the time is negative"
  :unknown_node(6)       => "6 isn't a node"
  :named_twice(4)        => "node 4 is named twice"
  :done_too_soon(4)      => "node 4 is done before its prerequisite"
  :committed_too_soon(4) => "node 4 is committed before its prerequisite"
  :finish_time_too_large => "a finishing time is above 2^63 - 1"
}
