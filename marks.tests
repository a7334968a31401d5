// A chain that runs 2, 0, 3, 1 from its root, and node 4 as another child of 0.
const parents: List<Int?> = [2, 3, none, 0, 0]
const nodes: List<Node> = parents.map(parent => Node { parent, duration: 1, weight: 1 })

const downward: List<Int> = [2, 0, 3, 1, 4]
const upward: List<Int> = [4, 1, 3, 0, 2]

test "a mark reaches all that waits for its node, and the earliest one is kept" {
  expect spread_to_waiters(nodes, :parents_first, downward, [3, 0]) == [0, 0, none, 0, 0]
  expect spread_to_waiters(nodes, :children_first, upward, [4, 3]) == [3, none, 3, 3, 4]
}

test "the other way, a mark reaches all that its node waits for" {
  expect spread_to_prerequisites(nodes, :parents_first, downward, [4, 3]) == [3, none, 3, 3, 4]
  expect spread_to_prerequisites(nodes, :children_first, upward, [3, 0]) == [0, 0, none, 0, 0]
}
