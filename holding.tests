// A chain that runs 2, 0, 3, 1 from its root, and node 4 as another child of 0.
const parents: List<Int?> = [2, 3, none, 0, 0]

// Each held node with its cause.
fn held(form: Form, blocked: List<Int>) -> List<(Int, Int)> {
  nodes = parents.map(parent => Node { parent, duration: 1, weight: 1 })
  order = if form is :parents_first { [2, 0, 3, 1, 4] } else { [4, 1, 3, 0, 2] }
  find_held(nodes, form, order, blocked).map(found => (found.node, found.cause))
}

test "only a blocked node and those that wait for it are held" {
  expect held(each(Form.all), []) == []
  expect held(:parents_first, [0]) == [(0, 0), (1, 0), (3, 0), (4, 0)]
  expect held(:children_first, [3]) == [(0, 3), (2, 3), (3, 3)]
}

test "a blocked node is its own cause, but doesn't hide an earlier one from those behind it" {
  expect held(:parents_first, [3, 2]) == [(0, 2), (1, 2), (2, 2), (3, 3), (4, 2)]
  expect held(:children_first, [3, 1]) == [(0, 1), (1, 1), (2, 1), (3, 3)]
}

test "the cause is the earliest in the list, whether it's nearer or met later" {
  expect held(:parents_first, [2, 0]) == [(0, 0), (1, 0), (2, 2), (3, 0), (4, 0)]
  expect held(:children_first, [4, 1]) == [(0, 1), (1, 1), (2, 1), (3, 1), (4, 4)]
}
