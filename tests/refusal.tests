// Which fault a bad list is refused for.

import horn { Form, Node }
import ./forms { plan_for }
import ./model

const most = Int.max_value()

test "a negative number is named, even after a total has grown too large" {
  form = each(Form.all)
  numbers = [most, 1, -1]
  by_duration = numbers.map(duration => Node { duration, weight: 0 })
  by_weight = numbers.map(weight => Node { duration: 0, weight })
  expect plan_for(by_duration, form) fails :negative_duration(2)
  expect plan_for(by_weight, form) fails :negative_weight(2)
}

test "of several things that are wrong, a node comes before a total, and a total before a cycle" {
  form = each(Form.all)
  var nodes: List<Node> = [
    Node { parent: 0, duration: 1, weight: most },
    Node { duration: 0, weight: 1 },
    Node { duration: most, weight: 0 },
    Node { parent: 9, duration: -1, weight: -1 },
    Node { parent: -1, duration: 0, weight: 0 },
  ]

  // Each fault is mended once it's been reported, which uncovers the next.
  expect plan_for(nodes, form) fails :unknown_parent(3)
  nodes[3].parent = none
  expect plan_for(nodes, form) fails :negative_duration(3)
  nodes[3].duration = 0
  expect plan_for(nodes, form) fails :negative_weight(3)
  nodes[3].weight = 0
  expect plan_for(nodes, form) fails :unknown_parent(4)
  nodes[4].parent = none
  expect plan_for(nodes, form) fails :total_duration_too_large
  nodes[2].duration = 0
  expect plan_for(nodes, form) fails :total_weight_too_large
  nodes[1].weight = 0
  expect plan_for(nodes, form) fails :own_ancestor(0)
  nodes[0].parent = none
  expect plan_for(nodes, form) succeeds
}

test "every mix of faults in up to three nodes is refused for the right one" {
  form = each(Form.all)
  size = each(1..4)
  for nodes in model.all_inputs(size, parents: [none, 0, 2, -1], numbers: [-1, 1, most]) {
    if model.first_out_of_range(nodes) is some(expected) {
      expect plan_for(nodes, form) fails problem and problem == expected
    } else if any node in 0..size { model.is_own_ancestor(nodes, node) } {
      expect plan_for(nodes, form) fails :own_ancestor(node) and model.is_own_ancestor(nodes, node)
    } else {
      expect plan_for(nodes, form) succeeds
    }
  }
}

test "a cycle is blamed on a node that's on it, and not on an urgent one that hangs from it" {
  length = each(1, 2, 40)
  var nodes: List<Node> = [
    Node { parent: 2, duration: 0, weight: 9 },
    Node { parent: 0, duration: 9, weight: 0 },
  ]

  for step in 0..length {
    nodes.push(Node { parent: 2 + (step + 1) % length, duration: 1, weight: 1 })
  }

  expect plan_for(nodes, each(Form.all)) fails :own_ancestor(node) and node >= 2
}
