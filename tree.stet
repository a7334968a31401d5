// The input, and the reasons why one is refused.

import ./rules

// One piece of work. A node is known by its position in the list that it's given in.
pub data Node {
  parent: Int? = none,  // A root has none. There may be many roots.
  duration: Int,
  weight: Int,  // What each unit of time costs until the node is finished.
}

// A case that holds a number names the node that's at fault.
pub type Problem =
  | unknown_parent(Int)
  | own_ancestor(Int)
  | negative_duration(Int)
  | negative_weight(Int)
  | total_duration_too_large
  | total_weight_too_large

Problem is Shown {
  fn text(self) -> Text {
    match self {
      :unknown_parent(node) => "the parent of node {node} isn't in the list"
      :own_ancestor(node) => "node {node} is its own ancestor"
      :negative_duration(node) => "node {node} has a negative duration"
      :negative_weight(node) => "node {node} has a negative weight"
      :total_duration_too_large => "the durations add up to more than 2^63 - 1"
      :total_weight_too_large => "the weights add up to more than 2^63 - 1"
    }
  }
}

// Refuses a number that's out of range. Once both totals fit in an Int, so do those of any group,
// and a duration times a weight fits in an i128.
pub fn check_ranges(nodes: [Node]) fails Problem {
  claim succeeds == rules.is_in_range(nodes)
  claim if fails problem { rules.is_true_problem(nodes, problem) }

  // The totals are judged last, so that a node that's at fault is always named.
  var duration = i128(0), weight = i128(0)
  for index, node in nodes {
    if node.parent is some(parent) and not (0 <= parent < nodes.size) {
      fail :unknown_parent(index)
    }

    if node.duration < 0 { fail :negative_duration(index) }
    if node.weight < 0 { fail :negative_weight(index) }
    duration += node.duration
    weight += node.weight
  }

  if duration > Int.max_value() { fail :total_duration_too_large }
  if weight > Int.max_value() { fail :total_weight_too_large }
}

// Exchanges each node's duration and weight. The weighted sum adds up a duration times a weight for
// each pair of nodes, taking the duration from the earlier one. So an order of the mirrored nodes
// has the same sum as the opposite order of the real ones.
pub fn mirrored(nodes: [Node]) -> List<Node> {
  nodes.map(node => Node { parent: node.parent, duration: node.weight, weight: node.duration })
}
