// The terms that the package's claims are written in. They come from the spec, and use none of the
// code that they judge. Nothing here is compiled.

import ./plan { Form, Plan }
import ./tree { Node, Problem }

pub spec fn is_in_range(nodes: [Node]) -> Bool {
  (every node in nodes { node.duration >= 0 and node.weight >= 0 })
    and (every node in nodes {
      if node.parent is some(parent) { 0 <= parent < nodes.size }
    })
    and nodes.sum(node => node.duration) < 1 << 63
    and nodes.sum(node => node.weight) < 1 << 63
}

// Nothing is wrong with the list itself.
pub spec fn is_forest(nodes: [Node]) -> Bool {
  is_in_range(nodes) and every node in 0..nodes.size { not is_own_ancestor(nodes, node) }
}

// The fault is real, and nothing that should be reported before it is wrong.
pub spec fn is_true_problem(nodes: [Node], problem: Problem) -> Bool {
  match problem {
    :unknown_parent(at) => is_first_bad_node(nodes, at) and not has_known_parent(nodes, nodes[at])
    :negative_duration(at) => {
      is_first_bad_node(nodes, at) and has_known_parent(nodes, nodes[at]) and nodes[at].duration < 0
    }
    :negative_weight(at) => {
      is_first_bad_node(nodes, at)
        and has_known_parent(nodes, nodes[at])
        and nodes[at].duration >= 0
        and nodes[at].weight < 0
    }
    :total_duration_too_large => {
      has_no_bad_node(nodes) and nodes.sum(node => node.duration) >= 1 << 63
    }
    :total_weight_too_large => {
      has_no_bad_node(nodes)
        and nodes.sum(node => node.duration) < 1 << 63
        and nodes.sum(node => node.weight) >= 1 << 63
    }
    :own_ancestor(at) => is_in_range(nodes) and is_own_ancestor(nodes, at)
  }
}

spec fn has_known_parent(nodes: [Node], node: Node) -> Bool {
  if node.parent is some(parent) { 0 <= parent < nodes.size } else { true }
}

spec fn is_bad_node(nodes: [Node], node: Node) -> Bool {
  not has_known_parent(nodes, node) or node.duration < 0 or node.weight < 0
}

spec fn is_first_bad_node(nodes: [Node], at: Int) -> Bool {
  0 <= at < nodes.size
    and is_bad_node(nodes, nodes[at])
    and every earlier in 0..at { not is_bad_node(nodes, nodes[earlier]) }
}

spec fn has_no_bad_node(nodes: [Node]) -> Bool {
  every node in nodes { not is_bad_node(nodes, node) }
}

pub spec fn is_own_ancestor(nodes: [Node], node: Int) -> Bool {
  0 <= node < nodes.size
    and nodes[node].parent is some(parent)
    and descends_from(nodes, parent, node)
}

// The node is the ancestor itself, or its child, or its child's child, and so on.
pub spec fn descends_from(nodes: [Node], node: Int, ancestor: Int) -> Bool {
  climbs_to(nodes, node, ancestor, nodes.size)
}

// Going from each node to its parent reaches the ancestor in at most this many steps.
pub spec fn climbs_to(nodes: [Node], node: Int, ancestor: Int, limit: Int) -> Bool {
  decreases limit

  if node == ancestor { return true }
  if limit <= 0 or not (0 <= node < nodes.size) { return false }
  parent = nodes[node].parent else return false
  climbs_to(nodes, parent, ancestor, limit - 1)
}

pub spec fn has_each_once(order: [Int], count: Int) -> Bool {
  is_permutation(order, range_list(0, count))
}

// Each number is a node's, and none is repeated.
pub spec fn are_distinct_nodes(numbers: [Int], count: Int) -> Bool {
  (every node in numbers { 0 <= node < count }) and numbers.all_distinct(node => node)
}

pub spec fn is_parent(nodes: [Node], parent: Int, child: Int) -> Bool {
  0 <= child < nodes.size and nodes[child].parent is some(named) and named == parent
}

pub spec fn is_parents_first(nodes: [Node], order: [Int]) -> Bool {
  has_each_once(order, nodes.size) and every i, parent in order {
    every j, child in order {
      if is_parent(nodes, parent, child) { i < j }
    }
  }
}

pub spec fn is_children_first(nodes: [Node], order: [Int]) -> Bool {
  has_each_once(order, nodes.size) and every i, parent in order {
    every j, child in order {
      if is_parent(nodes, parent, child) { i > j }
    }
  }
}

pub spec fn is_valid_order(nodes: [Node], form: Form, order: [Int]) -> Bool {
  if form is :parents_first {
    is_parents_first(nodes, order)
  } else {
    is_children_first(nodes, order)
  }
}

pub spec fn is_prerequisite(nodes: [Node], form: Form, first: Int, second: Int) -> Bool {
  if form is :parents_first {
    is_parent(nodes, first, second)
  } else {
    is_parent(nodes, second, first)
  }
}

pub spec fn is_or_waits_for(nodes: [Node], form: Form, node: Int, other: Int) -> Bool {
  if form is :parents_first {
    descends_from(nodes, node, other)
  } else {
    descends_from(nodes, other, node)
  }
}

// Of the candidates that the node is or waits for, this one is the earliest in the list.
pub spec fn is_earliest_awaited(
  nodes: [Node],
  form: Form,
  candidates: [Int],
  node: Int,
  earliest: Int,
) -> Bool {
  candidates.has(earliest)
    and is_or_waits_for(nodes, form, node, earliest)
    and every other in candidates {
      if is_or_waits_for(nodes, form, node, other) { earliest <= other }
    }
}

// A number that isn't a node's takes no time, and has no weight.
pub spec fn duration_of(nodes: [Node], node: Int) -> Int {
  if 0 <= node < nodes.size { nodes[node].duration } else { 0 }
}

pub spec fn weight_of(nodes: [Node], node: Int) -> Int {
  if 0 <= node < nodes.size { nodes[node].weight } else { 0 }
}

pub spec fn total_duration(nodes: [Node], run: [Int]) -> Int {
  run.sum(node => duration_of(nodes, node))
}

pub spec fn total_weight(nodes: [Node], run: [Int]) -> Int {
  run.sum(node => weight_of(nodes, node))
}

// Each node's weight times its finishing time, which is the duration of the order up to there.
pub spec fn weighted_sum(nodes: [Node], order: [Int]) -> Int {
  last = order.last() else return 0
  weighted_sum(nodes, order[..order.size - 1])
    + weight_of(nodes, last) * total_duration(nodes, order)
}

// The same, if the order starts at this time. Both stay, since with the one above defined by this,
// a caller could no longer prove that a plan's sum isn't negative.
pub spec fn weighted_sum_from(time: Int, nodes: [Node], order: [Int]) -> Int {
  last = order.last() else return 0
  weighted_sum_from(time, nodes, order[..order.size - 1])
    + weight_of(nodes, last) * (time + total_duration(nodes, order))
}

// The plan's finishing times and their weighted sum are those of its order.
pub spec fn has_true_times(nodes: [Node], plan: Plan) -> Bool {
  plan.weighted_sum == weighted_sum(nodes, plan.order)
    and plan.finish_times.size == nodes.size
    and are_finish_times(nodes, plan.order, plan.finish_times)
}

pub spec fn are_finish_times(nodes: [Node], order: [Int], times: [Int]) -> Bool {
  every place, node in order {
    0 <= node < times.size and times[node] == total_duration(nodes, order[..place + 1])
  }
}

// Wherever two orders first differ, `a` has the node that wins that place. The places are given
// out from the end when children come first, so pass the orders reversed for that form.
pub spec fn wins_tie(nodes: [Node], a: [Int], b: [Int], form: Form) -> Bool {
  every place in 0..a.size {
    if first_differ_at(a, b, place) { wins_place(nodes, a[place], b[place], form) }
  }
}

pub spec fn first_differ_at(a: [Int], b: [Int], place: Int) -> Bool {
  0 <= place < a.size and place < b.size and a[..place] == b[..place] and a[place] != b[place]
}

spec fn wins_place(nodes: [Node], a: Int, b: Int, form: Form) -> Bool {
  if is_free(nodes, a) and yields_to_free(nodes, b, form) { return true }
  if is_free(nodes, b) and yields_to_free(nodes, a, form) { return false }
  if form is :parents_first { a < b } else { a > b }
}

// Such a node costs the same wherever it goes, so its ratio of 0/0 has a rule of its own.
spec fn is_free(nodes: [Node], node: Int) -> Bool {
  duration_of(nodes, node) == 0 and weight_of(nodes, node) == 0
}

spec fn yields_to_free(nodes: [Node], node: Int, form: Form) -> Bool {
  if form is :parents_first { duration_of(nodes, node) > 0 } else { weight_of(nodes, node) > 0 }
}

// A list that was as good as the order, and has no free node, hasn't been shuffled for nothing.
pub spec fn keeps_good_list(nodes: [Node], order: [Int]) -> Bool {
  original = range_list(0, nodes.size)
  order == original
    or weighted_sum(nodes, order) < weighted_sum(nodes, original)
    or any node in nodes { node.duration == 0 and node.weight == 0 }
}
