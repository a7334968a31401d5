// Lemmas about what waits for what, in a list that has a valid order.

import ../plan { Form }
import ../rules {
  climbs_to, is_forest, is_in_range, is_or_waits_for, is_own_ancestor, is_parent, is_parents_first,
  is_prerequisite, is_valid_order,
}
import ../tree { Node }
import ./orders { each_once_is_an_arrangement, in_form, place_of }

// If a rank never falls from a prerequisite to its node, it never falls along a chain of them.
pub proof fn rank_follows_waiting(
  nodes: [Node],
  form: Form,
  rank: fn(Int) -> Int,
  node: Int,
  other: Int,
) {
  require is_in_range(nodes), is_or_waits_for(nodes, form, node, other)
  require every first in 0..nodes.size {
    every second in 0..nodes.size {
      if is_prerequisite(nodes, form, first, second) { rank(first) <= rank(second) }
    }
  }

  claim rank(other) <= rank(node)

  (below, above) = if form is :parents_first { (node, other) } else { (other, node) }
  rank_follows_climb(nodes, form, rank, below, above, nodes.size)
}

proof fn rank_follows_climb(
  nodes: [Node],
  form: Form,
  rank: fn(Int) -> Int,
  node: Int,
  ancestor: Int,
  limit: Int,
) {
  require is_in_range(nodes), climbs_to(nodes, node, ancestor, limit)
  require every first in 0..nodes.size {
    every second in 0..nodes.size {
      if is_prerequisite(nodes, form, first, second) { rank(first) <= rank(second) }
    }
  }

  decreases limit
  claim if form is :parents_first {
    rank(ancestor) <= rank(node)
  } else {
    rank(node) <= rank(ancestor)
  }

  if node != ancestor and nodes[node].parent is some(parent) {
    rank_follows_climb(nodes, form, rank, parent, ancestor, limit - 1)
  }
}

// A node waits for all that its prerequisite does.
pub proof fn waiting_is_passed_on(
  nodes: [Node],
  form: Form,
  order: [Int],
  first: Int,
  second: Int,
  other: Int,
) {
  require is_in_range(nodes), is_valid_order(nodes, form, order)
  require is_prerequisite(nodes, form, first, second), is_or_waits_for(nodes, form, first, other)
  claim is_or_waits_for(nodes, form, second, other)

  downward = in_form(order, form)
  each_once_is_an_arrangement(downward, nodes.size)
  if form is :parents_first {
    climb_is_short(nodes, downward, place_of(downward, second), other, nodes.size + 1, nodes.size)
  } else {
    climbs_one_more(nodes, other, first, second, nodes.size)
    climb_is_short(nodes, downward, place_of(downward, other), second, nodes.size + 1, nodes.size)
  }
}

// Along a cycle, a node would have to come after itself.
pub proof fn valid_order_has_no_cycle(nodes: [Node], form: Form, order: [Int]) {
  require is_in_range(nodes), is_valid_order(nodes, form, order)
  claim is_forest(nodes)

  downward = in_form(order, form)
  each_once_is_an_arrangement(downward, nodes.size)
  prove every node in 0..nodes.size { not is_own_ancestor(nodes, node) } by {
    if is_own_ancestor(nodes, node) and nodes[node].parent is some(parent) {
      rank_follows_waiting(
        nodes,
        :parents_first,
        at => if downward.has(at) { place_of(downward, at) } else { 0 },
        parent,
        node,
      )
    }
  }
}

proof fn climbs_one_more(nodes: [Node], node: Int, ancestor: Int, parent: Int, limit: Int) {
  require climbs_to(nodes, node, ancestor, limit), is_parent(nodes, parent, ancestor), limit >= 0
  decreases limit
  claim climbs_to(nodes, node, parent, limit + 1)

  if node != ancestor and nodes[node].parent is some(next) {
    climbs_one_more(nodes, next, ancestor, parent, limit - 1)
  }
}

// Each step up goes to an earlier place in the order, so a climb needs no more steps than that.
proof fn climb_is_short(
  nodes: [Node],
  order: [Int],
  place: Int,
  ancestor: Int,
  limit: Int,
  shorter: Int,
) {
  require is_in_range(nodes), is_parents_first(nodes, order)
  require 0 <= place < order.size, place <= shorter, climbs_to(nodes, order[place], ancestor, limit)
  decreases place
  claim climbs_to(nodes, order[place], ancestor, shorter)

  each_once_is_an_arrangement(order, nodes.size)
  if order[place] != ancestor and nodes[order[place]].parent is some(parent) {
    climb_is_short(nodes, order, place_of(order, parent), ancestor, limit - 1, shorter - 1)
  }
}
