// Checks on the rule for ties itself: it leaves no choice, and it leaves a good list as it is.

import ../plan { Form }
import ../rules { first_differ_at, has_each_once, keeps_good_list, wins_tie }
import ../tree { Node }
import ./orders { each_once_is_an_arrangement, in_form }

pub proof fn only_one_order_wins(nodes: [Node], a: [Int], b: [Int], form: Form) {
  claim if a.size == b.size and wins_tie(nodes, a, b, form) and wins_tie(nodes, b, a, form) {
    a == b
  }

  if a.size == b.size and a != b {
    place = first_difference(a, b, 0)
    prove first_differ_at(a, b, place) and first_differ_at(b, a, place)
  }
}

spec fn first_difference(a: [Int], b: [Int], from: Int) -> Int {
  require a.size == b.size, a != b, 0 <= from <= a.size, a[..from] == b[..from]
  decreases a.size - from
  claim first_differ_at(a, b, result)

  if a[from] != b[from] { from } else { first_difference(a, b, from + 1) }
}

pub proof fn winner_keeps_good_list(nodes: [Node], order: [Int], form: Form) {
  spec original = range_list(0, nodes.size)

  require has_each_once(order, nodes.size)

  claim if wins_tie(nodes, in_form(order, form), in_form(original, form), form) {
    keeps_good_list(nodes, order)
  }

  (ours, theirs) = (in_form(order, form), in_form(original, form))
  if order != original {
    // Every node that could win this place from the original's has been used before it.
    prove ours != theirs
    place = first_difference(ours, theirs, 0)
    each_once_is_an_arrangement(ours, nodes.size)
    at = if form is :parents_first { ours[place] } else { nodes.size - 1 - ours[place] }
    prove theirs[at] == ours[place]
    prove at > place
  }
}
