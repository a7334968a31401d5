// Spreads marks along the links that say what waits for what. A mark is the number of the node that
// it started at, and a node that's reached by several keeps the earliest in the list.

import ./plan { Form }
import ./proofs/ancestry
import ./proofs/spreading { are_earliest_marks, are_real_marks, include_marked, is_passed_on }
import ./rules { is_in_range, is_or_waits_for, is_valid_order }
import ./tree { Node }

// For each node, the earliest marked one among itself and all that it waits for. `whole_order` is
// any valid order of all the nodes.
pub fn spread_to_waiters(
  nodes: [Node],
  form: Form,
  whole_order: [Int],
  marked: [Int],
) -> List<Int?> {
  proved require is_in_range(nodes), is_valid_order(nodes, form, whole_order)
  proved require every node in marked { 0 <= node < nodes.size }
  claim are_earliest_marks(nodes, form, marked, result)

  var marks = List<Int?>.filled(nodes.size, none)
  for at, node in marked {
    invariant are_real_marks(nodes, form, marked, marks) and include_marked(marked[..at], marks)

    marks[node] = node
  }

  // In a valid order, a node has heard from all of its prerequisites before it passes anything on.
  for place, child in whole_order {
    invariant are_real_marks(nodes, form, marked, marks) and include_marked(marked, marks)
    invariant every seen in 0..place { is_passed_on(nodes, form, marks, whole_order[seen]) }

    parent = nodes[child].parent else continue
    (first, second) = form.in_turn(parent, child)
    if marks[first] is some(mark) {
      proof ancestry.waiting_is_passed_on(nodes, form, whole_order, first, second, mark)
      marks[second] = min(mark, marks[second] else mark)
    }
  }

  proof spreading.passing_on_finds_earliest(nodes, form, marked, marks)
  marks
}

// For each node, the earliest marked one among itself and all that wait for it.
pub fn spread_to_prerequisites(
  nodes: [Node],
  form: Form,
  whole_order: [Int],
  marked: [Int],
) -> List<Int?> {
  proved require is_in_range(nodes), is_valid_order(nodes, form, whole_order)
  proved require every node in marked { 0 <= node < nodes.size }
  claim result.size == nodes.size and every node, mark in result {
    (mark is not none) == any other in marked { is_or_waits_for(nodes, form, other, node) }
  }

  // In the opposite form, each link points the other way.
  spread_to_waiters(nodes, form.opposite(), whole_order.reversed(), marked)
}
