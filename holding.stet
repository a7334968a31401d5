// Finds the nodes that can't be done while some are blocked.

import ./marks
import ./plan { Form }
import ./progress_rules { are_the_held, is_held }
import ./rules { is_in_range, is_valid_order }
import ./tree { Node }

// The cause is the node itself if it's blocked. Otherwise it's the earliest in the list of the
// blocked nodes that it waits for.
pub data Held { node: Int, cause: Int }

// Returns them in the list's order. `whole_order` is any valid order of all the nodes.
pub fn find_held(nodes: [Node], form: Form, whole_order: [Int], blocked: [Int]) -> List<Held> {
  proved require is_in_range(nodes), is_valid_order(nodes, form, whole_order)
  proved require every node in blocked { 0 <= node < nodes.size }
  claim are_the_held(nodes, form, blocked, result)

  var causes = marks.spread_to_waiters(nodes, form, whole_order, blocked)
  spec earliest = causes
  for at, node in blocked {
    invariant every other, cause in causes {
      if blocked[..at].has(other) { cause == other } else { cause == earliest[other] }
    }

    causes[node] = node
  }

  prove every node, found in causes { is_held(nodes, form, blocked, node) == (found is not none) }

  var held = List<Held>()
  for node, found in causes {
    invariant every listed in held {
      0 <= listed.node < node and causes[listed.node] == listed.cause
    }

    invariant every seen in 0..node {
      if causes[seen] is not none { held.any(listed => listed.node == seen) }
    }

    if found is some(cause) { held.push(Held { node, cause }) }
  }

  held
}
