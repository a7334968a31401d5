// Finds the nodes that can't be done while some are blocked.

import ./plan { Form }
import ./tree { Node }

// The cause is the node itself if it's blocked. Otherwise it's the earliest in the list of the
// blocked nodes that it waits for.
pub data Held { node: Int, cause: Int }

// Returns them in the list's order. `order` is any valid order of all the nodes.
pub fn find_held(nodes: [Node], form: Form, order: [Int], blocked: [Int]) -> List<Held> {
  var causes = earliest_blockers(nodes, form, order, blocked)
  for node in blocked { causes[node] = node }

  var held = List<Held>()
  for node, found in causes {
    if found is some(cause) { held.push(Held { node, cause }) }
  }

  held
}

// For each node, the earliest blocked one among itself and all that it waits for.
fn earliest_blockers(nodes: [Node], form: Form, order: [Int], blocked: [Int]) -> List<Int?> {
  var earliest = List<Int?>.filled(nodes.size, none)
  for node in blocked { earliest[node] = node }

  // In a valid order, a node has heard from all of its prerequisites before it passes anything on.
  for child in order {
    parent = nodes[child].parent else continue
    (first, second) = form.in_turn(parent, child)
    if earliest[first] is some(blocker) {
      earliest[second] = min(blocker, earliest[second] else blocker)
    }
  }

  earliest
}
