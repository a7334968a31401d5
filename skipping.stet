// Finds the work that's worth nothing: it has no weight, and nor has anything that it leads to.

import ./holding
import ./plan { Form }
import ./tree { Node }

// Splits the open nodes, which aren't done, committed or held, into those that are worth doing and
// those to skip. `order` is any valid order of all the nodes.
pub fn split(nodes: [Node], form: Form, order: [Int], open: [Int]) -> (List<Int>, List<Int>) {
  // A node needs just the ones that it would hold up, if the work ran backward.
  valuable = open.filter(node => nodes[node].weight > 0)
  needed_by = holding.earliest_blockers(nodes, form.opposite(), order.reversed(), valuable)
  (open.filter(node => needed_by[node] is not none), open.filter(node => needed_by[node] is none))
}
