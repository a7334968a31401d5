// Finds the work that's worth nothing: it has no weight, and nor has any node that waits for it.

import ./holding
import ./plan { Form }
import ./progress_rules { is_valid_order, is_worth_doing }
import ./proofs/cutting { are_rising_nodes }
import ./proofs/worth { is_split }
import ./rules { is_in_range }
import ./tree { Node }

// Splits the open nodes, which aren't done, committed or held, into those that are worth doing and
// those to skip. `whole_order` is any valid order of all the nodes.
pub fn split(nodes: [Node], form: Form, whole_order: [Int], open: [Int]) -> (List<Int>, List<Int>) {
  proved require is_in_range(nodes), is_valid_order(nodes, form, whole_order)
  proved require are_rising_nodes(open, nodes.size)
  claim is_split(nodes, form, open, result.0, result.1)

  // A held node counts too, since its prerequisites can be done while it waits.
  valuable = List.filled_by(nodes.size, node => Int(node)).filter(node => nodes[node].weight > 0)

  // A node needs just the ones that it would hold up, if the work ran backward.
  needed_by = holding.earliest_blockers(nodes, form.opposite(), whole_order.reversed(), valuable)
  prove every node in open {
    (needed_by[node] is not none) == is_worth_doing(nodes, form, node)
  }

  (open.filter(node => needed_by[node] is not none), open.filter(node => needed_by[node] is none))
}
