// Decides which nodes are kept for planning, and which are skipped as worth nothing: they have no
// weight, and nor has any node that waits for them.

import ./holding { Held }
import ./marks
import ./plan { Form }
import ./progress { Progress }
import ./progress_rules { are_the_held, are_the_skipped, is_open, is_possible, is_worth_doing }
import ./proofs/orders { are_rising_nodes }
import ./proofs/resuming { are_the_kept }
import ./rules { is_in_range, is_valid_order }
import ./tree { Node }

// Splits the nodes that aren't done, committed or held into the kept and the skipped. Without
// `skip`, they're all kept. `whole_order` is any valid order of all the nodes.
pub fn split(
  nodes: [Node],
  form: Form,
  whole_order: [Int],
  progress: Progress,
  held: [Held],
  skip: Bool,
) -> (List<Int>, List<Int>) {
  proved require is_in_range(nodes), is_valid_order(nodes, form, whole_order)
  proved require is_possible(nodes, form, progress),
    are_the_held(nodes, form, progress.blocked, held)
  claim are_the_kept(nodes, form, progress, skip, result.0)
  claim are_the_skipped(nodes, form, progress, skip, result.1)

  open = find_open(nodes.size, progress, held)
  prove every node in 0..nodes.size { open.has(node) == is_open(nodes, form, progress, node) }
  if not skip { return (open, []) }

  // A held node counts too, since its prerequisites can be done while it waits.
  valuable = List.filled_by(nodes.size, node => Int(node)).filter(node => nodes[node].weight > 0)
  needed_by = marks.spread_to_prerequisites(nodes, form, whole_order, valuable)
  prove every node in open {
    (needed_by[node] is not none) == is_worth_doing(nodes, form, node)
  }

  (open.filter(node => needed_by[node] is not none), open.filter(node => needed_by[node] is none))
}

// The nodes that aren't done, committed or held, in the list's order.
fn find_open(count: Size, progress: Progress, held: [Held]) -> List<Int> {
  proved require every node in progress.done + progress.committed { 0 <= node < count }
  proved require every found in held { 0 <= found.node < count }
  claim are_rising_nodes(result, count)
  claim every node in 0..count {
    result.has(node)
      != (progress.done.has(node)
        or progress.committed.has(node)
        or held.any(found => found.node == node))
  }

  left_out = progress.done + progress.committed + held.map(found => found.node)
  var is_open = List.filled(count, true)
  for at, node in left_out {
    invariant every other in 0..count { is_open[other] != left_out[..at].has(other) }

    is_open[node] = false
  }

  List.filled_by(count, node => Int(node)).filter(node => is_open[node])
}
