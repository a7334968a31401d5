// Why the nodes that lead to nothing of value can be skipped, and no others are.

import ../holding { Held }
import ../plan { Form }
import ../progress { Progress }
import ../progress_rules {
  are_the_held, are_the_skipped, is_possible, is_valid_rest, is_worth_doing, leads_to_value,
}
import ../rules { is_in_range, is_or_waits_for, is_prerequisite, is_valid_order }
import ../tree { Node }
import ./ancestry { rank_follows_waiting, waiting_is_passed_on }

pub proof fn skipped_have_no_weight(
  nodes: [Node],
  form: Form,
  progress: Progress,
  skip: Bool,
  skipped: [Int],
) {
  require is_in_range(nodes), are_the_skipped(nodes, form, progress, skip, skipped)
  claim every node in skipped { skip and 0 <= node < nodes.size and nodes[node].weight == 0 }
}

// What waits for a node waits for its prerequisite too. That's `waiting_is_passed_on`, backward.
pub proof fn prerequisite_is_worth_doing(
  nodes: [Node],
  form: Form,
  whole_order: [Int],
  first: Int,
  second: Int,
) {
  require is_in_range(nodes), is_valid_order(nodes, form, whole_order)
  require is_prerequisite(nodes, form, first, second)
  claim if is_worth_doing(nodes, form, second) { is_worth_doing(nodes, form, first) }

  prove every other in 0..nodes.size {
    if is_or_waits_for(nodes, form, other, second) { is_or_waits_for(nodes, form, other, first) }
  } by {
    if is_or_waits_for(nodes, form, other, second) {
      waiting_is_passed_on(nodes, form.opposite(), whole_order.reversed(), second, first, other)
    }
  }
}

// The valuable node that a kept one leads to isn't skipped. Nor is it done, since a done node waits
// only for others that are. So it's in the order too, or it's held.
pub proof fn order_leads_to_value(
  nodes: [Node],
  form: Form,
  progress: Progress,
  skip: Bool,
  held: [Held],
  order: [Int],
) {
  require is_in_range(nodes), is_possible(nodes, form, progress)
  require are_the_held(nodes, form, progress.blocked, held)
  require is_valid_rest(nodes, form, progress, skip, order)
  claim if skip {
    every node in order {
      progress.committed.has(node)
        or leads_to_value(nodes, form, order + held.map(found => found.node), node)
    }
  }

  prove every node in order {
    every other in progress.done { not is_or_waits_for(nodes, form, other, node) }
  } by {
    if is_or_waits_for(nodes, form, other, node) {
      rank_follows_waiting(
        nodes,
        form,
        at => if progress.done.has(at) { 0 } else { 1 },
        other,
        node,
      )
    }
  }

  // Naming the valuable nodes spares the prover a long search, which each importer would repeat.
  unfinished = order + held.map(found => found.node)
  prove every other in 0..nodes.size {
    nodes[other].weight == 0 or progress.done.has(other) or unfinished.has(other)
  } by {
    prove is_or_waits_for(nodes, form, other, other)
  }
}
