// Gathers what resuming.stet, best_rest.stet and worth.stet prove about the work that's left,
// so that `replan` needs one lemma for all of it.

import ../holding { Held }
import ../plan { Form }
import ../progress { Progress }
import ../progress_rules {
  are_the_held, are_the_skipped, duration_left, is_possible, leads_to_value,
}
import ../rules { has_each_once, is_in_range, is_valid_order, total_duration }
import ../tree { Node }
import ./best_rest { is_best_order, is_best_rest }
import ./cutting { is_cut, renamed }
import ./resuming { are_the_kept }
import ./worth

pub proof fn resumed_order_meets_the_rules(
  nodes: [Node],
  form: Form,
  progress: Progress,
  skip: Bool,
  whole_order: [Int],
  held: [Held],
  skipped: [Int],
  kept: [Int],
  part: [Node],
  part_order: [Int],
) {
  spec order = progress.committed + renamed(kept, part_order)
  spec held_nodes = held.map(found => found.node)

  require is_in_range(nodes), is_valid_order(nodes, form, whole_order)
  require is_possible(nodes, form, progress), are_the_held(nodes, form, progress.blocked, held)
  require are_the_skipped(nodes, form, progress, skip, skipped)
  require are_the_kept(nodes, form, progress, skip, kept), kept.size <= 1 << 48
  require is_cut(nodes, kept, part), is_best_order(part, form, part_order)

  claim is_best_rest(nodes, form, progress, skip, order)
  claim total_duration(nodes, order) == duration_left(nodes, form, progress, skip)
  claim has_each_once(progress.done + held_nodes + skipped + order, nodes.size)
  claim every node in skipped { skip and 0 <= node < nodes.size and nodes[node].weight == 0 }
  claim if skip {
    every node in order {
      progress.committed.has(node) or leads_to_value(nodes, form, order + held_nodes, node)
    }
  }

  resuming.resumed_order_is_valid(nodes, form, progress, skip, whole_order, kept, part, part_order)
  best_rest.resumed_order_is_best(nodes, form, progress, skip, kept, part, part_order)
  resuming.rest_takes_the_time_left(nodes, form, progress, skip, order)
  resuming.no_node_is_lost(nodes, form, progress, skip, held, skipped, order)
  worth.skipped_have_no_weight(nodes, form, progress, skip, skipped)
  worth.order_leads_to_value(nodes, form, progress, skip, held, order)
}
