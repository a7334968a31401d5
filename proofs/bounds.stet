// Why no finishing time or weighted sum overflows.

import ../rules {
  are_distinct_nodes, has_each_once, is_in_range, total_duration, total_weight, weighted_sum,
}
import ../tree { Node }
import ./orders { same_nodes_are_a_permutation }

pub proof fn start_of_order_fits(nodes: [Node], order: [Int], count: Int) {
  require is_in_range(nodes), has_each_once(order, nodes.size), 0 <= count <= order.size
  claim 0 <= total_duration(nodes, order[..count]) < 1 << 63
  claim 0 <= weighted_sum(nodes, order[..count]) <= 1 << 126

  totals_of_first(nodes, nodes.size)
  weighted_sum_is_at_most_product(nodes, order[..count])
  weighted_sum_is_at_most_product(nodes, order[count..])
}

pub proof fn distinct_nodes_fit(nodes: [Node], run: [Int]) {
  require is_in_range(nodes), are_distinct_nodes(run, nodes.size)
  claim 0 <= total_duration(nodes, run) < 1 << 63 and 0 <= total_weight(nodes, run) < 1 << 63

  totals_of_first(nodes, nodes.size)
  all = range_list(0, nodes.size)
  (inside, outside) = (all.filter(node => run.has(node)), all.filter(node => not run.has(node)))

  // The run and the nodes outside it share out the totals, and neither has a negative share. An
  // importer has to find this proof again, which is slow without each of these steps.
  same_nodes_are_a_permutation(run, nodes.size, node => run.has(node))
  permutation_partition(all, node => run.has(node), node => not run.has(node))
  totals_ignore_order(nodes, run, inside)
  totals_ignore_order(nodes, inside + outside, all)
  weighted_sum_is_at_most_product(nodes, run)
  weighted_sum_is_at_most_product(nodes, outside)
}

proof fn totals_ignore_order(nodes: [Node], a: [Int], b: [Int]) {
  require is_permutation(a, b)
  claim total_duration(nodes, a) == total_duration(nodes, b)
  claim total_weight(nodes, a) == total_weight(nodes, b)
}

proof fn totals_of_first(nodes: [Node], count: Int) {
  require 0 <= count <= nodes.size
  claim total_duration(nodes, range_list(0, count)) == nodes[..count].sum(node => node.duration)
  claim total_weight(nodes, range_list(0, count)) == nodes[..count].sum(node => node.weight)

  if count > 0 { totals_of_first(nodes, count - 1) }
}

proof fn weighted_sum_is_at_most_product(nodes: [Node], run: [Int]) {
  require is_in_range(nodes)
  claim total_duration(nodes, run) >= 0 and total_weight(nodes, run) >= 0
  claim 0 <= weighted_sum(nodes, run) <= total_weight(nodes, run) * total_duration(nodes, run)

  if run.size > 0 { weighted_sum_is_at_most_product(nodes, run[..run.size - 1]) }
}
