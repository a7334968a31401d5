// Why no valid order of what's left is better.
//
// Every rival has the same committed start, and the same nodes after it. So rivals differ in cost
// and in ties just as their orders of the kept nodes do, and those are valid orders of the part.

import ../plan { Form }
import ../progress { Progress }
import ../progress_rules { beats_every_rest, is_no_worse_from, is_valid_rest }
import ../rules {
  has_each_once, is_in_range, is_prerequisite, is_valid_order, total_weight, weighted_sum,
  weighted_sum_from, wins_tie,
}
import ../tree { Node }
import ./cutting { is_cut, renamed }
import ./exchange { weighted_sum_of_join }
import ./orders { distinct_nodes_are_each_once, each_once_is_an_arrangement, in_form, place_of }
import ./resuming { are_the_kept }

// What `parents_first` and `children_first` each claim of their order.
pub spec fn is_best_order(nodes: [Node], form: Form, order: [Int]) -> Bool {
  is_valid_order(nodes, form, order) and every other: List<Int> {
    if is_valid_order(nodes, form, other) { is_no_worse_in(nodes, form, order, other) }
  }
}

// What `replan` claims of its order.
pub spec fn is_best_rest(
  nodes: [Node],
  form: Form,
  progress: Progress,
  skip: Bool,
  order: [Int],
) -> Bool {
  is_valid_rest(nodes, form, progress, skip, order)
    and beats_every_rest(nodes, form, progress, skip, order)
}

spec fn is_no_worse_in(nodes: [Node], form: Form, a: [Int], b: [Int]) -> Bool {
  weighted_sum(nodes, a) <= weighted_sum(nodes, b)
    and if weighted_sum(nodes, a) == weighted_sum(nodes, b) {
      wins_tie(nodes, in_form(a, form), in_form(b, form), form)
    }
}

pub proof fn resumed_order_is_best(
  nodes: [Node],
  form: Form,
  progress: Progress,
  skip: Bool,
  kept: [Int],
  part: [Node],
  part_order: [Int],
) {
  spec order = progress.committed + renamed(kept, part_order)

  require are_the_kept(nodes, form, progress, skip, kept), is_cut(nodes, kept, part)
  require is_best_order(part, form, part_order), is_valid_rest(nodes, form, progress, skip, order)
  require kept.size <= 1 << 48

  claim is_best_rest(nodes, form, progress, skip, order)

  prove every other: List<Int> {
    if is_valid_rest(nodes, form, progress, skip, other) {
      is_no_worse_from(progress.time, nodes, form, order, other)
    }
  } by {
    rival = numbered(kept, other[progress.committed.size..])
    rival_orders_the_part(nodes, form, progress, skip, kept, part, other)
    each_once_is_an_arrangement(rival, part.size)
    renaming_keeps_verdict(nodes, form, kept, part, part_order, rival)
    same_start_keeps_verdict(
      progress.time,
      nodes,
      form,
      progress.committed,
      renamed(kept, part_order),
      renamed(kept, rival),
    )
  }
}

// With no progress, the part is the whole list.
pub proof fn whole_order_is_best_rest(nodes: [Node], form: Form, order: [Int]) {
  require is_in_range(nodes), is_best_order(nodes, form, order), nodes.size <= 1 << 48
  claim is_best_rest(nodes, form, Progress {}, false, order)

  all = range_list(0, nodes.size)
  each_once_is_an_arrangement(order, nodes.size)
  resumed_order_is_best(nodes, form, Progress {}, false, all, nodes, order)
}

// These kept nodes, by their numbers in the part.
spec fn numbered(kept: [Int], run: [Int]) -> [Int] {
  run.map(node => if kept.has(node) { place_of(kept, node) } else { -1 })
}

proof fn rival_orders_the_part(
  nodes: [Node],
  form: Form,
  progress: Progress,
  skip: Bool,
  kept: [Int],
  part: [Node],
  order: [Int],
) {
  require are_the_kept(nodes, form, progress, skip, kept), is_cut(nodes, kept, part)
  require is_valid_rest(nodes, form, progress, skip, order)

  spec rest = order[progress.committed.size..]
  spec rival = numbered(kept, rest)
  claim is_valid_order(part, form, rival) and order == progress.committed + renamed(kept, rival)

  prove every node in kept { rest.has(node) }

  distinct_nodes_are_each_once(rival, part.size)
  prove every i, first in rival {
    every j, second in rival {
      if is_prerequisite(part, form, first, second) { i < j }
    }
  } by {
    shift = progress.committed.size
    prove is_prerequisite(nodes, form, order[shift + i], order[shift + j])
    prove order[..shift + j].has(order[shift + i])
  }
}

proof fn renaming_keeps_verdict(
  nodes: [Node],
  form: Form,
  kept: [Int],
  part: [Node],
  a: [Int],
  b: [Int],
) {
  require is_cut(nodes, kept, part), has_each_once(a, part.size), has_each_once(b, part.size)
  require is_no_worse_in(part, form, a, b)
  claim is_no_worse_in(nodes, form, renamed(kept, a), renamed(kept, b))
  claim is_permutation(renamed(kept, a), renamed(kept, b))

  cutting.cut_keeps_totals(nodes, kept, part, a)
  cutting.cut_keeps_totals(nodes, kept, part, b)
  if weighted_sum(part, a) == weighted_sum(part, b) {
    renaming_keeps_tie(nodes, form, kept, part, in_form(a, form), in_form(b, form))
    prove in_form(renamed(kept, a), form) == renamed(kept, in_form(a, form))
    prove in_form(renamed(kept, b), form) == renamed(kept, in_form(b, form))
  }
}

// The kept nodes are numbered in their listed order, so the same one of any two is the earlier.
proof fn renaming_keeps_tie(
  nodes: [Node],
  form: Form,
  kept: [Int],
  part: [Node],
  a: [Int],
  b: [Int],
) {
  require is_cut(nodes, kept, part), wins_tie(part, a, b, form)
  require every number in a { 0 <= number < part.size },
    every number in b { 0 <= number < part.size }
  claim wins_tie(nodes, renamed(kept, a), renamed(kept, b), form)
}

// Of two orders of the same nodes, the better one stays so after any start, at any time.
pub proof fn same_start_keeps_verdict(
  time: Int,
  nodes: [Node],
  form: Form,
  start: [Int],
  a: [Int],
  b: [Int],
) {
  require is_permutation(a, b)
  claim is_no_worse_from(time, nodes, form, start + a, start + b)
    == is_no_worse_in(nodes, form, a, b)

  late_start_delays_all(time, nodes, start + a)
  late_start_delays_all(time, nodes, start + b)
  weighted_sum_of_join(nodes, start, a)
  weighted_sum_of_join(nodes, start, b)
  prove total_weight(nodes, a) == total_weight(nodes, b)

  // Children-first ties are read from the end, where the shared start comes last.
  reversed_join(start, a)
  reversed_join(start, b)
}

pub proof fn late_start_delays_all(time: Int, nodes: [Node], order: [Int]) {
  claim weighted_sum_from(time, nodes, order)
    == weighted_sum(nodes, order) + time * total_weight(nodes, order)

  if order.size > 0 { late_start_delays_all(time, nodes, order[..order.size - 1]) }
}
