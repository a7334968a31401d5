// Why a plan doesn't change as it's carried out.
//
// A better order of the rest, put after the nodes that were done, would have beaten the plan. So
// the plan's own rest is still best, and the rule for ties leaves only one best order.

import ../plan { Form }
import ../progress { Progress }
import ../progress_rules {
  are_finish_times_from, are_ready_at_once, has_done_on_time, is_left, is_no_worse_from,
  is_possible, is_valid_rest,
}
import ../rules { are_distinct_nodes, is_in_range, is_or_waits_for, total_duration }
import ../tree { Node }
import ./best_rest { is_best_rest, same_start_keeps_verdict }
import ./orders { distinct_runs_join, in_form, same_nodes_are_a_permutation }
import ./resuming { named_nodes_are_apart, ready_runs_join }
import ./stability { only_one_order_wins }

pub proof fn rest_is_still_best(
  nodes: [Node],
  form: Form,
  before: Progress,
  skip: Bool,
  order: [Int],
  count: Int,
  after: Progress,
) {
  require is_in_range(nodes),
    is_possible(nodes, form, before),
    is_best_rest(nodes, form, before, skip, order)
  require has_done_on_time(nodes, before, order, count, after), nodes.size <= 1 << 48
  claim is_possible(nodes, form, after) and is_best_rest(nodes, form, after, skip, order[count..])

  (start, rest) = (order[..count], order[count..])
  rest_is_still_valid(nodes, form, before, skip, order, count, after)
  progress_is_still_possible(nodes, form, before, skip, order, count, after)
  prove order == start + rest
  prove every other: List<Int> {
    if is_valid_rest(nodes, form, after, skip, other) {
      is_no_worse_from(after.time, nodes, form, rest, other)
    }
  } by {
    rival_was_valid(nodes, form, before, skip, order, count, after, other)
    valid_rests_have_same_nodes(nodes, form, after, skip, rest, other)
    pigeonhole_in_range(start + other, node => node, 0, nodes.size)

    // The plan beat this rival when it was made.
    prove is_no_worse_from(before.time, nodes, form, order, start + other)
    same_start_keeps_verdict(before.time, nodes, form, start, rest, other)
    same_start_keeps_verdict(after.time, nodes, form, [], rest, other)
  }
}

proof fn rest_is_still_valid(
  nodes: [Node],
  form: Form,
  before: Progress,
  skip: Bool,
  order: [Int],
  count: Int,
  after: Progress,
) {
  require is_in_range(nodes), is_possible(nodes, form, before)
  require is_valid_rest(nodes, form, before, skip, order),
    has_done_on_time(nodes, before, order, count, after)
  claim is_valid_rest(nodes, form, after, skip, order[count..])
}

proof fn progress_is_still_possible(
  nodes: [Node],
  form: Form,
  before: Progress,
  skip: Bool,
  order: [Int],
  count: Int,
  after: Progress,
) {
  require is_in_range(nodes),
    is_possible(nodes, form, before),
    is_valid_rest(nodes, form, before, skip, order)
  require has_done_on_time(nodes, before, order, count, after),
    is_valid_rest(nodes, form, after, skip, order[count..])
  claim is_possible(nodes, form, after)

  start = order[..count]
  named_nodes_are_apart(before, nodes.size)
  prove every node in before.blocked {
    is_or_waits_for(nodes, form, node, node) and not order.has(node)
  }

  distinct_runs_join(before.done, start, nodes.size)
  prove are_distinct_nodes(after.done, nodes.size)
  prove every node in 0..nodes.size {
    after.done.has(node) == (before.done.has(node) or start.has(node))
  }

  distinct_runs_join(after.done, after.committed, nodes.size)
  distinct_runs_join(after.done + after.committed, after.blocked, nodes.size)
  prove are_ready_at_once(nodes, form, after.done, after.done)
}

proof fn rival_was_valid(
  nodes: [Node],
  form: Form,
  before: Progress,
  skip: Bool,
  order: [Int],
  count: Int,
  after: Progress,
  rival: [Int],
) {
  require is_in_range(nodes), is_possible(nodes, form, before)
  require is_valid_rest(nodes, form, before, skip, order),
    has_done_on_time(nodes, before, order, count, after)
  require is_valid_rest(nodes, form, after, skip, rival)
  claim is_valid_rest(nodes, form, before, skip, order[..count] + rival)

  start = order[..count]
  prove every node in 0..nodes.size {
    after.done.has(node) == (before.done.has(node) or start.has(node))
  }

  ready_runs_join(nodes, form, before.done, start, rival)
}

proof fn valid_rests_have_same_nodes(
  nodes: [Node],
  form: Form,
  progress: Progress,
  skip: Bool,
  a: [Int],
  b: [Int],
) {
  require is_valid_rest(nodes, form, progress, skip, a),
    is_valid_rest(nodes, form, progress, skip, b)
  claim is_permutation(a, b)

  same_nodes_are_a_permutation(a, nodes.size, node => is_left(nodes, form, progress, skip, node))
  same_nodes_are_a_permutation(b, nodes.size, node => is_left(nodes, form, progress, skip, node))
}

pub proof fn only_one_rest_is_best(
  nodes: [Node],
  form: Form,
  progress: Progress,
  skip: Bool,
  a: [Int],
  b: [Int],
) {
  require is_best_rest(nodes, form, progress, skip, a),
    is_best_rest(nodes, form, progress, skip, b),
    nodes.size <= 1 << 48
  claim a == b

  valid_rests_have_same_nodes(nodes, form, progress, skip, a, b)
  pigeonhole_in_range(a, node => node, 0, nodes.size)
  prove is_no_worse_from(progress.time, nodes, form, a, b)
    and is_no_worse_from(progress.time, nodes, form, b, a)
  only_one_order_wins(nodes, in_form(a, form), in_form(b, form), form)
}

pub proof fn rest_keeps_its_times(
  nodes: [Node],
  time: Int,
  order: [Int],
  count: Int,
  planned: [Int?],
  again: [Int?],
) {
  require 0 <= count <= order.size, are_finish_times_from(time, nodes, order, planned)
  require are_finish_times_from(
    time + total_duration(nodes, order[..count]),
    nodes,
    order[count..],
    again,
  )
  claim every node in order[count..] { again[node] == planned[node] }
}
