// The claims that compare two calls, or the code with its rule. Each is a check in its own right,
// so nothing calls it, and it's `pub` to show that. Nothing here is compiled.

import ./horn
import ./plan { Form, Plan }
import ./progress { Progress }
import ./progress_rules { has_done_on_time }
import ./proofs/advancing
import ./proofs/ancestry
import ./proofs/best_rest
import ./proofs/bounds
import ./proofs/ranking { is_due_before }
import ./proofs/resuming
import ./tree { Node }
import ./urgency { Candidate, Ties, is_more_urgent }

// If I do the first nodes of a plan on time, mark them done and ask again with nothing else
// changed, the rest keeps its order and its finishing times.
pub proof fn work_on_time_keeps_the_plan(
  nodes: [Node],
  form: Form,
  before: Progress,
  after: Progress,
  count: Int,
  skip: Bool,
) {
  claim if horn.replan(nodes, form, before, skip) returns plan
      and has_done_on_time(nodes, before, plan.order, count, after) {
    horn.replan(nodes, form, after, skip) returns again
      and again.order == plan.order[count..]
      and every node in again.order { again.finish_times[node] == plan.finish_times[node] }
  }

  if horn.replan(nodes, form, before, skip) returns plan
      and has_done_on_time(nodes, before, plan.order, count, after) {
    advancing.rest_is_still_best(nodes, form, before, skip, plan.order, count, after)
    resuming.rest_takes_the_time_left(nodes, form, before, skip, plan.order)
    resuming.rest_takes_the_time_left(nodes, form, after, skip, plan.order[count..])
    if horn.replan(nodes, form, after, skip) returns again {
      advancing.only_one_rest_is_best(nodes, form, after, skip, again.order, plan.order[count..])
      advancing.rest_keeps_its_times(
        nodes, before.time, plan.order, count, plan.finish_times, again.finish_times,
      )
    }
  }
}

// If I block more nodes and change nothing else, no node is skipped that wasn't already.
pub proof fn blocking_gets_nothing_skipped(
  nodes: [Node],
  form: Form,
  before: Progress,
  after: Progress,
  skip: Bool,
) {
  require after.done == before.done, after.committed == before.committed
  require every node in before.blocked { after.blocked.has(node) }
  claim if horn.replan(nodes, form, before, skip) returns plan
      and horn.replan(nodes, form, after, skip) returns again {
    every node in again.skipped { plan.skipped.has(node) }
  }
}

// With no progress and skipping off, planning again gives the order, the times and the sum of the
// whole list's plan.
pub proof fn no_progress_gives_the_whole_plan(nodes: [Node], form: Form, whole: Plan) {
  require if form is :parents_first {
    horn.parents_first(nodes) returns plan and plan == whole
  } else {
    horn.children_first(nodes) returns plan and plan == whole
  }

  claim horn.replan(nodes, form, Progress {}) returns again
    and again.order == whole.order
    and again.weighted_sum == whole.weighted_sum
    and every node in whole.order { again.finish_times[node] == whole.finish_times[node] }

  ancestry.valid_order_has_no_cycle(nodes, form, whole.order)
  best_rest.whole_order_is_best_rest(nodes, form, whole.order)
  resuming.rest_takes_the_time_left(nodes, form, Progress {}, false, whole.order)
  bounds.distinct_nodes_fit(nodes, whole.order)
  best_rest.late_start_delays_all(0, nodes, whole.order)
  if horn.replan(nodes, form, Progress {}) returns again {
    advancing.only_one_rest_is_best(nodes, form, Progress {}, false, again.order, whole.order)
  }
}

// The code that compares two groups agrees with the ranking that the claims use, for all numbers.
pub proof fn urgency_is_rank(a: Candidate, b: Candidate, ties: Ties) {
  claim is_more_urgent(a, b, ties) == is_due_before(a, b, ties)
}
