// The claims that compare two calls. Nothing here is compiled.

import ./horn
import ./plan { Form }
import ./progress { Progress }
import ./progress_rules { has_done_on_time }
import ./proofs/advancing
import ./proofs/resuming
import ./tree { Node }

// If I do the first nodes of a plan on time, mark them done and ask again with nothing else
// changed, the rest keeps its order and its finishing times.
pub proof fn work_on_time_keeps_the_plan(
  nodes: [Node],
  form: Form,
  before: Progress,
  after: Progress,
  count: Int,
) {
  claim if horn.replan(nodes, form, before) returns plan
      and has_done_on_time(nodes, before, plan.order, count, after) {
    horn.replan(nodes, form, after) returns again
      and again.order == plan.order[count..]
      and every node in again.order { again.finish_times[node] == plan.finish_times[node] }
  }

  if horn.replan(nodes, form, before) returns plan
      and has_done_on_time(nodes, before, plan.order, count, after) {
    advancing.rest_is_still_best(nodes, form, before, plan.order, count, after)
    resuming.rest_takes_the_time_left(nodes, form, before, plan.order)
    resuming.rest_takes_the_time_left(nodes, form, after, plan.order[count..])
    if horn.replan(nodes, form, after) returns again {
      advancing.only_one_rest_is_best(nodes, form, after, again.order, plan.order[count..])
      advancing.rest_keeps_its_times(
        nodes, before.time, plan.order, count, plan.finish_times, again.finish_times,
      )
    }
  }
}
