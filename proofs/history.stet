// Gathers what steps.stet, covering.stet, ranking.stet and replaying.stet prove about the recorded
// steps, so that the code needs one invariant and one lemma for all of it.

import ../explanation { groups_cover, has_true_groups, is_ranked, merges_build_groups }
import ../grouping { Grouping, singles }
import ../groups { stands_for }
import ../merging { Step }
import ../plan { Form, Plan }
import ../rules { has_each_once }
import ../tree { Node }
import ../urgency { Candidate, Ties, is_more_urgent }
import ./covering
import ./queueing { all_are_queued }
import ./ranking { ties_for }
import ./replaying
import ./reporting { is_solved_as, reports }
import ./steps {
  are_whole, attaching_keeps_whole, is_next_step, joinings, settlings, start_at_leads,
}
import ./validity { is_all_settled }

// What holds of the groups, the steps so far and the queue, between two steps.
pub spec fn is_recorded(
  nodes: [Node],
  ties: Ties,
  model: Grouping,
  steps: [Step],
  queue: [Candidate],
) -> Bool {
  opaque
  are_whole(nodes, model, steps)
    and covering.fill_front(nodes, model, steps)
    and ranking.fall_in_urgency(ties, steps)
    and ranking.were_most_urgent(ties, model, steps, queue)
    and replaying.match_replay(nodes, model, steps)
    and replaying.are_true_joinings(nodes, ties, joinings(steps))
}

// What that comes to once every node is settled.
pub spec fn steps_explain(nodes: [Node], ties: Ties, order: [Int], steps: [Step]) -> Bool {
  opaque
  start_at_leads(nodes, order, steps)
    and covering.fill(order, settlings(steps))
    and ranking.fall_in_urgency(ties, steps)
    and replaying.order_matches_replay(order, steps)
    and replaying.are_true_joinings(nodes, ties, joinings(steps))
}

pub proof fn singles_are_recorded(
  nodes: [Node],
  ties: Ties,
  model: Grouping,
  steps: [Step],
  queue: [Candidate],
) {
  require model == singles(nodes.size + 1), steps.size == 0
  claim is_recorded(nodes, ties, model, steps, queue)
}

// `after` is the queue after the step.
pub proof fn attaching_is_recorded(
  nodes: [Node],
  ties: Ties,
  model: Grouping,
  steps: [Step],
  queue: [Candidate],
  after: [Candidate],
  step: Step,
  into: Int,
) {
  spec attached = model.attached(step.group.lead, into)

  require is_next_step(nodes, model, step, into), is_recorded(nodes, ties, model, steps, queue)
  require all_are_queued(nodes, model, queue), queue.has(step.group)
  require every other in queue { not is_more_urgent(other, step.group, ties) }
  require every candidate in after {
    queue.has(candidate)
      or (candidate.lead == into < nodes.size and stands_for(candidate, nodes, attached))
  }

  claim is_recorded(nodes, ties, attached, steps + [step], after)

  attaching_keeps_whole(nodes, model, steps, step, into)
  covering.attaching_keeps_front_filled(nodes, model, steps, step, into)

  // This step's group was in the queue, so no earlier one was less urgent.
  ranking.next_step_is_less_urgent(ties, model, steps, queue, step)
  ranking.attaching_keeps_most_urgent(nodes, ties, model, steps, queue, after, step, into)
  replaying.next_joining_is_true(nodes, ties, model, steps, queue, step, into)
  replaying.attaching_matches_replay(nodes, model, steps, step, into)
}

pub proof fn all_settled_is_explained(
  nodes: [Node],
  ties: Ties,
  model: Grouping,
  steps: [Step],
  queue: [Candidate],
  order: [Int],
) {
  require is_all_settled(nodes, model, order), is_recorded(nodes, ties, model, steps, queue)
  claim steps_explain(nodes, ties, order, steps)

  replaying.all_settled_matches_replay(nodes, model, steps, order)
}

pub proof fn plan_is_explained(
  nodes: [Node],
  solved: [Node],
  found: [Int],
  steps: [Step],
  plan: Plan,
  form: Form,
) {
  require is_solved_as(nodes, solved, form), has_each_once(found, found.size)
  require steps_explain(solved, ties_for(form), found, steps), reports(plan, found, steps, form)
  claim has_true_groups(nodes, plan.explanation(), form)
    and groups_cover(plan.groups, 0, plan.order.size)
  claim is_ranked(plan.explanation(), form) and merges_build_groups(nodes, plan.explanation(), form)

  reporting.groups_are_true(nodes, solved, found, steps, plan, form)
  covering.groups_fill_order(found, steps, plan, form)
  ranking.plan_is_ranked(found, steps, plan, form)
  replaying.plan_is_built(nodes, solved, found, steps, plan, form)
}
