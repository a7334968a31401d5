// Gathers what steps.stet, covering.stet, ranking.stet and replaying.stet prove about the recorded
// steps, so that the code needs one invariant and one lemma for all of it.

import ../explanation { groups_cover_order, has_true_groups, is_ranked, merges_build_groups }
import ../grouping { Grouping, singles }
import ../groups { stands_for }
import ../merging { Step }
import ../plan { Form, Plan }
import ../rules { has_each_once }
import ../tree { Node }
import ../urgency { Candidate, Ties, is_more_urgent }
import ./covering
import ./queueing { all_are_queued }
import ./ranking { ties_for }
import ./replaying
import ./reporting { is_solved_as, reports }
import ./steps {
  are_whole, attaching_keeps_whole, is_next_step, joinings, settlings, start_at_leads,
}
import ./validity { is_all_settled }

// The method's state between two steps.
pub spec data State { model: Grouping, steps: List<Step>, queue: List<Candidate> }

pub spec fn is_recorded(nodes: [Node], ties: Ties, state: State) -> Bool {
  are_whole(nodes, state.model, state.steps)
    and covering.fill_front(nodes, state.model, state.steps)
    and ranking.fall_in_urgency(ties, state.steps)
    and ranking.were_most_urgent(ties, state.model, state.steps, state.queue)
    and replaying.match_replay(nodes, state.model, state.steps)
    and replaying.are_true_joinings(nodes, ties, joinings(state.steps))
}

// What that comes to once every node is settled.
pub spec fn steps_explain(nodes: [Node], ties: Ties, order: [Int], steps: [Step]) -> Bool {
  opaque
  start_at_leads(nodes, order, steps)
    and covering.fill(order, settlings(steps))
    and ranking.fall_in_urgency(ties, steps)
    and replaying.order_matches_replay(order, steps)
    and replaying.are_true_joinings(nodes, ties, joinings(steps))
}

pub proof fn singles_are_recorded(nodes: [Node], ties: Ties, state: State) {
  require state.model == singles(nodes.size + 1), state.steps.size == 0
  claim is_recorded(nodes, ties, state)
}

pub proof fn attaching_is_recorded(
  nodes: [Node],
  ties: Ties,
  before: State,
  after: State,
  step: Step,
  into: Int,
) {
  require is_next_step(nodes, before.model, step, into), is_recorded(nodes, ties, before)
  require all_are_queued(nodes, before.model, before.queue), before.queue.has(step.group)
  require every other in before.queue { not is_more_urgent(other, step.group, ties) }
  require after.model == before.model.attached(step.group.lead, into)
  require after.steps == before.steps + [step]
  require every candidate in after.queue {
    before.queue.has(candidate)
      or (candidate.lead == into < nodes.size and stands_for(candidate, nodes, after.model))
  }

  claim is_recorded(nodes, ties, after)

  (model, steps, queue) = (before.model, before.steps, before.queue)
  attaching_keeps_whole(nodes, model, steps, step, into)
  covering.attaching_keeps_front_filled(nodes, model, steps, step, into)

  // This step's group was in the queue, so no earlier one was less urgent.
  ranking.next_step_is_less_urgent(ties, model, steps, queue, step)
  ranking.attaching_keeps_most_urgent(nodes, ties, model, steps, queue, after.queue, step, into)
  replaying.next_joining_is_true(nodes, ties, model, steps, queue, step, into)
  replaying.attaching_matches_replay(nodes, model, steps, step, into)
}

pub proof fn all_settled_is_explained(nodes: [Node], ties: Ties, state: State, order: [Int]) {
  require is_all_settled(nodes, state.model, order), is_recorded(nodes, ties, state)
  claim steps_explain(nodes, ties, order, state.steps)

  replaying.all_settled_matches_replay(nodes, state.model, state.steps, order)
}

pub proof fn plan_is_explained(
  nodes: [Node],
  solved: [Node],
  found: [Int],
  steps: [Step],
  plan: Plan,
  form: Form,
) {
  require is_solved_as(nodes, solved, form), has_each_once(found, found.size)
  require steps_explain(solved, ties_for(form), found, steps), reports(plan, found, steps, form)
  claim has_true_groups(nodes, plan, form) and groups_cover_order(plan)
  claim is_ranked(plan, form) and merges_build_groups(nodes, plan, form)

  reporting.groups_are_true(nodes, solved, found, steps, plan, form)
  covering.groups_cover(found, steps, plan, form)
  ranking.plan_is_ranked(found, steps, plan, form)
  replaying.plan_is_built(nodes, solved, found, steps, plan, form)
}
