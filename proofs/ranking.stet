// Why each step takes a less urgent group than the one before: it took the most urgent, and the
// group that it made is a blend of that one with a duller one.

import ../explanation { Rank, is_ranked, is_taken_before, rank_of, ranks_above }
import ../grouping { Grouping }
import ../groups { stands_for }
import ../merging { Step }
import ../plan { Form, Plan }
import ../tree { Node }
import ../urgency { Candidate, Ties, is_more_urgent }
import ./orders { in_form }
import ./queueing { all_are_queued }
import ./reporting { reports }
import ./steps { is_next_step, joinings, settlings }

// The order that the package's claims use, for two candidates. `steps_explain` needs this in place
// of `is_more_urgent`: if a `proved require` calls that code, an importer has to assume that it
// returns, and then can't rule out any panic in the package.
pub spec fn is_due_before(a: Candidate, b: Candidate, ties: Ties) -> Bool {
  form = if ties is :lowest_first { Form.parents_first } else { Form.children_first }
  is_taken_before(rank_in_form(a, form), rank_in_form(b, form), form)
}

pub spec fn fall_in_urgency(ties: Ties, steps: [Step]) -> Bool {
  opaque
  every j, later in steps {
    every i in 0..j { is_due_before(steps[i].group, later.group, ties) }
  }
}

// No group that has been taken is still there, and nothing in the queue is more urgent than one.
pub spec fn were_most_urgent(
  ties: Ties,
  model: Grouping,
  steps: [Step],
  queue: [Candidate],
) -> Bool {
  every step in steps {
    not model.is_lead(step.group.lead)
      and every candidate in queue { not is_more_urgent(candidate, step.group, ties) }
  }
}

pub proof fn next_step_is_less_urgent(
  ties: Ties,
  model: Grouping,
  steps: [Step],
  queue: [Candidate],
  step: Step,
) {
  require fall_in_urgency(ties, steps), were_most_urgent(ties, model, steps, queue)
  require queue.has(step.group), model.is_lead(step.group.lead)
  claim fall_in_urgency(ties, steps + [step])
}

// `before` and `after` are the queue before the step's group was taken from it, and after the step.
pub proof fn attaching_keeps_most_urgent(
  nodes: [Node],
  ties: Ties,
  model: Grouping,
  steps: [Step],
  before: [Candidate],
  after: [Candidate],
  step: Step,
  into: Int,
) {
  spec attached = model.attached(step.group.lead, into)

  require is_next_step(nodes, model, step, into), all_are_queued(nodes, model, before)
  require were_most_urgent(ties, model, steps, before), before.has(step.group)
  require every other in before { not is_more_urgent(other, step.group, ties) }
  require every candidate in after {
    before.has(candidate)
      or (candidate.lead == into < nodes.size and stands_for(candidate, nodes, attached))
  }

  claim were_most_urgent(ties, attached, steps + [step], after)

  prove every candidate in after { not is_more_urgent(candidate, step.group, ties) } by {
    if not before.has(candidate) {
      prove every head in before {
        if head.lead == into and stands_for(head, nodes, model) {
          not is_more_urgent(candidate, step.group, ties)
        }
      } by {
        blend_is_no_more_urgent(ties, head, step.group, candidate)
      }
    }
  }

  prove every earlier in steps {
    every candidate in after { not is_more_urgent(candidate, earlier.group, ties) }
  }
}

proof fn blend_is_no_more_urgent(ties: Ties, head: Candidate, tail: Candidate, blend: Candidate) {
  require not is_more_urgent(head, tail, ties), blend.lead == head.lead
  require blend.duration == head.duration + tail.duration, blend.weight == head.weight + tail.weight
  claim not is_more_urgent(blend, tail, ties)
}

pub spec fn ties_for(form: Form) -> Ties {
  if form is :parents_first { :lowest_first } else { :highest_first }
}

// A candidate's rank among the real nodes.
spec fn rank_in_form(candidate: Candidate, form: Form) -> Rank {
  (lead, duration, weight) = (candidate.lead, candidate.duration, candidate.weight)
  if form is :parents_first {
    Rank { lead, duration, weight }
  } else {
    Rank { lead, duration: weight, weight: duration }
  }
}

proof fn both_kinds_fall(ties: Ties, steps: [Step]) {
  require fall_in_urgency(ties, steps)
  claim fall_in_urgency(ties, settlings(steps)) and fall_in_urgency(ties, joinings(steps))
}

pub proof fn plan_is_ranked(found: [Int], steps: [Step], plan: Plan, form: Form) {
  require fall_in_urgency(ties_for(form), steps), reports(plan, found, steps, form)
  claim is_ranked(plan.explanation(), form)

  both_kinds_fall(ties_for(form), steps)
  (settled, groups) = (settlings(steps), in_form(plan.groups, form))
  prove every j, later in groups {
    every i in 0..j { is_taken_before(rank_of(groups[i]), rank_of(later), form) }
  } by {
    prove is_due_before(settled[i].group, settled[j].group, ties_for(form))
  }

  prove every j, later in plan.groups {
    every i in 0..j { ranks_above(rank_of(plan.groups[i]), rank_of(later), form) }
  } by {
    if form is :children_first {
      prove plan.groups[i] == groups[groups.size - 1 - i] and later == groups[groups.size - 1 - j]
    }
  }

  prove every j, later in plan.merges {
    every i in 0..j {
      is_taken_before(rank_of(plan.merges[i].group), rank_of(later.group), form)
    }
  }
}
