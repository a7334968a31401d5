// Why the final groups cover the order: the front only grows by a whole group, at its end.

import ../explanation { groups_cover }
import ../grouping { Grouping }
import ../merging { Step }
import ../plan { Form, Plan }
import ../rules { has_each_once }
import ../tree { Node }
import ./orders { each_once_is_an_arrangement, in_form }
import ./reporting { place_found, reports }
import ./steps { is_next_step, settlings }

spec fn total_size(steps: [Step]) -> Int { steps.sum(step => step.size) }

// Laid end to end, these steps' groups fill the list, and each begins with its lead.
pub spec fn fill(list: [Int], settled: [Step]) -> Bool {
  opaque
  total_size(settled) == list.size
    and every at, step in settled { list.get(total_size(settled[..at])) == step.group.lead }
}

pub spec fn fill_front(nodes: [Node], model: Grouping, steps: [Step]) -> Bool {
  model.is_lead(nodes.size) and fill(model.members[nodes.size][1..], settlings(steps))
}

pub proof fn attaching_keeps_front_filled(
  nodes: [Node],
  model: Grouping,
  steps: [Step],
  step: Step,
  into: Int,
) {
  require is_next_step(nodes, model, step, into), fill_front(nodes, model, steps)
  claim fill_front(nodes, model.attached(step.group.lead, into), steps + [step])

  if into == nodes.size {
    (front, run) = (model.members[into][1..], model.members[step.group.lead])
    one_more_fills(front, run, settlings(steps), step)
  }
}

proof fn one_more_fills(list: [Int], run: [Int], settled: [Step], step: Step) {
  require fill(list, settled), run.size == step.size > 0, run[0] == step.group.lead
  claim fill(list + run, settled + [step])
}

pub proof fn groups_fill_order(found: [Int], steps: [Step], plan: Plan, form: Form) {
  require has_each_once(found, found.size), fill(found, settlings(steps))
  require reports(plan, found, steps, form)
  claim groups_cover(plan.groups, 0, plan.order.size)

  (settled, groups) = (settlings(steps), in_form(plan.groups, form))
  prove every at, group in groups {
    place_found(found, group, form) == total_size(settled[..at])
      and group.end - group.start == total_size(settled[..at + 1]) - total_size(settled[..at])
  } by {
    each_once_is_an_arrangement(found, found.size)
  }
}
