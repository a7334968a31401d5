// Why each step still describes a run of the final order: a group is never split.

import ../grouping { Grouping }
import ../groups { stands_for }
import ../merging { Step }
import ../rules { descends_from, total_duration, total_weight }
import ../tree { Node }
import ./validity { joins_parent, members_descend_from_lead }

// The steps that put a group at the front, which become the plan's groups.
pub spec fn settlings(steps: [Step]) -> [Step] { steps.filter(step => step.into is none) }

// The other steps, which become its merges.
pub spec fn joinings(steps: [Step]) -> [Step] { steps.filter(step => step.into is not none) }

// The step's group is the run that begins at this place in the list.
pub spec fn starts_at(nodes: [Node], list: [Int], place: Int, step: Step) -> Bool {
  0 <= place < place + step.size <= list.size
    and is_step_of(nodes, list[place..place + step.size], step)
}

spec fn is_step_of(nodes: [Node], run: [Int], step: Step) -> Bool {
  opaque
  step.group.duration == total_duration(nodes, run)
    and step.group.weight == total_weight(nodes, run)
    and every node in run { descends_from(nodes, node, step.group.lead) }
}

spec fn is_whole(nodes: [Node], model: Grouping, step: Step) -> Bool {
  opaque
  lead = step.group.lead
  model.is_sound()
    and 0 <= lead < nodes.size < model.count()
    and starts_at(nodes, model.members[model.lead_of[lead]], model.place[lead], step)
}

pub spec fn are_whole(nodes: [Node], model: Grouping, steps: [Step]) -> Bool {
  every step in steps { is_whole(nodes, model, step) }
}

// Each step's group is the run of the order that begins with its lead.
pub spec fn start_at_leads(nodes: [Node], order: [Int], steps: [Step]) -> Bool {
  every step in steps {
    0 <= step.group.lead < nodes.size and every place, node in order {
      if node == step.group.lead { starts_at(nodes, order, place, step) }
    }
  }
}

// The step records that this group, as it is now, is attached to the group of `into`.
pub spec fn is_next_step(nodes: [Node], model: Grouping, step: Step, into: Int) -> Bool {
  joins_parent(nodes, model, step.group.lead, into)
    and stands_for(step.group, nodes, model)
    and step.size == model.members[step.group.lead].size
    and if step.into is some(named) { named == into < nodes.size } else { into == nodes.size }
}

pub proof fn attaching_keeps_whole(
  nodes: [Node],
  model: Grouping,
  steps: [Step],
  step: Step,
  into: Int,
) {
  spec lead = step.group.lead

  require is_next_step(nodes, model, step, into), are_whole(nodes, model, steps)

  claim are_whole(nodes, model.attached(lead, into), steps + [step])

  members_descend_from_lead(nodes, model, lead)
  prove is_step_of(nodes, model.members[lead], step)
}
