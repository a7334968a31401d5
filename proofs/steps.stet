// Why each step still describes a run of the final order: a group is never split.

import ../grouping { Grouping }
import ../groups { stands_for }
import ../merging { Step }
import ../rules { is_run, total_duration, total_weight }
import ../tree { Node }
import ./mirroring { is_mirror }
import ./validity { joins_parent }

// The step's group is the run that begins at this place in the list.
spec fn starts_at(nodes: [Node], list: [Int], place: Int, step: Step) -> Bool {
  is_run(nodes, list, place, place + step.size, step.group.duration, step.group.weight)
}

spec fn is_whole(nodes: [Node], model: Grouping, step: Step) -> Bool {
  opaque
  lead = step.group.lead
  model.is_sound()
    and 0 <= lead < nodes.size < model.count()
    and starts_at(nodes, model.members[model.lead_of[lead]], model.place[lead], step)
}

pub spec fn are_whole(nodes: [Node], model: Grouping, steps: [Step]) -> Bool {
  every step in steps { is_whole(nodes, model, step) }
}

// Each step's group is the run of the order that begins with its lead.
pub spec fn start_at_leads(nodes: [Node], order: [Int], steps: [Step]) -> Bool {
  every step in steps {
    0 <= step.group.lead < nodes.size and every place, node in order {
      if node == step.group.lead { starts_at(nodes, order, place, step) }
    }
  }
}

// Each step's group is the run that ends with its lead, with its totals mirrored.
pub spec fn end_at_leads(nodes: [Node], order: [Int], steps: [Step]) -> Bool {
  every step in steps {
    0 <= step.group.lead < nodes.size and every place, node in order {
      if node == step.group.lead { ends_at(nodes, order, place, step) }
    }
  }
}

spec fn ends_at(nodes: [Node], list: [Int], place: Int, step: Step) -> Bool {
  is_run(nodes, list, place + 1 - step.size, place + 1, step.group.weight, step.group.duration)
}

pub proof fn attaching_keeps_whole(
  nodes: [Node],
  model: Grouping,
  steps: [Step],
  step: Step,
  into: Int,
) {
  spec lead = step.group.lead

  require joins_parent(nodes, model, lead, into), are_whole(nodes, model, steps)
  require stands_for(step.group, nodes, model), step.size == model.members[lead].size

  claim are_whole(nodes, model.attached(lead, into), steps + [step])

  prove model.members[lead][0..step.size] == model.members[lead]
  prove is_whole(nodes, model, step)
}

pub proof fn mirror_reverses_runs(nodes: [Node], mirror: [Node], order: [Int], steps: [Step]) {
  require is_mirror(nodes, mirror), start_at_leads(mirror, order, steps)
  claim end_at_leads(nodes, order.reversed(), steps)

  prove every step in steps {
    every place, node in order.reversed() {
      if node == step.group.lead { ends_at(nodes, order.reversed(), place, step) }
    }
  } by {
    start = order.size - 1 - place
    prove order[start] == node and starts_at(mirror, order, start, step)
    run = order[start..start + step.size]
    prove order.reversed()[place + 1 - step.size..place + 1] == run.reversed()
    prove total_duration(nodes, run.reversed())
      == total_duration(nodes, run)
      == total_weight(mirror, run)
    prove total_weight(nodes, run.reversed())
      == total_weight(nodes, run)
      == total_duration(mirror, run)
  }
}
