// Why what's true of the method's steps is true of the groups and merges that a plan reports.

import ../explanation { has_true_groups, is_true_group }
import ../merging { Step }
import ../plan { Form, Group, Merge, Plan }
import ../rules { descends_from }
import ../tree { Node }
import ./mirroring { is_mirror }
import ./orders { in_form }
import ./steps { joinings, settlings, start_at_leads, starts_at }

// `solved` is what the method has to be run on, for this form.
pub spec fn is_solved_as(nodes: [Node], solved: [Node], form: Form) -> Bool {
  if form is :parents_first { solved == nodes } else { is_mirror(nodes, solved) }
}

// The group has the step's lead, size and totals, and is placed by its lead.
pub spec fn is_located(order: [Int], step: Step, group: Group, form: Form) -> Bool {
  place = if form is :parents_first { group.start } else { group.end - 1 }
  has_totals_of(step, group, form)
    and group.end - group.start == step.size
    and 0 <= place < order.size
    and order[place] == group.lead
}

spec fn has_totals_of(step: Step, group: Group, form: Form) -> Bool {
  group.lead == step.group.lead
    and if form is :parents_first {
      group.duration == step.group.duration and group.weight == step.group.weight
    } else {
      group.duration == step.group.weight and group.weight == step.group.duration
    }
}

pub spec fn are_groups_of(order: [Int], settled: [Step], groups: [Group], form: Form) -> Bool {
  groups.size == settled.size
    and every at, group in groups { is_located(order, settled[at], group, form) }
}

pub spec fn are_merges_of(order: [Int], joined: [Step], merges: [Merge], form: Form) -> Bool {
  merges.size == joined.size and every at, merge in merges {
    is_located(order, joined[at], merge.group, form) and joined[at].into == merge.into
  }
}

// The plan reports this order and these steps, and nothing else.
pub spec fn reports(plan: Plan, found: [Int], steps: [Step], form: Form) -> Bool {
  plan.order == in_form(found, form)
    and are_groups_of(plan.order, settlings(steps), in_form(plan.groups, form), form)
    and are_merges_of(plan.order, joinings(steps), plan.merges, form)
}

pub proof fn groups_are_true(
  nodes: [Node],
  solved: [Node],
  found: [Int],
  steps: [Step],
  plan: Plan,
  form: Form,
) {
  require is_solved_as(nodes, solved, form), reports(plan, found, steps, form)
  require start_at_leads(solved, found, steps)
  claim has_true_groups(nodes, plan.explanation(), form)

  prove every at, group in in_form(plan.groups, form) {
    is_true_group(nodes, plan.order, group, form)
  } by {
    located_group_is_true(nodes, solved, found, settlings(steps)[at], group, form)
  }

  prove every at, merge in plan.merges { is_true_group(nodes, plan.order, merge.group, form) } by {
    located_group_is_true(nodes, solved, found, joinings(steps)[at], merge.group, form)
  }
}

// Where the group's lead is in the order that the method found.
pub spec fn place_found(found: [Int], group: Group, form: Form) -> Int {
  if form is :parents_first { group.start } else { found.size - group.end }
}

proof fn located_group_is_true(
  nodes: [Node],
  solved: [Node],
  found: [Int],
  step: Step,
  group: Group,
  form: Form,
) {
  require is_solved_as(nodes, solved, form), is_located(in_form(found, form), step, group, form)
  require start_at_leads(solved, found, [step])
  claim is_true_group(nodes, in_form(found, form), group, form)

  start = place_found(found, group, form)
  prove found[start] == step.group.lead and starts_at(solved, found, start, step)
  run = found[start..start + step.size]
  if form is :children_first {
    mirroring.mirror_exchanges_totals(nodes, solved, run)
    prove every node in run { descends_from(nodes, node, group.lead) }
  }
}
