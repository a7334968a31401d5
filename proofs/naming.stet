// Why a plan's groups and merges name only nodes of the list.

import ../explanation { gathered, has_true_groups, is_true_merge, merges_build_groups, names_only }
import ../plan { Form, Merge, Plan }
import ../rules { has_each_once, is_in_range }
import ../tree { Node }

pub proof fn true_plan_names_only_nodes(nodes: [Node], plan: Plan, form: Form) {
  require is_in_range(nodes), has_each_once(plan.order, nodes.size)
  require has_true_groups(nodes, plan.explanation(), form),
    merges_build_groups(nodes, plan.explanation(), form)
  claim names_only(plan.explanation(), node => 0 <= node < nodes.size)

  merges_go_into_nodes(nodes, plan.merges, form, plan.merges.size)
}

// The first merge into a lead finds it alone, and so it's the parent.
proof fn merges_go_into_nodes(nodes: [Node], merges: [Merge], form: Form, count: Int) {
  require is_in_range(nodes), 0 <= count <= merges.size
  require every at, merge in merges { is_true_merge(nodes, merges[..at], merge, form) }
  claim every at in 0..count { 0 <= merges[at].into < nodes.size }

  if count > 0 {
    merges_go_into_nodes(nodes, merges, form, count - 1)
    (earlier, into) = (merges[..count - 1], merges[count - 1].into)
    if not (0 <= into < nodes.size) { lead_stays_alone(earlier, into, form) }
  }
}

proof fn lead_stays_alone(merges: [Merge], lead: Int, form: Form) {
  require every merge in merges { merge.into != lead }
  claim gathered(merges, lead, form) == [lead]

  if merges.size > 0 { lead_stays_alone(merges[..merges.size - 1], lead, form) }
}
