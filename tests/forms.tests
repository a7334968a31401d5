import horn { Node, Plan, Progress, Replan }
import ./model { Form }

pub fn plan_for(nodes: [Node], form: Form) -> Plan {
  match form {
    :parents_first => horn.parents_first(nodes)
    :children_first => horn.children_first(nodes)
  }
}

pub fn replan_for(nodes: [Node], form: Form, progress: Progress, skip: Bool = false) -> Replan {
  match form {
    :parents_first => horn.replan(nodes, :parents_first, progress, skip)
    :children_first => horn.replan(nodes, :children_first, progress, skip)
  }
}
