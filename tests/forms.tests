// Lets one test try both of the calls that plan a whole list.

import horn { Form, Node, Plan }

pub fn plan_for(nodes: [Node], form: Form) -> Plan {
  match form {
    :parents_first => horn.parents_first(nodes)
    :children_first => horn.children_first(nodes)
  }
}
