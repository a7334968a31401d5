// Why the order is valid: each group has parents first, and in the end there's only the front.

import ../grouping { Grouping }
import ../rules { climbs_to, descends_from, is_parents_first }
import ../tree { Node }
import ./orders { distinct_nodes_are_each_once }

// The front's lead has the number after the last node's.
pub spec fn parent_or_front(nodes: [Node], node: Int) -> Int {
  require 0 <= node < nodes.size

  if nodes[node].parent is some(parent) { parent } else { nodes.size }
}

// Each node that isn't a lead has its parent earlier in its own group.
pub spec fn has_parents_first(nodes: [Node], model: Grouping) -> Bool {
  model.is_sound()
    and model.count() == nodes.size + 1
    and model.is_lead(nodes.size)
    and every node in 0..nodes.size {
      if not model.is_lead(node) {
        is_earlier_in_group(model, parent_or_front(nodes, node), node)
      }
    }
}

spec fn is_earlier_in_group(model: Grouping, a: Int, b: Int) -> Bool {
  require model.is_sound(), 0 <= b < model.count()

  0 <= a < model.count()
    and model.lead_of[a] == model.lead_of[b]
    and model.place[a] < model.place[b]
}

// The conditions for one step of the method, apart from which group is the most urgent.
pub spec fn joins_parent(nodes: [Node], model: Grouping, lead: Int, into: Int) -> Bool {
  has_parents_first(nodes, model)
    and model.can_attach(lead, into)
    and lead < nodes.size
    and 0 <= parent_or_front(nodes, lead) <= nodes.size
    and model.lead_of[parent_or_front(nodes, lead)] == into
}

pub proof fn attaching_keeps_parents_first(nodes: [Node], model: Grouping, lead: Int, into: Int) {
  require joins_parent(nodes, model, lead, into)
  claim has_parents_first(nodes, model.attached(lead, into))
}

pub proof fn members_descend_from_lead(nodes: [Node], model: Grouping, lead: Int) {
  require has_parents_first(nodes, model), 0 <= lead < nodes.size
  claim every node in model.members[lead] { descends_from(nodes, node, lead) }

  pigeonhole_in_range(model.members[lead], node => node, 0, nodes.size)
  prove every node in model.members[lead] { descends_from(nodes, node, lead) } by {
    member_climbs_to_lead(nodes, model, node, nodes.size)
  }
}

// Each step up goes to an earlier place in the group.
proof fn member_climbs_to_lead(nodes: [Node], model: Grouping, node: Int, limit: Int) {
  require has_parents_first(nodes, model), 0 <= node < nodes.size
  require model.lead_of[node] < nodes.size, model.place[node] <= limit
  decreases limit
  claim climbs_to(nodes, node, model.lead_of[node], limit)

  if not model.is_lead(node) {
    member_climbs_to_lead(nodes, model, parent_or_front(nodes, node), limit - 1)
  }
}

// The front has every node, in this order.
pub spec fn is_all_settled(nodes: [Node], model: Grouping, order: [Int]) -> Bool {
  has_parents_first(nodes, model)
    and [nodes.size] + order == model.members[nodes.size]
    and every node in 0..nodes.size { not model.is_lead(node) }
}

pub proof fn all_settled_is_valid(nodes: [Node], model: Grouping, order: [Int]) {
  require is_all_settled(nodes, model, order)
  claim is_parents_first(nodes, order)

  distinct_nodes_are_each_once(order, nodes.size)
}
