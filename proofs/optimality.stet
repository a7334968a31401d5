// Why no valid order is better.
//
// Take any valid order as a rival, and rewrite it so that each group is done whole where the rival
// has its lead. At the start that's the rival itself, and at the end it's our answer. Each step of
// the method moves the most urgent group ahead of some others, which never makes the order worse.

import ../grouping { Grouping, singles }
import ../rules { is_in_range, is_parents_first }
import ../tree { Node }
import ../urgency { Ties }
import ./exchange {
  is_no_worse, may_overtake, no_worse_than_itself, overtakes_both, overtaking_is_no_worse,
  weighted_sum_of_join, winning_is_transitive,
}
import ./orders { is_arrangement, place_of }
import ./validity { has_parents_first, is_all_settled, joins_parent, parent_or_front }

spec fn rewritten(model: Grouping, order: [Int]) -> [Int] {
  order.flat_map(lead => members_of(model, lead))
}

spec fn members_of(model: Grouping, lead: Int) -> List<Int> {
  if 0 <= lead < model.count() { model.members[lead] } else { [] }
}

// No node comes before its lead in this order.
spec fn has_leads_first(model: Grouping, order: [Int]) -> Bool {
  every i, lead in order {
    every j, node in order {
      if 0 <= node < model.lead_of.size and model.lead_of[node] == lead { i <= j }
    }
  }
}

// Here and below, a rival has the front's lead at its start.
spec fn is_rival(nodes: [Node], rival: [Int]) -> Bool {
  is_arrangement(rival, nodes.size + 1) and rival[0] == nodes.size and every i, parent in rival {
    every j, child in rival {
      if child < nodes.size and parent_or_front(nodes, child) == parent { i < j }
    }
  }
}

spec fn beats(nodes: [Node], ties: Ties, model: Grouping, rival: [Int]) -> Bool {
  opaque
  is_rival(nodes, rival)
    and has_leads_first(model, rival)
    and is_no_worse(nodes, ties, rewritten(model, rival), rival)
}

pub spec fn beats_all(nodes: [Node], ties: Ties, model: Grouping) -> Bool {
  opaque
  every other: List<Int> {
    if is_parents_first(nodes, other) { beats(nodes, ties, model, [nodes.size] + other) }
  }
}

// The group of `lead` may move ahead of any other that isn't the front.
pub spec fn is_most_urgent(nodes: [Node], ties: Ties, model: Grouping, lead: Int) -> Bool {
  every other in 0..nodes.size {
    other == lead or may_overtake(nodes, ties, members_of(model, lead), members_of(model, other))
  }
}

pub proof fn singles_beat_all(nodes: [Node], ties: Ties) {
  require is_in_range(nodes)
  claim beats_all(nodes, ties, singles(nodes.size + 1))

  prove every other: List<Int> {
    if is_parents_first(nodes, other) {
      beats(nodes, ties, singles(nodes.size + 1), [nodes.size] + other)
    }
  } by {
    valid_order_is_rival(nodes, other)
    singles_change_nothing(nodes.size + 1, [nodes.size] + other)
    no_worse_than_itself(nodes, ties, [nodes.size] + other)
  }
}

proof fn valid_order_is_rival(nodes: [Node], order: [Int]) {
  require is_in_range(nodes), is_parents_first(nodes, order)
  claim is_rival(nodes, [nodes.size] + order)
}

proof fn singles_change_nothing(count: Int, order: [Int]) {
  require count >= 0, every node in order { 0 <= node < count }
  claim rewritten(singles(count), order) == order

  if order.size > 0 { singles_change_nothing(count, order[..order.size - 1]) }
}

pub proof fn attaching_still_beats_all(
  nodes: [Node],
  ties: Ties,
  model: Grouping,
  lead: Int,
  into: Int,
) {
  require joins_parent(nodes, model, lead, into), is_most_urgent(nodes, ties, model, lead)
  require beats_all(nodes, ties, model)
  claim beats_all(nodes, ties, model.attached(lead, into))

  prove every other: List<Int> {
    if is_parents_first(nodes, other) {
      beats(nodes, ties, model.attached(lead, into), [nodes.size] + other)
    }
  } by {
    attaching_still_beats(nodes, ties, model, lead, into, [nodes.size] + other)
  }
}

proof fn attaching_still_beats(
  nodes: [Node],
  ties: Ties,
  model: Grouping,
  lead: Int,
  into: Int,
  rival: [Int],
) {
  require joins_parent(nodes, model, lead, into), is_most_urgent(nodes, ties, model, lead)
  require beats(nodes, ties, model, rival)
  claim beats(nodes, ties, model.attached(lead, into), rival)

  after = model.attached(lead, into)
  prove is_rival(nodes, rival) and has_leads_first(model, rival)
  i = place_of(rival, into)
  j = place_of(rival, lead)
  prove i <= place_of(rival, parent_or_front(nodes, lead)) < j
  prove has_leads_first(after, rival)

  start = rewritten(model, rival[..i]) + model.members[into]
  run = rewritten(model, rival[i + 1..j])
  end = rewritten(model, rival[j + 1..])
  attaching_moves_one_block(model, rival, i, j)
  most_urgent_overtakes(nodes, ties, model, lead, rival[i + 1..j])
  overtaking_is_no_worse(nodes, ties, start, run, model.members[lead], end)
  winning_is_transitive(nodes, ties, rewritten(after, rival), rewritten(model, rival), rival)
}

proof fn attaching_moves_one_block(model: Grouping, rival: [Int], i: Int, j: Int) {
  require 0 <= i < j < rival.size,
    rival.all_distinct(node => node),
    model.can_attach(rival[j], rival[i])

  spec after = model.attached(rival[j], rival[i])
  spec start = rewritten(model, rival[..i]) + model.members[rival[i]]
  spec run = rewritten(model, rival[i + 1..j])
  spec end = rewritten(model, rival[j + 1..])
  claim rewritten(model, rival) == start + (run + model.members[rival[j]]) + end
  claim rewritten(after, rival) == start + (model.members[rival[j]] + run) + end

  rewritten_in_five_parts(model, rival, i, j)
  rewritten_in_five_parts(after, rival, i, j)
  rewritten_alike(model, after, rival[..i])
  rewritten_alike(model, after, rival[i + 1..j])
  rewritten_alike(model, after, rival[j + 1..])
}

proof fn rewritten_in_five_parts(model: Grouping, order: [Int], i: Int, j: Int) {
  require 0 <= i < j < order.size
  claim rewritten(model, order)
    == rewritten(model, order[..i])
      + members_of(model, order[i])
      + rewritten(model, order[i + 1..j])
      + members_of(model, order[j])
      + rewritten(model, order[j + 1..])
}

proof fn rewritten_alike(a: Grouping, b: Grouping, order: [Int]) {
  require every lead in order { members_of(a, lead) == members_of(b, lead) }
  claim rewritten(a, order) == rewritten(b, order)
}

proof fn most_urgent_overtakes(
  nodes: [Node],
  ties: Ties,
  model: Grouping,
  lead: Int,
  others: [Int],
) {
  require model.is_lead(lead), is_most_urgent(nodes, ties, model, lead)
  require every other in others { 0 <= other < nodes.size and other != lead }
  claim may_overtake(nodes, ties, model.members[lead], rewritten(model, others))

  if others.last() is some(last) {
    earlier = others[..others.size - 1]
    most_urgent_overtakes(nodes, ties, model, lead, earlier)
    overtakes_both(
      nodes,
      ties,
      model.members[lead],
      rewritten(model, earlier),
      members_of(model, last),
    )
  }
}

// A valid order would have the lead before its parent, and also after it.
pub proof fn cycle_has_no_valid_order(nodes: [Node], ties: Ties, model: Grouping, lead: Int) {
  require has_parents_first(nodes, model), beats_all(nodes, ties, model), 0 <= lead < nodes.size
  require 0 <= parent_or_front(nodes, lead) <= nodes.size,
    model.lead_of[parent_or_front(nodes, lead)] == lead
  claim every other: List<Int> { not is_parents_first(nodes, other) }

  prove every other: List<Int> { not is_parents_first(nodes, other) } by {
    if is_parents_first(nodes, other) {
      rival = [nodes.size] + other
      prove is_rival(nodes, rival) and has_leads_first(model, rival)
    }
  }
}

pub proof fn all_settled_is_best(nodes: [Node], ties: Ties, model: Grouping, order: [Int]) {
  require is_all_settled(nodes, model, order), beats_all(nodes, ties, model)
  claim every other: List<Int> {
    if is_parents_first(nodes, other) { is_no_worse(nodes, ties, order, other) }
  }

  prove every other: List<Int> {
    if is_parents_first(nodes, other) { is_no_worse(nodes, ties, order, other) }
  } by {
    front = [nodes.size]
    prove beats(nodes, ties, model, front + other)
    prove rewritten(model, other) == []
    prove rewritten(model, front + other) == front + order
    weighted_sum_of_join(nodes, front, order)
    weighted_sum_of_join(nodes, front, other)
  }
}
