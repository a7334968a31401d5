// Keeps each group's nodes in order, and its totals, as groups are attached to each other.

import ./grouping { Grouping, singles }
import ./leads { Leads }
import ./rules { is_in_range, total_duration, total_weight }
import ./tree { Node }
import ./urgency { Amount, Candidate }

// What's known of a group, which is kept at its lead's position. Other nodes have an empty one.
data Summary { duration: Amount, weight: Amount, size: Size, last: Int }

// There's one more group than there are nodes. That's the front, which holds the part of the order
// that's settled. Its lead is an extra node that costs nothing, and acts as the parent of each
// root.
pub type Groups {
  leads: Leads,
  summaries: List<Summary>,
  next: List<Int>,  // The node after each one in its group. It means nothing for the last.
  pub readonly nodes: ProofOnly<List<Node>>,
}
  claim @summaries.size == @next.size == @model().count() == @nodes.size + 1
  claim every lead, summary in @summaries { describes(summary, @nodes, @model().members[lead]) }
  claim every node, lead in @model().lead_of {
    if @model().members[lead].get(@model().place[node] + 1) is some(after) { @next[node] == after }
  }
  // No total can overflow, since attaching only moves amounts from one summary to another.
  claim @summaries.sum(summary => summary.duration) < 1 << 63
  claim @summaries.sum(summary => summary.weight) < 1 << 63
  claim @summaries.sum(summary => summary.size) == @summaries.size

pub spec fn Groups.model(self) -> Grouping { @leads.model }

spec fn describes(summary: Summary, nodes: [Node], members: [Int]) -> Bool {
  summary.duration == total_duration(nodes, members)
    and summary.weight == total_weight(nodes, members)
    and summary.size == members.size
    and (members.size == 0 or summary.last == members[members.size - 1])
}

// Whether this is the candidate for a group as it is now.
pub spec fn stands_for(candidate: Candidate, nodes: [Node], model: Grouping) -> Bool {
  model.is_lead(candidate.lead)
    and candidate.duration == total_duration(nodes, model.members[candidate.lead])
    and candidate.weight == total_weight(nodes, model.members[candidate.lead])
}

// Each node starts in a group of its own.
pub fn Groups.new(nodes: [Node]) -> Groups {
  proved require is_in_range(nodes)
  claim result.nodes == nodes and result.model() == singles(nodes.size + 1)

  var summaries = List.filled_by(nodes.size, at => {
    Summary { duration: nodes[at].duration, weight: nodes[at].weight, size: 1, last: at }
  })

  summaries.push(Summary { duration: 0, weight: 0, size: 1, last: nodes.size })
  Groups {
    leads: Leads.new(nodes.size + 1),
    summaries,
    next: List.filled(nodes.size + 1, 0),
    nodes: proof_only(nodes),
  }
}

// The lead of the front.
pub fn Groups.front(self) -> Int { @summaries.size - 1 }

pub fn Groups.lead_of(edit self, node: Int) -> Int {
  proved require 0 <= node < @model().count()
  claim @nodes == old @nodes and @model() == (old self).model()
  claim result == @model().lead_of[node]

  @leads.find(node)
}

pub fn Groups.size_of(self, lead: Int) -> Size {
  proved require @model().is_lead(lead)
  claim result == @model().members[lead].size

  @summaries[lead].size
}

pub fn Groups.candidate(self, lead: Int) -> Candidate {
  proved require @model().is_lead(lead)
  claim result.lead == lead and stands_for(result, @nodes, @model())

  Candidate { lead, duration: @summaries[lead].duration, weight: @summaries[lead].weight }
}

// False if the candidate's group has since been attached, or has different totals.
pub fn Groups.is_current(self, candidate: Candidate) -> Bool {
  proved require 0 <= candidate.lead < @model().count()
  claim result == stands_for(candidate, @nodes, @model())

  @leads.is_lead(candidate.lead) and @candidate(candidate.lead) == candidate
}

// Puts the group of `lead` at the end of the group of `into`.
pub fn Groups.attach(edit self, lead: Int, into: Int) {
  proved require @model().can_attach(lead, into)
  claim @nodes == old @nodes and @model() == (old self).model().attached(lead, into)

  head = @summaries[into]
  tail = @summaries[lead]
  @next[head.last] = lead
  @summaries[lead] = Summary { duration: 0, weight: 0, size: 0, last: lead }
  @summaries[into] = Summary {
    duration: head.duration + tail.duration,
    weight: head.weight + tail.weight,
    size: head.size + tail.size,
    last: tail.last,
  }

  @leads.attach(lead, into)
}

// The nodes that have been attached to the front, in order.
pub fn Groups.settled(self) -> List<Int> {
  proved require @model().is_lead(@nodes.size)
  claim [@nodes.size] + result == @model().members[@nodes.size]

  spec members = @model().members[@nodes.size]
  var order = List<Int>(), node = @front()
  for place in 1..@summaries[@front()].size {
    invariant order == members[1..place] and node == members[place - 1]

    node = @next[node]
    order.push(node)
  }

  order
}
