// Finds the lead of a node's group. It's a union-find whose caller chooses the root of each set,
// which the one in lib/graph doesn't allow.

import ./grouping { Grouping, singles }

pub type Leads { links: List<Int>, pub readonly model: ProofOnly<Grouping> }
  claim @model.is_sound() and @model.count() == @links.size
  // A lead links to itself, and any other node to an earlier one in its group.
  claim every node, link in @links {
    0 <= link < @links.size
      and @model.lead_of[link] == @model.lead_of[node]
      and (@model.place[link] < @model.place[node] or link == node == @model.lead_of[node])
  }

// Each node starts as the lead of its own group.
pub fn Leads.new(count: Size) -> Leads {
  claim result.model == singles(count)

  Leads { links: List.filled_by(count, node => Int(node)), model: proof_only(singles(count)) }
}

pub fn Leads.is_lead(self, node: Int) -> Bool {
  proved require 0 <= node < @model.count()
  claim result == @model.is_lead(node)

  @links[node] == node
}

// Halves the path as it goes, so that a call takes logarithmic time on average.
pub fn Leads.find(edit self, node: Int) -> Int {
  proved require 0 <= node < @model.count()
  claim @model == old @model and result == @model.lead_of[node]
  claim terminates

  var at = node
  while @links[at] != at {
    invariant 0 <= at < @links.size and @model.lead_of[at] == @model.lead_of[node]
    decreases @model.place[at]

    next = @links[@links[at]]
    @links[at] = next
    at = next
  }

  at
}

// Has `into` take over the group of `lead`.
pub fn Leads.attach(edit self, lead: Int, into: Int) {
  proved require @model.can_attach(lead, into)
  claim @model == (old @model).attached(lead, into)

  @links[lead] = into
  @model = proof_only(@model.attached(lead, into))
}
