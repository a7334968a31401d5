// Keeps each group's nodes in order, and its totals, as groups are attached to each other.

import ./leads { Leads }
import ./tree { Node }
import ./urgency { Candidate }

// What's known of a group, which is kept at its lead's position.
data Summary { duration: Int, weight: Int, size: Int, last: Int }

// There's one more group than there are nodes. That's the front, which holds the part of the order
// that's settled. Its lead is an extra node that costs nothing, and acts as the parent of each
// root.
pub type Groups {
  leads: Leads,
  summaries: List<Summary>,
  next: List<Int>,  // The node after each one in its group. It means nothing for the last.
}

// Each node starts in a group of its own.
pub fn Groups.new(nodes: [Node]) -> Groups {
  var summaries = List.filled_by(nodes.size, at => {
    Summary { duration: nodes[at].duration, weight: nodes[at].weight, size: 1, last: at }
  })

  summaries.push(Summary { duration: 0, weight: 0, size: 1, last: nodes.size })
  Groups { leads: Leads.new(nodes.size + 1), summaries, next: List.filled(nodes.size + 1, 0) }
}

// The lead of the front.
pub fn Groups.front(self) -> Int { @summaries.size - 1 }

pub fn Groups.lead_of(edit self, node: Int) -> Int { @leads.find(node) }

pub fn Groups.size_of(self, lead: Int) -> Int { @summaries[lead].size }

pub fn Groups.candidate(self, lead: Int) -> Candidate {
  Candidate { lead, duration: @summaries[lead].duration, weight: @summaries[lead].weight }
}

// False if the candidate's group has since been attached, or has different totals.
pub fn Groups.is_current(self, candidate: Candidate) -> Bool {
  @leads.is_lead(candidate.lead) and @candidate(candidate.lead) == candidate
}

// Puts the group of `lead` at the end of the group of `into`.
pub fn Groups.attach(edit self, lead: Int, into: Int) {
  head = @summaries[into]
  tail = @summaries[lead]
  @next[head.last] = lead
  @summaries[into] = Summary {
    duration: head.duration + tail.duration,
    weight: head.weight + tail.weight,
    size: head.size + tail.size,
    last: tail.last,
  }

  @leads.attach(lead, into)
}

// The nodes that have been attached to the front, in order.
pub fn Groups.settled(self) -> List<Int> {
  var order = List<Int>(), node = @front()
  for _ in 1..@summaries[@front()].size {
    node = @next[node]
    order.push(node)
  }

  order
}
