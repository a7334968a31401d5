// Finds the lead of a node's group. It's a union-find whose caller chooses the root of each set,
// which the one in lib/graph doesn't allow.

// A lead links to itself, and any other node to one in its group that's nearer to the lead.
pub type Leads { links: List<Int> }

// Each node starts as the lead of its own group.
pub fn Leads.new(count: Size) -> Leads { Leads { links: List.filled_by(count, node => Int(node)) } }

pub fn Leads.is_lead(self, node: Int) -> Bool { @links[node] == node }

// Halves the path as it goes, so that a call takes logarithmic time on average.
pub fn Leads.find(edit self, node: Int) -> Int {
  var at = node
  while @links[at] != at {
    next = @links[@links[at]]
    @links[at] = next
    at = next
  }

  at
}

// Has `into` take over the group of `lead`.
pub fn Leads.attach(edit self, lead: Int, into: Int) { @links[lead] = into }
