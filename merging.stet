// Horn's method. The group with the most weight per unit of time loses nothing by coming straight
// after its parent's group, so the two can be treated as one from then on.

import ./groups { Groups }
import ./tree { Node, Problem }
import ./urgency { Candidate, Ties }
import ./waiting { Waiting }

// A group as it was when it was attached. `into` is a lead, or none for the front.
pub data Step { group: Candidate, size: Int, into: Int? }

pub data Merged { order: List<Int>, steps: List<Step> }

// Returns the best order that has parents first. The nodes have to have passed `check_ranges`.
pub fn merge_all(nodes: [Node], ties: Ties) -> Merged fails Problem {
  var groups = Groups.new(nodes), steps = List<Step>()
  var waiting = Waiting.new(List.filled_by(nodes.size, lead => groups.candidate(lead)), ties)
  while waiting.pop() is some(best) {
    // A group that grows is queued again, and its earlier candidates are dropped here.
    if not groups.is_current(best) { continue }

    // Every node in a group descends from its lead, so only a cycle puts the lead's parent there.
    into = groups.lead_of(nodes[best.lead].parent else groups.front())
    if into == best.lead { fail :own_ancestor(best.lead) }

    is_settled = into == groups.front()
    size = groups.size_of(best.lead)
    steps.push(Step { group: best, size, into: if is_settled { none } else { into } })
    groups.attach(best.lead, into)
    if not is_settled { waiting.push(groups.candidate(into)) }
  }

  Merged { order: groups.settled(), steps }
}
