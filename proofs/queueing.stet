// Why the group that the queue gives is the most urgent of all.

import ../grouping { Grouping }
import ../groups { stands_for }
import ../rules { duration_of, is_in_range, total_duration }
import ../tree { Node }
import ../urgency { Candidate, Ties, is_more_urgent }
import ./optimality { is_most_urgent }
import ./validity { joins_parent }

// Each group but the front has a candidate that's up to date.
pub spec fn all_are_queued(nodes: [Node], model: Grouping, queue: [Candidate]) -> Bool {
  opaque
  (every candidate in queue { 0 <= candidate.lead < nodes.size }) and every lead in 0..nodes.size {
    if model.is_lead(lead) {
      any candidate in queue {
        candidate.lead == lead and stands_for(candidate, nodes, model)
      }
    }
  }
}

// The queue after a step: it has lost the best candidate, and gained one for the group that grew.
pub proof fn attaching_keeps_queued(
  nodes: [Node],
  model: Grouping,
  before: [Candidate],
  after: [Candidate],
  lead: Int,
  into: Int,
) {
  require model.can_attach(lead, into),
    model.count() == nodes.size + 1,
    all_are_queued(nodes, model, before)
  require every candidate in before { candidate.lead == lead or after.has(candidate) }
  require every candidate in after { before.has(candidate) or candidate.lead == into < nodes.size }
  require into == nodes.size or any candidate in after {
    candidate.lead == into and stands_for(candidate, nodes, model.attached(lead, into))
  }

  claim all_are_queued(nodes, model.attached(lead, into), after)
}

// Groups that take no time are all attached before any that do, so none of them gains a duration.
// That lets a tie between two groups be read from their leads.
pub spec fn leads_show_durations(nodes: [Node], model: Grouping) -> Bool {
  model.count() == nodes.size + 1 and every lead in 0..nodes.size {
    if model.is_lead(lead) {
      total_duration(nodes, model.members[lead]) >= 0
        and (total_duration(nodes, model.members[lead]) == 0) == (duration_of(nodes, lead) == 0)
    }
  }
}

pub proof fn attaching_keeps_durations_shown(
  nodes: [Node],
  ties: Ties,
  model: Grouping,
  lead: Int,
  into: Int,
) {
  require is_in_range(nodes), joins_parent(nodes, model, lead, into)
  require is_most_urgent(nodes, ties, model, lead), leads_show_durations(nodes, model)
  claim leads_show_durations(nodes, model.attached(lead, into))

  if into < nodes.size {
    prove if duration_of(nodes, into) == 0 { duration_of(nodes, lead) == 0 }
  }
}

pub proof fn best_is_most_urgent(
  nodes: [Node],
  ties: Ties,
  model: Grouping,
  queue: [Candidate],
  best: Candidate,
) {
  require is_in_range(nodes), model.is_sound(), model.count() == nodes.size + 1
  require all_are_queued(nodes, model, queue),
    stands_for(best, nodes, model),
    best.lead < nodes.size
  require leads_show_durations(nodes, model)
  require every other in queue { not is_more_urgent(other, best, ties) }
  claim is_most_urgent(nodes, ties, model, best.lead)
}
