// Horn's method. The group with the most weight per unit of time loses nothing by coming straight
// after its parent's group, so the two can be treated as one from then on.

import ./groups { Groups }
import ./proofs/history { is_recorded, steps_explain }
import ./proofs/optimality
import ./proofs/queueing
import ./proofs/tie_rule { is_best_against }
import ./proofs/validity
import ./rules { is_in_range, is_own_ancestor, is_parents_first }
import ./tree { Node, Problem }
import ./urgency { Candidate, Ties }
import ./waiting { Waiting }

// A group as it was when it was attached. `into` is a lead, or none for the front.
pub data Step { group: Candidate, size: Size, into: Int? }

pub data Merged { order: List<Int>, steps: List<Step> }

// Returns the best order that has parents first.
pub fn merge_all(nodes: [Node], ties: Ties) -> Merged fails Problem {
  proved require is_in_range(nodes)
  claim if succeeds { is_parents_first(nodes, result.order) }
  claim if succeeds { steps_explain(nodes, ties, result.order, result.steps) }
  claim every other: List<Int> {
    if is_parents_first(nodes, other) {
      succeeds and is_best_against(nodes, ties, result.order, other)
    }
  }

  claim if fails problem {
    problem is :own_ancestor(node) and is_own_ancestor(nodes, node)
  }

  var groups = Groups.new(nodes), steps = List<Step>()
  var waiting = Waiting.new(List.filled_by(nodes.size, lead => groups.candidate(lead)), ties)
  proof optimality.singles_beat_all(nodes, ties)
  proof history.singles_are_recorded(nodes, ties, groups.model(), steps, waiting.items())
  while waiting.pop() is some(best) {
    invariant validity.has_parents_first(nodes, groups.model())
    invariant queueing.all_are_queued(nodes, groups.model(), waiting.items())
    invariant queueing.leads_show_durations(nodes, groups.model())

    // Any valid order is no worse for keeping each of these groups together.
    invariant optimality.beats_all(nodes, ties, groups.model())

    // The steps so far say how these groups were built, and why in that order.
    invariant is_recorded(nodes, ties, groups.model(), steps, waiting.items())
    decreases (groups.model().group_count(), waiting.items().size)

    // A group that grows is queued again, and its earlier candidates are dropped here.
    if not groups.is_current(best) { continue }

    // Every node in a group descends from its lead, so only a cycle puts the lead's parent there.
    into = groups.lead_of(nodes[best.lead].parent else groups.front())
    if into == best.lead {
      proof optimality.cycle_has_no_valid_order(nodes, ties, groups.model(), best.lead)
      proof validity.members_descend_from_lead(nodes, groups.model(), best.lead)
      fail :own_ancestor(best.lead)
    }

    is_settled = into == groups.front()
    size = groups.size_of(best.lead)
    step = Step { group: best, size, into: if is_settled { none } else { into } }
    spec model = groups.model()
    spec earlier = steps
    spec queue = waiting.items() + [best]
    proof validity.attaching_keeps_parents_first(nodes, model, best.lead, into)
    proof queueing.best_is_most_urgent(nodes, ties, model, queue, best)
    proof queueing.attaching_keeps_durations_shown(nodes, ties, model, best.lead, into)
    proof optimality.attaching_still_beats_all(nodes, ties, model, best.lead, into)
    steps.push(step)
    groups.attach(best.lead, into)
    if not is_settled { waiting.push(groups.candidate(into)) }
    proof queueing.attaching_keeps_queued(nodes, model, queue, waiting.items(), best.lead, into)
    proof history.attaching_is_recorded(
      nodes,
      ties,
      model,
      earlier,
      queue,
      waiting.items(),
      step,
      into,
    )
  }

  order = groups.settled()
  proof validity.all_settled_is_valid(nodes, groups.model(), order)
  proof optimality.all_settled_is_best(nodes, ties, groups.model(), order)
  proof tie_rule.best_wins_every_tie(nodes, ties, order)

  // The front is now the whole order, so what's recorded of its groups explains that.
  proof history.all_settled_is_explained(nodes, ties, groups.model(), steps, waiting.items(), order)
  Merged { order, steps }
}
