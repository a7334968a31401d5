// Horn's method. The group with the most weight per unit of time loses nothing by coming straight
// after its parent's group, so the two can be treated as one from then on.

import ./groups { Groups }
import ./proofs/covering
import ./proofs/optimality
import ./proofs/queueing
import ./proofs/ranking
import ./proofs/replaying
import ./proofs/steps { are_whole, attaching_keeps_whole, joinings, settlings, start_at_leads }
import ./proofs/tie_rule { is_best_against }
import ./proofs/validity
import ./rules { is_in_range, is_own_ancestor, is_parents_first }
import ./tree { Node, Problem }
import ./urgency { Candidate, Ties }
import ./waiting { Waiting }

// A group as it was when it was attached. `into` is a lead, or none for the front.
pub data Step { group: Candidate, size: Size, into: Int? }

pub data Merged { order: List<Int>, steps: List<Step> }

// Returns the best order that has parents first.
pub fn merge_all(nodes: [Node], ties: Ties) -> Merged fails Problem {
  proved require is_in_range(nodes)
  claim if succeeds { is_parents_first(nodes, result.order) }
  claim if succeeds { start_at_leads(nodes, result.order, result.steps) }
  claim if succeeds { covering.fill(result.order, settlings(result.steps)) }
  claim if succeeds { ranking.fall_in_urgency(ties, result.steps) }
  claim if succeeds { replaying.order_matches_replay(result.order, result.steps) }
  claim if succeeds {
    replaying.are_true_joinings(nodes, ties, joinings(result.steps))
  }

  claim every other: List<Int> {
    if is_parents_first(nodes, other) {
      succeeds and is_best_against(nodes, ties, result.order, other)
    }
  }

  claim if fails problem {
    problem is :own_ancestor(node) and is_own_ancestor(nodes, node)
  }

  var groups = Groups.new(nodes), steps = List<Step>()
  var waiting = Waiting.new(List.filled_by(nodes.size, lead => groups.candidate(lead)), ties)
  proof optimality.singles_beat_all(nodes, ties)
  while waiting.pop() is some(best) {
    invariant validity.has_parents_first(nodes, groups.model())
    invariant queueing.all_are_queued(nodes, groups.model(), waiting.items())
    invariant queueing.leads_show_durations(nodes, groups.model())

    // Any valid order is no worse for keeping each of these groups together.
    invariant optimality.beats_all(nodes, ties, groups.model())

    // No group that a step has recorded is split.
    invariant are_whole(nodes, groups.model(), steps)
    invariant covering.fill_front(nodes, groups.model(), steps)
    invariant ranking.fall_in_urgency(ties, steps)
    invariant ranking.were_most_urgent(ties, groups.model(), steps, waiting.items())
    invariant replaying.match_replay(nodes, groups.model(), steps)
    invariant replaying.are_true_joinings(nodes, ties, joinings(steps))
    decreases (groups.model().group_count(), waiting.items().size)

    // A group that grows is queued again, and its earlier candidates are dropped here.
    if not groups.is_current(best) { continue }

    // Every node in a group descends from its lead, so only a cycle puts the lead's parent there.
    into = groups.lead_of(nodes[best.lead].parent else groups.front())
    if into == best.lead {
      proof optimality.cycle_has_no_valid_order(nodes, ties, groups.model(), best.lead)
      proof validity.members_descend_from_lead(nodes, groups.model(), best.lead)
      fail :own_ancestor(best.lead)
    }

    is_settled = into == groups.front()
    size = groups.size_of(best.lead)
    step = Step { group: best, size, into: if is_settled { none } else { into } }
    proof attaching_keeps_whole(nodes, groups.model(), steps, step, into)
    proof covering.attaching_keeps_front_filled(nodes, groups.model(), steps, step, into)
    proof validity.attaching_keeps_parents_first(nodes, groups.model(), best.lead, into)
    proof queueing.best_is_most_urgent(nodes, ties, groups.model(), waiting.items() + [best], best)
    proof optimality.attaching_still_beats_all(nodes, ties, groups.model(), best.lead, into)
    proof queueing.attaching_keeps_durations_shown(nodes, ties, groups.model(), best.lead, into)
    spec before = groups.model()
    spec queued = waiting.items() + [best]
    spec earlier = steps
    proof ranking.next_step_is_less_urgent(ties, before, steps, queued, step)
    proof replaying.next_joining_is_true(nodes, ties, before, steps, queued, step, into)
    proof replaying.attaching_matches_replay(nodes, before, steps, step, into)
    steps.push(step)
    groups.attach(best.lead, into)
    if not is_settled { waiting.push(groups.candidate(into)) }
    proof queueing.attaching_keeps_queued(nodes, before, queued, waiting.items(), best.lead, into)
    proof ranking.attaching_keeps_most_urgent(
      nodes,
      ties,
      before,
      earlier,
      queued,
      waiting.items(),
      step,
      into,
    )
  }

  order = groups.settled()
  proof validity.all_settled_is_valid(nodes, groups.model(), order)
  proof optimality.all_settled_is_best(nodes, ties, groups.model(), order)
  proof tie_rule.best_wins_every_tie(nodes, ties, order)
  proof replaying.all_settled_matches_replay(nodes, groups.model(), steps, order)
  Merged { order, steps }
}
