// The result: an order, what follows from it, and the groups that explain it.

import ./explanation {
  Explanation, groups_cover, has_true_groups, is_ranked, merges_build_groups, names_only,
}
import ./merging { Merged, Step }
import ./proofs/bounds
import ./proofs/history { steps_explain }
import ./proofs/naming
import ./proofs/orders { in_form }
import ./proofs/ranking { ties_for }
import ./proofs/reporting { are_groups_of, are_merges_of, is_solved_as }
import ./proofs/steps { joinings, settlings }
import ./rules { are_finish_times, has_each_once, has_true_times, is_in_range, total_duration }
import ./tree { Node }

pub data Plan {
  // The nodes, from first to last.
  order: List<Int>,
  // When each node is finished, by node and not by place in the order. The work starts at time 0.
  finish_times: List<Int>,
  // Each node's weight times its finishing time, added up.
  weighted_sum: i128,
  // The order, cut into the groups that were left at the end. Each has at least as much weight per
  // unit of time as the next.
  groups: List<Group>,
  // How those groups were built up from single nodes, from the first step to the last.
  merges: List<Merge>,
}

internal spec fn Plan.explanation(self) -> Explanation {
  Explanation { order: @order, groups: @groups, merges: @merges }
}

// The nodes in `order[start..end]`, which are done together, and their totals. They all descend
// from the lead, which is the first of them, or the last when children come first.
pub data Group { lead: Int, start: Int, end: Int, duration: Int, weight: Int }

// One step of the method: this group was attached to its parent's, whose lead is `into`.
pub data Merge { group: Group, into: Int }

pub type Form = parents_first | children_first

internal fn Form.opposite(self) -> Form {
  match self {
    :parents_first => :children_first
    :children_first => :parents_first
  }
}

// A parent and its child, with the one that's the other's prerequisite first.
internal fn Form.in_turn(self, parent: Int, child: Int) -> (Int, Int) {
  match self {
    :parents_first => (parent, child)
    :children_first => (child, parent)
  }
}

// `merged` is the method's answer for `solved`: the nodes, or their mirror when children come
// first.
internal fn Plan.of(
  nodes: [Node],
  solved: ProofOnly<List<Node>>,
  take merged: Merged,
  form: Form,
) -> Plan {
  proved require is_in_range(nodes), has_each_once(merged.order, nodes.size)
  proved require is_solved_as(nodes, solved, form)
  proved require steps_explain(solved, ties_for(form), merged.order, merged.steps)
  claim result.order == in_form(old merged.order, form)
  claim has_true_times(nodes, result) and has_true_groups(nodes, result.explanation(), form)
  claim groups_cover(result.groups, 0, result.order.size) and is_ranked(result.explanation(), form)
  claim merges_build_groups(nodes, result.explanation(), form)
  claim names_only(result.explanation(), node => 0 <= node < nodes.size)

  Merged { order: found, steps } = take merged
  order = if form is :parents_first { found } else { found.reversed() }
  (finish_times, weighted_sum) = time(nodes, order)
  (groups, merges) = explain(order, steps, form)
  plan = Plan { order, finish_times, weighted_sum, groups, merges }
  proof history.plan_is_explained(nodes, solved, old merged.order, steps, plan, form)
  proof naming.true_plan_names_only_nodes(nodes, plan, form)
  plan
}

// Does the nodes one at a time in this order, with no pauses.
fn time(nodes: [Node], order: [Int]) -> (List<Int>, i128) {
  proved require is_in_range(nodes), has_each_once(order, nodes.size)
  claim result.0.size == nodes.size and are_finish_times(nodes, order, result.0)
  claim result.1 == rules.weighted_sum(nodes, order)

  var finish_times = List.filled(nodes.size, 0), now = 0, weighted_sum = i128(0)
  for place, node in order {
    invariant now == total_duration(nodes, order[..place])
    invariant weighted_sum == rules.weighted_sum(nodes, order[..place])
    invariant finish_times.size == nodes.size
      and are_finish_times(nodes, order[..place], finish_times)

    proof bounds.start_of_order_fits(nodes, order, place + 1)
    now += nodes[node].duration
    finish_times[node] = now
    weighted_sum += i128(nodes[node].weight) * now
  }

  (finish_times, weighted_sum)
}

fn explain(order: [Int], steps: [Step], form: Form) -> (List<Group>, List<Merge>) {
  proved require has_each_once(order, order.size)
  proved require every step in steps { 0 <= step.group.lead < order.size }
  claim are_groups_of(order, settlings(steps), in_form(result.0, form), form)
  claim are_merges_of(order, joinings(steps), result.1, form)

  proof orders.each_once_is_an_arrangement(order, order.size)
  var places = List.filled(order.size, 0)
  for place, node in order {
    invariant places.size == order.size and every done in 0..place { places[order[done]] == done }

    places[node] = place
  }

  var groups = List<Group>(), merges = List<Merge>()
  for at, step in steps {
    invariant are_groups_of(order, settlings(steps[..at]), groups, form)
    invariant are_merges_of(order, joinings(steps[..at]), merges, form)

    group = locate(step, places[step.group.lead], form)
    if step.into is some(into) { merges.push(Merge { group, into }) } else { groups.push(group) }
  }

  if form is :children_first { groups.reverse() }
  (groups, merges)
}

// A group is never split, so it's still beside its lead, which is at this place in the order.
fn locate(step: Step, place: Size, form: Form) -> Group {
  (lead, duration, weight) = (step.group.lead, step.group.duration, step.group.weight)
  match form {
    :parents_first => Group { lead, start: place, end: place + step.size, duration, weight }
    :children_first => {
      Group {
        lead,
        start: place + 1 - step.size,
        end: place + 1,
        duration: weight,
        weight: duration,
      }
    }
  }
}
