// The plan of what's left. The *kept* nodes are those that aren't done, committed, held or skipped.
// They're cut out as a list of their own, the *part*, and its plan is put back in the caller's
// numbers, after the committed nodes.

import ./explanation { Explanation, is_explained, names_only }
import ./holding { Held }
import ./plan { Form, Group, Merge, Plan }
import ./progress { Progress, ProgressProblem }
import ./progress_rules { are_finish_times_from, has_true_times_from }
import ./proofs/bounds
import ./proofs/cutting { is_cut, renamed }
import ./proofs/orders { are_rising_nodes }
import ./proofs/restoring
import ./rules {
  are_distinct_nodes, has_each_once, is_forest, is_in_range, total_duration, total_weight,
  weighted_sum_from,
}
import ./tree { Node }

// Each node is known by its position in the whole list.
pub data Replan {
  // The committed nodes, and then all the others that aren't done, held or skipped.
  order: List<Int>,
  // When each node is finished, by node. A done, held or skipped node has none.
  finish_times: List<Int?>,
  // Each weight times its finishing time, added up over the nodes in the order.
  weighted_sum: i128,
  // The order after the committed nodes, cut into groups as in a Plan.
  groups: List<Group>,
  // How those groups were built up from single nodes, from the first step to the last.
  merges: List<Merge>,
  // The nodes that are blocked or wait for one that is, in the list's order.
  held: List<Held>,
  // The nodes that aren't worth doing, in the list's order. It's empty unless skipping is on.
  skipped: List<Int> = [],
}

internal spec fn Replan.explanation(self) -> Explanation {
  Explanation { order: @order, groups: @groups, merges: @merges }
}

// The kept nodes alone, numbered from 0. One whose parent is left out becomes a root.
pub fn cut(nodes: [Node], kept: [Int]) -> List<Node> {
  proved require is_forest(nodes), are_rising_nodes(kept, nodes.size)
  claim is_cut(nodes, kept, result)

  // The part has no fault of its own, so no refusal ever names a node by its number there.
  claim is_forest(result)

  var numbers = List<Int?>.filled(nodes.size, none)
  for number, node in kept {
    invariant numbers.size == nodes.size and every seen in 0..number { numbers[kept[seen]] == seen }
    invariant every other, found in numbers {
      if found is some(seen) { 0 <= seen < number and kept[seen] == other }
    }

    numbers[node] = number
  }

  part = kept.map(node => {
    parent = if nodes[node].parent is some(named) { numbers[named] } else { none }
    Node { ..nodes[node], parent }
  })

  proof cutting.cut_of_forest_is_forest(nodes, kept, part)
  part
}

// Puts the part's plan back in the caller's numbers, after the committed nodes, and times it.
internal fn Replan.of(
  nodes: [Node],
  form: Form,
  progress: Progress,
  take held: List<Held>,
  take skipped: List<Int>,
  kept: [Int],
  part: ProofOnly<List<Node>>,
  part_plan: Plan,
) -> Replan fails ProgressProblem {
  spec resumed = progress.committed + renamed(kept, part_plan.order)

  proved require is_in_range(nodes), progress.time >= 0, are_distinct_nodes(resumed, nodes.size)
  proved require is_cut(nodes, kept, part), has_each_once(part_plan.order, kept.size)
  proved require is_explained(part, form, part_plan.explanation(), 0),
    names_only(part_plan.explanation(), node => 0 <= node < kept.size)
  claim succeeds == (progress.time + total_duration(nodes, resumed) < 1 << 63)
  claim if fails problem { problem is :finish_time_too_large }
  claim if succeeds {
    result.order == resumed and result.held == old held and result.skipped == old skipped
  }

  claim if succeeds { has_true_times_from(progress.time, nodes, result) }
  claim if succeeds {
    is_explained(nodes, form, result.explanation(), progress.committed.size)
  }

  claim if succeeds {
    names_only(
      result.explanation(),
      node => kept.has(node) and result.order[progress.committed.size..].has(node),
    )
  }

  order = progress.committed + part_plan.order.map(number => kept[number])
  prove order == resumed
  (finish_times, weighted_sum) = time_from(progress.time, nodes, order)
  shift = progress.committed.size
  groups = part_plan.groups.map(group => restore(group, kept, shift))
  merges = part_plan.merges.map(merge => {
    Merge { group: restore(merge.group, kept, shift), into: kept[merge.into] }
  })

  answer = Replan { order, finish_times, weighted_sum, groups, merges, held, skipped }
  proof restoring.restored_plan_is_explained(
    nodes, form, progress.committed, kept, part, part_plan, answer,
  )
  proof restoring.restored_plan_names_the_rest(progress.committed, kept, part_plan, answer)
  answer
}

// Gives a group its lead's own number, and moves its range past the committed nodes.
fn restore(group: Group, kept: [Int], shift: Size) -> Group {
  proved require 0 <= group.lead < kept.size, 0 <= group.start < group.end <= kept.size

  Group { ..group, lead: kept[group.lead], start: group.start + shift, end: group.end + shift }
}

// Does the nodes in this order one at a time, with no pauses. It's apart from `time` in plan.stet
// because a Plan's times aren't optional, so sharing would cost one of them a second list and pass.
fn time_from(start: Int, nodes: [Node], order: [Int]) -> (List<Int?>, i128) fails ProgressProblem {
  proved require is_in_range(nodes), start >= 0, are_distinct_nodes(order, nodes.size)
  claim succeeds == (start + total_duration(nodes, order) < 1 << 63)
  claim if fails problem { problem is :finish_time_too_large }
  claim if succeeds { are_finish_times_from(start, nodes, order, result.0) }
  claim if succeeds { result.1 == weighted_sum_from(start, nodes, order) }

  var finish_times = List<Int?>.filled(nodes.size, none), now = start, weighted_sum = i128(0)
  for place, node in order {
    invariant now == start + total_duration(nodes, order[..place]) and now >= 0
    invariant weighted_sum == weighted_sum_from(start, nodes, order[..place])
    invariant 0 <= weighted_sum <= total_weight(nodes, order[..place]) * (1 << 63)
    invariant are_finish_times_from(start, nodes, order[..place], finish_times)

    proof bounds.distinct_nodes_fit(nodes, order[..place + 1])
    proof bounds.distinct_nodes_fit(nodes, order[place + 1..])
    now = now.checked_add(nodes[node].duration) else fail :finish_time_too_large
    finish_times[node] = now
    weighted_sum += i128(nodes[node].weight) * now
  }

  (finish_times, weighted_sum)
}
