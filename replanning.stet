// The plan of what's left. The nodes that can still be ordered are cut out as a list of their own,
// and that list's plan is put back in the caller's numbers, after the committed nodes.

import ./holding { Held }
import ./plan { Group, Merge, Plan }
import ./progress { Progress, ProgressProblem }
import ./tree { Node }

// Each node is known by its position in the whole list.
pub data Replan {
  // The committed nodes, and then all the others that are neither done nor held.
  order: List<Int>,
  // When each node is finished, by node. A done or held node has none.
  finish_times: List<Int?>,
  // Each weight times its finishing time, added up over the nodes in the order.
  weighted_sum: i128,
  // The order after the committed nodes, cut into groups as in a Plan.
  groups: List<Group>,
  // How those groups were built up from single nodes, from the first step to the last.
  merges: List<Merge>,
  // The nodes that are blocked or wait for one that is, in the list's order.
  held: List<Held>,
}

// The nodes that aren't done, committed or held, in the list's order.
pub fn find_others(count: Size, progress: Progress, held: [Held]) -> List<Int> {
  var is_other = List.filled(count, true)
  for node in progress.done + progress.committed + held.map(found => found.node) {
    is_other[node] = false
  }

  List.filled_by(count, node => Int(node)).filter(node => is_other[node])
}

// The kept nodes alone, numbered from 0. One whose parent is left out becomes a root.
pub fn cut(nodes: [Node], kept: [Int]) -> List<Node> {
  var numbers = List<Int?>.filled(nodes.size, none)
  for number, node in kept { numbers[node] = number }

  kept.map(node => {
    parent = if nodes[node].parent is some(named) { numbers[named] } else { none }
    Node { ..nodes[node], parent }
  })
}

// `plan` is the plan of `cut(nodes, others)`.
internal fn Replan.of(
  nodes: [Node],
  progress: Progress,
  take held: List<Held>,
  others: [Int],
  plan: Plan,
) -> Replan fails ProgressProblem {
  order = progress.committed + plan.order.map(number => others[number])
  (finish_times, weighted_sum) = time_from(progress.time, nodes, order)
  shift = progress.committed.size
  groups = plan.groups.map(group => restore(group, others, shift))
  merges = plan.merges.map(merge => {
    Merge { group: restore(merge.group, others, shift), into: others[merge.into] }
  })

  Replan { order, finish_times, weighted_sum, groups, merges, held }
}

// Gives a group its lead's own number, and moves its range past the committed nodes.
fn restore(group: Group, others: [Int], shift: Size) -> Group {
  Group { ..group, lead: others[group.lead], start: group.start + shift, end: group.end + shift }
}

// Does the nodes in this order one at a time, with no pauses.
fn time_from(start: Int, nodes: [Node], order: [Int]) -> (List<Int?>, i128) fails ProgressProblem {
  var finish_times = List<Int?>.filled(nodes.size, none), now = start, weighted_sum = i128(0)
  for node in order {
    now = now.checked_add(nodes[node].duration) else fail :finish_time_too_large
    finish_times[node] = now
    weighted_sum += i128(nodes[node].weight) * now
  }

  (finish_times, weighted_sum)
}
