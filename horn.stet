// Orders the nodes of a tree so that valuable ones are reached soonest while parents still come
// first, by Horn's method of merging groups.

pub module

must not panic

import ./explanation {
  groups_cover, has_true_groups, is_explained, is_ranked, merges_build_groups, names_only,
}
import ./holding
import ./merging
import ./plan
import ./progress
import ./progress_rules {
  are_the_held, are_the_skipped, beats_every_rest, duration_left, has_true_times_from, is_possible,
  is_true_progress_problem, is_valid_rest, leads_to_value,
}
import ./proofs/ancestry
import ./proofs/best_rest { is_best_order }
import ./proofs/mirroring
import ./proofs/remaining
import ./proofs/stability
import ./replanning
import ./rules {
  has_each_once, has_true_times, is_children_first, is_forest, is_in_range, is_or_waits_for,
  is_parents_first, is_true_problem, is_valid_order, keeps_good_list, weighted_sum, wins_tie,
}
import ./skipping
import ./tree

pub type Node = tree.Node
pub type Problem = tree.Problem
pub type Plan = plan.Plan
pub type Group = plan.Group
pub type Merge = plan.Merge
pub type Form = plan.Form
pub type Progress = progress.Progress
pub type ProgressProblem = progress.ProgressProblem
pub type Replan = replanning.Replan
pub type Held = holding.Held

// Finds the order with the least weighted sum of finishing times, of those that have each node
// after its parent. If several are as good, each place from the first on goes to the earliest node
// in `nodes` that can have it, except that a node with no duration and no weight wins a place from
// any node that has a duration. It takes O(n log n) time.
pub fn parents_first(nodes: [Node]) -> Plan fails Problem {
  // Numbers that are out of range are refused, and every node appears once, after its parent.
  claim if succeeds { is_in_range(nodes) and is_parents_first(nodes, result.order) }

  // The times, and each group's lead and totals, are right for that order.
  claim if succeeds {
    has_true_times(nodes, result) and has_true_groups(nodes, result.explanation(), :parents_first)
  }

  // The groups cut up the whole order, their ratios never rise, and each merge is made in its turn.
  claim if succeeds {
    groups_cover(result.groups, 0, result.order.size)
      and is_ranked(result.explanation(), :parents_first)
  }

  // Each merge joins a group to its parent's, and together they build exactly those groups.
  claim if succeeds {
    merges_build_groups(nodes, result.explanation(), :parents_first)
  }

  // Each node that a group or a merge names can be looked up in the list.
  claim if succeeds {
    names_only(result.explanation(), node => 0 <= node < nodes.size)
  }

  // If any order is valid, there's an answer that costs no more, and wins a tie.
  claim every other: List<Int> {
    if is_in_range(nodes) and is_parents_first(nodes, other) {
      succeeds
        and weighted_sum(nodes, result.order) <= weighted_sum(nodes, other)
        and if weighted_sum(nodes, result.order) == weighted_sum(nodes, other) {
          wins_tie(nodes, result.order, other, :parents_first)
        }
    }
  }

  // A list that's already in a best order stays as it is, unless it has a free node.
  claim if succeeds and is_parents_first(nodes, range_list(0, nodes.size)) {
    keeps_good_list(nodes, result.order)
  }

  // A refusal names a real fault, and the first of several.
  claim if fails problem { is_true_problem(nodes, problem) }

  claim terminates

  tree.check_ranges(nodes)
  merged = merging.merge_all(nodes, :lowest_first)
  proof stability.winner_keeps_good_list(nodes, merged.order, :parents_first)
  Plan.of(nodes, proof_only(nodes), merged, :parents_first)
}

// The same, for orders that have each node before its parent. If several are as good, each place
// from the last back goes to the latest node in `nodes` that can have it, except that a node with
// no duration and no weight wins a place from any node that has a weight.
pub fn children_first(nodes: [Node]) -> Plan fails Problem {
  // Numbers that are out of range are refused, and every node appears once, before its parent.
  claim if succeeds {
    is_in_range(nodes) and is_children_first(nodes, result.order)
  }

  // The times, and each group's lead and totals, are right for that order.
  claim if succeeds {
    has_true_times(nodes, result) and has_true_groups(nodes, result.explanation(), :children_first)
  }

  // The groups cut up the whole order, their ratios never rise, and each merge is made in its turn.
  claim if succeeds {
    groups_cover(result.groups, 0, result.order.size)
      and is_ranked(result.explanation(), :children_first)
  }

  // Each merge joins a group to its parent's, and together they build exactly those groups.
  claim if succeeds {
    merges_build_groups(nodes, result.explanation(), :children_first)
  }

  // Each node that a group or a merge names can be looked up in the list.
  claim if succeeds {
    names_only(result.explanation(), node => 0 <= node < nodes.size)
  }

  // If any order is valid, there's an answer that costs no more, and wins a tie from the end.
  claim every other: List<Int> {
    if is_in_range(nodes) and is_children_first(nodes, other) {
      succeeds
        and weighted_sum(nodes, result.order) <= weighted_sum(nodes, other)
        and if weighted_sum(nodes, result.order) == weighted_sum(nodes, other) {
          wins_tie(nodes, result.order.reversed(), other.reversed(), :children_first)
        }
    }
  }

  // A list that's already in a best order stays as it is, unless it has a free node.
  claim if succeeds and is_children_first(nodes, range_list(0, nodes.size)) {
    keeps_good_list(nodes, result.order)
  }

  // A refusal names a real fault, and the first of several.
  claim if fails problem { is_true_problem(nodes, problem) }

  claim terminates

  tree.check_ranges(nodes)
  mirror = tree.mirrored(nodes)
  proof mirroring.mirror_reverses_every_order(nodes, mirror)

  // A cycle that's found in the mirror is a cycle in the nodes.
  proof mirroring.mirror_keeps_ancestors(nodes, mirror)
  merged = merging.merge_all(mirror, :highest_first)
  proof mirroring.mirror_keeps_best(nodes, mirror, merged.order)
  proof stability.winner_keeps_good_list(nodes, merged.order.reversed(), :children_first)
  Plan.of(nodes, proof_only(mirror), merged, :children_first)
}

// Plans what's left, part-way through the work. `nodes` is the whole list, with its current
// durations and weights. The committed nodes go first. The others that aren't done, held or skipped
// follow, as `parents_first` or `children_first` would order them alone. It takes O(n log n) time.
//
// With `skip_worthless`, a node of weight 0 is skipped, unless it's done, committed or held, or a
// node that has a weight waits for it, whether that one is in the order or held.
pub fn replan(
  nodes: [Node],
  form: Form,
  progress: Progress = Progress {},
  skip_worthless: Bool = false,
) -> Replan fails Problem | ProgressProblem {
  // There's an answer exactly when the list and the progress are possible, and the times fit.
  claim succeeds
    == (is_forest(nodes)
      and is_possible(nodes, form, progress)
      and progress.time + duration_left(nodes, form, progress, skip_worthless) < 1 << 63)

  // A refusal names a real fault, and the first of several.
  claim if fails Problem(problem) { is_true_problem(nodes, problem) }
  claim if fails ProgressProblem(problem) {
    is_forest(nodes) and is_true_progress_problem(nodes, form, progress, skip_worthless, problem)
  }

  // Every node is done, held, skipped or in the order, and just one of those, once.
  claim if succeeds {
    has_each_once(
      progress.done + result.held.map(held => held.node) + result.skipped + result.order,
      nodes.size,
    )
  }

  // The held nodes are those that are blocked or wait for one that is, each with its cause.
  claim if succeeds { are_the_held(nodes, form, progress.blocked, result.held) }

  // The skipped nodes are those that aren't done, committed or held, and lead to nothing of value.
  claim if succeeds {
    are_the_skipped(nodes, form, progress, skip_worthless, result.skipped)
  }

  // Nothing is skipped unasked, and a node that has a weight never is.
  claim if succeeds {
    every node in result.skipped {
      skip_worthless and 0 <= node < nodes.size and nodes[node].weight == 0
    }
  }

  // Nor is a node that one with a weight waits for, whatever has become of that one.
  claim if succeeds {
    every node in result.skipped {
      every other in 0..nodes.size {
        if is_or_waits_for(nodes, form, other, node) { nodes[other].weight == 0 }
      }
    }
  }

  // With skipping on, only a committed node can be in the order for nothing. Any other serves a
  // valuable node that's in the order or held.
  claim if succeeds and skip_worthless {
    every node in result.order {
      progress.committed.has(node)
        or leads_to_value(nodes, form, result.order + result.held.map(held => held.node), node)
    }
  }

  // The committed nodes are first, and each node's prerequisites are done or come before it.
  claim if succeeds {
    is_valid_rest(nodes, form, progress, skip_worthless, result.order)
  }

  // Of all such orders, it costs the least, and wins any tie as it would in the two calls above.
  claim if succeeds {
    beats_every_rest(nodes, form, progress, skip_worthless, result.order)
  }

  // The times count on from the given one, and only the nodes in the order have them.
  claim if succeeds { has_true_times_from(progress.time, nodes, result) }

  // The groups and merges explain the order after the committed nodes, as in the two calls above.
  claim if succeeds {
    is_explained(nodes, form, result.explanation(), progress.committed.size)
  }

  // They name only nodes that are in the order and aren't committed, and so have a finishing time.
  claim if succeeds {
    names_only(
      result.explanation(),
      node => result.order[progress.committed.size..].has(node)
        and not progress.committed.has(node),
    )
  }

  claim if succeeds {
    names_only(
      result.explanation(),
      node => 0 <= node < nodes.size and result.finish_times[node] is not none,
    )
  }

  claim terminates

  // Planning the whole list refuses a bad one, even for a fault among the nodes left out. It also
  // gives a valid order, in which to follow what waits for what.
  whole = plan_in(nodes, form)
  progress.check(nodes, form)
  held = holding.find_held(nodes, form, whole.order, progress.blocked)
  (kept, skipped) = skipping.split(nodes, form, whole.order, progress, held, skip_worthless)
  part = replanning.cut(nodes, kept)
  part_plan = plan_in(part, form)
  proof remaining.resumed_order_meets_the_rules(
    nodes, form, progress, skip_worthless, whole.order, held, skipped, kept, part, part_plan.order,
  )
  Replan.of(nodes, form, progress, held, skipped, kept, proof_only(part), part_plan)
}

fn plan_in(nodes: [Node], form: Form) -> Plan fails Problem {
  claim succeeds == is_forest(nodes)
  claim if fails problem { is_true_problem(nodes, problem) }
  claim if succeeds { is_valid_order(nodes, form, result.order) }
  claim if succeeds { is_best_order(nodes, form, result.order) }
  claim if succeeds { is_explained(nodes, form, result.explanation(), 0) }
  claim if succeeds {
    names_only(result.explanation(), node => 0 <= node < nodes.size)
  }

  found = match form {
    :parents_first => parents_first(nodes)
    :children_first => children_first(nodes)
  }

  proof ancestry.valid_order_has_no_cycle(nodes, form, found.order)
  found
}
