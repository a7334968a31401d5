// The terms for the claims about planning again. Like those in rules.stet, they use none of the
// code that they judge, and nothing here is compiled.

import ./holding { Held }
import ./plan { Form }
import ./progress { Progress, ProgressProblem }
import ./replanning { Replan }
import ./rules {
  are_distinct_nodes, is_earliest_awaited, is_or_waits_for, is_prerequisite, total_duration,
  weight_of, weighted_sum_from, wins_tie,
}
import ./tree { Node }

pub spec fn is_held(nodes: [Node], form: Form, blocked: [Int], node: Int) -> Bool {
  any other in blocked { is_or_waits_for(nodes, form, node, other) }
}

// These are just the held nodes, in the list's order, and each has its own cause.
pub spec fn are_the_held(nodes: [Node], form: Form, blocked: [Int], held: [Held]) -> Bool {
  (every j, later in held {
    every i in 0..j { held[i].node < later.node }
  })
    and (every found in held {
      0 <= found.node < nodes.size and has_true_cause(nodes, form, blocked, found)
    })
    and every node in 0..nodes.size {
      is_held(nodes, form, blocked, node) == held.any(found => found.node == node)
    }
}

spec fn has_true_cause(nodes: [Node], form: Form, blocked: [Int], held: Held) -> Bool {
  if blocked.has(held.node) { return held.cause == held.node }
  is_earliest_awaited(nodes, form, blocked, held.node, held.cause)
}

// Each of the node's prerequisites is done, or is one of the earlier nodes.
pub spec fn is_ready(nodes: [Node], form: Form, done: [Int], earlier: [Int], node: Int) -> Bool {
  every first in 0..nodes.size {
    if is_prerequisite(nodes, form, first, node) { done.has(first) or earlier.has(first) }
  }
}

pub spec fn are_ready_at_once(nodes: [Node], form: Form, done: [Int], run: [Int]) -> Bool {
  every node in run { is_ready(nodes, form, done, [], node) }
}

pub spec fn are_ready_in_turn(nodes: [Node], form: Form, done: [Int], run: [Int]) -> Bool {
  every place, node in run { is_ready(nodes, form, done, run[..place], node) }
}

pub spec fn all_named(progress: Progress) -> [Int] {
  progress.done + progress.committed + progress.blocked
}

pub spec fn is_possible(nodes: [Node], form: Form, progress: Progress) -> Bool {
  progress.time >= 0
    and are_distinct_nodes(all_named(progress), nodes.size)
    and are_ready_at_once(nodes, form, progress.done, progress.done)
    and are_ready_in_turn(nodes, form, progress.done, progress.committed)
}

// The fault is real, and nothing that should be reported before it is wrong.
pub spec fn is_true_progress_problem(
  nodes: [Node],
  form: Form,
  progress: Progress,
  skip: Bool,
  problem: ProgressProblem,
) -> Bool {
  (done, committed) = (progress.done, progress.committed)
  has_good_names = progress.time >= 0 and are_distinct_nodes(all_named(progress), nodes.size)
  match problem {
    :negative_time => progress.time < 0
    :unknown_node(_) | :named_twice(_) => {
      progress.time >= 0 and is_first_bad_name(all_named(progress), nodes.size, problem)
    }
    :done_too_soon(named) => {
      has_good_names and any at, node in done {
        node == named
          and are_ready_at_once(nodes, form, done, done[..at])
          and not is_ready(nodes, form, done, [], node)
      }
    }
    :committed_too_soon(named) => {
      has_good_names and are_ready_at_once(nodes, form, done, done) and any at, node in committed {
        node == named
          and are_ready_in_turn(nodes, form, done, committed[..at])
          and not is_ready(nodes, form, done, committed[..at], node)
      }
    }
    :finish_time_too_large => {
      is_possible(nodes, form, progress)
        and progress.time + duration_left(nodes, form, progress, skip) >= 1 << 63
    }
  }
}

pub spec fn is_first_bad_name(numbers: [Int], count: Int, problem: ProgressProblem) -> Bool {
  any at, number in numbers {
    are_distinct_nodes(numbers[..at], count) and match problem {
      :unknown_node(named) => named == number and not (0 <= number < count)
      :named_twice(named) => named == number and numbers[..at].has(number)
      else => false
    }
  }
}

// It's up to the plan whether and when this node is done.
pub spec fn is_open(nodes: [Node], form: Form, progress: Progress, node: Int) -> Bool {
  not progress.done.has(node)
    and not progress.committed.has(node)
    and not is_held(nodes, form, progress.blocked, node)
}

// A node that has a weight is this one, or waits for it.
pub spec fn is_worth_doing(nodes: [Node], form: Form, node: Int) -> Bool {
  any other in 0..nodes.size {
    nodes[other].weight > 0 and is_or_waits_for(nodes, form, other, node)
  }
}

spec fn is_skipped(nodes: [Node], form: Form, progress: Progress, skip: Bool, node: Int) -> Bool {
  skip and is_open(nodes, form, progress, node) and not is_worth_doing(nodes, form, node)
}

// These are just the skipped nodes, in the list's order.
pub spec fn are_the_skipped(
  nodes: [Node],
  form: Form,
  progress: Progress,
  skip: Bool,
  skipped: [Int],
) -> Bool {
  (every j, later in skipped {
    0 <= later < nodes.size and every i in 0..j { skipped[i] < later }
  })
    and every node in 0..nodes.size {
      skipped.has(node) == is_skipped(nodes, form, progress, skip, node)
    }
}

// One of these nodes has a weight, and is this one or waits for it.
pub spec fn leads_to_value(nodes: [Node], form: Form, run: [Int], node: Int) -> Bool {
  any other in run {
    weight_of(nodes, other) > 0 and is_or_waits_for(nodes, form, other, node)
  }
}

pub spec fn is_left(nodes: [Node], form: Form, progress: Progress, skip: Bool, node: Int) -> Bool {
  not progress.done.has(node)
    and not is_held(nodes, form, progress.blocked, node)
    and not is_skipped(nodes, form, progress, skip, node)
}

pub spec fn duration_left(nodes: [Node], form: Form, progress: Progress, skip: Bool) -> Int {
  total_duration(
    nodes,
    range_list(0, nodes.size).filter(node => is_left(nodes, form, progress, skip, node)),
  )
}

// It has each node that's left once, starts with the committed ones, and has none too soon.
pub spec fn is_valid_rest(
  nodes: [Node],
  form: Form,
  progress: Progress,
  skip: Bool,
  order: [Int],
) -> Bool {
  are_distinct_nodes(order, nodes.size)
    and (every node in 0..nodes.size {
      order.has(node) == is_left(nodes, form, progress, skip, node)
    })
    and progress.committed.size <= order.size
    and order[..progress.committed.size] == progress.committed
    and are_ready_in_turn(nodes, form, progress.done, order)
}

// It's no worse than any valid order of what's left.
pub spec fn beats_every_rest(
  nodes: [Node],
  form: Form,
  progress: Progress,
  skip: Bool,
  order: [Int],
) -> Bool {
  every other: List<Int> {
    if is_valid_rest(nodes, form, progress, skip, other) {
      is_no_worse_from(progress.time, nodes, form, order, other)
    }
  }
}

// `a` costs less than `b`, or costs as much and wins the tie.
pub spec fn is_no_worse_from(time: Int, nodes: [Node], form: Form, a: [Int], b: [Int]) -> Bool {
  (ours, theirs) = (weighted_sum_from(time, nodes, a), weighted_sum_from(time, nodes, b))
  if ours != theirs { return ours < theirs }
  if form is :parents_first {
    wins_tie(nodes, a, b, form)
  } else {
    wins_tie(nodes, a.reversed(), b.reversed(), form)
  }
}

// This and the next are apart from their like in rules.stet because a Replan's times are optional.
pub spec fn has_true_times_from(time: Int, nodes: [Node], plan: Replan) -> Bool {
  plan.weighted_sum == weighted_sum_from(time, nodes, plan.order)
    and are_finish_times_from(time, nodes, plan.order, plan.finish_times)
}

// The nodes in the order have their finishing times, and no other node has one.
pub spec fn are_finish_times_from(time: Int, nodes: [Node], order: [Int], times: [Int?]) -> Bool {
  times.size == nodes.size
    and (every node, finish in times { order.has(node) or finish is none })
    and every place, node in order {
      0 <= node < times.size
        and times[node] is some(finish)
        and finish == time + total_duration(nodes, order[..place + 1])
    }
}

// This many nodes of the order were done on time, and were marked done, in any order. Those that
// were committed no longer are, and nothing else has changed.
pub spec fn has_done_on_time(
  nodes: [Node],
  before: Progress,
  order: [Int],
  count: Int,
  after: Progress,
) -> Bool {
  0 <= count <= order.size
    and after.time == before.time + total_duration(nodes, order[..count])
    and is_permutation(after.done, before.done + order[..count])
    and after.committed == before.committed[min(count, before.committed.size)..]
    and after.blocked == before.blocked
}
