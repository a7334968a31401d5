// Why the committed nodes, followed by a valid order of the kept ones, are a valid order of what's
// left.

import ../holding { Held }
import ../plan { Form }
import ../progress { Progress }
import ../progress_rules {
  all_named, are_ready_in_turn, are_the_held, are_the_skipped, duration_left, is_held, is_left,
  is_possible, is_valid_rest,
}
import ../rules {
  are_distinct_nodes, has_each_once, is_in_range, is_or_waits_for, is_prerequisite, is_valid_order,
  total_duration,
}
import ../tree { Node }
import ./ancestry { rank_follows_waiting, waiting_is_passed_on }
import ./cutting { is_cut, renamed }
import ./orders {
  are_rising_nodes, distinct_nodes_are_each_once, distinct_runs_join, same_nodes_are_a_permutation,
}
import ./worth { prerequisite_is_worth_doing }

// The kept nodes are those that aren't done, committed, held or skipped, in the list's order.
pub spec fn are_the_kept(
  nodes: [Node],
  form: Form,
  progress: Progress,
  skip: Bool,
  kept: [Int],
) -> Bool {
  are_rising_nodes(kept, nodes.size) and every node in 0..nodes.size {
    kept.has(node)
      == (is_left(nodes, form, progress, skip, node) and not progress.committed.has(node))
  }
}

// What it means for each list that no node is named twice.
pub proof fn named_nodes_are_apart(progress: Progress, count: Int) {
  require are_distinct_nodes(all_named(progress), count)
  claim are_distinct_nodes(progress.done, count) and are_distinct_nodes(progress.committed, count)
  claim are_distinct_nodes(progress.blocked, count)
  claim every node in progress.done {
    not progress.committed.has(node) and not progress.blocked.has(node)
  }

  claim every node in progress.committed { not progress.blocked.has(node) }
}

// A done or committed node waits only for others of those, and none of them is blocked.
proof fn started_nodes_are_not_held(nodes: [Node], form: Form, progress: Progress) {
  require is_in_range(nodes), is_possible(nodes, form, progress)
  claim every node in progress.done + progress.committed {
    not is_held(nodes, form, progress.blocked, node)
  }

  started = progress.done + progress.committed

  prove every node in started {
    every other in progress.blocked { not is_or_waits_for(nodes, form, node, other) }
  } by {
    if is_or_waits_for(nodes, form, node, other) {
      rank_follows_waiting(nodes, form, at => if started.has(at) { 0 } else { 1 }, node, other)
    }
  }
}

// `whole_order` is a valid order of all the nodes, and `part_order` is one of the part.
pub proof fn resumed_order_is_valid(
  nodes: [Node],
  form: Form,
  progress: Progress,
  skip: Bool,
  whole_order: [Int],
  kept: [Int],
  part: [Node],
  part_order: [Int],
) {
  require is_in_range(nodes),
    is_valid_order(nodes, form, whole_order),
    is_possible(nodes, form, progress)
  require are_the_kept(nodes, form, progress, skip, kept), is_cut(nodes, kept, part)
  require is_valid_order(part, form, part_order)
  claim is_valid_rest(nodes, form, progress, skip, progress.committed + renamed(kept, part_order))

  named_nodes_are_apart(progress, nodes.size)
  started_nodes_are_not_held(nodes, form, progress)
  renamed_order_has_kept(nodes.size, kept, part_order)
  rest = renamed(kept, part_order)
  order = progress.committed + rest
  prove are_distinct_nodes(order, nodes.size)
  prove every place, node in rest {
    every first in 0..nodes.size {
      if is_prerequisite(nodes, form, first, node) {
        progress.done.has(first) or progress.committed.has(first) or rest[..place].has(first)
      }
    }
  } by {
    prerequisite_is_not_held(nodes, form, progress.blocked, whole_order, first, node)
    prerequisite_is_worth_doing(nodes, form, whole_order, first, node)
    if kept.has(first) {
      kept_prerequisite_is_earlier(nodes, form, kept, part, part_order, first, place)
    }
  }
}

pub proof fn ready_runs_join(nodes: [Node], form: Form, done: [Int], start: [Int], rest: [Int]) {
  require are_ready_in_turn(nodes, form, done, start)
  require every place, node in rest {
    every first in 0..nodes.size {
      if is_prerequisite(nodes, form, first, node) {
        done.has(first) or start.has(first) or rest[..place].has(first)
      }
    }
  }

  claim are_ready_in_turn(nodes, form, done, start + rest)
}

proof fn renamed_order_has_kept(count: Int, kept: [Int], part_order: [Int]) {
  require are_rising_nodes(kept, count), has_each_once(part_order, kept.size)
  claim are_distinct_nodes(renamed(kept, part_order), count)
  claim every node in 0..count { renamed(kept, part_order).has(node) == kept.has(node) }
}

proof fn prerequisite_is_not_held(
  nodes: [Node],
  form: Form,
  blocked: [Int],
  whole_order: [Int],
  first: Int,
  second: Int,
) {
  require is_in_range(nodes), is_valid_order(nodes, form, whole_order)
  require is_prerequisite(nodes, form, first, second), not is_held(nodes, form, blocked, second)
  claim not is_held(nodes, form, blocked, first)

  if blocked.first_where(other => is_or_waits_for(nodes, form, first, other)) is some(other) {
    waiting_is_passed_on(nodes, form, whole_order, first, second, other)
  }
}

proof fn kept_prerequisite_is_earlier(
  nodes: [Node],
  form: Form,
  kept: [Int],
  part: [Node],
  part_order: [Int],
  first: Int,
  place: Int,
) {
  require is_cut(nodes, kept, part),
    is_valid_order(part, form, part_order),
    0 <= place < part_order.size
  require kept.has(first), is_prerequisite(nodes, form, first, renamed(kept, part_order)[place])
  claim renamed(kept, part_order)[..place].has(first)
}

pub proof fn rest_takes_the_time_left(
  nodes: [Node],
  form: Form,
  progress: Progress,
  skip: Bool,
  order: [Int],
) {
  require is_valid_rest(nodes, form, progress, skip, order)
  claim total_duration(nodes, order) == duration_left(nodes, form, progress, skip)

  same_nodes_are_a_permutation(
    order,
    nodes.size,
    node => is_left(nodes, form, progress, skip, node),
  )
}

pub proof fn no_node_is_lost(
  nodes: [Node],
  form: Form,
  progress: Progress,
  skip: Bool,
  held: [Held],
  skipped: [Int],
  order: [Int],
) {
  require is_in_range(nodes), is_possible(nodes, form, progress)
  require are_the_held(nodes, form, progress.blocked, held),
    is_valid_rest(nodes, form, progress, skip, order)
  require are_the_skipped(nodes, form, progress, skip, skipped)
  claim has_each_once(progress.done + held.map(found => found.node) + skipped + order, nodes.size)

  named_nodes_are_apart(progress, nodes.size)
  started_nodes_are_not_held(nodes, form, progress)
  waiting = held.map(found => found.node)
  prove are_distinct_nodes(waiting, nodes.size)
  prove every node in 0..nodes.size {
    waiting.has(node) == is_held(nodes, form, progress.blocked, node)
  }

  // Joining one run at a time spares the prover a long search, which each importer would repeat.
  distinct_runs_join(progress.done, waiting, nodes.size)
  distinct_runs_join(progress.done + waiting, skipped, nodes.size)
  distinct_runs_join(progress.done + waiting + skipped, order, nodes.size)
  distinct_nodes_are_each_once(progress.done + waiting + skipped + order, nodes.size)
}
