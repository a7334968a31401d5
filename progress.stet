// How far the work has got, and the reasons why such a report is refused.

import ./plan { Form }
import ./progress_rules {
  are_ready_at_once, are_ready_in_turn, is_first_bad_name, is_possible, is_ready,
  is_true_progress_problem,
}
import ./rules { are_distinct_nodes, is_in_range, is_prerequisite }
import ./tree { Node }

// Each node is known by its position in the whole list, and may be named at most once.
pub data Progress {
  time: Int = 0,              // When the rest of the work starts.
  done: List<Int> = [],       // In any order.
  committed: List<Int> = [],  // These go next, in exactly this order.
  blocked: List<Int> = [],    // These can't be done for now.
}

// A case that holds a number names the one that's at fault.
pub type ProgressProblem =
  | negative_time
  | unknown_node(Int)
  | named_twice(Int)
  | done_too_soon(Int)
  | committed_too_soon(Int)
  | finish_time_too_large

ProgressProblem is Shown {
  fn text(self) -> Text {
    match self {
      :negative_time => "the time is negative"
      :unknown_node(number) => "{number} isn't a node"
      :named_twice(node) => "node {node} is named twice"
      :done_too_soon(node) => "node {node} is done before its prerequisite"
      :committed_too_soon(node) => "node {node} is committed before its prerequisite"
      :finish_time_too_large => "a finishing time is above 2^63 - 1"
    }
  }
}

// Refuses progress that can't have been made through these nodes.
internal fn Progress.check(self, nodes: [Node], form: Form) fails ProgressProblem {
  proved require is_in_range(nodes)
  claim if succeeds { is_possible(nodes, form, self) }
  claim if fails problem {
    every skip: Bool { is_true_progress_problem(nodes, form, self, skip, problem) }
  }

  if @time < 0 { fail :negative_time }
  places = places_in(@done + @committed + @blocked, nodes.size)
  latest = latest_prerequisites(nodes, form, places)
  for at, node in @done {
    invariant are_ready_at_once(nodes, form, @done, @done[..at])

    prove is_ready(nodes, form, @done, [], node) == (latest[node] < @done.size)
    if latest[node] >= @done.size { fail :done_too_soon(node) }
  }

  for at, node in @committed {
    invariant are_ready_in_turn(nodes, form, @done, @committed[..at])

    // The done nodes have the first places, and the committed ones have the next.
    prove is_ready(nodes, form, @done, @committed[..at], node) == (latest[node] < @done.size + at)
    if latest[node] >= @done.size + at { fail :committed_too_soon(node) }
  }
}

// Each node's place among the named ones. A node that isn't named counts as coming after them all.
fn places_in(named: [Int], count: Size) -> List<Int> fails ProgressProblem {
  claim if succeeds {
    are_distinct_nodes(named, count) and are_places(named, count, result)
  }

  claim if fails problem { is_first_bad_name(named, count, problem) }

  var places = List.filled(count, Int(named.size))
  for place, node in named {
    // So a node has an earlier place exactly if it has been named already.
    invariant every other, at in places {
      at == named.size or (0 <= at < place and named[at] == other)
    }

    // And each node that's been named keeps its place.
    invariant every at in 0..place { places[named[at]] == at }

    if not (0 <= node < count) { fail :unknown_node(node) }
    if places[node] < place { fail :named_twice(node) }
    places[node] = place
  }

  places
}

spec fn are_places(named: [Int], count: Int, places: [Int]) -> Bool {
  places.size == count
    and (every at, node in named { 0 <= node < count and places[node] == at })
    and every node, at in places {
      at == named.size or (0 <= at < named.size and named[at] == node)
    }
}

// For each node, the latest place that one of its prerequisites has, or -1 if it has none.
fn latest_prerequisites(nodes: [Node], form: Form, places: [Int]) -> List<Int> {
  proved require is_in_range(nodes), places.size == nodes.size
  claim result.size == nodes.size
  claim every second, place in result {
    every first in 0..nodes.size {
      if is_prerequisite(nodes, form, first, second) { places[first] <= place }
    }
  }

  claim every second, place in result {
    place == -1 or any first in 0..nodes.size {
      is_prerequisite(nodes, form, first, second) and places[first] == place
    }
  }

  var latest = List.filled(nodes.size, -1)
  for child, node in nodes {
    invariant every seen in 0..child {
      if nodes[seen].parent is some(above) {
        places[form.in_turn(above, seen).0] <= latest[form.in_turn(above, seen).1]
      }
    }

    parent = node.parent else continue
    (first, second) = form.in_turn(parent, child)
    latest[second] = max(latest[second], places[first])
  }

  latest
}
