// How far the work has got, and the reasons why such a report is refused.

import ./plan { Form }
import ./tree { Node }

// Each node is known by its position in the whole list, and may be named at most once.
pub data Progress {
  time: Int = 0,              // When the rest of the work starts.
  done: List<Int> = [],       // In any order.
  committed: List<Int> = [],  // These go next, in exactly this order.
  blocked: List<Int> = [],    // These can't be done for now.
}

// A case that holds a number names the one that's at fault.
pub type ProgressProblem =
  | negative_time
  | unknown_node(Int)
  | named_twice(Int)
  | done_too_soon(Int)
  | committed_too_soon(Int)
  | finish_time_too_large

ProgressProblem is Shown {
  fn text(self) -> Text {
    match self {
      :negative_time => "the time is negative"
      :unknown_node(number) => "{number} isn't a node"
      :named_twice(node) => "node {node} is named twice"
      :done_too_soon(node) => "node {node} is done before its prerequisite"
      :committed_too_soon(node) => "node {node} is committed before its prerequisite"
      :finish_time_too_large => "a finishing time is above 2^63 - 1"
    }
  }
}

// Refuses progress that can't have been made through these nodes.
internal fn Progress.check(self, nodes: [Node], form: Form) fails ProgressProblem {
  if @time < 0 { fail :negative_time }
  places = places_in(@done + @committed + @blocked, nodes.size)
  latest = latest_prerequisites(nodes, form, places)
  for node in @done {
    if latest[node] >= @done.size { fail :done_too_soon(node) }
  }

  for at, node in @committed {
    if latest[node] >= @done.size + at { fail :committed_too_soon(node) }
  }
}

// Each node's place among the named ones. A node that isn't named counts as coming after them all.
fn places_in(named: [Int], count: Size) -> List<Int> fails ProgressProblem {
  var places = List.filled(count, Int(named.size))
  for place, node in named {
    if not (0 <= node < count) { fail :unknown_node(node) }
    if places[node] < place { fail :named_twice(node) }
    places[node] = place
  }

  places
}

// For each node, the latest place that one of its prerequisites has, or -1 if it has none.
fn latest_prerequisites(nodes: [Node], form: Form, places: [Int]) -> List<Int> {
  var latest = List.filled(nodes.size, -1)
  for child, node in nodes {
    parent = node.parent else continue
    (first, second) = form.in_turn(parent, child)
    latest[second] = max(latest[second], places[first])
  }

  latest
}
