// Why passing marks along each link, once, leaves every node with the earliest that can reach it.

import ../plan { Form }
import ../rules { is_earliest_awaited, is_in_range, is_or_waits_for }
import ../tree { Node }
import ./ancestry { rank_follows_waiting }

// Each node's mark started at a marked node, which is that node or one that it waits for.
pub spec fn are_real_marks(nodes: [Node], form: Form, marked: [Int], marks: [Int?]) -> Bool {
  marks.size == nodes.size and every node, entry in marks {
    if entry is some(mark) {
      marked.has(mark) and is_or_waits_for(nodes, form, node, mark)
    }
  }
}

pub spec fn include_marked(marked: [Int], marks: [Int?]) -> Bool {
  every node in marked { 0 <= node < marks.size and mark_of(marks, node) <= node }
}

// Having no mark counts as having one after all of the nodes.
spec fn mark_of(marks: [Int?], node: Int) -> Int {
  if 0 <= node < marks.size and marks[node] is some(mark) {
    min(mark, marks.size)
  } else {
    marks.size
  }
}

// Across the link from this child to its parent, the one that waits has a mark at least as early.
pub spec fn is_passed_on(nodes: [Node], form: Form, marks: [Int?], child: Int) -> Bool {
  if 0 <= child < nodes.size and nodes[child].parent is some(parent) {
    (first, second) = if form is :parents_first { (parent, child) } else { (child, parent) }
    mark_of(marks, second) <= mark_of(marks, first)
  } else {
    true
  }
}

pub spec fn are_earliest_marks(nodes: [Node], form: Form, marked: [Int], marks: [Int?]) -> Bool {
  marks.size == nodes.size and every node, entry in marks {
    if entry is some(mark) {
      is_earliest_awaited(nodes, form, marked, node, mark)
    } else {
      every other in marked { not is_or_waits_for(nodes, form, node, other) }
    }
  }
}

pub proof fn passing_on_finds_earliest(nodes: [Node], form: Form, marked: [Int], marks: [Int?]) {
  require is_in_range(nodes),
    are_real_marks(nodes, form, marked, marks),
    include_marked(marked, marks)
  require every child in 0..nodes.size { is_passed_on(nodes, form, marks, child) }
  claim are_earliest_marks(nodes, form, marked, marks)

  prove every node in 0..nodes.size {
    every other in marked {
      if is_or_waits_for(nodes, form, node, other) { mark_of(marks, node) <= other }
    }
  } by {
    rank_follows_waiting(nodes, form, at => -mark_of(marks, at), node, other)
  }
}
