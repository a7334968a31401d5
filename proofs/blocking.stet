// Why passing the earliest blocked node along each link, once, finds every held node's cause.

import ../plan { Form }
import ../progress_rules { is_earliest_blocker, is_held, is_or_waits_for }
import ../rules { is_in_range }
import ../tree { Node }
import ./ancestry { rank_follows_waiting }

// What's been found for each node is blocked, and is that node or one that it waits for.
pub spec fn are_real_blockers(nodes: [Node], form: Form, blocked: [Int], found: [Int?]) -> Bool {
  found.size == nodes.size and every node, entry in found {
    if entry is some(blocker) {
      blocked.has(blocker) and is_or_waits_for(nodes, form, node, blocker)
    }
  }
}

pub spec fn include_blocked(blocked: [Int], found: [Int?]) -> Bool {
  every node in blocked { 0 <= node < found.size and blocker_of(found, node) <= node }
}

// Having no blocker counts as having one after all of the nodes.
spec fn blocker_of(found: [Int?], node: Int) -> Int {
  if 0 <= node < found.size and found[node] is some(blocker) {
    min(blocker, found.size)
  } else {
    found.size
  }
}

// Across the link from this child to its parent, the one that waits has a blocker at least as
// early.
pub spec fn is_passed_on(nodes: [Node], form: Form, found: [Int?], child: Int) -> Bool {
  if 0 <= child < nodes.size and nodes[child].parent is some(parent) {
    (first, second) = if form is :parents_first { (parent, child) } else { (child, parent) }
    blocker_of(found, second) <= blocker_of(found, first)
  } else {
    true
  }
}

pub spec fn are_earliest_blockers(
  nodes: [Node],
  form: Form,
  blocked: [Int],
  found: [Int?],
) -> Bool {
  found.size == nodes.size and every node, entry in found {
    if entry is some(blocker) {
      is_earliest_blocker(nodes, form, blocked, node, blocker)
    } else {
      not is_held(nodes, form, blocked, node)
    }
  }
}

pub proof fn passing_on_finds_earliest(nodes: [Node], form: Form, blocked: [Int], found: [Int?]) {
  require is_in_range(nodes),
    are_real_blockers(nodes, form, blocked, found),
    include_blocked(blocked, found)
  require every child in 0..nodes.size { is_passed_on(nodes, form, found, child) }
  claim are_earliest_blockers(nodes, form, blocked, found)

  prove every node in 0..nodes.size {
    every other in blocked {
      if is_or_waits_for(nodes, form, node, other) { blocker_of(found, node) <= other }
    }
  } by {
    rank_follows_waiting(nodes, form, at => -blocker_of(found, at), node, other)
  }
}
