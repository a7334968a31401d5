// The groups and merges of a whole list's plan.

import horn { Form, Group, Merge, Node, Plan }
import random
import ./forms { plan_for }
import ./model

const guarded: List<Node> = [
  Node { duration: 2, weight: 3 },
  Node { duration: 3, weight: 0 },
  Node { parent: 1, duration: 1, weight: 20 },
  Node { parent: 1, duration: 5, weight: 1 },
]

test "a valuable child pulls its dull parent into a group" {
  plan = horn.parents_first(guarded)
  expect plan.merges
    == [Merge { group: Group { lead: 2, start: 1, end: 2, duration: 1, weight: 20 }, into: 1 }]
  expect plan.groups == [
    Group { lead: 1, start: 0, end: 2, duration: 4, weight: 20 },
    Group { lead: 0, start: 2, end: 3, duration: 2, weight: 3 },
    Group { lead: 3, start: 3, end: 4, duration: 5, weight: 1 },
  ]
}

test "a parent pulls a duller child into a group when children come first" {
  plan = horn.children_first([
    Node { duration: 1, weight: 20 },
    Node { parent: 0, duration: 3, weight: 0 },
    Node { duration: 2, weight: 3 },
  ])

  expect plan.merges
    == [Merge { group: Group { lead: 1, start: 0, end: 1, duration: 3, weight: 0 }, into: 0 }]
  expect plan.groups == [
    Group { lead: 0, start: 0, end: 2, duration: 4, weight: 20 },
    Group { lead: 2, start: 2, end: 3, duration: 2, weight: 3 },
  ]
}

// A parent and its child with the same ratio, listed each way round.
const parent_listed_first: List<Node> = [
  Node { duration: 2, weight: 4 },
  Node { parent: 0, duration: 1, weight: 2 },
]

const child_listed_first: List<Node> = [
  Node { parent: 1, duration: 1, weight: 2 },
  Node { duration: 2, weight: 4 },
]

test "a child that ties with its parent is merged only if it's listed first" {
  apart = horn.parents_first(parent_listed_first)
  expect apart is Plan { order: [0, 1], weighted_sum: 14, merges: [], .. }
  expect apart.groups.map(group => apart.order[group.start..group.end]) == [[0], [1]]

  merged = horn.parents_first(child_listed_first)
  expect merged is Plan { order: [1, 0], weighted_sum: 14, .. }
  expect merged.groups == [Group { lead: 1, start: 0, end: 2, duration: 3, weight: 6 }]
  expect merged.merges
    == [Merge { group: Group { lead: 0, start: 1, end: 2, duration: 1, weight: 2 }, into: 1 }]
}

test "when children come first, a child that ties is merged only if it's listed last" {
  merged = horn.children_first(parent_listed_first)
  expect merged is Plan { order: [1, 0], weighted_sum: 14, .. }
  expect merged.groups == [Group { lead: 0, start: 0, end: 2, duration: 3, weight: 6 }]
  expect merged.merges
    == [Merge { group: Group { lead: 1, start: 0, end: 1, duration: 1, weight: 2 }, into: 0 }]

  apart = horn.children_first(child_listed_first)
  expect apart is Plan { order: [0, 1], weighted_sum: 14, merges: [], .. }
  expect apart.groups.map(group => apart.order[group.start..group.end]) == [[0], [1]]
}

test "a group that grew is merged again" {
  plan = horn.children_first([
    Node { duration: 1, weight: 30 },
    Node { parent: 0, duration: 2, weight: 1 },
    Node { parent: 1, duration: 6, weight: 0 },
    Node { duration: 4, weight: 5 },
  ])

  expect plan.order == [2, 1, 0, 3] and plan.weighted_sum == 343
  expect plan.order.map(node => plan.finish_times[node]) == [6, 8, 9, 13]
  expect plan.merges == [
    Merge { group: Group { lead: 2, start: 0, end: 1, duration: 6, weight: 0 }, into: 1 },
    Merge { group: Group { lead: 1, start: 0, end: 2, duration: 8, weight: 1 }, into: 0 },
  ]
  expect plan.groups == [
    Group { lead: 0, start: 0, end: 3, duration: 9, weight: 31 },
    Group { lead: 3, start: 3, end: 4, duration: 4, weight: 5 },
  ]
}

// A group as the method by hand has it, with its nodes in their final order.
data Run { lead: Int, members: List<Int>, duration: Int, weight: Int }

fn Run.of(nodes: [Node], lead: Int, members: [Int]) -> Run {
  duration = members.sum(node => nodes[node].duration)
  Run { lead, members, duration, weight: members.sum(node => nodes[node].weight) }
}

fn Run.reported(plan: Plan, group: Group) -> Run {
  members = plan.order[group.start..group.end]
  Run { lead: group.lead, members, duration: group.duration, weight: group.weight }
}

// Parents-first takes the highest ratio and children-first the lowest. Both take 0/0 at once.
fn Run.is_taken_before(self, other: Run, form: Form) -> Bool {
  (mine, theirs) = (@ratio(form), other.ratio(form))
  lead_by = i128(mine.0) * theirs.1 - i128(theirs.0) * mine.1
  match form {
    :parents_first => lead_by > 0 or (lead_by == 0 and @lead < other.lead)
    :children_first => lead_by < 0 or (lead_by == 0 and @lead > other.lead)
  }
}

fn Run.ratio(self, form: Form) -> (Int, Int) {
  if @weight > 0 or @duration > 0 { return (@weight, @duration) }
  if form is :parents_first { (1, 0) } else { (0, 1) }
}

// The method on plain lists. Returns the final groups, and each merge with the lead that it joined.
fn by_hand(nodes: [Node], form: Form) -> (List<Run>, List<(Run, Int)>) {
  var open = List.filled_by(nodes.size, node => Run.of(nodes, node, [node]))
  var settled = List<Run>(), merges = List<(Run, Int)>()
  while not open.is_empty() {
    var best = 0
    for index, run in open {
      if run.is_taken_before(open[best], form) { best = index }
    }

    taken = open.remove(best)
    parent = nodes[taken.lead].parent
    if open.find_where(run => run.members.any(node => node == parent)) is some(index) {
      (lead, members) = (open[index].lead, open[index].members)
      joined = if form is :parents_first {
        members + taken.members
      } else {
        taken.members + members
      }

      open[index] = Run.of(nodes, lead, joined)
      merges.push((taken, lead))
    } else {
      settled.insert(if form is :parents_first { settled.size } else { 0 }, taken)
    }
  }

  (settled, merges)
}

test "the groups are those of the method done by hand" {
  form = each(Form.all)
  limit = each(2, 4, 100, Int.max_value() / 60)
  var rng = random.new(2)
  for _ in 0..200 {
    size = rng.below(61)
    nodes = model.random_forest(edit rng, size, limit)
    plan = plan_for(nodes, form)
    (settled, merges) = by_hand(nodes, form)
    expect plan.groups.map(group => Run.reported(plan, group)) == settled
    expect plan.merges.map(merge => (Run.reported(plan, merge.group), merge.into)) == merges

    // They cut up the whole order, and their ratios never rise.
    expect settled.flat_map(run => run.members) == plan.order
    for index in 1..settled.size {
      (earlier, later) = (settled[index - 1].ratio(form), settled[index].ratio(form))
      expect i128(earlier.0) * later.1 >= i128(later.0) * earlier.1
    }
  }
}
