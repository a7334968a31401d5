// The terms for the claims that a plan's groups and merges explain its order. Like those in
// rules.stet, they use none of the code that they judge, and nothing here is compiled.

import ./plan { Form, Group, Merge }
import ./rules { descends_from, is_parent, total_duration, total_weight }
import ./tree { Node }

// What a Plan and a Replan have in common: an order, and the groups and merges that explain it.
pub spec data Explanation { order: List<Int>, groups: List<Group>, merges: List<Merge> }

// The groups and merges explain the order from this place on, and leave out the nodes before it.
pub spec fn is_explained(nodes: [Node], form: Form, explanation: Explanation, start: Int) -> Bool {
  has_true_groups(nodes, explanation, form)
    and groups_cover(explanation.groups, start, explanation.order.size)
    and (every merge in explanation.merges { merge.group.start >= start })
    and is_ranked(explanation, form)
    and merges_build_groups(nodes, explanation, form)
}

pub spec fn has_true_groups(nodes: [Node], explanation: Explanation, form: Form) -> Bool {
  (every group in explanation.groups { is_true_group(nodes, explanation.order, group, form) })
    and every merge in explanation.merges {
      is_true_group(nodes, explanation.order, merge.group, form)
    }
}

// It's a run of the order, with that run's totals, and the lead at one end is everyone's ancestor.
pub spec fn is_true_group(nodes: [Node], order: [Int], group: Group, form: Form) -> Bool {
  0 <= group.start < group.end <= order.size
    and group.lead == order[if form is :parents_first { group.start } else { group.end - 1 }]
    and group.duration == total_duration(nodes, order[group.start..group.end])
    and group.weight == total_weight(nodes, order[group.start..group.end])
    and every node in order[group.start..group.end] { descends_from(nodes, node, group.lead) }
}

// The groups follow each other with no gap or overlap, from one place in the order to the other.
pub spec fn groups_cover(groups: [Group], start: Int, end: Int) -> Bool {
  (every at, group in groups { group.start == end_of_first(groups, at, start) })
    and end_of_first(groups, groups.size, start) == end
}

spec fn end_of_first(groups: [Group], count: Int, start: Int) -> Int {
  require 0 <= count <= groups.size

  if count == 0 { start } else { groups[count - 1].end }
}

// Every node that the groups and merges name passes this test: each lead, and each merge's target.
pub spec fn names_only(explanation: Explanation, is_allowed: fn(Int) -> Bool) -> Bool {
  (every group in explanation.groups { is_allowed(group.lead) })
    and every merge in explanation.merges {
      is_allowed(merge.group.lead) and is_allowed(merge.into)
    }
}

// Starting from single nodes, each merge can be made in its turn, and together they build exactly
// the groups that the plan mentions.
pub spec fn merges_build_groups(nodes: [Node], explanation: Explanation, form: Form) -> Bool {
  (every at, merge in explanation.merges {
    is_true_merge(nodes, explanation.merges[..at], merge, form)
  })
    and (every merge in explanation.merges { is_built(explanation, merge.group, form) })
    and every group in explanation.groups { is_built(explanation, group, form) }
}

// After the earlier merges, `into` still leads another group, which holds the parent and whose own
// turn hasn't come.
pub spec fn is_true_merge(nodes: [Node], earlier: [Merge], merge: Merge, form: Form) -> Bool {
  joined = gathered(earlier, merge.into, form)
  duration = total_duration(nodes, joined)
  rank = Rank { lead: merge.into, duration, weight: total_weight(nodes, joined) }
  merge.into != merge.group.lead
    and (every other in earlier { other.group.lead != merge.into })
    and (any parent in joined { is_parent(nodes, parent, merge.group.lead) })
    and is_taken_before(rank_of(merge.group), rank, form)
}

pub spec fn is_built(explanation: Explanation, group: Group, form: Form) -> Bool {
  0 <= group.start <= group.end <= explanation.order.size
    and explanation.order[group.start..group.end] == gathered(explanation.merges, group.lead, form)
}

// The lead, and all that these merges attach to it, in order.
pub spec fn gathered(merges: [Merge], lead: Int, form: Form) -> [Int] {
  last = merges.last() else return [lead]
  earlier = merges[..merges.size - 1]
  own = gathered(earlier, lead, form)
  if last.into != lead { return own }

  attached = gathered(earlier, last.group.lead, form)
  if form is :parents_first { own + attached } else { attached + own }
}

// The groups' ratios never rise, and the merges were made in the order of theirs.
pub spec fn is_ranked(explanation: Explanation, form: Form) -> Bool {
  (every j, later in explanation.groups {
    every i in 0..j {
      ranks_above(rank_of(explanation.groups[i]), rank_of(later), form)
    }
  })
    and every j, later in explanation.merges {
      every i in 0..j {
        is_taken_before(rank_of(explanation.merges[i].group), rank_of(later.group), form)
      }
    }
}

// What decides when a group's turn comes.
pub spec data Rank { lead: Int, duration: Int, weight: Int }

pub spec fn rank_of(group: Group) -> Rank {
  Rank { lead: group.lead, duration: group.duration, weight: group.weight }
}

// The method takes the highest group first, or the lowest when children come first.
pub spec fn is_taken_before(a: Rank, b: Rank, form: Form) -> Bool {
  if form is :parents_first { ranks_above(a, b, form) } else { ranks_above(b, a, form) }
}

// `a` has more weight per unit of time than `b`, or as much and the earlier lead.
pub spec fn ranks_above(a: Rank, b: Rank, form: Form) -> Bool {
  (a_weight, a_duration) = ratio(a, form)
  (b_weight, b_duration) = ratio(b, form)
  a_weight * b_duration > b_weight * a_duration
    or (a_weight * b_duration == b_weight * a_duration and a.lead < b.lead)
}

// 0/0 counts as the highest ratio, or as the lowest when children come first.
spec fn ratio(rank: Rank, form: Form) -> (Int, Int) {
  if rank.weight != 0 or rank.duration != 0 { return (rank.weight, rank.duration) }
  if form is :parents_first { (1, 0) } else { (0, 1) }
}
