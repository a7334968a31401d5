// Why the groups and merges that explain the part's order explain the rest of the work too.

import ../explanation {
  gathered, is_built, is_explained, is_ranked, is_true_group, is_true_merge, names_only,
}
import ../plan { Form, Group, Merge, Plan }
import ../replanning { Replan }
import ../rules { descends_from, has_each_once }
import ../tree { Node }
import ./cutting { cut_keeps_climb, cut_keeps_totals, is_cut, renamed }

// `answer` is the part's plan, in the caller's numbers, and after the committed nodes.
spec fn is_restored(committed: [Int], kept: [Int], part_plan: Plan, answer: Replan) -> Bool {
  answer.order == committed + renamed(kept, part_plan.order)
    and answer.groups.size == part_plan.groups.size
    and (every at, group in part_plan.groups {
      is_moved(committed.size, kept, group, answer.groups[at])
    })
    and are_moved(committed.size, kept, part_plan.merges, answer.merges)
}

spec fn is_moved(shift: Int, kept: [Int], group: Group, moved: Group) -> Bool {
  0 <= group.lead < kept.size
    and moved.lead == kept[group.lead]
    and moved.start == group.start + shift
    and moved.end == group.end + shift
    and moved.duration == group.duration
    and moved.weight == group.weight
}

spec fn are_moved(shift: Int, kept: [Int], merges: [Merge], moved: [Merge]) -> Bool {
  moved.size == merges.size and every at, merge in merges {
    is_moved(shift, kept, merge.group, moved[at].group)
      and 0 <= merge.into < kept.size
      and moved[at].into == kept[merge.into]
  }
}

pub proof fn restored_plan_is_explained(
  nodes: [Node],
  form: Form,
  committed: [Int],
  kept: [Int],
  part: [Node],
  part_plan: Plan,
  answer: Replan,
) {
  require is_cut(nodes, kept, part),
    is_explained(part, form, part_plan.explanation(), 0),
    is_restored(committed, kept, part_plan, answer)
  claim is_explained(nodes, form, answer.explanation(), committed.size)

  prove every at, group in answer.groups {
    is_true_group(nodes, answer.order, group, form) and is_built(answer.explanation(), group, form)
  } by {
    moved_group_is_true(
      nodes,
      form,
      committed,
      kept,
      part,
      part_plan,
      answer,
      part_plan.groups[at],
      group,
    )
  }

  prove every at, merge in answer.merges {
    is_true_group(nodes, answer.order, merge.group, form)
      and is_built(answer.explanation(), merge.group, form)
  } by {
    moved_group_is_true(
      nodes,
      form,
      committed,
      kept,
      part,
      part_plan,
      answer,
      part_plan.merges[at].group,
      merge.group,
    )
  }

  prove every at, merge in answer.merges {
    is_true_merge(nodes, answer.merges[..at], merge, form)
  } by {
    moved_merge_is_true(
      nodes, form, committed.size, kept, part, part_plan.merges, answer.merges, at,
    )
  }

  prove is_ranked(answer.explanation(), form)
}

// The groups and merges name only kept nodes, which are all in the order after the committed ones.
pub proof fn restored_plan_names_the_rest(
  committed: [Int],
  kept: [Int],
  part_plan: Plan,
  answer: Replan,
) {
  require has_each_once(part_plan.order, kept.size), is_restored(committed, kept, part_plan, answer)
  claim names_only(
    answer.explanation(),
    node => kept.has(node) and answer.order[committed.size..].has(node),
  )

  prove every number, node in kept { renamed(kept, part_plan.order).has(node) } by {
    prove part_plan.order.has(number)
  }
}

proof fn moved_group_is_true(
  nodes: [Node],
  form: Form,
  committed: [Int],
  kept: [Int],
  part: [Node],
  part_plan: Plan,
  answer: Replan,
  group: Group,
  moved: Group,
) {
  require is_cut(nodes, kept, part),
    is_restored(committed, kept, part_plan, answer),
    is_moved(committed.size, kept, group, moved)
  require is_true_group(part, part_plan.order, group, form),
    is_built(part_plan.explanation(), group, form)
  claim is_true_group(nodes, answer.order, moved, form)
    and is_built(answer.explanation(), moved, form)

  run = part_plan.order[group.start..group.end]
  prove answer.order[moved.start..moved.end] == renamed(kept, run)
  cut_keeps_totals(nodes, kept, part, run)
  moved_merges_gather_the_same(
    committed.size, kept, part_plan.merges, answer.merges, group.lead, form,
  )
  pigeonhole_in_range(kept, node => node, 0, nodes.size)
  prove every at, node in renamed(kept, run) { descends_from(nodes, node, moved.lead) } by {
    cut_keeps_climb(nodes, kept, part, run[at], group.lead, part.size, nodes.size)
  }
}

proof fn moved_merge_is_true(
  nodes: [Node],
  form: Form,
  shift: Int,
  kept: [Int],
  part: [Node],
  merges: [Merge],
  moved: [Merge],
  at: Int,
) {
  require is_cut(nodes, kept, part), are_moved(shift, kept, merges, moved), 0 <= at < merges.size
  require is_true_merge(part, merges[..at], merges[at], form)
  claim is_true_merge(nodes, moved[..at], moved[at], form)

  joined = gathered(merges[..at], merges[at].into, form)
  moved_merges_gather_the_same(shift, kept, merges[..at], moved[..at], merges[at].into, form)
  cut_keeps_totals(nodes, kept, part, joined)
}

proof fn moved_merges_gather_the_same(
  shift: Int,
  kept: [Int],
  merges: [Merge],
  moved: [Merge],
  lead: Int,
  form: Form,
) {
  require kept.all_distinct(node => node),
    are_moved(shift, kept, merges, moved),
    0 <= lead < kept.size
  decreases merges.size
  claim gathered(moved, kept[lead], form) == renamed(kept, gathered(merges, lead, form))

  if merges.last() is some(last) {
    (earlier, moved_earlier) = (merges[..merges.size - 1], moved[..merges.size - 1])
    moved_merges_gather_the_same(shift, kept, earlier, moved_earlier, lead, form)
    moved_merges_gather_the_same(shift, kept, earlier, moved_earlier, last.group.lead, form)
  }
}
