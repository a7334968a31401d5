// Why the merges, made again from single nodes, build the groups that the method had.

import ../explanation { gathered, is_built, is_true_merge, merges_build_groups }
import ../grouping { Grouping }
import ../groups { stands_for }
import ../merging { Step }
import ../plan { Form, Group, Merge, Plan }
import ../rules { is_parent, total_duration, total_weight }
import ../tree { Node }
import ../urgency { Candidate, Ties, is_more_urgent }
import ./mirroring { mirror_exchanges_totals }
import ./orders { in_form }
import ./queueing { all_are_queued }
import ./ranking { is_due_before, ties_for }
import ./reporting { are_merges_of, is_located, is_solved_as, place_found, reports }
import ./steps { is_next_step, joinings, settlings }
import ./validity { is_all_settled }

// What `gathered` is to merges, this is to the steps that they come from.
spec fn replayed(joined: [Step], lead: Int) -> [Int] {
  last = joined.last() else return [lead]
  earlier = joined[..joined.size - 1]
  own = replayed(earlier, lead)
  if last.into is some(into) and into == lead {
    own + replayed(earlier, last.group.lead)
  } else {
    own
  }
}

spec fn has_run(list: [Int], place: Int, run: [Int]) -> Bool {
  0 <= place <= list.size - run.size and list[place..place + run.size] == run
}

// The group of each lead is the replayed one. So is the run that each step's group has become.
pub spec fn match_replay(nodes: [Node], model: Grouping, steps: [Step]) -> Bool {
  opaque
  model.is_sound()
    and model.count() == nodes.size + 1
    and (every lead in 0..nodes.size {
      if model.is_lead(lead) { model.members[lead] == replayed(joinings(steps), lead) }
    })
    and every step in steps {
      is_kept(model, step, replayed(joinings(steps), step.group.lead))
    }
}

spec fn is_kept(model: Grouping, step: Step, run: [Int]) -> Bool {
  opaque
  lead = step.group.lead
  model.is_sound()
    and 0 <= lead < model.count()
    and not model.is_lead(lead)
    and run.size == step.size
    and has_run(model.members[model.lead_of[lead]], model.place[lead], run)
}

pub proof fn attaching_matches_replay(
  nodes: [Node],
  model: Grouping,
  steps: [Step],
  step: Step,
  into: Int,
) {
  require is_next_step(nodes, model, step, into), match_replay(nodes, model, steps)
  claim match_replay(nodes, model.attached(step.group.lead, into), steps + [step])

  after = model.attached(step.group.lead, into)
  (was, now) = (joinings(steps), joinings(steps + [step]))
  prove now == if into == nodes.size { was } else { was + [step] }
  prove (was + [step])[..was.size] == was
  prove every lead in 0..nodes.size + 1 {
    lead == into or replayed(now, lead) == replayed(was, lead)
  }

  prove into == nodes.size or replayed(now, into) == after.members[into]
  prove is_kept(after, step, replayed(now, step.group.lead))
  prove every earlier in steps { is_kept(after, earlier, replayed(now, earlier.group.lead)) } by {
    prove is_kept(model, earlier, replayed(was, earlier.group.lead))
    prove replayed(now, earlier.group.lead) == replayed(was, earlier.group.lead)
  }
}

// The run of the order that begins with each step's lead is the replayed one.
pub spec fn order_matches_replay(order: [Int], steps: [Step]) -> Bool {
  opaque
  every step in steps {
    run = replayed(joinings(steps), step.group.lead)
    run.size == step.size and every place, node in order {
      if node == step.group.lead { has_run(order, place, run) }
    }
  }
}

pub proof fn all_settled_matches_replay(
  nodes: [Node],
  model: Grouping,
  steps: [Step],
  order: [Int],
) {
  require is_all_settled(nodes, model, order), match_replay(nodes, model, steps)
  claim order_matches_replay(order, steps)
}

pub spec fn are_true_joinings(nodes: [Node], ties: Ties, joined: [Step]) -> Bool {
  opaque
  every at, step in joined { is_true_joining(nodes, ties, joined[..at], step) }
}

// What `is_true_merge` says, in terms of steps.
spec fn is_true_joining(nodes: [Node], ties: Ties, earlier: [Step], step: Step) -> Bool {
  opaque
  into = step.into else return false
  run = replayed(earlier, into)
  into != step.group.lead
    and (every other in earlier { other.group.lead != into })
    and (any parent in run { is_parent(nodes, parent, step.group.lead) })
    and any head: Candidate { is_duller(nodes, ties, into, run, head, step.group) }
}

// `head` stands for this lead and run, and is less urgent than `tail`.
spec fn is_duller(
  nodes: [Node],
  ties: Ties,
  lead: Int,
  run: [Int],
  head: Candidate,
  tail: Candidate,
) -> Bool {
  head.lead == lead
    and head.duration == total_duration(nodes, run)
    and head.weight == total_weight(nodes, run)
    and is_due_before(tail, head, ties)
}

pub proof fn next_joining_is_true(
  nodes: [Node],
  ties: Ties,
  model: Grouping,
  steps: [Step],
  queue: [Candidate],
  step: Step,
  into: Int,
) {
  require is_next_step(nodes, model, step, into), match_replay(nodes, model, steps)
  require all_are_queued(nodes, model, queue), are_true_joinings(nodes, ties, joinings(steps))
  require every other in queue { not is_more_urgent(other, step.group, ties) }
  claim are_true_joinings(nodes, ties, joinings(steps + [step]))

  was = joinings(steps)
  if into < nodes.size {
    run = replayed(was, into)
    prove every other in was { not model.is_lead(other.group.lead) }

    prove every head in queue {
      if head.lead == into and stands_for(head, nodes, model) {
        is_duller(nodes, ties, into, run, head, step.group)
      }
    }

    prove is_true_joining(nodes, ties, was, step)
  }
}

proof fn gathered_is_replayed(
  order: [Int],
  joined: [Step],
  merges: [Merge],
  lead: Int,
  form: Form,
) {
  require are_merges_of(order, joined, merges, form)
  decreases merges.size
  claim gathered(merges, lead, form) == in_form(replayed(joined, lead), form)

  if merges.last() is some(last) {
    count = merges.size - 1
    gathered_is_replayed(order, joined[..count], merges[..count], lead, form)
    gathered_is_replayed(order, joined[..count], merges[..count], last.group.lead, form)
  }
}

pub proof fn plan_is_built(
  nodes: [Node],
  solved: [Node],
  found: [Int],
  steps: [Step],
  plan: Plan,
  form: Form,
) {
  require is_solved_as(nodes, solved, form), reports(plan, found, steps, form)
  require order_matches_replay(found, steps),
    are_true_joinings(solved, ties_for(form), joinings(steps))
  claim merges_build_groups(nodes, plan.explanation(), form)

  (settled, joined) = (settlings(steps), joinings(steps))
  prove every at, group in in_form(plan.groups, form) {
    is_built(plan.explanation(), group, form)
  } by {
    // Citing the lemma spares the prover a long search, which each importer would repeat.
    located_group_is_built(found, steps, plan, settled[at], group, form)
  }

  prove every at, merge in plan.merges { is_built(plan.explanation(), merge.group, form) } by {
    located_group_is_built(found, steps, plan, joined[at], merge.group, form)
  }

  prove every at, merge in plan.merges { is_true_merge(nodes, plan.merges[..at], merge, form) } by {
    merge_is_true(nodes, solved, plan.order, joined, plan.merges, at, form)
  }
}

proof fn located_group_is_built(
  found: [Int],
  steps: [Step],
  plan: Plan,
  step: Step,
  group: Group,
  form: Form,
) {
  require reports(plan, found, steps, form), order_matches_replay(found, steps)
  require steps.has(step), is_located(plan.order, step, group, form)
  claim is_built(plan.explanation(), group, form)

  (start, run) = (place_found(found, group, form), replayed(joinings(steps), group.lead))
  prove found[start] == group.lead and run.size == step.size and has_run(found, start, run)
  gathered_is_replayed(plan.order, joinings(steps), plan.merges, group.lead, form)
}

proof fn merge_is_true(
  nodes: [Node],
  solved: [Node],
  order: [Int],
  joined: [Step],
  merges: [Merge],
  at: Int,
  form: Form,
) {
  require is_solved_as(nodes, solved, form), are_merges_of(order, joined, merges, form)
  require 0 <= at < merges.size, is_true_joining(solved, ties_for(form), joined[..at], joined[at])
  claim is_true_merge(nodes, merges[..at], merges[at], form)

  merge = merges[at]
  run = replayed(joined[..at], merge.into)
  gathered_is_replayed(order, joined[..at], merges[..at], merge.into, form)
  if form is :children_first { mirror_exchanges_totals(nodes, solved, run) }
}
