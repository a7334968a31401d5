#!/bin/sh
# Releases a program that must not panic and must terminate, and that looks up every node and range
# that an answer names. A cached proof can hide a failure, so after a change to the claims or their
# lemmas, run this once with STET_CACHE set to an empty folder. It then takes about a minute.
. test/importer_setup.sh

# Each `panic` below states a promise of the package's. The release proves that none is reached.
cat > src/main.stet <<'END'
must not panic
must terminate

import local/horn { Form, Node, Progress }
import ./input { BadArgument, parse_node }

fn show_plan(nodes: [Node], form: Form) {
  plan = match form {
    :parents_first => horn.parents_first(nodes)
    :children_first => horn.children_first(nodes)
  }

  times = plan.order.map(node => plan.finish_times[node])
  durations = plan.order.map(node => nodes[node].duration)
  Console.print("order {plan.order} takes {durations}, at {times}")
  for group in plan.groups {
    members = plan.order[group.start..group.end]
    Console.print("group {members}, whose lead takes {nodes[group.lead].duration}")
  }

  for merge in plan.merges {
    (lead, into) = (merge.group.lead, merge.into)
    Console.print("merge {lead} (takes {nodes[lead].duration})")
    Console.print("  into {into} (takes {nodes[into].duration}) at {plan.finish_times[into]}")
  }
}

fn show_replan(nodes: [Node], form: Form, progress: Progress, skip: Bool) {
  plan = horn.replan(nodes, form, progress, skip)
  times = plan.order.map(node => plan.finish_times[node] else panic("each node has a time"))
  durations = plan.order.map(node => nodes[node].duration)
  Console.print("order {plan.order} takes {durations}, at {times}")
  for node in plan.skipped { Console.print("skipped {node} (takes {nodes[node].duration})") }
  for held in plan.held {
    Console.print("held {held.node} (weighs {nodes[held.node].weight})")
    Console.print("  by {held.cause} (takes {nodes[held.cause].duration})")
  }

  for group in plan.groups {
    time = plan.finish_times[group.lead] else panic("a lead has a time")
    Console.print("group {plan.order[group.start..group.end]}, whose lead is at {time}")
  }

  for merge in plan.merges {
    (lead, into) = (merge.group.lead, merge.into)
    lead_time = plan.finish_times[lead] else panic("a lead has a time")
    into_time = plan.finish_times[into] else panic("a target has a time")
    Console.print("merge {lead} at {lead_time}")
    Console.print("  into {into} (takes {nodes[into].duration}) at {into_time}")

    if progress.committed.has(into) { panic("a target isn't committed") }
    if not plan.order[progress.committed.size..].has(into) { panic("a target is in the order") }
  }
}

// The numbers in the arguments that begin with this prefix, such as "done=".
fn numbers_after(prefix: Str, args: [Setting]) -> List<Int> {
  args.filter_map(arg => (try arg.strip_prefix(prefix)).to_int())
}

fn main() {
  args = Env.args()
  [call, form_name, ..] = args else fail BadArgument {}
  form = Form.from_name(form_name) else fail BadArgument {}
  nodes = args.filter(arg => arg.contains(",")).map(arg => parse_node(arg))
  if call == "plan" {
    show_plan(nodes, form)
    return
  }

  progress = Progress {
    time: numbers_after("time=", args).first() else 0,
    done: numbers_after("done=", args),
    committed: numbers_after("committed=", args),
    blocked: numbers_after("blocked=", args),
  }

  show_replan(nodes, form, progress, skip: args.has("skip"))
}
END

stet release

# A parent and its child, which are one group only when the parent comes first.
pair="none,3,1 0,1,2"

expect_output plan parents_first $pair <<'END'
order [0, 1] takes [3, 1], at [3, 4]
group [0, 1], whose lead takes 3
merge 1 (takes 1)
  into 0 (takes 3) at 3
END

expect_output plan children_first $pair <<'END'
order [1, 0] takes [1, 3], at [1, 4]
group [1], whose lead takes 1
group [0], whose lead takes 3
END

# The pair follows a committed node, while a more urgent one is blocked.
expect_output replan parents_first $pair none,2,9 none,5,1 time=10 committed=3 blocked=2 <<'END'
order [3, 0, 1] takes [5, 3, 1], at [15, 18, 19]
held 2 (weighs 9)
  by 2 (takes 2)
group [0, 1], whose lead is at 18
merge 1 at 19
  into 0 (takes 3) at 18
END

expect_output replan children_first $pair none,2,9 none,5,1 time=10 committed=3 blocked=2 <<'END'
order [3, 1, 0] takes [5, 1, 3], at [15, 16, 19]
held 2 (weighs 9)
  by 2 (takes 2)
group [1], whose lead is at 16
group [0], whose lead is at 19
END

# A worthless node beside the pair is skipped.
expect_output replan parents_first $pair none,7,0 skip <<'END'
order [0, 1] takes [3, 1], at [3, 4]
skipped 2 (takes 7)
group [0, 1], whose lead is at 3
merge 1 at 4
  into 0 (takes 3) at 3
END

# A chain of three with a dull middle, then three urgent roots and a worthless one.
forest="none,5,2 0,3,0 1,1,20 none,2,90 none,4,50 none,6,60 none,7,0"

expect_output plan parents_first $forest <<'END'
order [3, 4, 5, 0, 1, 2, 6] takes [2, 4, 6, 5, 3, 1, 7], at [2, 6, 12, 17, 20, 21, 28]
group [3], whose lead takes 2
group [4], whose lead takes 4
group [5], whose lead takes 6
group [0, 1, 2], whose lead takes 5
group [6], whose lead takes 7
merge 2 (takes 1)
  into 1 (takes 3) at 20
merge 1 (takes 3)
  into 0 (takes 5) at 17
END

expect_output plan children_first $forest <<'END'
order [3, 2, 4, 5, 1, 0, 6] takes [2, 1, 4, 6, 3, 5, 7], at [2, 3, 7, 13, 16, 21, 28]
group [3], whose lead takes 2
group [2], whose lead takes 1
group [4], whose lead takes 4
group [5], whose lead takes 6
group [1, 0], whose lead takes 5
group [6], whose lead takes 7
merge 1 (takes 3)
  into 0 (takes 5) at 21
END

# The other four roots are done, committed, held and skipped, which leaves the chain to plan.
expect_output replan parents_first $forest time=5 done=3 committed=4 blocked=5 skip <<'END'
order [4, 0, 1, 2] takes [4, 5, 3, 1], at [9, 14, 17, 18]
skipped 6 (takes 7)
held 5 (weighs 60)
  by 5 (takes 6)
group [0, 1, 2], whose lead is at 14
merge 2 at 18
  into 1 (takes 3) at 17
merge 1 at 17
  into 0 (takes 5) at 14
END

expect_output replan children_first $forest time=5 done=3 committed=4 blocked=5 skip <<'END'
order [4, 2, 1, 0] takes [4, 1, 3, 5], at [9, 10, 13, 18]
skipped 6 (takes 7)
held 5 (weighs 60)
  by 5 (takes 6)
group [2], whose lead is at 10
group [1, 0], whose lead is at 18
merge 1 at 13
  into 0 (takes 5) at 18
END
