#!/bin/sh
# Adds the package to a new project, as README.md says to, and releases a program that relies on
# its proofs. An importer proves them again in its own way, so it can fail where this project passes.
# A cached proof can hide that, so after a change to merge_all or its lemmas, run this once with
# STET_CACHE set to an empty folder. It then takes about a minute, so test/ has a smaller one.
set -eu

package=$PWD
scratch=$(mktemp -d)
trap 'rm -rf "$scratch"' EXIT
cd "$scratch"
stet new user tool empty > /dev/null
cd user
stet add "$package" local/horn

# The program only passes if it can rely on each call to end, not to panic, and to return nodes and
# ranges that are in bounds, and a finishing time for each node in the order.
cat > src/main.stet <<'END'
must not panic
must terminate

import local/horn { Node, Progress }

data BadNode {}

fn parse(text: Str) -> Node {
  [parent, duration, weight] = text.split(',').list() else fail BadNode {}
  Node {
    parent: parent.to_int(),
    duration: duration.to_int() else fail BadNode {},
    weight: weight.to_int() else fail BadNode {},
  }
}

// Looks up every node that an answer names, in a list that could be of any size.
fn look_up_all(nodes: [Node], progress: Progress, skip: Bool) {
  down = horn.parents_first(nodes)
  Console.print("down: {down.order.map(node => nodes[node].duration)}")
  for group in down.groups { Console.print("lead: {nodes[group.lead].duration}") }
  for merge in down.merges {
    (lead, target) = (nodes[merge.group.lead], nodes[merge.into])
    Console.print("merge: {lead.duration} into {target.duration}, at {down.finish_times[merge.into]}")
  }

  up = horn.children_first(nodes)
  Console.print("up: {up.order.map(node => nodes[node].duration)}")
  for group in up.groups { Console.print("lead: {nodes[group.lead].duration}") }
  for merge in up.merges {
    (lead, target) = (nodes[merge.group.lead], nodes[merge.into])
    Console.print("merge: {lead.duration} into {target.duration}, at {up.finish_times[merge.into]}")
  }

  for form in horn.Form.all {
    rest = horn.replan(nodes, form, progress, skip)
    Console.print("again: {rest.order.map(node => nodes[node].duration)}")
    for node in rest.skipped { Console.print("skipped: {nodes[node].duration}") }
    for held in rest.held {
      Console.print("held: {nodes[held.node].duration} by {nodes[held.cause].duration}")
    }

    for group in rest.groups {
      Console.print("lead at {rest.finish_times[group.lead] else panic("a lead has a time")}")
    }

    for merge in rest.merges {
      lead = rest.finish_times[merge.group.lead] else panic("a lead has a time")
      target = rest.finish_times[merge.into] else panic("a target has a time")
      Console.print("merge at {lead} into {nodes[merge.into].duration}, at {target}")

      if progress.committed.has(merge.into) { panic("a target isn't committed") }
      if not rest.order[progress.committed.size..].has(merge.into) { panic("it's in the order") }
    }
  }
}

fn main() {
  nodes = [Node { duration: 3, weight: 1 }, Node { parent: 0, duration: 1, weight: 2 }]

  down = horn.parents_first(nodes)
  for node in down.order { Console.print("{node} at {down.finish_times[node]}") }
  for group in down.groups { Console.print("{down.order[group.start..group.end]}") }

  up = horn.children_first(nodes)
  for node in up.order { Console.print("{node} at {up.finish_times[node]}") }
  for group in up.groups { Console.print("{up.order[group.start..group.end]}") }

  more = nodes[..] + [Node { duration: 2, weight: 9 }, Node { duration: 5, weight: 1 }]
  progress = Progress { time: 10, committed: [3], blocked: [2] }
  for form in horn.Form.all {
    rest = horn.replan(more, form, progress)
    for node in rest.order {
      Console.print("{node} at {rest.finish_times[node] else panic("it has a time")}")
    }

    for group in rest.groups { Console.print("{rest.order[group.start..group.end]}") }
    for held in rest.held { Console.print("{held.node} is held, and weighs {more[held.node].weight}") }
  }

  spare = nodes[..] + [Node { duration: 7, weight: 0 }]
  lean = horn.replan(spare, :parents_first, skip_worthless: true)
  for node in lean.skipped { Console.print("{node} is skipped, which saves {spare[node].duration}") }

  given = Env.args().map(arg => parse(arg))
  look_up_all(given, Progress { time: 5, done: [3], committed: [4], blocked: [5] }, skip: true)
}
END

stet release
out/main none,5,2 0,3,0 1,1,20 none,2,90 none,4,50 none,6,60 none,7,0 > printed
diff - printed <<'END'
0 at 3
1 at 4
[0, 1]
1 at 1
0 at 4
[1]
[0]
3 at 15
0 at 18
1 at 19
[0, 1]
2 is held, and weighs 9
3 at 15
1 at 16
0 at 19
[1]
[0]
2 is held, and weighs 9
2 is skipped, which saves 7
down: [2, 4, 6, 5, 3, 1, 7]
lead: 2
lead: 4
lead: 6
lead: 5
lead: 7
merge: 1 into 3, at 20
merge: 3 into 5, at 17
up: [2, 1, 4, 6, 3, 5, 7]
lead: 2
lead: 1
lead: 4
lead: 6
lead: 5
lead: 7
merge: 3 into 5, at 21
again: [4, 5, 3, 1]
skipped: 7
held: 6 by 6
lead at 14
merge at 18 into 3, at 17
merge at 17 into 5, at 14
again: [4, 1, 3, 5]
skipped: 7
held: 6 by 6
lead at 10
lead at 18
merge at 13 into 5, at 18
END
