#!/bin/sh
# Adds the package to a new project, as README.md says to, and releases a small program that must
# not panic. An importer proves the package again in its own way, so it can fail where this project
# passes. This has to take under a minute, so anything more belongs in slow/importer.sh.
set -eu

package=$PWD
scratch=$(mktemp -d)
trap 'rm -rf "$scratch"' EXIT
cd "$scratch"
stet new user tool empty > /dev/null
cd user
stet add "$package" local/horn

# The list comes from the arguments, so the proofs can rely on nothing but the package's claims.
cat > src/main.stet <<'END'
must not panic

import local/horn { Node, Progress }

data BadNode {}

fn parse(text: Str) -> Node {
  [parent, duration, weight] = text.split(',').list() else fail BadNode {}
  Node {
    parent: parent.to_int(),
    duration: duration.to_int() else fail BadNode {},
    weight: weight.to_int() else fail BadNode {},
  }
}

fn main() {
  nodes = Env.args().map(arg => parse(arg))
  for merge in horn.parents_first(nodes).merges {
    Console.print("parents first, into {merge.into}, which takes {nodes[merge.into].duration}")
  }

  for merge in horn.children_first(nodes).merges {
    Console.print("children first, into {merge.into}, which takes {nodes[merge.into].duration}")
  }

  rest = horn.replan(nodes, :parents_first, Progress { time: 5, done: [0] })
  Console.print("again, {rest.order}")
  for merge in rest.merges {
    time = rest.finish_times[merge.into] else panic("a target has a time")
    Console.print("{merge.group.lead} into {merge.into}, which is finished at {time}")
  }
}
END

stet release
out/main none,5,2 0,3,0 1,1,20 > printed
diff - printed <<'END'
parents first, into 1, which takes 3
parents first, into 0, which takes 5
children first, into 0, which takes 5
again, [1, 2]
2 into 1, which is finished at 8
END
