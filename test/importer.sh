#!/bin/sh
# Releases a small program that must not panic, and that looks up each merge's target. This has to
# take under a minute, so anything more belongs in slow/importer.sh.
. test/importer_setup.sh

cat > src/main.stet <<'END'
must not panic

import local/horn { Progress }
import ./input { parse_node }

fn main() {
  nodes = Env.args().map(arg => parse_node(arg))
  for merge in horn.parents_first(nodes).merges {
    Console.print("parents first, into {merge.into}, which takes {nodes[merge.into].duration}")
  }

  for merge in horn.children_first(nodes).merges {
    Console.print("children first, into {merge.into}, which takes {nodes[merge.into].duration}")
  }

  rest = horn.replan(nodes, :parents_first, Progress { time: 5, done: [0] })
  Console.print("again, {rest.order}")
  for merge in rest.merges {
    time = rest.finish_times[merge.into] else panic("a target has a time")
    Console.print("{merge.group.lead} into {merge.into}, which is finished at {time}")
  }
}
END

stet release

expect_output none,5,2 0,3,0 1,1,20 <<'END'
parents first, into 1, which takes 3
parents first, into 0, which takes 5
children first, into 0, which takes 5
again, [1, 2]
2 into 1, which is finished at 8
END
