// What planning again adds to model.tests, written as plainly as possible, and progress to try it
// on. It calls none of the package.

import horn { Form, Held, Node, Progress, ProgressProblem }
import random
import ./model { all_nodes, is_ready }

fn waited_for(nodes: [Node], form: Form, node: Int) -> List<Int> {
  prerequisites = all_nodes(nodes).filter(other => {
    if form is :parents_first { nodes[node].parent == other } else { nodes[other].parent == node }
  })

  prerequisites + prerequisites.flat_map(other => waited_for(nodes, form, other))
}

pub fn held(nodes: [Node], form: Form, blocked: [Int]) -> List<Held> {
  all_nodes(nodes).filter_map(node => {
    if blocked.has(node) { return some(Held { node, cause: node }) }
    cause = try waited_for(nodes, form, node).filter(other => blocked.has(other)).min()
    some(Held { node, cause })
  })
}

// The nodes that aren't done, committed or held.
fn open(nodes: [Node], form: Form, progress: Progress) -> List<Int> {
  left_out = progress.done
    + progress.committed
    + held(nodes, form, progress.blocked).map(found => found.node)

  all_nodes(nodes).filter(node => not left_out.has(node))
}

// The open nodes of weight 0, but for those that an open or held node with a weight waits for.
pub fn skipped(nodes: [Node], form: Form, progress: Progress, skip: Bool) -> List<Int> {
  if not skip { return [] }

  undecided = open(nodes, form, progress)
  unfinished = undecided + held(nodes, form, progress.blocked).map(found => found.node)
  awaited = unfinished
    .filter(node => nodes[node].weight > 0)
    .flat_map(node => waited_for(nodes, form, node))

  undecided.filter(node => nodes[node].weight == 0 and not awaited.has(node))
}

// The nodes that aren't done, committed, held or skipped.
pub fn kept(nodes: [Node], form: Form, progress: Progress, skip: Bool) -> List<Int> {
  dropped = skipped(nodes, form, progress, skip)
  open(nodes, form, progress).filter(node => not dropped.has(node))
}

pub fn first_fault(nodes: [Node], form: Form, progress: Progress, skip: Bool) -> ProgressProblem? {
  if progress.time < 0 { return :negative_time }

  named = progress.done + progress.committed + progress.blocked
  for at, number in named {
    if nodes.get(number) is none { return :unknown_node(number) }
    if named[..at].has(number) { return :named_twice(number) }
  }

  for node in progress.done {
    if not is_ready(nodes, form, progress.done, node) { return :done_too_soon(node) }
  }

  for at, node in progress.committed {
    earlier = progress.done + progress.committed[..at]
    if not is_ready(nodes, form, earlier, node) { return :committed_too_soon(node) }
  }

  left = progress.committed + kept(nodes, form, progress, skip)
  end = progress.time + left.sum(node => i128(nodes[node].duration))
  if end > Int.max_value() { :finish_time_too_large } else { none }
}

pub fn finish_times(nodes: [Node], time: Int, order: [Int]) -> List<Int?> {
  all_nodes(nodes)
    .map(node => order.find(node).map(_ => time + model.finish_time(nodes, order, node)))
}

// Progress that can really be made: the start of a random valid order, and some blocked nodes.
pub fn random_progress(edit rng: random.Rng, nodes: [Node], form: Form) -> Progress {
  var order = List<Int>()
  for _ in nodes {
    ready =
      all_nodes(nodes).filter(node => not order.has(node) and is_ready(nodes, form, order, node))
    order.push(ready[rng.below(ready.size)])
  }

  started = rng.below(rng.below(nodes.size + 1) + 1)
  finished = rng.below(started + 1)
  var done = copy order[..finished], later = copy order[started..]
  rng.shuffle(edit done)
  rng.shuffle(edit later)
  blocked = later.first_items(rng.below(4))
  Progress { time: rng.below(50), done, committed: order[finished..started], blocked }
}
