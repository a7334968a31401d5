// Orders trees of a million nodes, and plans them again part-way through, in shapes that would be
// slow or overflow the stack if the package scanned, copied or recursed. It prints the time that
// each call takes, and fails if one is far slower than it should be.

import horn { Form, Node, Plan, Progress }
import random

const size = 1_000_000

// Each takes a few seconds at most, and a quadratic method would take many minutes.
const time_limit = 30s

type Shape = bushy | rising_chain | falling_chain | star | all_tied | broom | mostly_folders

fn node_at(shape: Shape, index: Int, edit rng: random.Rng) -> Node {
  (parent, duration, weight) = match shape {
    :bushy => (rng.below(max(index, 1)), rng.below(1000), rng.below(1000))
    :rising_chain => (index - 1, size - index, index)
    :falling_chain => (index - 1, index, size - index)
    :star => (0, if index == 0 { 1 << 40 } else { rng.below(1000) }, rng.below(1000))
    :all_tied => (index / 2, 1, 1)
    // The handle becomes one group, and then each bristle has to find its lead from the far end.
    :broom => if index < size / 2 { (index - 1, 1, 1 + index) } else { (size / 2 - 1, 1, 1) }
    :mostly_folders => (rng.below(max(index, 1)), rng.below(4) / 3, rng.below(4) / 3)
  }

  Node { parent: if index == 0 { none } else { parent }, duration, weight }
}

fn is_valid(nodes: [Node], plan: Plan, form: Form) -> Bool {
  places = Map.of(List.filled_by(plan.order.size, at => (plan.order[at], at)), pair => pair)
  plan.order.size == nodes.size and every index, node in nodes {
    places.has(index)
      and if node.parent is some(parent) {
        match form {
          :parents_first => places[parent] < places[index]
          :children_first => places[index] < places[parent]
        }
      } else {
        true
      }
  }
}

fn plan_for(nodes: [Node], form: Form) -> Plan {
  match form {
    :parents_first => horn.parents_first(nodes)
    :children_first => horn.children_first(nodes)
  }
}

fn report_time(title: Str, start: MonotonicTime) {
  time = Clock.monotonic() - start
  Console.print("{title}: {time}")
  if time > time_limit { panic("that's far too slow") }
}

// A quarter of the plan is done, and the next is committed. Every other node of the last quarter is
// blocked, so that in a chain each held node waits for many.
fn plan_again(title: Str, nodes: [Node], plan: Plan, form: Form) {
  quarter = size / 4
  done = plan.order[..quarter].reversed()
  progress = Progress {
    time: plan.finish_times[done[0]],
    done,
    committed: plan.order[quarter..2 * quarter],
    blocked: List.filled_by(quarter / 2, at => plan.order[3 * quarter + 2 * at]),
  }

  start = Clock.monotonic()
  again = horn.replan(nodes, form, progress)
  report_time("{title}, again", start)
  if (done + again.order + again.held.map(held => held.node)).sorted() != plan.order.sorted() {
    panic("a node was lost or repeated")
  }

  if progress.committed.any(node => again.finish_times[node] != plan.finish_times[node]) {
    panic("a committed node's time has moved")
  }
}

// Only the middle third keeps its weight, so that in a chain each valuable node waits for many that
// are worthless, and as many again are skipped.
fn plan_with_skipping(title: Str, nodes: [Node], form: Form) {
  sparse = List.filled_by(size, at => if at * 3 / size == 1 {
    nodes[at]
  } else {
    Node { ..nodes[at], weight: 0 }
  })

  start = Clock.monotonic()
  plan = horn.replan(sparse, form, skip_worthless: true)
  report_time("{title}, skipping {plan.skipped.size}", start)
  if (plan.order + plan.skipped).sorted() != List.filled_by(size, node => Int(node)) {
    panic("a node was lost or repeated")
  }

  if plan.skipped.is_empty() { panic("nothing was skipped") }
  if plan.skipped.any(node => sparse[node].weight > 0) { panic("a valuable node was skipped") }

  // With all that's valuable blocked, whatever is left in the order is there for a held node.
  progress = Progress { blocked: plan.order.filter(node => sparse[node].weight > 0) }
  restart = Clock.monotonic()
  stalled = horn.replan(sparse, form, progress, skip_worthless: true)
  report_time("{title}, keeping {stalled.order.size} for held nodes", restart)
  skipped = Set.of(plan.skipped)
  if stalled.skipped.any(node => not skipped.has(node)) { panic("blocking got a node skipped") }
}

fn main() {
  var rng = random.new(3)
  for shape in Shape.all {
    nodes = List.filled_by(size, index => node_at(shape, index, edit rng))
    for form in Form.all {
      start = Clock.monotonic()
      plan = plan_for(nodes, form)
      title = "{shape.name}, {form.name}"
      report_time(title, start)
      if not is_valid(nodes, plan, form) { panic("the order isn't valid") }
      plan_again(title, nodes, plan, form)
      plan_with_skipping(title, nodes, form)
    }
  }

  ring = List.filled_by(size, index => Node { parent: (index + 1) % size, duration: 1, weight: 1 })
  for form in Form.all {
    start = Clock.monotonic()
    _ = plan_for(ring, form) catch :own_ancestor(_) {
      report_time("ring, {form.name}", start)
      continue
    }

    panic("a cycle wasn't refused")
  }
}
