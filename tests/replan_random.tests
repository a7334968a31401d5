// Planning again on random forests and progress, with skipping on and off. Each answer is compared
// with the models, or with another call's.

import horn { Form, Group, Node, Progress }
import random
import ./forms { plan_for }
import ./model
import ./replan_model

fn expect_what_a_search_finds(nodes: [Node], form: Form, progress: Progress, skip: Bool) {
  if replan_model.first_fault(nodes, form, progress, skip) is some(expected) {
    expect horn.replan(nodes, form, progress, skip) fails horn.ProgressProblem(problem)
      and problem == expected
    return
  }

  plan = horn.replan(nodes, form, progress, skip)
  expect plan.held == replan_model.held(nodes, form, progress.blocked)
  expect plan.skipped == replan_model.skipped(nodes, form, progress, skip)
  expect (progress.done + plan.held.map(held => held.node) + plan.skipped + plan.order).sorted()
    == model.all_nodes(nodes)
  expect plan.finish_times == replan_model.finish_times(nodes, progress.time, plan.order)
  expect plan.weighted_sum == model.weighted_sum(nodes, plan.order, progress.time)

  kept = replan_model.kept(nodes, form, progress, skip)
  orders = model.valid_orders(nodes, form, kept, progress.done, progress.committed)
  sums = orders.map(order => model.weighted_sum(nodes, order, progress.time))
  expect plan.weighted_sum == sums.min()

  best =
    orders.filter(order => model.weighted_sum(nodes, order, progress.time) == plan.weighted_sum)
  expect plan.order == model.winner_of_tie(nodes, best, form)
}

test "random progress gets what a search of all orders finds" {
  form = each(Form.all)
  limit = each(2, 3, 100, Int.max_value() / 8)
  skip = each(false, true)
  var rng = random.new(5)
  for _ in 0..300 {
    nodes = model.random_forest(edit rng, 7, limit)
    progress = replan_model.random_progress(edit rng, nodes, form)
    expect_what_a_search_finds(nodes, form, progress, skip)
  }
}

fn random_numbers(edit rng: random.Rng) -> List<Int> {
  List.filled_by(rng.below(3), _ => rng.below(8) - 1)
}

test "any numbers at all are planned, or refused for their first fault" {
  form = each(Form.all)
  skip = each(false, true)
  var rng = random.new(6)
  for _ in 0..3000 {
    nodes = model.random_forest(edit rng, 6, 3)
    time = [-1, 0, 7, Int.max_value() - 4, Int.max_value()][rng.below(5)]
    done = random_numbers(edit rng)
    committed = random_numbers(edit rng)
    blocked = random_numbers(edit rng)
    expect_what_a_search_finds(nodes, form, Progress { time, done, committed, blocked }, skip)
  }
}

test "with no progress, the answer is the whole list's plan" {
  form = each(Form.all)
  var rng = random.new(7)
  for size in 0..60 {
    nodes = model.random_forest(edit rng, size, 4)
    (plan, again) = (plan_for(nodes, form), horn.replan(nodes, form, Progress {}))
    expect again.order == plan.order and again.weighted_sum == plan.weighted_sum
    expect again.finish_times == plan.finish_times.map(time => some(time))
    expect again.groups == plan.groups and again.merges == plan.merges and again.held == []
  }
}

// A group as its lead, its nodes and its totals, with each node's number looked up in `names`.
fn spelled_out(group: Group, order: [Int], names: [Int]) -> (Int, List<Int>, Int, Int) {
  members = order[group.start..group.end].map(node => names[node])
  (names[group.lead], members, group.duration, group.weight)
}

test "the order, groups and merges are those of the kept nodes, planned alone" {
  form = each(Form.all)
  limit = each(2, 4, 100)
  skip = each(false, true)
  var rng = random.new(8)
  for _ in 0..100 {
    nodes = model.random_forest(edit rng, 30, limit)
    progress = replan_model.random_progress(edit rng, nodes, form)
    plan = horn.replan(nodes, form, progress, skip)
    expect plan.held == replan_model.held(nodes, form, progress.blocked)

    all = model.all_nodes(nodes)
    kept = replan_model.kept(nodes, form, progress, skip)
    alone = plan_for(
      kept.map(node => {
        Node { ..nodes[node], parent: kept.find_where(other => other == nodes[node].parent) }
      }),
      form,
    )

    expect plan.order == progress.committed + alone.order.map(node => kept[node])
    expect plan.groups.map(group => spelled_out(group, plan.order, all))
      == alone.groups.map(group => spelled_out(group, alone.order, kept))
    expect plan.merges.map(merge => (spelled_out(merge.group, plan.order, all), merge.into))
      == alone.merges.map(merge => (spelled_out(merge.group, alone.order, kept), kept[merge.into]))
  }
}

// The small limits make many ties, and many free nodes.
test "after any number of nodes are done on time, the rest keeps its order and its times" {
  form = each(Form.all)
  limit = each(2, 3, 100)
  skip = each(false, true)
  var rng = random.new(9)
  for _ in 0..60 {
    nodes = model.random_forest(edit rng, 20, limit)
    var progress = replan_model.random_progress(edit rng, nodes, form)
    plan = horn.replan(nodes, form, progress, skip)
    var times = copy plan.finish_times
    for place, node in plan.order {
      progress.time = times[node] else panic("each node in the order has a time")
      progress.done.push(node)
      progress.committed.retain(other => other != node)
      times[node] = none

      again = horn.replan(nodes, form, progress, skip)
      expect again.order == plan.order[place + 1..]
      expect again.finish_times == times
        and again.held == plan.held
        and again.skipped == plan.skipped
    }
  }
}

test "skipping loses nothing of value, and never makes the sum worse" {
  form = each(Form.all)
  limit = each(2, 3)
  var rng = random.new(10)
  for _ in 0..100 {
    nodes = model.random_forest(edit rng, 30, limit)
    progress = replan_model.random_progress(edit rng, nodes, form)
    full = horn.replan(nodes, form, progress)
    plan = horn.replan(nodes, form, progress, skip_worthless: true)
    expect plan.skipped.all(node => nodes[node].weight == 0)
    expect (plan.order + plan.skipped).sorted() == full.order.sorted()
    expect plan.weighted_sum == full.weighted_sum

    // The order can really be carried out, since it's accepted as committed work.
    expect horn.replan(nodes, form, Progress { ..progress, committed: plan.order }) succeeds
  }
}

// Half of the weights are 0, so that many nodes are only there for the sake of others.
test "blocking a node takes nothing out of the order but what it holds" {
  form = each(Form.all)
  var rng = random.new(11)
  for _ in 0..100 {
    nodes = model.random_forest(edit rng, 12, 2)
    progress = replan_model.random_progress(edit rng, nodes, form)
    plan = horn.replan(nodes, form, progress, skip_worthless: true)
    for late in plan.order[progress.committed.size..] + plan.skipped {
      blocked = progress.blocked + [late]
      again = horn.replan(nodes, form, Progress { ..progress, blocked }, skip_worthless: true)
      held = again.held.map(found => found.node)
      expect again.skipped == plan.skipped.filter(node => not held.has(node))
      expect again.order.sorted() == plan.order.filter(node => not held.has(node)).sorted()
    }
  }
}
