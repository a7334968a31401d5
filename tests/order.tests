// The order, the times and the sum of a whole list's plan.

import horn { Form, Node, Plan }
import random
import ./forms { plan_for }
import ./model

test "a dull parent comes early if it guards something valuable" {
  nodes = [
    Node { duration: 2, weight: 3 },
    Node { duration: 3, weight: 0 },
    Node { parent: 1, duration: 1, weight: 20 },
    Node { parent: 1, duration: 5, weight: 1 },
  ]

  plan = horn.parents_first(nodes)
  expect plan.order == [1, 2, 0, 3]
  expect plan.finish_times == [6, 3, 4, 11]
  expect plan.weighted_sum == 109
}

test "dull children come early if a valuable parent waits for them" {
  nodes = [
    Node { duration: 2, weight: 3 },
    Node { duration: 1, weight: 20 },
    Node { parent: 1, duration: 3, weight: 0 },
    Node { parent: 1, duration: 2, weight: 1 },
  ]

  plan = horn.children_first(nodes)
  expect plan.order == [3, 2, 1, 0]
  expect plan.finish_times == [8, 6, 5, 2]
  expect plan.weighted_sum == 146
}

test "equal ratios keep the original order" {
  nodes = List.filled_by(50, index => Node { duration: 50 - index, weight: 2 * (50 - index) })
  expect plan_for(nodes, each(Form.all)).order == List.filled_by(50, index => Int(index))
}

test "no nodes make an empty plan" {
  expect plan_for([], each(Form.all)) is Plan { order: [], finish_times: [], weighted_sum: 0, .. }
}

test "a node that costs nothing stays beside its parent" {
  nodes = [
    Node { duration: 1, weight: 1 },
    Node { parent: 0, duration: 1, weight: 9 },
    Node { parent: 0, duration: 0, weight: 0 },
    Node { duration: 0, weight: 0 },
  ]

  expect horn.parents_first(nodes).order == [3, 0, 2, 1]
  expect horn.children_first(nodes).order == [1, 2, 0, 3]
}

test "empty folders don't disturb the order of what's in them" {
  form = each(Form.all)
  var rng = random.new(4)
  for _ in 0..100 {
    var nodes = model.random_forest(edit rng, 30, 3)
    for edit node in nodes {
      node.duration += 1
      node.weight += 1
    }

    // A new folder goes between a node and its parent, or stays empty beside that node.
    var with_folders = copy nodes
    for _ in 0..30 {
      node = rng.below(with_folders.size)
      with_folders.push(Node { parent: with_folders[node].parent, duration: 0, weight: 0 })
      if rng.below(2) == 0 { with_folders[node].parent = with_folders.size - 1 }
    }

    expect plan_for(with_folders, form).order.filter(node => node < nodes.size)
      == plan_for(nodes, form).order
  }
}

test "the largest totals are exact" {
  most = Int.max_value()
  plan = plan_for([Node { duration: most, weight: most }], each(Form.all))
  expect plan.weighted_sum == i128(most) * most
}

test "a number that's out of range is refused" {
  form = each(Form.all)
  expect plan_for([Node { parent: 1, duration: 1, weight: 1 }], form) fails :unknown_parent(0)
  expect plan_for([Node { duration: -1, weight: 1 }], form) fails :negative_duration(0)
}

fn expect_what_a_search_finds(nodes: [Node], form: Form) {
  orders = model.valid_orders(nodes, form, model.all_nodes(nodes))
  plan = plan_for(nodes, form) catch problem {
    expect orders.is_empty()
    expect problem is :own_ancestor(node) and model.is_own_ancestor(nodes, node)
    return
  }

  expect orders.has(plan.order)
  expect plan.weighted_sum == model.weighted_sum(nodes, plan.order)
  expect plan.finish_times
    == List.filled_by(nodes.size, node => model.finish_time(nodes, plan.order, node))

  best = orders.filter(order => model.weighted_sum(nodes, order) <= plan.weighted_sum)
  expect best.all(order => model.weighted_sum(nodes, order) == plan.weighted_sum)
  expect plan.order == model.winner_of_tie(nodes, best, form)
  if not nodes.any(model.is_free) { expect plan.order == model.most_original(best, form) }

  // The nodes that yield to a free one still follow the original order among themselves.
  yielding = best.map(order => order.filter(node => model.yields_to_free(nodes[node], form)))
  expect plan.order.filter(node => model.yields_to_free(nodes[node], form))
    == model.most_original(yielding, form)
}

test "every input of up to three small nodes gets what a search of all orders finds" {
  form = each(Form.all)
  for nodes in model.all_small_inputs(each(0..4)) { expect_what_a_search_finds(nodes, form) }
}

// Small numbers make ties, and large ones make products that don't fit in an Int.
test "random forests get what a search of all orders finds" {
  form = each(Form.all)
  limit = each(2, 3, 6, 100, Int.max_value() / 7)
  var rng = random.new(1)
  for _ in 0..300 {
    expect_what_a_search_finds(model.random_forest(edit rng, 7, limit), form)
  }
}
