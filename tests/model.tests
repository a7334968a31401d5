// The spec, written as plainly as possible, and trees to try it on. It calls none of the package.

import horn { Form, Node, Problem }
import random

pub fn all_nodes(nodes: [Node]) -> List<Int> { List.filled_by(nodes.size, node => Int(node)) }

pub fn finish_time(nodes: [Node], order: [Int], node: Int) -> Int {
  place = order.find(node) else panic("the node is in the order")
  order[..place + 1].sum(done => nodes[done].duration)
}

pub fn weighted_sum(nodes: [Node], order: [Int], time: Int = 0) -> i128 {
  order.sum(node => i128(nodes[node].weight) * (time + finish_time(nodes, order, node)))
}

// Every valid order that begins with `start`, and goes on through the nodes that are left.
pub fn valid_orders(
  nodes: [Node],
  form: Form,
  left: [Int],
  done: [Int] = [],
  start: [Int] = [],
) -> List<List<Int>> {
  if left.is_empty() { return [copy start] }

  left.filter(node => is_ready(nodes, form, done + start, node)).flat_map(node => {
    valid_orders(nodes, form, left.filter(other => other != node), done, start + [node])
  })
}

pub fn is_ready(nodes: [Node], form: Form, done: [Int], node: Int) -> Bool {
  match form {
    :parents_first => if nodes[node].parent is some(parent) { done.has(parent) } else { true }
    :children_first => every child in 0..nodes.size {
      nodes[child].parent != node or done.has(child)
    }
  }
}

// The one of these orders that follows the original order best.
pub fn most_original(orders: [List<Int>], form: Form) -> List<Int>? {
  match form {
    :parents_first => orders.min()
    :children_first => orders.max_by(order => order.reversed())
  }
}

// The same, with the exception for free nodes.
pub fn winner_of_tie(nodes: [Node], orders: [List<Int>], form: Form) -> List<Int>? {
  orders.first_where(a => orders.all(b => wins_tie(nodes, a, b, form)))
}

// Two orders are judged at the first place where they differ, or the last if children come first.
fn wins_tie(nodes: [Node], a: [Int], b: [Int], form: Form) -> Bool {
  places = List.filled_by(a.size, place => Int(place)).filter(place => a[place] != b[place])
  place = (if form is :parents_first { places.first() } else { places.last() }) else return true
  (mine, theirs) = (nodes[a[place]], nodes[b[place]])
  if is_free(mine) and yields_to_free(theirs, form) { return true }
  if is_free(theirs) and yields_to_free(mine, form) { return false }
  if form is :parents_first { a[place] < b[place] } else { a[place] > b[place] }
}

pub fn yields_to_free(node: Node, form: Form) -> Bool {
  if form is :parents_first { node.duration > 0 } else { node.weight > 0 }
}

pub fn first_out_of_range(nodes: [Node]) -> Problem? {
  for index, node in nodes {
    if node.parent is some(parent) and nodes.get(parent) is none { return :unknown_parent(index) }
    if node.duration < 0 { return :negative_duration(index) }
    if node.weight < 0 { return :negative_weight(index) }
  }

  if nodes.sum(node => i128(node.duration)) > Int.max_value() { return :total_duration_too_large }
  if nodes.sum(node => i128(node.weight)) > Int.max_value() { return :total_weight_too_large }
  none
}

pub fn is_own_ancestor(nodes: [Node], node: Int) -> Bool {
  var at = node
  for _ in nodes {
    at = nodes[at].parent else return false
    if at == node { return true }
  }

  false
}

// The ratio of such a node is 0/0, so it has a rule of its own for ties.
pub fn is_free(node: Node) -> Bool { node.duration == 0 and node.weight == 0 }

// Every list of this many nodes whose numbers are 0, 1 or 2, including those with cycles.
pub fn all_small_inputs(size: Size) -> List<List<Node>> {
  var parents: List<Int?> = [none]
  for parent in 0..size { parents.push(parent) }
  all_inputs(size, parents, numbers: [0, 1, 2])
}

// Every list of this many nodes that can be made from these parents and numbers.
pub fn all_inputs(size: Size, parents: [Int?], numbers: [Int]) -> List<List<Node>> {
  var inputs: List<List<Node>> = [[]]
  for _ in 0..size {
    var longer = List<List<Node>>()
    for input in inputs {
      for parent in parents {
        for duration in numbers {
          for weight in numbers { longer.push(input + [Node { parent, duration, weight }]) }
        }
      }
    }

    inputs = longer
  }

  inputs
}

// A forest whose numbers are below the limit. Parents may be listed before or after their children.
pub fn random_forest(edit rng: random.Rng, size: Size, limit: Int) -> List<Node> {
  var names = List.filled_by(size, index => Int(index))
  rng.shuffle(edit names)

  var nodes = List.filled(size, Node { duration: 0, weight: 0 })
  for index, name in names {
    parent = names[..index].get(rng.below(index + 1))
    nodes[name] = Node { parent, duration: rng.below(limit), weight: rng.below(limit) }
  }

  nodes
}
