// The terms that the package's claims are written in. They come from the spec, and use none of the
// code that they judge. Nothing here is compiled.

import ./tree { Node }

pub spec fn is_in_range(nodes: [Node]) -> Bool {
  (every node in nodes { node.duration >= 0 and node.weight >= 0 })
    and (every node in nodes {
      if node.parent is some(parent) { 0 <= parent < nodes.size }
    })
    and nodes.sum(node => node.duration) < 1 << 63
    and nodes.sum(node => node.weight) < 1 << 63
}

pub spec fn has_each_once(order: [Int], count: Int) -> Bool {
  is_permutation(order, range_list(0, count))
}

pub spec fn is_parent(nodes: [Node], parent: Int, child: Int) -> Bool {
  0 <= child < nodes.size and nodes[child].parent is some(named) and named == parent
}

pub spec fn is_parents_first(nodes: [Node], order: [Int]) -> Bool {
  has_each_once(order, nodes.size) and every i, parent in order {
    every j, child in order {
      if is_parent(nodes, parent, child) { i < j }
    }
  }
}

// A number that isn't a node's takes no time, and has no weight.
pub spec fn duration_of(nodes: [Node], node: Int) -> Int {
  if 0 <= node < nodes.size { nodes[node].duration } else { 0 }
}

pub spec fn weight_of(nodes: [Node], node: Int) -> Int {
  if 0 <= node < nodes.size { nodes[node].weight } else { 0 }
}

pub spec fn total_duration(nodes: [Node], run: [Int]) -> Int {
  run.sum(node => duration_of(nodes, node))
}

pub spec fn total_weight(nodes: [Node], run: [Int]) -> Int {
  run.sum(node => weight_of(nodes, node))
}
