// Why the children-first form is the parents-first one, read backward, with each node's duration
// and weight exchanged.

import ../rules {
  descends_from, is_children_first, is_in_range, is_parents_first, total_duration, total_weight,
  weighted_sum, wins_tie,
}
import ../tree { Node }
import ./exchange { weighted_sum_of_join }
import ./tie_rule { is_best_against }

pub spec fn is_mirror(nodes: [Node], mirror: [Node]) -> Bool {
  mirror.size == nodes.size and every index, node in nodes {
    mirror[index].parent == node.parent
      and mirror[index].duration == node.weight
      and mirror[index].weight == node.duration
  }
}

pub proof fn mirror_reverses_every_order(nodes: [Node], mirror: [Node]) {
  require is_mirror(nodes, mirror), is_in_range(nodes)
  claim is_in_range(mirror)
  claim every order: List<Int> {
    if is_children_first(nodes, order) {
      is_parents_first(mirror, order.reversed())
        and weighted_sum(mirror, order.reversed()) == weighted_sum(nodes, order)
    }
  } by {
    mirror_reverses_order(nodes, mirror, order)
  }
}

proof fn mirror_reverses_order(nodes: [Node], mirror: [Node], order: [Int]) {
  require is_mirror(nodes, mirror)
  claim is_parents_first(mirror, order.reversed()) == is_children_first(nodes, order)
  claim weighted_sum(mirror, order.reversed()) == weighted_sum(nodes, order)

  mirror_keeps_weighted_sum(nodes, mirror, order)
  prove is_permutation(order.reversed(), order)
  prove every place, node in order { order.reversed()[order.size - 1 - place] == node }
}

proof fn mirror_keeps_weighted_sum(nodes: [Node], mirror: [Node], order: [Int]) {
  require is_mirror(nodes, mirror)
  claim total_weight(mirror, order.reversed()) == total_duration(nodes, order)
  claim weighted_sum(mirror, order.reversed()) == weighted_sum(nodes, order)

  if order.last() is some(last) {
    earlier = order[..order.size - 1]
    mirror_keeps_weighted_sum(nodes, mirror, earlier)
    prove order.reversed() == [last] + earlier.reversed()
    weighted_sum_of_join(mirror, [last], earlier.reversed())
  }
}

pub proof fn mirror_keeps_best(nodes: [Node], mirror: [Node], found: [Int]) {
  require is_mirror(nodes, mirror), is_in_range(nodes)
  require every other: List<Int> {
    if is_parents_first(mirror, other) { is_best_against(mirror, :highest_first, found, other) }
  }

  claim every other: List<Int> {
    if is_children_first(nodes, other) {
      weighted_sum(nodes, found.reversed()) <= weighted_sum(nodes, other)
        and if weighted_sum(nodes, found.reversed()) == weighted_sum(nodes, other) {
          wins_tie(nodes, found, other.reversed(), :children_first)
        }
    }
  } by {
    mirror_reverses_order(nodes, mirror, other)
    mirror_reverses_order(nodes, mirror, found.reversed())
    prove found.reversed().reversed() == found
    if weighted_sum(nodes, found.reversed()) == weighted_sum(nodes, other) {
      mirror_keeps_tie(nodes, mirror, found, other.reversed())
    }
  }
}

proof fn mirror_keeps_tie(nodes: [Node], mirror: [Node], a: [Int], b: [Int]) {
  require is_mirror(nodes, mirror),
    is_in_range(nodes),
    is_best_against(mirror, :highest_first, a, b)
  require weighted_sum(mirror, a) == weighted_sum(mirror, b)
  claim wins_tie(nodes, a, b, :children_first)
}

pub proof fn mirror_exchanges_totals(nodes: [Node], mirror: [Node], run: [Int]) {
  require is_mirror(nodes, mirror)
  claim total_duration(nodes, run.reversed())
    == total_duration(nodes, run)
    == total_weight(mirror, run)
  claim total_weight(nodes, run.reversed())
    == total_weight(nodes, run)
    == total_duration(mirror, run)
}

pub proof fn mirror_keeps_ancestors(nodes: [Node], mirror: [Node]) {
  require is_mirror(nodes, mirror)
  claim every node: Int {
    every ancestor: Int {
      descends_from(mirror, node, ancestor) == descends_from(nodes, node, ancestor)
    }
  }
}
