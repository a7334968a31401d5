// Why only a free node is an exception to the original order.
//
// The method prefers every node that takes no time. But if such a node has any weight, an order
// that keeps it waiting behind one that takes time costs more, and so there's no tie to settle.

import ../rules {
  duration_of, first_differ_at, is_in_range, is_parents_first, total_duration, weight_of,
  weighted_sum,
}
import ../tree { Node }
import ../urgency { Ties }
import ./exchange { is_no_worse, is_preferred, same_start_keeps_tie }
import ./orders { each_once_is_an_arrangement, place_of }

// `a` costs less than `b`, or costs as much and wins the first place where they differ.
pub spec fn is_best_against(nodes: [Node], ties: Ties, a: [Int], b: [Int]) -> Bool {
  weighted_sum(nodes, a) <= weighted_sum(nodes, b) and every place in 0..a.size {
    if weighted_sum(nodes, a) == weighted_sum(nodes, b) and first_differ_at(a, b, place) {
      is_preferred(nodes, ties, a[place], b[place]) and not must_precede(nodes, a[place], b[place])
    }
  }
}

spec fn must_precede(nodes: [Node], a: Int, b: Int) -> Bool {
  duration_of(nodes, a) == 0 and weight_of(nodes, a) > 0 and duration_of(nodes, b) > 0
}

pub proof fn best_wins_every_tie(nodes: [Node], ties: Ties, order: [Int]) {
  require is_in_range(nodes), is_parents_first(nodes, order)
  require every other: List<Int> {
    if is_parents_first(nodes, other) { is_no_worse(nodes, ties, order, other) }
  }

  claim every other: List<Int> {
    if is_parents_first(nodes, other) { is_best_against(nodes, ties, order, other) }
  } by {
    prove every place in 0..order.size {
      if weighted_sum(nodes, order) == weighted_sum(nodes, other)
          and first_differ_at(order, other, place) {
        is_preferred(nodes, ties, order[place], other[place])
          and not must_precede(nodes, order[place], other[place])
      }
    } by {
      same_start_keeps_tie(nodes, ties, order[..place], order[place..], other[place..])
      if must_precede(nodes, order[place], other[place]) {
        from = place_of(other, order[place])
        moving_up_is_valid(nodes, order, other, from, place)
        moving_up_is_cheaper(nodes, other, from, place)

        // That can't be, since the moved order would then be cheaper than the best.
        prove is_no_worse(nodes, ties, order, moved_up(other, from, place))
      }
    }
  }
}

spec fn moved_up(order: [Int], from: Int, to: Int) -> [Int] {
  require 0 <= to < from < order.size

  order[..to] + ([order[from]] + order[to..from]) + order[from + 1..]
}

// The node's parent is before the new place, since `order` starts in the same way and has it there.
proof fn moving_up_is_valid(nodes: [Node], order: [Int], other: [Int], from: Int, to: Int) {
  require is_parents_first(nodes, order), is_parents_first(nodes, other)
  require 0 <= to < from < other.size, first_differ_at(order, other, to), other[from] == order[to]
  claim is_parents_first(nodes, moved_up(other, from, to))

  each_once_is_an_arrangement(order, nodes.size)
  each_once_is_an_arrangement(other, nodes.size)
  moved = moved_up(other, from, to)
  prove other == other[..to] + (other[to..from] + [other[from]]) + other[from + 1..]
  prove is_permutation(moved, other)
}

proof fn moving_up_is_cheaper(nodes: [Node], order: [Int], from: Int, to: Int) {
  require is_in_range(nodes), 0 <= to < from < order.size
  require must_precede(nodes, order[from], order[to])
  claim weighted_sum(nodes, moved_up(order, from, to)) < weighted_sum(nodes, order)

  (start, run, block, end) = (order[..to], order[to..from], [order[from]], order[from + 1..])
  prove order == start + (run + block) + end
  prove total_duration(nodes, run) > 0
  exchange.overtaking_saves_gain(nodes, start, run, block, end)
}
