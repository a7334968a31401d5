// The exchange argument: an order gets no worse if a block of nodes moves ahead of a run that has
// no more weight per unit of time.

import ../rules { duration_of, total_duration, total_weight, weighted_sum }
import ../tree { Node }
import ../urgency { Ties }

// `a` costs less than `b`, or costs as much and wins the tie.
pub spec fn is_no_worse(nodes: [Node], ties: Ties, a: [Int], b: [Int]) -> Bool {
  weighted_sum(nodes, a) <= weighted_sum(nodes, b)
    and (weighted_sum(nodes, a) < weighted_sum(nodes, b) or sorts_first(nodes, ties, a, b))
}

// Either the orders are the same, or `a` has the preferred node where they first differ.
spec fn sorts_first(nodes: [Node], ties: Ties, a: [Int], b: [Int]) -> Bool {
  if a.size == 0 or b.size == 0 { return a.size == b.size }
  if a[0] == b[0] { return sorts_first(nodes, ties, a[1..], b[1..]) }
  is_preferred(nodes, ties, a[0], b[0])
}

// How much the weighted sum falls if the block moves ahead of the run.
spec fn gain(nodes: [Node], block: [Int], run: [Int]) -> Int {
  total_weight(nodes, block) * total_duration(nodes, run)
    - total_weight(nodes, run) * total_duration(nodes, block)
}

pub spec fn may_overtake(nodes: [Node], ties: Ties, block: [Int], run: [Int]) -> Bool {
  block.size > 0
    and gain(nodes, block, run) >= 0
    and (gain(nodes, block, run) > 0
      or run.size == 0
      or is_preferred(nodes, ties, block[0], run[0]))
}

// Any node that takes no time is preferred to one that does. The rule for ties only says that of
// free nodes, but it isn't transitive. tie_rule.stet shows that the two agree on the best orders.
pub spec fn is_preferred(nodes: [Node], ties: Ties, a: Int, b: Int) -> Bool {
  if (duration_of(nodes, a) == 0) != (duration_of(nodes, b) == 0) {
    return duration_of(nodes, a) == 0
  }

  if ties is :lowest_first { a < b } else { a > b }
}

pub proof fn overtaking_is_no_worse(
  nodes: [Node],
  ties: Ties,
  start: [Int],
  run: [Int],
  block: [Int],
  end: [Int],
) {
  require may_overtake(nodes, ties, block, run)
  claim is_no_worse(nodes, ties, start + (block + run) + end, start + (run + block) + end)

  overtaking_saves_gain(nodes, start, run, block, end)
  same_start_keeps_tie(nodes, ties, start, block + run + end, run + block + end)
  no_worse_than_itself(nodes, ties, start + (block + run) + end)
}

pub proof fn overtaking_saves_gain(
  nodes: [Node],
  start: [Int],
  run: [Int],
  block: [Int],
  end: [Int],
) {
  claim weighted_sum(nodes, start + (block + run) + end)
    == weighted_sum(nodes, start + (run + block) + end) - gain(nodes, block, run)

  weighted_sum_of_join(nodes, block, run)
  weighted_sum_of_join(nodes, run, block)
  weighted_sum_of_join(nodes, start, block + run)
  weighted_sum_of_join(nodes, start, run + block)
  weighted_sum_of_join(nodes, start + (block + run), end)
  weighted_sum_of_join(nodes, start + (run + block), end)
}

pub proof fn overtakes_both(nodes: [Node], ties: Ties, block: [Int], a: [Int], b: [Int]) {
  require may_overtake(nodes, ties, block, a), may_overtake(nodes, ties, block, b)
  claim may_overtake(nodes, ties, block, a + b)
}

// Every node of the second part is delayed by the whole of the first.
pub proof fn weighted_sum_of_join(nodes: [Node], a: [Int], b: [Int]) {
  claim weighted_sum(nodes, a + b)
    == weighted_sum(nodes, a)
      + weighted_sum(nodes, b)
      + total_duration(nodes, a) * total_weight(nodes, b)

  if b.size > 0 { weighted_sum_of_join(nodes, a, b[..b.size - 1]) }
}

pub proof fn same_start_keeps_tie(nodes: [Node], ties: Ties, start: [Int], a: [Int], b: [Int]) {
  claim sorts_first(nodes, ties, start + a, start + b) == sorts_first(nodes, ties, a, b)

  if start.size > 0 { same_start_keeps_tie(nodes, ties, start[1..], a, b) }
}

pub proof fn no_worse_than_itself(nodes: [Node], ties: Ties, order: [Int]) {
  claim is_no_worse(nodes, ties, order, order)

  if order.size > 0 { no_worse_than_itself(nodes, ties, order[1..]) }
}

pub proof fn winning_is_transitive(nodes: [Node], ties: Ties, a: [Int], b: [Int], c: [Int]) {
  claim if sorts_first(nodes, ties, a, b) and sorts_first(nodes, ties, b, c) {
    sorts_first(nodes, ties, a, c)
  }

  if a.size > 0 and b.size > 0 and c.size > 0 {
    winning_is_transitive(nodes, ties, a[1..], b[1..], c[1..])
  }
}
