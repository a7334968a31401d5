// The exchange argument: an order gets no worse if a block of nodes moves ahead of a run that has
// no more weight per unit of time.

import ../rules { has_free_node, total_duration, total_weight, weighted_sum, wins_tie }
import ../tree { Node }
import ../urgency { Ties }

// `a` costs less than `b`, or costs as much and wins the tie.
pub spec fn is_no_worse(nodes: [Node], ties: Ties, a: [Int], b: [Int]) -> Bool {
  weighted_sum(nodes, a) <= weighted_sum(nodes, b)
    and (weighted_sum(nodes, a) < weighted_sum(nodes, b)
      or has_free_node(nodes)
      or wins_tie(a, b, ties))
}

// How much the weighted sum falls if the block moves ahead of the run.
pub spec fn gain(nodes: [Node], block: [Int], run: [Int]) -> Int {
  total_weight(nodes, block) * total_duration(nodes, run)
    - total_weight(nodes, run) * total_duration(nodes, block)
}

pub spec fn may_overtake(nodes: [Node], ties: Ties, block: [Int], run: [Int]) -> Bool {
  block.size > 0
    and gain(nodes, block, run) >= 0
    and (gain(nodes, block, run) > 0
      or has_free_node(nodes)
      or run.size == 0
      or is_preferred(ties, block[0], run[0]))
}

spec fn is_preferred(ties: Ties, a: Int, b: Int) -> Bool {
  if ties is :lowest_first { a < b } else { a > b }
}

pub proof fn overtaking_is_no_worse(
  nodes: [Node],
  ties: Ties,
  start: [Int],
  run: [Int],
  block: [Int],
  end: [Int],
) {
  require may_overtake(nodes, ties, block, run)
  claim is_no_worse(nodes, ties, start + (block + run) + end, start + (run + block) + end)

  weighted_sum_of_join(nodes, block, run)
  weighted_sum_of_join(nodes, run, block)
  weighted_sum_of_join(nodes, start, block + run)
  weighted_sum_of_join(nodes, start, run + block)
  weighted_sum_of_join(nodes, start + (block + run), end)
  weighted_sum_of_join(nodes, start + (run + block), end)
  same_start_keeps_tie(start, block + run + end, run + block + end, ties)
  no_worse_than_itself(nodes, ties, start + (block + run) + end)
}

pub proof fn overtakes_both(nodes: [Node], ties: Ties, block: [Int], a: [Int], b: [Int]) {
  require may_overtake(nodes, ties, block, a), may_overtake(nodes, ties, block, b)
  claim may_overtake(nodes, ties, block, a + b)
}

// Every node of the second part is delayed by the whole of the first.
pub proof fn weighted_sum_of_join(nodes: [Node], a: [Int], b: [Int]) {
  claim weighted_sum(nodes, a + b)
    == weighted_sum(nodes, a)
      + weighted_sum(nodes, b)
      + total_duration(nodes, a) * total_weight(nodes, b)

  if b.size > 0 { weighted_sum_of_join(nodes, a, b[..b.size - 1]) }
}

pub proof fn same_start_keeps_tie(start: [Int], a: [Int], b: [Int], ties: Ties) {
  claim wins_tie(start + a, start + b, ties) == wins_tie(a, b, ties)

  if start.size > 0 { same_start_keeps_tie(start[1..], a, b, ties) }
}

pub proof fn no_worse_than_itself(nodes: [Node], ties: Ties, order: [Int]) {
  claim is_no_worse(nodes, ties, order, order)

  if order.size > 0 { no_worse_than_itself(nodes, ties, order[1..]) }
}

pub proof fn winning_is_transitive(a: [Int], b: [Int], c: [Int], ties: Ties) {
  claim if wins_tie(a, b, ties) and wins_tie(b, c, ties) { wins_tie(a, c, ties) }

  if a.size > 0 and b.size > 0 and c.size > 0 {
    winning_is_transitive(a[1..], b[1..], c[1..], ties)
  }
}
