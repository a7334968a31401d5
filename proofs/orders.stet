// The terms and lemmas about lists of nodes that the other proofs share.

import ../plan { Form }
import ../rules { are_distinct_nodes, has_each_once }

// Says what `has_each_once` does, in terms of places in the list.
pub spec fn is_arrangement(order: [Int], count: Int) -> Bool {
  order.size == count
    and (every node in order { 0 <= node < count })
    and (every node in 0..count { order.has(node) })
    and order.all_distinct(node => node)
}

// Each number is a node's, and they're in the list's order.
pub spec fn are_rising_nodes(numbers: [Int], count: Int) -> Bool {
  (every node in numbers { 0 <= node < count }) and every j, later in numbers {
    every i in 0..j { numbers[i] < later }
  }
}

pub spec fn place_of(order: [Int], node: Int) -> Int {
  require order.has(node)
  claim 0 <= result < order.size and order[result] == node

  if order[order.size - 1] == node {
    order.size - 1
  } else {
    place_of(order[..order.size - 1], node)
  }
}

// The items as they are, or reversed when children come first.
pub spec fn in_form<T: Exact>(items: [T], form: Form) -> [T] {
  if form is :parents_first { items } else { items.reversed() }
}

pub proof fn each_once_is_an_arrangement(order: [Int], count: Int) {
  require count >= 0, has_each_once(order, count)
  claim is_arrangement(order, count)
}

pub proof fn distinct_nodes_are_each_once(order: [Int], count: Int) {
  require count >= 0, order.all_distinct(node => node)
  require every node in order { 0 <= node < count }
  require every node in 0..count { order.has(node) }
  claim has_each_once(order, count)

  prove every node in order + range_list(0, count) {
    order.count_of(node) == range_list(0, count).count_of(node)
  } by {
    prove range_list(0, count)[node] == node
  }
}

// A list of distinct nodes is the list of all that pass its test, in some order.
pub proof fn same_nodes_are_a_permutation(run: [Int], count: Int, is_in: fn(Int) -> Bool) {
  require count >= 0, run.all_distinct(node => node), every node in run { 0 <= node < count }
  require every node in 0..count { run.has(node) == is_in(node) }
  claim is_permutation(run, range_list(0, count).filter(is_in))

  listed = range_list(0, count).filter(is_in)
  prove listed.all_distinct(node => node)
  prove every node in run + listed { run.count_of(node) == listed.count_of(node) } by {
    prove range_list(0, count)[node] == node
  }
}

pub proof fn distinct_runs_join(a: [Int], b: [Int], count: Int) {
  require are_distinct_nodes(a, count), are_distinct_nodes(b, count)
  require every node in b { not a.has(node) }
  claim are_distinct_nodes(a + b, count)
}
