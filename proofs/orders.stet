// Lemmas about lists that have each node once.

import ../rules { has_each_once }

// Says what `has_each_once` does, in terms of places in the list.
pub spec fn is_arrangement(order: [Int], count: Int) -> Bool {
  order.size == count
    and (every node in order { 0 <= node < count })
    and (every node in 0..count { order.has(node) })
    and order.all_distinct(node => node)
}

pub proof fn each_once_is_an_arrangement(order: [Int], count: Int) {
  require count >= 0, has_each_once(order, count)
  claim is_arrangement(order, count)
}

pub proof fn distinct_nodes_are_each_once(order: [Int], count: Int) {
  require count >= 0, order.all_distinct(node => node)
  require every node in order { 0 <= node < count }
  require every node in 0..count { order.has(node) }
  claim has_each_once(order, count)

  prove every node in order + range_list(0, count) {
    order.count_of(node) == range_list(0, count).count_of(node)
  } by {
    prove range_list(0, count)[node] == node
  }
}

// A list of distinct nodes is the list of all that pass its test, in some order.
pub proof fn same_nodes_are_a_permutation(run: [Int], count: Int, is_in: fn(Int) -> Bool) {
  require count >= 0, run.all_distinct(node => node), every node in run { 0 <= node < count }
  require every node in 0..count { run.has(node) == is_in(node) }
  claim is_permutation(run, range_list(0, count).filter(is_in))

  listed = range_list(0, count).filter(is_in)
  prove listed.all_distinct(node => node)
  prove every node in run + listed { run.count_of(node) == listed.count_of(node) } by {
    prove range_list(0, count)[node] == node
  }
}
