// Lemmas about lists that have each node once.

import ../rules { has_each_once }

// Says what `has_each_once` does, in terms of places in the list.
pub spec fn is_arrangement(order: [Int], count: Int) -> Bool {
  order.size == count
    and (every node in order { 0 <= node < count })
    and (every node in 0..count { order.has(node) })
    and order.all_distinct(node => node)
}

pub proof fn each_once_is_an_arrangement(order: [Int], count: Int) {
  require count >= 0, has_each_once(order, count)
  claim is_arrangement(order, count)
}

pub proof fn distinct_nodes_are_each_once(order: [Int], count: Int) {
  require count >= 0, order.all_distinct(node => node)
  require every node in order { 0 <= node < count }
  require every node in 0..count { order.has(node) }
  claim has_each_once(order, count)

  prove every node in order + range_list(0, count) {
    order.count_of(node) == range_list(0, count).count_of(node)
  } by {
    prove range_list(0, count)[node] == node
  }
}
