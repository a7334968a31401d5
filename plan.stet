// The result: an order, and what follows from it.

import ./tree { Node }

pub data Plan {
  order: List<Int>,         // The nodes, from first to last.
  finish_times: List<Int>,  // By node, and not by place in the order. The work starts at time 0.
  weighted_sum: i128,       // Each node's weight times its finishing time, added up.
}

// Does the nodes one at a time in this order, with no pauses.
pub fn Plan.of(nodes: [Node], take order: List<Int>) -> Plan {
  var finish_times = List.filled(nodes.size, 0), now = 0, weighted_sum = i128(0)
  for node in order {
    now += nodes[node].duration
    finish_times[node] = now
    weighted_sum += i128(nodes[node].weight) * now
  }

  Plan { order, finish_times, weighted_sum }
}
