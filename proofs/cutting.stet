// What a list that's been cut out of a longer one has in common with it.

import ../rules {
  climbs_to, is_forest, is_own_ancestor, is_parent, total_duration, total_weight, weighted_sum,
}
import ../tree { Node }
import ./bounds { distinct_nodes_fit }
import ./orders { are_rising_nodes }

// `part` is the kept nodes, in the same order, with just the links between them.
pub spec fn is_cut(nodes: [Node], kept: [Int], part: [Node]) -> Bool {
  are_rising_nodes(kept, nodes.size) and part.size == kept.size and every number, node in part {
    node.duration == nodes[kept[number]].duration
      and node.weight == nodes[kept[number]].weight
      and if node.parent is some(parent) {
        0 <= parent < kept.size and is_parent(nodes, kept[parent], kept[number])
      } else {
        every other in kept { not is_parent(nodes, other, kept[number]) }
      }
  }
}

// These nodes of the part, by their numbers in the whole list.
pub spec fn renamed(kept: [Int], run: [Int]) -> [Int] { run.map(number => name_of(kept, number)) }

spec fn name_of(kept: [Int], number: Int) -> Int {
  if 0 <= number < kept.size { kept[number] } else { -1 }
}

pub proof fn cut_of_forest_is_forest(nodes: [Node], kept: [Int], part: [Node]) {
  require is_forest(nodes), is_cut(nodes, kept, part)
  claim is_forest(part)

  distinct_nodes_fit(nodes, kept)
  cut_has_totals_of_kept(nodes, kept, part, kept.size)
  pigeonhole_in_range(kept, node => node, 0, nodes.size)
  prove every number in 0..part.size { not is_own_ancestor(part, number) } by {
    if is_own_ancestor(part, number) and part[number].parent is some(parent) {
      cut_keeps_climb(nodes, kept, part, parent, number, part.size, nodes.size)
    }
  }
}

proof fn cut_has_totals_of_kept(nodes: [Node], kept: [Int], part: [Node], count: Int) {
  require is_cut(nodes, kept, part), 0 <= count <= kept.size
  claim part[..count].sum(node => node.duration) == total_duration(nodes, kept[..count])
  claim part[..count].sum(node => node.weight) == total_weight(nodes, kept[..count])

  if count > 0 { cut_has_totals_of_kept(nodes, kept, part, count - 1) }
}

pub proof fn cut_keeps_totals(nodes: [Node], kept: [Int], part: [Node], run: [Int]) {
  require is_cut(nodes, kept, part)
  claim total_duration(nodes, renamed(kept, run)) == total_duration(part, run)
  claim total_weight(nodes, renamed(kept, run)) == total_weight(part, run)
  claim weighted_sum(nodes, renamed(kept, run)) == weighted_sum(part, run)

  if run.size > 0 {
    cut_keeps_totals(nodes, kept, part, run[..run.size - 1])
    prove renamed(kept, run)[..run.size - 1] == renamed(kept, run[..run.size - 1])
  }
}

pub proof fn cut_keeps_climb(
  nodes: [Node],
  kept: [Int],
  part: [Node],
  number: Int,
  ancestor: Int,
  limit: Int,
  longer: Int,
) {
  require is_cut(nodes, kept, part), climbs_to(part, number, ancestor, limit), limit <= longer
  decreases limit
  claim climbs_to(nodes, name_of(kept, number), name_of(kept, ancestor), longer)

  if number != ancestor and part[number].parent is some(parent) {
    cut_keeps_climb(nodes, kept, part, parent, ancestor, limit - 1, longer - 1)
  }
}
