// Plans the loading of a game's scene. Nothing can be loaded before the thing that it's part of,
// and a weight says how much the player misses something until it appears.

import horn { Group, Node, Plan }

data Asset { name: Text, part_of: Text? = none, load_ms: Int, weight: Int }

const scene: List<Asset> = [
  Asset { name: "sky", load_ms: 20, weight: 4 },
  Asset { name: "terrain", load_ms: 30, weight: 9 },
  Asset { name: "trees", part_of: "terrain", load_ms: 40, weight: 2 },
  Asset { name: "skeleton", load_ms: 25, weight: 0 },
  Asset { name: "hero", part_of: "skeleton", load_ms: 10, weight: 30 },
  Asset { name: "cape", part_of: "hero", load_ms: 15, weight: 1 },
]

// The package knows a node by its position in the list.
fn node_for(asset: Asset) -> Node {
  parent = asset.part_of.map(name => {
    scene.find_where(other => other.name == name) else panic("the scene has no {name}")
  })

  Node { parent, duration: asset.load_ms, weight: asset.weight }
}

fn describe(plan: Plan, group: Group) -> Text {
  names = plan.order[group.start..group.end].map(node => scene[node].name)
  "{names.join(" + ")} (weight {group.weight} in {group.duration} ms)"
}

fn main() {
  plan = horn.parents_first(scene.map(node_for))
  for node in plan.order {
    Console.print("{plan.finish_times[node]} ms: {scene[node].name}")
  }

  Console.print("The weighted sum is {plan.weighted_sum}.")

  Console.print("\nWhy:")
  for merge in plan.merges {
    Console.print("{describe(plan, merge.group)} joins {scene[merge.into].name}")
  }

  Console.print("\nThe groups, best first:")
  for group in plan.groups { Console.print(describe(plan, group)) }
}
