const root = Node { duration: 1, weight: 1 }

test "a parent has to be in the list, before or after its child" {
  check_ranges([root, Node { ..root, parent: 0 }])
  check_ranges([Node { ..root, parent: 1 }, root])

  parent = each(-1, 2, Int.min_value(), Int.max_value())
  expect check_ranges([root, Node { ..root, parent }]) fails :unknown_parent(1)
}

test "a duration or a weight may be 0, but no less" {
  check_ranges([Node { duration: 0, weight: 0 }])
  expect check_ranges([root, Node { ..root, duration: -1 }]) fails :negative_duration(1)
  expect check_ranges([root, Node { ..root, weight: -1 }]) fails :negative_weight(1)
}

test "each total may be as large as an Int, but no larger" {
  most = Int.max_value()
  check_ranges([root, Node { duration: most - 1, weight: most - 1 }])
  expect check_ranges([root, Node { ..root, duration: most }]) fails :total_duration_too_large
  expect check_ranges([root, Node { ..root, weight: most }]) fails :total_weight_too_large
}

fn shown(problem: Problem) -> Text { "{problem}" }

test shown {
  :unknown_parent(3)        => "the parent of node 3 isn't in the list"
  :own_ancestor(3)          => "node 3 is its own ancestor"
  :negative_duration(3)     => "node 3 has a negative duration"
  :negative_weight(3)       => "node 3 has a negative weight"
  :total_duration_too_large => "the durations add up to more than 2^63 - 1"
  :total_weight_too_large   => "the weights add up to more than 2^63 - 1"
}
