const nodes: List<Node> = [
  Node { duration: 1, weight: 10 },
  Node { duration: 2, weight: 20 },
  Node { duration: 4, weight: 40 },
  Node { duration: 8, weight: 80 },
]

test "a group is attached whole, after the nodes that were there" {
  var groups = Groups.new(nodes)
  groups.attach(0, 2)
  groups.attach(1, 3)
  groups.attach(2, 3)
  expect groups.lead_of(0) == 3
  expect groups.candidate(3) == Candidate { lead: 3, duration: 15, weight: 150 }
  expect groups.settled() == []

  groups.attach(3, groups.front())
  expect groups.settled() == [3, 1, 2, 0]
}

test "attaching puts the candidates of both groups out of date" {
  var groups = Groups.new(nodes)
  before = List.filled_by(4, lead => groups.candidate(lead))
  groups.attach(0, 2)
  expect before.map(candidate => groups.is_current(candidate)) == [false, true, false, true]
  expect groups.is_current(groups.candidate(2))
}
