fn ratio(weight: Int, duration: Int, lead: Int = 0) -> Candidate {
  Candidate { lead, duration, weight }
}

fn always_wins(a: Candidate, b: Candidate) -> Bool {
  Ties.all.all(ties => is_more_urgent(a, b, ties) and not is_more_urgent(b, a, ties))
}

expect always_wins(ratio(2, 3), ratio(3, 5))

test "ratios that a float can't tell apart are still in order" {
  most = Int.max_value()
  expect always_wins(ratio(most - 1, most - 2), ratio(most, most - 1))
}

test "a group that takes no time beats any that does, whatever its weight" {
  expect always_wins(ratio(each(0, 1), 0), ratio(each(0, 1, Int.max_value()), 1))
}

test "equal ratios are left to the leads" {
  (low, high) = each(
    (ratio(1, 2, lead: 4), ratio(3, 6, lead: 7)),
    (ratio(0, 9, lead: 4), ratio(0, 1, lead: 7)),
    (ratio(0, 0, lead: 4), ratio(5, 0, lead: 7)),
  )

  expect is_more_urgent(low, high, :lowest_first) and not is_more_urgent(high, low, :lowest_first)
  expect is_more_urgent(high, low, :highest_first) and not is_more_urgent(low, high, :highest_first)
}
