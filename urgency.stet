// Decides which of two groups is attached first.

pub type Amount = Int where it >= 0

// A group that's waiting to be attached. Its lead is the node that all of its others descend from.
pub data Candidate { lead: Int, duration: Amount, weight: Amount }

// Which node goes first when the ratios leave a choice.
pub type Ties = lowest_first | highest_first

fn Ties.prefers(self, a: Int, b: Int) -> Bool {
  match self {
    :lowest_first => a < b
    :highest_first => a > b
  }
}

// Whether a has more weight per unit of time than b, or as much and the preferred lead. The ratios
// are compared by multiplying across, so nothing is rounded.
pub fn is_more_urgent(a: Candidate, b: Candidate, ties: Ties) -> Bool {
  left = i128(a.weight) * b.duration
  right = i128(b.weight) * a.duration
  if left != right { return left > right }

  // 0/0 would tie with every ratio, which a heap can't order. It counts as infinite, as 1/0 does.
  if (a.duration == 0) != (b.duration == 0) { return a.duration == 0 }
  ties.prefers(a.lead, b.lead)
}

// Sorts and heaps only work on a consistent order, in which there are no circles.
pub proof fn urgency_is_an_order(candidates: [Candidate], ties: Ties) {
  claim is_strict_weak_order(candidates, (a, b) => is_more_urgent(a, b, ties))
  claim is_strict_weak_order(candidates, (a, b) => is_more_urgent(b, a, ties))
}
