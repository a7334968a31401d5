// A priority queue of the groups that are waiting to be attached.

import ./urgency { Candidate, Ties, is_more_urgent, urgency_is_an_order }

// The candidates that it starts with are sorted once, and only later ones go in a heap. On a large
// tree that's at least twice as fast as one heap for all of them.
pub type Waiting {
  pub readonly ties: Ties,
  initial: List<Candidate>,  // The most urgent is last.
  added: Heap<Candidate>,
}
  claim every j in 0..@initial.size {
    every i in 0..j { not is_more_urgent(@initial[i], @initial[j], @ties) }
  }
  claim is_heap(@added.items(), (a, b) => is_more_urgent(a, b, @ties))

pub spec fn Waiting.items(self) -> [Candidate] { @initial + @added.items() }

pub fn Waiting.new(take initial: List<Candidate>, ties: Ties) -> Waiting {
  claim result.ties == ties and is_permutation(result.items(), old initial)

  initial.sort_with((a, b) => is_more_urgent(b, a, ties))
  Waiting { ties, initial, added: Heap() }
}

pub fn Waiting.push(edit self, candidate: Candidate) {
  claim @ties == old @ties and is_permutation(@items(), (old self).items() + [candidate])

  ties = @ties
  @added.push(candidate, (a, b) => is_more_urgent(a, b, ties))
}

// Removes the most urgent candidate.
pub fn Waiting.pop(edit self) -> Candidate? {
  claim @ties == old @ties
  claim if result is some(best) {
    is_permutation(@items() + [best], (old self).items())
      and every other in (old self).items() { not is_more_urgent(other, best, @ties) }
  } else {
    (old self).items().is_empty()
  }

  ties = @ties
  proof urgency_is_an_order(@added.items(), ties)
  top = @added.peek() else return @initial.pop()
  if @initial.last() is some(last) and is_more_urgent(last, top, ties) { return @initial.pop() }
  @added.pop((a, b) => is_more_urgent(a, b, ties))
}
