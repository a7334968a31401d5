// A priority queue of the groups that are waiting to be attached.

import ./urgency { Candidate, Ties, is_more_urgent }

// The candidates that it starts with are sorted once, and only later ones go in a heap. On a large
// tree that's at least twice as fast as one heap for all of them.
pub type Waiting {
  ties: Ties,
  initial: List<Candidate>,  // The most urgent is last.
  added: Heap<Candidate>,
}

pub fn Waiting.new(take initial: List<Candidate>, ties: Ties) -> Waiting {
  initial.sort_with((a, b) => is_more_urgent(b, a, ties))
  Waiting { ties, initial, added: Heap() }
}

pub fn Waiting.push(edit self, candidate: Candidate) {
  ties = @ties
  @added.push(candidate, (a, b) => is_more_urgent(a, b, ties))
}

// Removes the most urgent candidate.
pub fn Waiting.pop(edit self) -> Candidate? {
  ties = @ties
  top = @added.peek() else return @initial.pop()
  if @initial.last() is some(last) and is_more_urgent(last, top, ties) { return @initial.pop() }
  @added.pop((a, b) => is_more_urgent(a, b, ties))
}
