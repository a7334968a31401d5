type Small = Int where 0 <= it < 4
type Change = push(Small, Small) | pop

test "it agrees with a list that's searched" (
  ties: Ties,
  start: List<(Small, Small)>,
  changes: List<Change>,
) {
  var model = List.filled_by(start.size, lead => Candidate {
    lead,
    duration: start[lead].0,
    weight: start[lead].1,
  })

  var waiting = Waiting.new(model, ties)
  for index, change in changes {
    match change {
      :push(duration, weight) => {
        candidate = Candidate { lead: start.size + index, duration, weight }
        waiting.push(candidate)
        model.push(candidate)
      }
      :pop => {
        best = model.find_where(a => not model.any(b => is_more_urgent(b, a, ties)))
        expect waiting.pop() == best.map(at => model.remove(at))
      }
    }
  }
}
