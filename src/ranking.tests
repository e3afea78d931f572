import ./helpers { number }

// With so few values, most lists have ties.
type Sixths = Int where 0 <= it <= 6

test "scores are sorted best first, and those that tie keep their order" (sixths: List<Sixths>) {
  scores = List.filled_by(sixths.size, at => {
    Score { layout: "{at}", difference: number("{sixths[at]}/6") }
  })

  order = List<Size>.filled_by(sixths.size, at => at).sorted_by(at => (-sixths[at], at))
  expect best_first(scores) == order.map(at => scores[at])
}
