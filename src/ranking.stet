// Ranks layouts by how differently two sources appear on them.
import big { Nat }
import ./clicks { Prediction }
import ./fraction { Fraction }
import ./layout { Layout }
import ./source { Source }
import ./standings { Standing, is_best_first }

pub data Score { layout: Text, difference: Fraction }

// A larger difference is better.
pub Score is Standing {
  fn layout_name(self) -> Text { @layout }
  fn tells_apart(self) -> Bool { not @difference.is_zero() }

  spec fn is_better(self, other: Score) -> Bool { @difference.is_above(other.difference) }
  fn beats(self, other: Score) -> Bool { @difference.exceeds(other.difference) }
}

// The sum of the gaps between the chances of the patterns before `end`, over both denominators.
pub spec fn total_gap(first: Prediction, second: Prediction, end: Int) -> Int {
  if not (0 < end <= min(first.weights.size, second.weights.size)) { return 0 }

  a = first.weights[end - 1].value() * second.whole.value()
  b = second.weights[end - 1].value() * first.whole.value()
  total_gap(first, second, end - 1) + max(a - b, b - a)
}

pub spec fn is_difference(apart: Fraction, first: Prediction, second: Prediction) -> Bool {
  apart.equals(
    total_gap(first, second, first.weights.size),
    2 * first.whole.value() * second.whole.value(),
  )
}

// The total variation distance between two predictions for one layout: half the sum of the gaps
// between their chances. It's 0 if they look the same, and 1 if no pattern can come from both.
pub fn difference(first: Prediction, second: Prediction) -> Fraction {
  require first.weights.size == second.weights.size
  claim is_difference(result, first, second)

  var gaps = Nat.zero()
  for pattern in 0..first.weights.size {
    invariant gaps.value() == total_gap(first, second, pattern)

    gaps = gaps.add(
      gap(first.weights[pattern].mul(second.whole), second.weights[pattern].mul(first.whole))
    )
  }

  Fraction(gaps, first.whole.mul(second.whole).mul(Nat.from_u64(2)))
}

fn gap(a: Nat, b: Nat) -> Nat {
  a.checked_sub(b) else b.checked_sub(a) else panic("one is larger")
}

// The chance that the best guess from one pulse's pattern names the right source, if either was
// equally likely.
pub fn Score.right_guess(self) -> Fraction {
  spec apart = @difference.ratio()
  claim result.equals(apart.bottom + apart.top, 2 * apart.bottom)

  @difference.plus(fraction.one()).times(Fraction(Nat.from_u64(1), Nat.from_u64(2)))
}

// A layout's score is the difference between the two sources' patterns on that layout.
pub spec fn is_score_of(score: Score, layout: Layout, first: Source, second: Source) -> Bool {
  opaque
  score.layout == layout.name
    and is_difference(
      score.difference,
      clicks.predict(first, layout.optics()),
      clicks.predict(second, layout.optics()),
    )
}

// The best come first, and those that tie keep their order.
pub fn rank(layouts: [Layout], first: Source, second: Source) -> List<Score> {
  // No layout is left out, or ranked above one that tells the sources apart better.
  claim result.size == layouts.size
  claim is_best_first(result)

  // Each layout has its own score, and there are no others.
  claim every layout in layouts {
    any score in result { is_score_of(score, layout, first, second) }
  }

  claim every score in result {
    any layout in layouts { is_score_of(score, layout, first, second) }
  }

  best_first(layouts.map(layout => score_of(layout, first, second)))
}

fn score_of(layout: Layout, first: Source, second: Source) -> Score {
  claim is_score_of(result, layout, first, second)

  optics = layout.optics()
  apart = difference(clicks.predict(first, optics), clicks.predict(second, optics))
  Score { layout: layout.name, difference: apart }
}

// A merge sort, in which layouts that tie keep their order. This isn't `sort_with`, whose order is
// only proved for a comparison that can't run out of room, as multiplying big numbers could.
fn best_first(scores: [Score]) -> List<Score> {
  decreases scores.size
  claim is_permutation(result, scores) and is_best_first(result)

  if scores.size < 2 { return copy scores }

  half = scores.size / 2
  merged(best_first(scores[..half]), best_first(scores[half..]))
}

// In a tie, the score from `left` goes first.
fn merged(left: [Score], right: [Score]) -> List<Score> {
  proved require is_best_first(left), is_best_first(right)
  claim is_permutation(result, left + right) and is_best_first(result)

  var sorted = List<Score>(), from_left = 0, from_right = 0
  while from_left < left.size or from_right < right.size {
    invariant 0 <= from_left <= left.size and 0 <= from_right <= right.size
    invariant is_permutation(sorted, left[..from_left] + right[..from_right])
    invariant is_best_first(sorted)
    invariant every done in sorted { is_unbeaten(done, left, from_left) }
    invariant every done in sorted { is_unbeaten(done, right, from_right) }

    if from_right == right.size
        or (from_left < left.size and not right[from_right].beats(left[from_left])) {
      proof is_unbeaten_by_the_rest(left[from_left], right, from_right)
      sorted.push(left[from_left])
      from_left += 1
    } else {
      proof is_unbeaten_by_the_rest(right[from_right], left, from_left)
      sorted.push(right[from_right])
      from_right += 1
    }
  }

  sorted
}

// No score from position `start` on is better than this one.
spec fn is_unbeaten(score: Score, others: [Score], start: Size) -> Bool {
  every at in start..others.size { not others[at].is_better(score) }
}

// A score that beats or ties the next in a sorted list isn't beaten by any after it.
proof fn is_unbeaten_by_the_rest(score: Score, sorted: [Score], next: Size) {
  require is_best_first(sorted)
  require next >= sorted.size or not sorted[next].is_better(score)
  claim is_unbeaten(score, sorted, next)
}
