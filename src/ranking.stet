// Ranks layouts by how differently two sources appear on them.
import big { Nat }
import ./clicks { Prediction }
import ./fraction { Fraction }
import ./layout { Layout }
import ./source { Source }

pub data Score { layout: Text, difference: Fraction }

// The sum of the gaps between the chances of the patterns before `end`, over both denominators.
pub spec fn total_gap(first: Prediction, second: Prediction, end: Int) -> Int {
  if not (0 < end <= min(first.weights.size, second.weights.size)) { return 0 }

  a = first.weights[end - 1].value() * second.whole.value()
  b = second.weights[end - 1].value() * first.whole.value()
  total_gap(first, second, end - 1) + max(a - b, b - a)
}

pub spec fn is_difference(apart: Fraction, first: Prediction, second: Prediction) -> Bool {
  apart.equals(
    total_gap(first, second, first.weights.size),
    2 * first.whole.value() * second.whole.value(),
  )
}

// The total variation distance between two predictions for one layout: half the sum of the gaps
// between their chances. It's 0 if they look the same, and 1 if no pattern can come from both.
pub fn difference(first: Prediction, second: Prediction) -> Fraction {
  require first.weights.size == second.weights.size
  claim is_difference(result, first, second)

  var gaps = Nat.zero()
  for pattern in 0..first.weights.size {
    invariant gaps.value() == total_gap(first, second, pattern)

    gaps = gaps.add(
      gap(first.weights[pattern].mul(second.whole), second.weights[pattern].mul(first.whole))
    )
  }

  Fraction(gaps, first.whole.mul(second.whole).mul(Nat.from_u64(2)))
}

fn gap(a: Nat, b: Nat) -> Nat {
  a.checked_sub(b) else b.checked_sub(a) else panic("one is larger")
}

// The chance that the best guess from one pulse's pattern names the right source, if either was
// equally likely.
pub fn Score.right_guess(self) -> Fraction {
  spec apart = @difference.ratio()
  claim result.equals(apart.bottom + apart.top, 2 * apart.bottom)

  @difference.plus(fraction.one()).times(Fraction(Nat.from_u64(1), Nat.from_u64(2)))
}

pub spec fn is_best_first(scores: [Score]) -> Bool {
  every later in 0..scores.size {
    every earlier in 0..later {
      not scores[later].difference.is_above(scores[earlier].difference)
    }
  }
}

// A layout's score is the difference between the two sources' patterns on that layout.
pub spec fn is_score_of(score: Score, layout: Layout, first: Source, second: Source) -> Bool {
  opaque
  score.layout == layout.name
    and is_difference(
      score.difference,
      clicks.predict(first, layout.optics()),
      clicks.predict(second, layout.optics()),
    )
}

pub fn rank(layouts: [Layout], first: Source, second: Source) -> List<Score> {
  // No layout is left out, or ranked above one that tells the sources apart better.
  claim result.size == layouts.size
  claim every layout in layouts { result.any(score => score.layout == layout.name) }
  claim is_best_first(result)

  // Each layout has its own score, and there are no others.
  claim every layout in layouts {
    any score in result { is_score_of(score, layout, first, second) }
  }

  claim every score in result {
    any layout in layouts { is_score_of(score, layout, first, second) }
  }

  best_first(layouts.map(layout => score_of(layout, first, second)))
}

fn score_of(layout: Layout, first: Source, second: Source) -> Score {
  claim is_score_of(result, layout, first, second)

  optics = layout.optics()
  apart = difference(clicks.predict(first, optics), clicks.predict(second, optics))
  Score { layout: layout.name, difference: apart }
}

// Layouts that tie share a rank, and the next rank counts them all.
pub fn rank_numbers(scores: [Score]) -> List<Int> {
  proved require is_best_first(scores)
  claim result.size == scores.size
  claim every at, rank in result {
    rank == 1 + scores.count(other => other.difference.is_above(scores[at].difference))
  }

  var ranks = List<Int>(), rank = 1
  for at, score in scores {
    invariant ranks.size == at and 1 <= rank <= max(at, 1)
    invariant every index in 0..scores.size {
      at == 0 or scores[index].difference.is_above(scores[at - 1].difference) == (index < rank - 1)
    }

    if at > 0 and scores[at - 1].difference.exceeds(score.difference) { rank = at + 1 }
    prove every index in 0..scores.size {
      scores[index].difference.is_above(score.difference) == (index < rank - 1)
    } by {
      if at > 0 {
        spec (other, previous) = (scores[index].difference, scores[at - 1].difference)
        fraction.order_is_consistent(previous, other, score.difference)
        fraction.order_is_consistent(other, score.difference, previous)
      }
    }

    proof counts_those_above(scores, score.difference, rank - 1)

    ranks.push(rank)
  }

  ranks
}

proof fn counts_those_above(scores: [Score], difference: Fraction, end: Int) {
  require 0 <= end <= scores.size
  require every at, score in scores { score.difference.is_above(difference) == (at < end) }
  claim scores.count(other => other.difference.is_above(difference)) == end
}

// Layouts that tie keep their order. This isn't `sort_with`, whose order is only proved for a
// comparison that can't run out of room, as multiplying big numbers could.
fn best_first(scores: [Score]) -> List<Score> {
  claim is_permutation(result, scores) and is_best_first(result)

  var sorted = List<Score>()
  for score in scores {
    at = place_for(score.difference, sorted)
    sorted.insert(at, score)
  }

  sorted
}

// The position of the first score that `difference` beats, found by halving.
fn place_for(difference: Fraction, sorted: [Score]) -> Size {
  proved require is_best_first(sorted)
  claim result <= sorted.size
  claim every at, score in sorted { difference.is_above(score.difference) == (at >= result) }
  claim every at, score in sorted { at < result or not score.difference.is_above(difference) }

  var low = 0, high = sorted.size
  while low < high {
    invariant every at in high..sorted.size { difference.is_above(sorted[at].difference) }

    middle = (low + high) / 2
    if difference.exceeds(sorted[middle].difference) {
      prove every at in middle..sorted.size { difference.is_above(sorted[at].difference) } by {
        fraction.order_is_consistent(difference, sorted[at].difference, sorted[middle].difference)
      }

      high = middle
    } else {
      prove every at in 0..=middle { not difference.is_above(sorted[at].difference) } by {
        fraction.order_is_consistent(difference, sorted[middle].difference, sorted[at].difference)
      }

      low = middle + 1
    }
  }

  low
}
