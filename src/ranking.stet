// Ranks layouts by how differently two sources appear on them.
import big { Nat }
import ./clicks { Prediction }
import ./fraction { Fraction }
import ./layout { Layout }
import ./source { Source }

pub data Score { layout: Text, difference: Fraction }

// The total variation distance between two predictions for one layout: half the sum of the gaps
// between their chances. It's 0 if they look the same, and 1 if no pattern can come from both.
pub fn difference(first: Prediction, second: Prediction) -> Fraction {
  require first.weights.size == second.weights.size

  var gaps = Nat.zero()
  for pattern in 0..first.weights.size {
    gaps = gaps.add(
      gap(first.weights[pattern].mul(second.whole), second.weights[pattern].mul(first.whole))
    )
  }

  Fraction(gaps, first.whole.mul(second.whole).mul(Nat.from_u64(2)))
}

fn gap(a: Nat, b: Nat) -> Nat {
  a.checked_sub(b) else b.checked_sub(a) else panic("one is larger")
}

// The chance that the best guess from one pulse's pattern names the right source, if either was
// equally likely.
pub fn Score.right_guess(self) -> Fraction {
  @difference.plus(fraction.one()).times(Fraction(Nat.from_u64(1), Nat.from_u64(2)))
}

pub fn rank(layouts: [Layout], first: Source, second: Source) -> List<Score> {
  best_first(layouts.map(layout => {
    optics = layout.optics()
    apart = difference(clicks.predict(first, optics), clicks.predict(second, optics))
    Score { layout: layout.name, difference: apart }
  }))
}

// Layouts that tie keep their order.
fn best_first(take scores: List<Score>) -> List<Score> {
  scores.sort_with((a, b) => a.difference.exceeds(b.difference))
  scores
}
