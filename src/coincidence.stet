// How often detectors fire together, added up from the click patterns.
import big { Nat }
import ./clicks { Prediction }

// For each group of detectors, numbered as a pattern is, the weight of the pulses in which they all
// click, whatever the others do. There's a weight for each pattern, so their count is a power of
// two.
pub fn group_weights(weights: [Nat]) -> List<Nat> {
  if weights.size <= 1 { return copy weights }

  // Split the patterns by what the first detector does, and add up each half.
  half = weights.size / 2
  when_silent = group_weights(List.filled_by(half, rest => weights[2 * rest]))
  when_clicked = group_weights(List.filled_by(half, rest => weights[2 * rest + 1]))

  var groups = List<Nat>()
  for rest in 0..half {
    groups.push(when_silent[rest].add(when_clicked[rest]))
    groups.push(when_clicked[rest])
  }

  groups
}

// Item n is the weight of the pulses in which exactly n detectors click.
pub fn count_weights(prediction: Prediction) -> List<Nat> {
  var counts = List<Nat>()
  for pattern, weight in prediction.weights {
    count = clicks.members(pattern).size
    counts.grow_to(count + 1, Nat.zero())
    counts[count] = counts[count].add(weight)
  }

  counts
}

// A ratio that's only shown rounded, and so isn't worth reducing.
pub data Correlation { observed: Nat, if_independent: Nat }

// How much more often a group fires together than it would if its detectors were independent. For
// two detectors, that's how g(2) is measured. It's none if one of them never clicks.
pub fn correlation(groups: [Nat], whole: Nat, group: Size) -> Correlation? {
  var observed = groups[group], if_independent = whole
  for position in clicks.members(group) {
    observed = observed.mul(whole)
    if_independent = if_independent.mul(groups[1 << position])
  }

  if if_independent.is_zero() { none } else { Correlation { observed, if_independent } }
}
