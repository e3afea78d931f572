// How often detectors fire together, added up from the click patterns.
import big { Nat, power }
import ./clicks { Prediction, click_count }

// Whether every detector in the group clicks in the pattern. Groups are numbered as patterns are.
pub spec fn all_click(group: Int, pattern: Int) -> Bool {
  group <= 0 or (group % 2 <= pattern % 2 and all_click(group / 2, pattern / 2))
}

// The total weight of the patterns before `end` in which the whole group clicks.
pub spec fn together(weights: [Nat], group: Int, end: Int) -> Int {
  if not (0 < end <= weights.size) { return 0 }
  together(weights, group, end - 1)
    + if all_click(group, end - 1) { weights[end - 1].value() } else { 0 }
}

// The total weight of the patterns before `end` that have this many clicks.
pub spec fn with_clicks(weights: [Nat], count: Int, end: Int) -> Int {
  if not (0 < end <= weights.size) { return 0 }
  with_clicks(weights, count, end - 1)
    + if click_count(end - 1) == count { weights[end - 1].value() } else { 0 }
}

// For each group of detectors, the weight of the pulses in which they all click, whatever the
// others do.
pub fn group_weights(prediction: Prediction) -> List<Nat> {
  claim result.size == prediction.weights.size
  claim every group, weight in result {
    weight.value() == together(prediction.weights, group, result.size)
  }

  add_up_groups(prediction.weights, prediction.detector_count)
}

// Splits the patterns by what the first detector does, and adds up each half.
fn add_up_groups(weights: [Nat], detector_count: Size) -> List<Nat> {
  proved require weights.size == power(2, detector_count)
  claim result.size == weights.size
  claim every group, weight in result { weight.value() == together(weights, group, weights.size) }

  if detector_count == 0 { return copy weights }

  half = weights.size / 2
  silent = List.filled_by(half, rest => weights[2 * rest])
  clicked = List.filled_by(half, rest => weights[2 * rest + 1])
  when_silent = add_up_groups(silent, detector_count - 1)
  when_clicked = add_up_groups(clicked, detector_count - 1)

  var groups = List<Nat>()
  for rest in 0..half {
    proof halves_add_up(weights, silent, clicked, 2 * rest, half)
    proof halves_add_up(weights, silent, clicked, 2 * rest + 1, half)
    groups.push(when_silent[rest].add(when_clicked[rest]))
    groups.push(when_clicked[rest])
  }

  groups
}

proof fn halves_add_up(weights: [Nat], silent: [Nat], clicked: [Nat], group: Int, end: Int) {
  require group >= 0,
    0 <= end <= silent.size,
    silent.size == clicked.size,
    weights.size == 2 * silent.size
  require every rest in 0..silent.size {
    silent[rest] == weights[2 * rest] and clicked[rest] == weights[2 * rest + 1]
  }

  decreases end
  claim together(weights, group, 2 * end)
    == together(clicked, group / 2, end)
      + if group % 2 == 0 { together(silent, group / 2, end) } else { 0 }

  if end > 0 { halves_add_up(weights, silent, clicked, group, end - 1) }
}

// Item n is the weight of the pulses in which exactly n detectors click.
pub fn count_weights(prediction: Prediction) -> List<Nat> {
  claim result.size == prediction.detector_count + 1
  claim every count, weight in result {
    weight.value() == with_clicks(prediction.weights, count, prediction.weights.size)
  }

  var counts = List.filled(prediction.detector_count + 1, Nat.zero())
  for pattern, weight in prediction.weights {
    invariant every count, sum in counts {
      sum.value() == with_clicks(prediction.weights, count, pattern)
    }

    clicked = clicks.members(pattern).size
    counts[clicked] = counts[clicked].add(weight)
  }

  counts
}

// A ratio that's only shown rounded, and so isn't worth reducing.
pub data Correlation { observed: Nat, if_independent: Nat }

// How much more often a group fires together than it would if its detectors were independent. For
// two detectors, that's how g(2) is measured. It's none if one of them never clicks.
pub fn correlation(groups: [Nat], whole: Nat, group: Size) -> Correlation? {
  var observed = groups[group], if_independent = whole
  for position in clicks.members(group) {
    observed = observed.mul(whole)
    if_independent = if_independent.mul(groups[1 << position])
  }

  if if_independent.is_zero() { none } else { Correlation { observed, if_independent } }
}
