// How often detectors fire together, added up from the click patterns.
import big { Nat, power }
import ./clicks { Prediction, click_count }

part proofs/separating

// Whether every detector in the group clicks in the pattern. Groups are numbered as patterns are.
pub spec fn all_click(group: Int, pattern: Int) -> Bool {
  group <= 0 or (group % 2 <= pattern % 2 and all_click(group / 2, pattern / 2))
}

// The total weight of the patterns before `end` in which the whole group clicks.
pub spec fn together(weights: [Nat], group: Int, end: Int) -> Int {
  claim result >= 0

  if not (0 < end <= weights.size) { return 0 }
  together(weights, group, end - 1)
    + if all_click(group, end - 1) { weights[end - 1].value() } else { 0 }
}

// The total weight of the patterns before `end` that have this many clicks.
pub spec fn with_clicks(weights: [Nat], count: Int, end: Int) -> Int {
  if not (0 < end <= weights.size) { return 0 }
  with_clicks(weights, count, end - 1)
    + if click_count(end - 1) == count { weights[end - 1].value() } else { 0 }
}

// For each group of detectors, the weight of the pulses in which they all click, whatever the
// others do.
pub fn group_weights(prediction: Prediction) -> List<Nat> {
  claim result.size == prediction.weights.size
  claim every group, weight in result {
    weight.value() == together(prediction.weights, group, result.size)
  }

  add_up_groups(prediction.weights, prediction.detector_count)
}

// Splits the patterns by what the first detector does, and adds up each half.
fn add_up_groups(weights: [Nat], detector_count: Size) -> List<Nat> {
  proved require weights.size == power(2, detector_count)
  claim result.size == weights.size
  claim every group, weight in result { weight.value() == together(weights, group, weights.size) }

  if detector_count == 0 { return copy weights }

  half = weights.size / 2
  silent = List.filled_by(half, rest => weights[2 * rest])
  clicked = List.filled_by(half, rest => weights[2 * rest + 1])
  when_silent = add_up_groups(silent, detector_count - 1)
  when_clicked = add_up_groups(clicked, detector_count - 1)

  var groups = List<Nat>()
  for rest in 0..half {
    proof halves_add_up(weights, silent, clicked, 2 * rest, half)
    proof halves_add_up(weights, silent, clicked, 2 * rest + 1, half)
    groups.push(when_silent[rest].add(when_clicked[rest]))
    groups.push(when_clicked[rest])
  }

  groups
}

proof fn halves_add_up(weights: [Nat], silent: [Nat], clicked: [Nat], group: Int, end: Int) {
  require group >= 0,
    0 <= end <= silent.size,
    silent.size == clicked.size,
    weights.size == 2 * silent.size
  require every rest in 0..silent.size {
    silent[rest] == weights[2 * rest] and clicked[rest] == weights[2 * rest + 1]
  }

  decreases end
  claim together(weights, group, 2 * end)
    == together(clicked, group / 2, end)
      + if group % 2 == 0 { together(silent, group / 2, end) } else { 0 }

  if end > 0 { halves_add_up(weights, silent, clicked, group, end - 1) }
}

// Whether coincidence counters would read `groups` after a run with these counts of each pattern.
pub spec fn are_counted_as(patterns: [Nat], groups: [Nat]) -> Bool {
  patterns.size == groups.size
    and every group, count in groups { count.value() == together(patterns, group, patterns.size) }
}

// Undoes `add_up_groups`: how often each pattern was seen, given how often each group clicked
// whatever the others did. It's none if some pattern's count would be negative.
pub fn separate_groups(groups: [Nat], detector_count: Size) -> List<Nat>? {
  proved require groups.size == power(2, detector_count)
  claim if result is some(patterns) { are_counted_as(patterns, groups) }

  // Any run that gives these counts is found, so there's at most one.
  claim every run: List<Nat> {
    if are_counted_as(run, groups) { result is some(patterns) and are_equal(patterns, run) }
  }

  if detector_count == 0 { return copy groups }

  half = groups.size / 2
  var if_silent = List<Nat>(), if_clicked = List<Nat>()
  for rest in 0..half {
    // Each list gains one count for each group of the other detectors.
    invariant if_silent.size == rest and if_clicked.size == rest

    // A group without the first detector also counts the pulses in which that one clicked.
    invariant are_halves(if_silent, if_clicked, groups)

    prove every run: List<Nat> {
      if are_counted_as(run, groups) { groups[2 * rest].value() >= groups[2 * rest + 1].value() }
    } by {
      if are_counted_as(run, groups) { halves_are_counted(run, groups, rest) }
    }

    if_silent.push(try groups[2 * rest].checked_sub(groups[2 * rest + 1]))
    if_clicked.push(groups[2 * rest + 1])
  }

  prove every run: List<Nat> {
    if are_counted_as(run, groups) {
      are_counted_as(half_of(run, 0), if_silent) and are_counted_as(half_of(run, 1), if_clicked)
    }
  } by {
    if are_counted_as(run, groups) { both_are_counted(run, groups, if_silent, if_clicked) }
  }

  silent = try separate_groups(if_silent, detector_count - 1)
  clicked = try separate_groups(if_clicked, detector_count - 1)
  patterns = List.filled_by(groups.size, pattern => {
    if pattern % 2 == 0 { silent[pattern / 2] } else { clicked[pattern / 2] }
  })

  prove every group, count in groups {
    count.value() == together(patterns, group, patterns.size)
  } by {
    halves_add_up(patterns, silent, clicked, group, half)
  }

  patterns
}

pub spec fn are_equal(left: [Nat], right: [Nat]) -> Bool {
  left.size == right.size and every at, count in left { count.value() == right[at].value() }
}

// Item n is the weight of the pulses in which exactly n detectors click.
pub fn count_weights(prediction: Prediction) -> List<Nat> {
  claim result.size == prediction.detector_count + 1
  claim every count, weight in result {
    weight.value() == with_clicks(prediction.weights, count, prediction.weights.size)
  }

  var counts = List.filled(prediction.detector_count + 1, Nat.zero())
  for pattern, weight in prediction.weights {
    invariant every count, sum in counts {
      sum.value() == with_clicks(prediction.weights, count, pattern)
    }

    clicked = clicks.members(pattern).size
    counts[clicked] = counts[clicked].add(weight)
  }

  counts
}

// A ratio that's only shown rounded, and so isn't worth reducing.
pub data Correlation { observed: Nat, if_independent: Nat }

// How much more often a group fires together than it would if its detectors were independent. For
// two detectors, that's how g(2) is measured. It's none if one of them never clicks.
pub fn correlation(groups: [Nat], whole: Nat, group: Size) -> Correlation? {
  var observed = groups[group], if_independent = whole
  for position in clicks.members(group) {
    observed = observed.mul(whole)
    if_independent = if_independent.mul(groups[1 << position])
  }

  if if_independent.is_zero() { none } else { Correlation { observed, if_independent } }
}
