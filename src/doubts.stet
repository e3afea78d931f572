// Finds the patterns of a judged run that give a reason to doubt its verdict.
import big { Nat }
import ./clicks { Prediction, reading_place }
import ./counts { Counts, Run }
import ./judging { Verdict, contradicts }
import ./pair { Side }

// A pattern that's expected this many times goes unseen in under 1% of runs. So if it has no line,
// that's more likely to have been forgotten.
pub const min_expected_to_warn = 5

// Chance alone can double or halve a small count, so a misfit has to go this many pulses further.
const misfit_margin = 20

// The spec functions spell out both numbers, so that a slip in a constant would fail a proof.

// A pattern's exact expected count, multiplied by the prediction's `whole`.
spec fn expected_times_whole(run: Run, prediction: Prediction, pattern: Int) -> Int {
  prediction.weights[pattern].value() * run.pulses.value()
}

// The pattern has no line, though either source expects it 5 times or more.
spec fn is_forgotten(counted: Counts, first: Prediction, second: Prediction, pattern: Int) -> Bool {
  not counted.has_line[pattern] and any source in [first, second] {
    expected_times_whole(counted.run, source, pattern) >= 5 * source.whole.value()
  }
}

// The patterns, other than silence, whose lines seem to have been forgotten.
pub fn forgotten_patterns(counted: Counts, first: Prediction, second: Prediction) -> List<Size> {
  require counted.has_line.size == first.weights.size, first.weights.size == second.weights.size
  claim every pattern: Size {
    result.has(pattern)
      == (0 < pattern < counted.has_line.size and is_forgotten(counted, first, second, pattern))
  }

  pulses = counted.run.pulses
  var patterns = List<Size>()
  for pattern in 1..counted.has_line.size {
    if counted.has_line[pattern] { continue }
    if is_expected_enough(first, pattern, pulses) or is_expected_enough(second, pattern, pulses) {
      patterns.push(pattern)
    }
  }

  patterns
}

fn is_expected_enough(prediction: Prediction, pattern: Size, pulses: Nat) -> Bool {
  enough = prediction.whole.mul(Nat.from_u64(min_expected_to_warn))
  prediction.weights[pattern].mul(pulses).compare(enough) >= 0
}

// What's said of a source, with the table's first pattern that shows it.
pub type Note = never_gives(Size) | fits_badly(Size)

// The larger of the seen and the expected count is more than twice the smaller, plus 20.
spec fn is_misfit(run: Run, prediction: Prediction, pattern: Int) -> Bool {
  whole = prediction.whole.value()
  (seen, expected) =
    (run.seen[pattern].value() * whole, expected_times_whole(run, prediction, pattern))
  max(seen, expected) > 2 * min(seen, expected) + 20 * whole
}

// `prediction` is that of the source on this side of the verdict.
pub fn note_on(side: Side, verdict: Verdict, run: Run, prediction: Prediction) -> Note? {
  require run.seen.size == prediction.weights.size
  proved require (verdict is :rules_out_both or verdict == :rules_out(side))
    == contradicts(run, prediction)

  // A source that's left standing and fits badly always gets its note, and no other does.
  spec is_beaten = verdict is :favors(winner, _) and winner != side
  spec has_misfit = any pattern in 0..run.seen.size { is_misfit(run, prediction, pattern) }
  claim (result is some(:fits_badly(_)))
    == (has_misfit and not contradicts(run, prediction) and not is_beaten)
  claim if result is some(:fits_badly(pattern)) {
    pattern < run.seen.size and is_misfit(run, prediction, pattern)
  }

  // No source is ruled out without a reason, and the reason that's given is true.
  claim (result is some(:never_gives(_))) == contradicts(run, prediction)
  claim if result is some(:never_gives(pattern)) {
    pattern < run.seen.size
      and run.seen[pattern].value() > 0
      and prediction.weights[pattern].value() == 0
  }

  if is_left_standing(side, verdict) {
    :fits_badly(try first_in_table(run, pattern => fits_badly(run, prediction, pattern)))
  } else {
    :never_gives(
      try first_in_table(run, pattern => judging.is_ruled_out_by(run, prediction, pattern))
    )
  }
}

// It's neither ruled out nor beaten by the odds.
fn is_left_standing(side: Side, verdict: Verdict) -> Bool {
  match verdict {
    :rules_out_both => false
    :rules_out(loser) => side != loser
    :favors_neither => true
    :favors(winner, _) => side == winner
  }
}

fn fits_badly(run: Run, prediction: Prediction, pattern: Size) -> Bool {
  claim result == is_misfit(run, prediction, pattern)

  // All three are in units of 1 / whole, so that nothing is rounded.
  seen = run.seen[pattern].mul(prediction.whole)
  expected = prediction.weights[pattern].mul(run.pulses)
  margin = prediction.whole.mul(Nat.from_u64(misfit_margin))

  (smaller, larger) = if seen.compare(expected) < 0 { (seen, expected) } else { (expected, seen) }
  larger.compare(smaller.add(smaller).add(margin)) > 0
}

fn first_in_table(run: Run, matches: fn(Size) -> Bool) -> Size? {
  List<Size>.filled_by(run.seen.size, pattern => pattern).filter(matches).min_by(reading_place)
}
