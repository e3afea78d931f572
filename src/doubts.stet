// Finds the rows of a judged run that give a reason to doubt its verdict. A row is a pattern.
import big { Nat }
import ./clicks { Prediction, reading_place }
import ./counts { Counts, Run }
import ./judging { Side, Verdict, contradicts }

// A row that's expected this many times is more likely to have been forgotten than never seen.
pub const often = 5

// A row's exact expected count, multiplied by the prediction's `whole`.
spec fn expected_times_whole(run: Run, prediction: Prediction, row: Int) -> Int {
  prediction.weights[row].value() * run.pulses.value()
}

// The row has no line, though either source expects it 5 times or more.
spec fn is_missed(counted: Counts, first: Prediction, second: Prediction, row: Int) -> Bool {
  not counted.has_line[row] and any source in [first, second] {
    expected_times_whole(counted.run, source, row) >= 5 * source.whole.value()
  }
}

// The rows, other than silence, that have no line though a source expects them often.
pub fn forgotten_rows(counted: Counts, first: Prediction, second: Prediction) -> List<Size> {
  require counted.has_line.size == first.weights.size, first.weights.size == second.weights.size
  claim every row: Size {
    result.has(row) == (0 < row < counted.has_line.size and is_missed(counted, first, second, row))
  }

  pulses = counted.run.pulses
  var rows = List<Size>()
  for row in 1..counted.has_line.size {
    if counted.has_line[row] { continue }
    if expects_often(first, row, pulses) or expects_often(second, row, pulses) { rows.push(row) }
  }

  rows
}

fn expects_often(prediction: Prediction, row: Size, pulses: Nat) -> Bool {
  prediction.weights[row].mul(pulses).compare(prediction.whole.mul(Nat.from_u64(often))) >= 0
}

// What's said of a source, with the table's first row that shows it.
pub type Note = never_gives(Size) | fits_badly(Size)

// The larger of the seen and the expected count is more than twice the smaller, plus 20.
spec fn is_misfit(run: Run, prediction: Prediction, row: Int) -> Bool {
  whole = prediction.whole.value()
  (seen, expected) = (run.seen[row].value() * whole, expected_times_whole(run, prediction, row))
  max(seen, expected) > 2 * min(seen, expected) + 20 * whole
}

// `prediction` is that of the source on this side of the verdict.
pub fn note_on(side: Side, verdict: Verdict, run: Run, prediction: Prediction) -> Note? {
  require run.seen.size == prediction.weights.size
  proved require (verdict is :rules_out_both or verdict == :rules_out(side))
    == contradicts(run, prediction)

  // A source that's left standing and fits badly always gets its note, and no other does.
  spec is_beaten = verdict is :favors(winner, _) and winner != side
  spec has_misfit = any row in 0..run.seen.size { is_misfit(run, prediction, row) }
  claim (result is some(:fits_badly(_)))
    == (has_misfit and not contradicts(run, prediction) and not is_beaten)
  claim if result is some(:fits_badly(row)) {
    row < run.seen.size and is_misfit(run, prediction, row)
  }

  // No source is ruled out without a reason, and the reason that's given is true.
  claim (result is some(:never_gives(_))) == contradicts(run, prediction)
  claim if result is some(:never_gives(row)) {
    row < run.seen.size and run.seen[row].value() > 0 and prediction.weights[row].value() == 0
  }

  if is_left_standing(side, verdict) {
    :fits_badly(try first_row(run, row => fits_badly(run, prediction, row)))
  } else {
    :never_gives(try first_row(run, row => judging.is_ruled_out_by(run, prediction, row)))
  }
}

// It's neither ruled out nor beaten by the odds.
fn is_left_standing(side: Side, verdict: Verdict) -> Bool {
  match verdict {
    :rules_out_both => false
    :rules_out(loser) => side != loser
    :favors_neither => true
    :favors(winner, _) => side == winner
  }
}

fn fits_badly(run: Run, prediction: Prediction, row: Size) -> Bool {
  claim result == is_misfit(run, prediction, row)

  // All three are in units of 1 / whole, so that nothing is rounded.
  seen = run.seen[row].mul(prediction.whole)
  expected = prediction.weights[row].mul(run.pulses)
  margin = prediction.whole.mul(Nat.from_u64(20))

  (smaller, larger) = if seen.compare(expected) < 0 { (seen, expected) } else { (expected, seen) }
  larger.compare(smaller.add(smaller).add(margin)) > 0
}

fn first_row(run: Run, matches: fn(Size) -> Bool) -> Size? {
  List<Size>.filled_by(run.seen.size, row => row).filter(matches).min_by(reading_place)
}
