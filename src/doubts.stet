// Finds the rows of a judged run that give a reason to doubt its verdict. A row is a pattern.
import big { Nat }
import ./clicks { Prediction, reading_place }
import ./counts { Counts, Run }
import ./judging { Side, Verdict }

// A row that's expected this many times is more likely to have been forgotten than never seen.
pub const often = 5

// The rows, other than silence, that have no line though a source expects them often.
pub fn forgotten_rows(counted: Counts, first: Prediction, second: Prediction) -> List<Size> {
  pulses = counted.run.pulses
  var rows = List<Size>()
  for row in 1..counted.has_line.size {
    if counted.has_line[row] { continue }
    if expects_often(first, row, pulses) or expects_often(second, row, pulses) { rows.push(row) }
  }

  rows
}

fn expects_often(prediction: Prediction, row: Size, pulses: Nat) -> Bool {
  prediction.weights[row].mul(pulses).compare(prediction.whole.mul(Nat.from_u64(often))) >= 0
}

// What's said of a source, with the table's first row that shows it.
pub type Note = never_gives(Size) | fits_badly(Size)

// `prediction` is that of the source on this side of the verdict.
pub fn note_on(side: Side, verdict: Verdict, run: Run, prediction: Prediction) -> Note? {
  if is_left_standing(side, verdict) {
    :fits_badly(try first_row(run, row => fits_badly(run, prediction, row)))
  } else {
    :never_gives(try first_row(run, row => judging.is_ruled_out_by(run, prediction, row)))
  }
}

// It's neither ruled out nor beaten by the odds.
fn is_left_standing(side: Side, verdict: Verdict) -> Bool {
  match verdict {
    :rules_out_both => false
    :rules_out(loser) => side != loser
    :favors_neither => true
    :favors(winner, _) => side == winner
  }
}

// The larger of the seen and the expected count is more than twice the smaller, plus 20.
fn fits_badly(run: Run, prediction: Prediction, row: Size) -> Bool {
  // All three are in units of 1 / whole, so that nothing is rounded.
  seen = run.seen[row].mul(prediction.whole)
  expected = prediction.weights[row].mul(run.pulses)
  margin = prediction.whole.mul(Nat.from_u64(20))

  (smaller, larger) = if seen.compare(expected) < 0 { (seen, expected) } else { (expected, seen) }
  larger.compare(smaller.add(smaller).add(margin)) > 0
}

fn first_row(run: Run, matches: fn(Size) -> Bool) -> Size? {
  List<Size>.filled_by(run.seen.size, row => row).filter(matches).min_by(reading_place)
}
