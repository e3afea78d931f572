// Finds the rows of a judged run that give a reason to doubt its verdict. A row is a pattern.
import big { Nat }
import ./clicks { Prediction }
import ./counts { Counts }

// A row that's expected this many times is more likely to have been forgotten than never seen.
pub const often = 5

// The rows, other than silence, that have no line though a source expects them often.
pub fn forgotten_rows(counted: Counts, first: Prediction, second: Prediction) -> List<Size> {
  pulses = counted.run.pulses
  var rows = List<Size>()
  for row in 1..counted.has_line.size {
    if counted.has_line[row] { continue }
    if expects_often(first, row, pulses) or expects_often(second, row, pulses) { rows.push(row) }
  }

  rows
}

fn expects_often(prediction: Prediction, row: Size, pulses: Nat) -> Bool {
  prediction.weights[row].mul(pulses).compare(prediction.whole.mul(Nat.from_u64(often))) >= 0
}
