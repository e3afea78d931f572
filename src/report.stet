// Lays out the results as tables. The exact fraction comes last, since it can be very long.
import big { Nat }
import unicode
import ./clicks { Prediction }
import ./fraction { Fraction }
import ./optics { Detector }

// Every pattern, with the chance that just those detectors click.
pub fn patterns(detectors: [Detector], prediction: Prediction) -> Text {
  var rows: List<List<Text>> = [["Only these click", "Chance", "Exactly"]], total = Nat.zero()
  for pattern in reading_order(prediction.weights.size) {
    rows.push(row(pattern_name(detectors, pattern), prediction.chance(pattern)))
    total = total.add(prediction.weights[pattern])
  }

  rows.push(row("(total)", Fraction(total, prediction.whole)))
  unicode.format_table(rows, [])
}

fn row(label: Str, chance: Fraction) -> List<Text> { [label, chance.rounded(), chance.exact()] }

// Patterns with fewer clicks come first, and then those with earlier detectors.
fn reading_order(pattern_count: Size) -> List<Size> {
  var order = List<Size>.filled_by(pattern_count, pattern => pattern)
  order.sort_by(pattern => (u64(pattern).count_ones(), ~u64(pattern).reverse_bits()))
  order
}

fn pattern_name(detectors: [Detector], pattern: Size) -> Text {
  if pattern == 0 { return "(silence)" }
  clicks.members(pattern).map(at => detectors[at].name).join(" + ")
}
