// All that --ignore does to a run's counts. The work here goes by the lines that were written, and
// never by the patterns that could be, so an ignored detector doesn't double it.
import big { Nat }
import ./mistake { Mistake }
import ./sheet { Sheet, impossible_counts }

// Checks the counts in full, and returns those of the other detectors.
pub fn leave_out(ignored: [Text], take written: Sheet) -> Sheet {
  if ignored.is_empty() { return written }

  // A slip in a good detector's count may show only in a line that's about to be left out.
  if written.key.kind is :pulses and not can_coincide(written) { fail refusal(ignored, written) }
  without(ignored, written)
}

fn without(ignored: [Text], take written: Sheet) -> Sheet {
  var others = written
  kept = others.detectors.filter(name => not ignored.has(name))
  new_positions = others.detectors.map(name => kept.find(name))
  for edit entry in others.entries {
    written_size = entry.group.size
    entry.group.retain(at => new_positions[at] is not none)
    entry.has_line = entry.group.size == written_size
    for edit at in entry.group { at = new_positions[at] else panic("only the kept are left") }
  }

  // With (pulses), the line for a group's kept detectors already counts its pulses. With (silence),
  // no other line does, so the entry stays and adds to theirs.
  if others.key.kind is :pulses { others.entries.retain(entry => entry.has_line) }
  others.detectors = kept
  others
}

// Whether some run gives these coincidence counts. It subtracts as `coincidence.separate_groups`
// does, but only among the groups that are listed.
fn can_coincide(counted: Sheet) -> Bool {
  // A Map keeps its order, so each entry's count has the entry's position.
  var left = Map.of(counted.entries, entry => (entry.group, entry.count))
  left[[]] = counted.key.count
  for detector in 0..counted.detectors.size {
    for position, entry in counted.entries {
      if not entry.group.has(detector) { continue }

      // Take the pulses in which this detector clicked from the count of the group's others.
      clicked = left.value_at(position)
      edit others = left.get_or_insert(entry.group.filter(at => at != detector), Nat.zero())
      others = others.checked_sub(clicked) else return false
    }
  }

  true
}

// Says so if only the lines that name ignored detectors stand in the way.
fn refusal(ignored: [Text], take written: Sheet) -> Mistake {
  var is_on_a_line = List.filled(written.detectors.size, false)
  for entry in written.entries {
    for at in entry.group { is_on_a_line[at] = true }
  }

  named = ignored.filter(name => written.detectors.find(name) is some(at) and is_on_a_line[at])

  others = without(ignored, written)
  Mistake { line, message } = impossible_counts(others.key.line)
  if others.key.count.is_zero() or not can_coincide(others) { return Mistake { line, message } }

  advice = "They'd be accepted without the lines that name an ignored detector "
    + "({named.join(", ")}). Check the other counts before deleting those lines"
  Mistake { line, message: "{message}. {advice}" }
}
