// Turns generated values into runs, detectors to ignore, comments and line ends. The generated
// benches are in src/model.tests.
import ../long_run
import ../model

// What becomes of a pattern's count. Cases are drawn about equally often, so `as_expected_too` is
// there to leave more counts alone, and so make more runs that fit their source.
pub type Fate = as_expected | as_expected_too | never_seen | replaced(u8)

// A run that has about `length` pulses before its patterns meet their fates, in turn.
pub data Drawn { length: u16, fates: [Fate; 7] }

// A stray is a pulse in a pattern whose chance is 0, and rules the source out. In a short run no
// count is over 15, so that the model can multiply out its chances.
pub fn Drawn.seen(
  self,
  chances: model.Chances,
  has_strays: Bool = true,
  is_short: Bool = false,
) -> long_run.Seen {
  var seen = long_run.Seen()
  for fired, chance in chances {
    var count = match @fates[seen.size % @fates.size] {
      :as_expected | :as_expected_too => Int(chance.top * Int(@length) / chance.bottom)
      :never_seen => 0
      :replaced(other) => Int(other)
    }

    if is_short { count %= 16 }
    if chance.top == 0 and not has_strays { count = 0 }
    seen[fired] = count
  }

  if seen.all((_, count) => count == 0) { seen[[]] = 1 }
  seen
}

// A line for each group, with its detectors in the opposite order to the bench's.
pub fn count_lines(counted: long_run.Seen, key: Str) -> List<Text> {
  counted.map(
    (group, count) => "{if group.is_empty() { key } else { group.reversed().join("+") }}: {count}"
  )
}

// Up to three of the detectors, which may repeat.
pub type Picks = [u8?; 3]

pub fn picked(detectors: [Text], picks: Picks) -> List<Text> {
  if detectors.is_empty() { return [] }
  picks.filter_map(pick => pick).map(pick => detectors[Int(pick) % detectors.size])
}

pub fn ignoring(names: [Text]) -> Text { names.map(name => "--ignore {name}").join(" ") }

// The ways to add a comment to a line that may have other text.
pub table Remark | opening: Str {
  after_space    | " # "
  after_tab      | "\t#\t"
  after_both     | " \t# "
}

pub table LineEnd | written: Str {
  lf              | "\n"
  cr_lf           | "\r\n"
  cr              | "\r"
}

// Ends the lines with each of `ends` in turn.
pub fn saved_with(lines: [Text], ends: [LineEnd]) -> Text {
  var file = ""
  for at, line in lines {
    end = ends[at % ends.size]

    // After a CR, an empty line can't end in LF alone, since the two would make one line end.
    would_merge = file.ends_with("\r") and line.is_empty() and end is :lf
    file.add("{line}{if would_merge { "\r\n" } else { end.written }}")
  }

  file
}
