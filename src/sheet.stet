// Reads the lines of a file of counts, and finds those that are wrong in themselves. README.md
// describes the format.
import big { Nat }
import ./fraction
import ./mistake { Mistake, expected }
import ./text_file

pub data Sheet { detectors: List<Text>, key: Key, entries: List<Entry> }

// The line that says what the others count, and so settles the run's length.
pub data Key { kind: Kind, count: Nat, line: Int }
pub type Kind = silence | pulses

// A group is its detectors' positions among the sheet's, in order. `has_line` is whether the count
// was written for just this group. If it wasn't, it adds to any that was.
pub data Entry { group: List<Size>, count: Nat, has_line: Bool = true }

// The file has neither a (silence) line nor a (pulses) line.
pub data NoLength {}

pub fn read(contents: [u8], detectors: [Text]) -> Sheet {
  var key: Key? = none, groups = Map<List<Size>, Nat>()
  text_file.for_each_line(contents, (content, line) => {
    (head, some(digits)) =
      content.cut(':') else fail expected("a count, as in `A + B: 12`", content, line)
    count = fraction.parse_whole(digits.trim())
      else fail expected("a whole number in digits", digits.trim(), line)
    label = head.trim()
    if label is "(silence)" | "(pulses)" {
      if key is some(first) {
        fail Mistake { line, message: "there's already a ({first.kind}) on line {first.line}" }
      }

      key = Key { kind: if label == "(pulses)" { :pulses } else { :silence }, count, line }
    } else {
      earlier = groups.put(parse_group(label, detectors, line), count)
      if earlier is not none { fail Mistake { line, message: "{label} is given twice" } }
    }
  })

  var entries = List<Entry>()
  entries.reserve(groups.size)
  for group, count in take groups { entries.push(Entry { group, count }) }
  Sheet { detectors, key: key else fail NoLength {}, entries }
}

fn parse_group(label: Str, detectors: [Text], line: Int) -> List<Size> {
  var group = List<Size>()
  group.reserve(label.count("+") + 1)
  for item in label.split('+') {
    name = item.trim()
    at = detectors.find_where(detector => detector == name)
      else fail unknown_detector(name, detectors, line)
    if group.has(at) {
      fail Mistake { line, message: "{name} is on this line twice" }
    }

    group.push(at)
  }

  group.sort()
  group
}

fn unknown_detector(name: Str, detectors: [Text], line: Int) -> Mistake {
  if name.is_empty() { return expected("a detector's name", name, line) }

  known = if detectors.is_empty() { "none" } else { detectors.join(", ") }
  Mistake { line, message: "there's no detector {name}. The layout has {known}" }
}

// The lines contradict each other. `line` is the key's.
pub fn impossible_counts(line: Int) -> Mistake {
  message = "no run could give these counts. With (pulses), a line counts every pulse in which "
    + "at least its detectors clicked, and a group that isn't listed counts 0"
  Mistake { line, message }
}
