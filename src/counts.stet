// Reads the counts of one run. README.md describes the format.
import big { Nat, power }
import ./bench
import ./clicks { total }
import ./coincidence { are_counted_as, are_equal }
import ./mistake { Mistake }
import ./optics { Detector }
import ./statement

// Pattern p was seen in seen[p] of the pulses.
pub data Run { seen: List<Nat>, pulses: Nat }

// The file has neither a (silence) line nor a (pulses) line.
pub data NoLength {}

// The line that says what the others count, and so settles the run's length.
data Key { kind: Kind, count: Nat, line: Int }
type Kind = silence | pulses

// A group is its detectors' positions, in order.
data Sheet { key: Key, groups: Map<List<Size>, Nat> }

pub fn parse(contents: [u8], detectors: [Detector]) -> Run {
  Sheet { key, groups } = read_lines(contents, detectors)

  // Groups are numbered as patterns are. The key is the count of the one that has no detectors.
  var listed: List<Nat> = [key.count]
  for _ in detectors { listed.grow_by(listed.size, Nat.zero()) }
  for group, count in groups { listed[group.sum(at => 1 << at)] = count }

  run_of(listed, detectors.size, key.kind, key.line)
}

// Whether a run with these counts of each pattern would be written down as `listed`.
spec fn is_written_as(seen: [Nat], kind: Kind, listed: [Nat]) -> Bool {
  match kind {
    :silence => are_equal(seen, listed)
    :pulses => are_counted_as(seen, listed)
  }
}

fn run_of(listed: [Nat], detector_count: Size, kind: Kind, line: Int) -> Run {
  proved require listed.size == power(2, detector_count)

  // Counts are accepted only if a run of one pulse or more gives them.
  claim if succeeds {
    is_written_as(result.seen, kind, listed)
      and result.pulses.value() == total(result.seen)
      and result.pulses.value() > 0
  }

  // Every such run is read back as it was, whichever way it's written.
  claim every run: List<Nat> {
    if is_written_as(run, kind, listed) and total(run) > 0 {
      succeeds and are_equal(result.seen, run)
    }
  }

  seen = match kind {
    :silence => copy listed
    :pulses => coincidence.separate_groups(listed, detector_count) else {
      message = "no run could give these counts. With (pulses), a line counts every pulse in which "
        + "at least its detectors clicked, and a group that isn't listed counts 0"
      fail Mistake { line, message }
    }
  }

  var pulses = Nat.zero()
  for count in seen { pulses = pulses.add(count) }
  if pulses.is_zero() { fail Mistake { line, message: "the run has no pulses" } }

  Run { seen, pulses }
}

fn read_lines(contents: [u8], detectors: [Detector]) -> Sheet {
  var key: Key? = none, groups = Map<List<Size>, Nat>()
  for index, text in bench.decode(contents).lines() {
    line = index + 1
    content = statement.without_comment(text, line).trim()
    if content.is_empty() { continue }

    (head, some(digits)) =
      content.cut(':') else fail statement.expected("a count, as in `A + B: 12`", content, line)
    count = parse_count(digits.trim(), line)
    label = head.trim()
    if label is "(silence)" | "(pulses)" {
      if key is some(first) {
        fail Mistake { line, message: "there's already a ({first.kind}) on line {first.line}" }
      }

      key = Key { kind: if label == "(pulses)" { :pulses } else { :silence }, count, line }
    } else {
      group = parse_group(label, detectors, line)
      if groups.has(group) { fail Mistake { line, message: "{label} is given twice" } }
      groups[group] = count
    }
  }

  Sheet { key: key else fail NoLength {}, groups }
}

fn parse_count(digits: Str, line: Int) -> Nat {
  Nat.parse_decimal(digits, max_digits: digits.size)
    else fail statement.expected("a whole number in digits", digits, line)
}

fn parse_group(label: Str, detectors: [Detector], line: Int) -> List<Size> {
  var group = List<Size>()
  for item in label.split('+') {
    name = item.trim()
    at = detectors.find_where(detector => detector.name == name)
      else fail unknown_detector(name, detectors, line)
    if group.has(at) {
      fail Mistake { line, message: "{name} is on this line twice" }
    }

    group.push(at)
  }

  group.sorted()
}

fn unknown_detector(name: Str, detectors: [Detector], line: Int) -> Mistake {
  if name.is_empty() { return statement.expected("a detector's name", name, line) }

  names = detectors.map(detector => detector.name)
  known = if names.is_empty() { "none" } else { names.join(", ") }
  Mistake { line, message: "there's no detector {name}. The layout has {known}" }
}
