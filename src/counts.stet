// Reads the counts of one run. README.md describes the format.
import big { Nat, power }
import ./clicks { total }
import ./coincidence { are_counted_as, are_equal }
import ./fraction
import ./mistake { Mistake, expected }
import ./optics { Detector }
import ./text_file

// Pattern p was seen in seen[p] of the pulses.
pub data Run { seen: List<Nat>, pulses: Nat }

// `has_line[p]` is whether some line names just the detectors of pattern p. Unlike the run, that
// depends on how the counts were written.
pub data Counts { run: Run, has_line: List<Bool> }

// The file has neither a (silence) line nor a (pulses) line.
pub data NoLength {}

// The line that says what the others count, and so settles the run's length.
data Key { kind: Kind, count: Nat, line: Int }
type Kind = silence | pulses

// A group is its detectors' positions, in order.
data Sheet { key: Key, groups: Map<List<Size>, Nat> }

// The lines may also name the `ignored` detectors. They're checked like any other, but the run has
// only the patterns of `detectors`.
pub fn parse(contents: [u8], detectors: [Detector], ignored: [Text] = []) -> Counts {
  names = detectors.map(detector => detector.name) + ignored
  Sheet { key, groups } = read_lines(contents, names)

  // A slip in a good detector's count may show only in a line that's about to be left out.
  if key.kind is :pulses and not ignored.is_empty() {
    if not can_coincide(key.count, groups, names.size) {
      fail impossible_with_ignored(key, groups, detectors.size, ignored)
    }
  }

  // Groups are numbered as patterns are. The key is the count of the one that has no detectors.
  var listed: List<Nat> = [key.count]
  for _ in detectors { listed.grow_by(listed.size, Nat.zero()) }
  var has_line = List.filled(listed.size, false)
  for group, count in groups {
    kept = group[..group.partition_point(at => at < detectors.size)]
    pattern = kept.sum(at => 1 << at)
    if kept.size == group.size { has_line[pattern] = true }

    // With (pulses), the line for the kept detectors already counts these pulses. With (silence),
    // no other line does.
    if kept.size < group.size and key.kind is :pulses { continue }
    listed[pattern] = listed[pattern].add(count)
  }

  Counts { run: run_of(listed, detectors.size, key.kind, key.line), has_line }
}

// Whether some run gives these coincidence counts. It subtracts as `coincidence.separate_groups`
// does, but only among the groups that are listed, so an ignored detector doesn't double the work.
fn can_coincide(pulses: Nat, groups: Map<List<Size>, Nat>, detector_count: Size) -> Bool {
  var left = copy groups
  left[[]] = pulses
  for detector in 0..detector_count {
    for group, _ in groups {
      if not group.has(detector) { continue }

      // Take the pulses in which this detector clicked from the count of the group's others.
      clicked = left.get(group) else panic("every group has a count")
      edit others = left.get_or_insert(group.filter(at => at != detector), Nat.zero())
      others = others.checked_sub(clicked) else return false
    }
  }

  true
}

fn impossible_counts(line: Int) -> Mistake {
  message = "no run could give these counts. With (pulses), a line counts every pulse in which "
    + "at least its detectors clicked, and a group that isn't listed counts 0"
  Mistake { line, message }
}

// Says so if only the lines that name ignored detectors stand in the way. Those detectors'
// positions begin at `kept_count`.
fn impossible_with_ignored(
  key: Key,
  groups: Map<List<Size>, Nat>,
  kept_count: Size,
  ignored: [Text],
) -> Mistake {
  var others = Map<List<Size>, Nat>(), on_a_line = Set<Size>()
  for group, count in groups {
    if group.all(at => at < kept_count) { others[group] = count } else { on_a_line.extend(group) }
  }

  Mistake { line, message } = impossible_counts(key.line)
  if key.count.is_zero() or not can_coincide(key.count, others, kept_count) {
    return Mistake { line, message }
  }

  names =
    on_a_line.keys().filter(at => at >= kept_count).sorted().map(at => ignored[at - kept_count])
  advice = "They'd be accepted without the lines that name an ignored detector "
    + "({names.join(", ")}). Check the other counts before deleting those lines"
  Mistake { line, message: "{message}. {advice}" }
}

// Whether a run with these counts of each pattern would be written down as `listed`.
spec fn is_written_as(seen: [Nat], kind: Kind, listed: [Nat]) -> Bool {
  match kind {
    :silence => are_equal(seen, listed)
    :pulses => are_counted_as(seen, listed)
  }
}

fn run_of(listed: [Nat], detector_count: Size, kind: Kind, line: Int) -> Run {
  proved require listed.size == power(2, detector_count)

  // Counts are accepted only if a run of one pulse or more gives them.
  claim if succeeds {
    is_written_as(result.seen, kind, listed)
      and result.pulses.value() == total(result.seen)
      and result.pulses.value() > 0
  }

  // Every such run is read back as it was, whichever way it's written.
  claim every run: List<Nat> {
    if is_written_as(run, kind, listed) and total(run) > 0 {
      succeeds and are_equal(result.seen, run)
    }
  }

  seen = match kind {
    :silence => copy listed
    :pulses => coincidence.separate_groups(listed, detector_count) else fail impossible_counts(line)
  }

  var pulses = Nat.zero()
  for count in seen { pulses = pulses.add(count) }
  if pulses.is_zero() { fail Mistake { line, message: "the run has no pulses" } }

  Run { seen, pulses }
}

fn read_lines(contents: [u8], detectors: [Text]) -> Sheet {
  var key: Key? = none, groups = Map<List<Size>, Nat>()
  text_file.for_each_line(contents, (content, line) => {
    (head, some(digits)) =
      content.cut(':') else fail expected("a count, as in `A + B: 12`", content, line)
    count = fraction.parse_whole(digits.trim())
      else fail expected("a whole number in digits", digits.trim(), line)
    label = head.trim()
    if label is "(silence)" | "(pulses)" {
      if key is some(first) {
        fail Mistake { line, message: "there's already a ({first.kind}) on line {first.line}" }
      }

      key = Key { kind: if label == "(pulses)" { :pulses } else { :silence }, count, line }
    } else {
      group = parse_group(label, detectors, line)
      if groups.has(group) { fail Mistake { line, message: "{label} is given twice" } }
      groups[group] = count
    }
  })

  Sheet { key: key else fail NoLength {}, groups }
}

fn parse_group(label: Str, detectors: [Text], line: Int) -> List<Size> {
  var group = List<Size>()
  for item in label.split('+') {
    name = item.trim()
    at = detectors.find_where(detector => detector == name)
      else fail unknown_detector(name, detectors, line)
    if group.has(at) {
      fail Mistake { line, message: "{name} is on this line twice" }
    }

    group.push(at)
  }

  group.sorted()
}

fn unknown_detector(name: Str, detectors: [Text], line: Int) -> Mistake {
  if name.is_empty() { return expected("a detector's name", name, line) }

  known = if detectors.is_empty() { "none" } else { detectors.join(", ") }
  Mistake { line, message: "there's no detector {name}. The layout has {known}" }
}
