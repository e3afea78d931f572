import ./helpers { optics_of }
import ./sheet { NoLength }

// The counts of silence, A, B and A + B and the run's length, or else why they're refused.
fn reading(contents: [u8]) -> Text { reading_without([], contents) }

fn reading_without(ignored: [Text], contents: [u8]) -> Text {
  Counts { run, .. } = parse(contents, optics_of("0 0").detectors, ignored) catch e {
    return match e {
      Mistake(mistake) => "{mistake.line}: {mistake.message}"
      NoLength(_) => "no length"
    }
  }

  "{run.seen.map(count => "{count}").join(" ")} of {run.pulses}"
}

test reading {
  "(silence): 5\nA: 3\nB: 2\nA + B: 1" => "5 3 2 1 of 11"
  "A: 4\nB: 3\n(pulses): 11\nA + B: 1" => "5 3 2 1 of 11"
  "B+A:007\n \t(silence)\t:  0 "       => "0 0 0 7 of 7"
  "(pulses): 1"                        => "1 0 0 0 of 1"
  "(pulses): 2\nA: 2\nB: 2\nA + B: 2"  => "0 0 0 2 of 2"
  "\u{feff}#run 2\r\rA: 1 # B: 9\r\n\n(silence): 2\t#\rB: 3" => "2 1 3 0 of 6"
  ""                                   => "no length"
  "A: 1\n# (pulses): 3"                => "no length"
}

test "a count may be of any length" {
  huge = "1{"0".repeat(6000)}"
  expect reading("(pulses): {huge}\nB: 1") == "{"9".repeat(6000)} 0 1 0 of {huge}"
}

test "a wrong line is refused with its number" {
  (wrong, message) = each(
    ("C: 1", "there's no detector C. The layout has A, B"),
    ("A + b: 0", "there's no detector b. The layout has A, B"),
    ("A B: 1", "there's no detector A B. The layout has A, B"),
    ("(total): 1", "there's no detector (total). The layout has A, B"),
    ("A + (silence): 1", "there's no detector (silence). The layout has A, B"),
    ("A + A: 1", "A is on this line twice"),
    ("B+A: 0", "B+A is given twice"),
    ("A +: 1", "expected a detector's name, but found nothing"),
    (": 1", "expected a detector's name, but found nothing"),
    ("A 1", "expected a count, as in `A + B: 12`, but found `A 1`"),
    ("A: # 1", "expected a whole number in digits, but found nothing"),
    (
      "A: 1 #2",
      "a name or a number can't have a `#`, and a comment needs a space on each side of its `#`",
    ),
  )

  key = each("(silence): 9", "(pulses): 9")
  expect reading("A + B: 0\r\r\n{wrong}\n{key}") == "3: {message}"
}

test "a count is a whole number in digits" {
  count = each("-1", "+1", "1.0", "1e6", "1,000", "1 000", "1_000", "0x10", "50%", "1: 2", "١")
  expect reading("{each("A", "(silence)", "(pulses)")}: {count}")
    == "1: expected a whole number in digits, but found `{count}`"
}

test "a second (silence) or (pulses) is refused, even if the two agree" {
  (first, second) = (each("(silence)", "(pulses)"), each("(silence)", "(pulses)"))
  expect reading("\n{first}: 5\n{second}: 5") == "3: there's already a {first} on line 2"
}

test "a run of no pulses is refused at its (silence) or (pulses)" {
  expect reading("A: 0\n{each("(silence)", "(pulses)")}: 0\nB: 0") == "2: the run has no pulses"
}

test "counts that no run could give are refused at their (pulses)" {
  rest = each("A: 11", "A: 6\nB: 5", "A + B: 1", "A: 5\nB: 1\nA + B: 2", "A: 7\nB: 6\nA + B: 2")
  expect reading("\n(pulses): 10\n{rest}").starts_with("2: no run could give these counts")
}

test "counts that aren't UTF-8 are refused for that first" {
  expect reading(concat(["C: 1\r# 50 ", [0xb5]]))
    == "2: this line isn't UTF-8 text. Save the file as UTF-8"
}

test "a layout with no detectors has only silence" {
  expect parse("(pulses): 3", []).run.seen == [Nat.from_u64(3)]
  expect parse("A: 3", []) fails Mistake {
    line: 1,
    message: "there's no detector A. The layout has none",
  }
}

test "with (silence), a line that names an ignored detector still counts for the others" {
  counted = "(silence): 1\nC: 2\nD + C: 4\nA: 8\nC + A: 16\nB + D + A: 32"
  expect reading_without(["C", "D"], counted) == "7 24 0 32 of 63"
  expect reading_without(["C"], "(silence): 0\nC: 5") == "5 0 0 0 of 5"
}

test "with (pulses), a line that names an ignored detector is left out" {
  counted = "(pulses): 63\nA: 56\nC: 22\nC + A: 16\nB + D + A: 0"
  expect reading_without(["C", "D"], counted) == "7 56 0 0 of 63"
}

test "a wrong line is refused, though it names an ignored detector" {
  (wrong, message) = each(
    ("C + Z: 1", "there's no detector Z. The layout has A, B, C"),
    ("C + C: 1", "C is on this line twice"),
    ("C + A: 0", "C + A is given twice"),
    ("C: 1 B: 2", "expected a whole number in digits, but found `1 B: 2`"),
  )

  key = each("(silence): 9", "(pulses): 9")
  expect reading_without(["C"], "A + C: 0\n{wrong}\n{key}") == "2: {message}"
}

test "counts that no run could give are refused, though only an ignored detector's show it" {
  rest = each("C: 11", "A: 6\nC: 5", "C: 1\nB + C: 1", "A: 1\nC: 5\nA + C: 2")
  expect reading_without(["C"], "\n(pulses): 10\n{rest}")
    .starts_with("2: no run could give these counts")
}

test "a refusal names the ignored detectors that have lines, if the rest would be accepted" {
  (counted, ending) = each(
    ("(pulses): 10\nE: 11\nA + C: 0", "(C, E). Check the other counts before deleting those lines"),
    ("(pulses): 10\nA: 1\nA + D: 1", "(D). Check the other counts before deleting those lines"),
    ("(pulses): 10\nA: 11\nC: 11", "a group that isn't listed counts 0"),
    ("(pulses): 0\nC: 1", "a group that isn't listed counts 0"),
  )

  refusal = reading_without(["C", "D", "E"], counted)
  expect refusal.starts_with("1: no run could give these counts") and refusal.ends_with(ending)
}
