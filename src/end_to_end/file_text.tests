// What goes for both kinds of file: comments, line ends and UTF-8.
import server/scenarios
import ../main { judge_on, prints, refuses, run_beside_lab, run_on }
import ../model { Tree }
import ./drawing { LineEnd, Remark, saved_with }
import ./output { not_utf8, stray_hash }
import ./samples { lab }

test "a # in a detector's name is refused, and doesn't hide its efficiency" with scenarios {
  expect run_on(lab.replace("B", "APD#2"), "patterns lab") == refuses(1, "lab:10: {stray_hash}")
}

test "a serial number after a detector's name is refused, and doesn't make it perfect"
    with scenarios {
  hbt = """
    source one: P(1) = 1
    layout hbt
      input -> BS
      splitter BS: 1/2 -> A, 1/2 -> B
      detector A #1043: efficiency 60%, false clicks 1e-3
      detector B #1044: efficiency 55%, false clicks 1e-3
    """
  expect run_on(hbt, "patterns lab") == refuses(1, "lab:5: {stray_hash}")

  direct = """
    source one: P(1) = 1
    layout direct
      input -> APD #1
      detector APD #1: efficiency 60%
    """
  expect run_on(direct, "patterns lab") == refuses(1, "lab:3: {stray_hash}")
}

test "a comment after other text needs a space after its #" with scenarios {
  file = "source one: P(1) = 1\nlayout direct\ninput -> A\ndetector A: efficiency 60% #measured\n"
  expect run_on(file, "coincidences lab") == refuses(1, "lab:4: {stray_hash}")
}

test "comments may have tabs, more #s or nothing in them" with scenarios {
  file = """
    #bench 2
    source one: P(1) = 1 #
    layout hbt\t#\t50 µm fibre
      input -> BS
      splitter BS: 1/2 -> A, 1/2 -> B
      #detector A: efficiency 10%
      detector A: efficiency 60%  # serial #1043, APD#1
      detector B: efficiency 50% #
    """
  expect run_on(file, "patterns lab") == prints("""
    Layout hbt, source one

    Only these click  Chance  Exactly
    (silence)         0.45    9/20
    A                 0.3     3/10
    B                 0.25    1/4
    A + B             0       0
    (total)           1       1
    """)
}

test "a stray # doesn't get ahead of a mistake on an earlier line" with scenarios {
  expect run_on("layout\ndetector A#2", "patterns lab")
    == refuses(1, "lab:1: expected `layout NAME`, but found `layout`")
  expect judge_on(lab, "B: 1\nA: 1#2", "single pairs run -l direct")
    == refuses(1, "run:1: there's no detector B. The layout has A")
}

test "a comment at the end of any line changes no answer" (
  tree: Tree,
  remarks: [(Remark, Text)?; 5],
  command: u8,
) with scenarios {
  plain = "\n#a note\n \t\nsource dark: P(0) = 1 #\n{tree.written("tree")}"
  var remarked = ""
  for at, line in plain.lines() {
    remarked.add(line)
    if remarks[at % 5] is some((remark, words)) {
      remarked.add(remark.opening + words.replace("\n", "#").replace("\r", "#"))
    }

    remarked.add("\n")
  }

  expected = run_beside_lab(plain, command)
  expect expected.exit_code == 0
  expect run_beside_lab(remarked, command) == expected
}

test "a layout that's pasted in with CR line ends is ranked" with scenarios {
  file = "source one: P(1) = 1\nsource dark: P(0) = 1\n"
    + "layout dim\n  input -> A\n  detector A: efficiency 30%\n"
    + "# the new detector\rlayout bright\r  input -> A\r  detector A: efficiency 90%\r"
  expect run_on(file, "rank lab one dark") == prints("""
    Best at telling one from dark: bright

    Rank  Layout  Right guess  Difference  Exactly
    1     bright  0.95         0.9         9/10
    2     dim     0.65         0.3         3/10
    """)
}

test "a comment ends at a lone CR" with scenarios {
  file = "source pair: P(2) = 1 #\r\nlayout dim #\r"
    + "  input -> A # straight in\r  detector A: efficiency 30%\r"
  expect run_on(file, "patterns lab") == prints("""
    Layout dim, source pair

    Only these click  Chance  Exactly
    (silence)         0.49    49/100
    A                 0.51    51/100
    (total)           1       1
    """)
}

test "a message's line number counts LF, CR LF and CR" with scenarios {
  file = "source one: P(1) = 1\r\n# a note\r\rlayout dim\n\r"
    + "  input -> A\r\n  detector A: efficiency 130%\r"
  expect run_on(file, "patterns lab") == refuses(
    1,
    "lab:7: expected a number from 0 to 1, such as 1/3, 0.25 or 80%, but found `130%`",
  )
}

// A sound file with comments and empty lines, whose layout tree comes after a comment.
fn lines_with(tree: Tree) -> List<Text> {
  file = "\n{lab.replace("direct", "direct #")}\n\n\n# 50 µm fibre\n{tree.written("tree")}"
  file.lines().map(line => "{line}")
}

test "any mixture of line ends gives the same answers" (tree: Tree, mixture: [LineEnd; 7])
    with scenarios {
  lines = lines_with(tree)
  command = each("patterns lab -s single", "rank lab single pairs")
  expected = run_on(lines.join("\n"), command)
  expect expected.exit_code == 0
  expect run_on(saved_with(lines, mixture), command) == expected
  expect run_on(saved_with(lines, [:cr]), command) == expected
  expect run_on(saved_with(lines, [:cr_lf]), command) == expected
}

test "with any mixture of line ends, a mistake is refused with its line" (
  tree: Tree,
  mixture: [LineEnd; 7],
  place: u8,
) with scenarios {
  (wrong, message) =
    each(("detector A #2", stray_hash), ("layout", "expected `layout NAME`, but found `layout`"))

  var lines = lines_with(tree)
  at = Int(place) % (lines.size + 1)
  lines.insert(at, wrong)
  expected = refuses(1, "lab:{at + 1}: {message}")
  expect run_on(saved_with(lines, mixture), "patterns lab") == expected
  for end in LineEnd.all {
    expect run_on(saved_with(lines, [end]), "patterns lab") == expected
  }
}

test "a Latin-1 µ in a comment is refused with its line" with scenarios {
  file = concat([
    "source one: P(1) = 1\nlayout direct\n# 50 ",
    [0xb5],
    "m fibre\ninput -> A\ndetector A\n",
  ])
  expect run_on(file, "patterns lab") == refuses(1, "lab:3: {not_utf8}")
}

test "a file that isn't UTF-8 is refused for that before any other mistake" with scenarios {
  expect run_on(concat(["mirror m\n# 50 ", [0xc2]]), "patterns lab")
    == refuses(1, "lab:2: {not_utf8}")
}

// Latin-1 µ and é, a character that's cut short, an overlong LF, a surrogate, one past the last
// character, and the mark that begins UTF-16.
const bad_bytes: List<List<u8>> = [
  [0xb5],
  [0xe9],
  [0xe2, 0x82],
  [0xc0, 0x8a],
  [0xed, 0xa0, 0x80],
  [0xf4, 0x90, 0x80, 0x80],
  [0xff, 0xfe],
]

test "wherever a file stops being UTF-8, it's refused with that line" (
  tree: Tree,
  mixture: [LineEnd; 7],
  place: u8,
  column: u8,
) with scenarios {
  var lines = lines_with(tree)
  at = Int(place) % lines.size
  before = lines[at].first_bytes(Int(column) % (lines[at].size + 1)).size
  lines[at].insert(before, "?")

  // Neither a byte-order mark nor a later bad line moves the number.
  (start, finish) = each(("", ""), ("\u{feff}", "# ?"))
  file = "{start}{saved_with(lines, mixture)}{finish}".bytes.replace("?", each(bad_bytes))
  expect run_on(file, "patterns lab") == refuses(1, "lab:{at + 1}: {not_utf8}")
}

test "a wrong line anywhere in the counts is refused, whatever the comments and line ends" (
  mixture: [LineEnd; 7],
  remark: Remark,
  place: u8,
) with scenarios {
  key = each("(silence): 9", "(pulses): 20")
  plain: List<Text> = ["A: 5", "", key, "B: 4", "#B: 3", "B + A: 2"]
  var lines = plain.map(line => "{line}{remark.opening}A: 1")
  expected = judge_on(lab, plain.join("\n"), "single pairs run -l split")
  expect expected.exit_code == 0
  expect judge_on(lab, saved_with(lines, mixture), "single pairs run -l split") == expected

  (wrong, message) = each(
    ("half: 1", "there's no detector half. The layout has A, B"),
    ("B + A + B: 1", "B is on this line twice"),
    ("A: 1#2", stray_hash),
    ("# ?", not_utf8),
  )

  at = Int(place) % (lines.size + 1)
  lines.insert(at, wrong)
  counted = saved_with(lines, mixture).bytes.replace("?", [0xb5])
  expect judge_on(lab, counted, "single pairs run -l split")
    == refuses(1, "run:{at + 1}: {message}")
}
