// A bench file with a mistake in it is refused with the line, by every command.
import server/scenarios
import ../main { refuses, run_beside_lab, run_on }
import ../model { Tree }
import ./samples { lab }

test "a file needs a source and a layout" with scenarios {
  (contents, kind) = each(("", "source"), ("source dark: P(0) = 1", "layout"))
  expect run_on(contents, "patterns lab") == refuses(1, "lab: the file describes no {kind}")
}

test "a layout whose paths rejoin prints no numbers" with scenarios {
  rejoined = lab.replace("-> B", "-> mirror") + "\nfilter mirror: 1 -> A"
  message = "lab:13: paths rejoin at A, which a beam on line 10 also enters. "
    + "Layout split is refused, since the calculation leaves out interference"
  expect run_on(rejoined, "patterns lab") == refuses(1, message)
}

test "an interferometer is refused, though another layout was asked for" with scenarios {
  file = """
    source one: P(1) = 1
    layout direct
      input -> A
      detector A: efficiency 1, false clicks 0
    layout interferometer
      input -> first
      splitter first: 1/2 -> arm, 1/2 -> second
      filter arm: 1 -> second
      splitter second: 1/2 -> A, 1/2 -> B
      detector A
      detector B
    """
  message = "lab:8: paths rejoin at second, which a beam on line 7 also enters. "
    + "Layout interferometer is refused, since the calculation leaves out interference"
  expect run_on(file, "patterns lab --layout direct") == refuses(1, message)
}

// The line of a part, in a file that begins with its layout.
fn line_of(parts: [model.Part], at: Size) -> Int {
  2 + (model.file_order(parts).find(at) else panic("every part has a line"))
}

// This makes interferometers, loops, dark beams that meet and two beams from one splitter.
test "turning any beam into a part that's already entered is refused" (
  tree: Tree,
  beam: u8,
  part: u8,
  command: u8,
) with scenarios {
  var parts = tree.parts()
  beams = model.all_beams(parts)
  (from, way) = beams[Int(beam) % beams.size]
  others = beams.filter(
    ((at, other)) => (at, other) != (from, way) and parts[at].beams()[other].to is not none
  )
  if others.is_empty() { return }

  (rival, rival_way) = others[Int(part) % others.size]
  meeting = parts[rival].beams()[rival_way].to else panic("dumped beams were left out")
  parts[from].redirect(way, meeting)

  (a, b) = (line_of(parts, from), line_of(parts, rival))
  message =
    "lab:{max(a, b)}: paths rejoin at p{meeting}, which a beam on line {min(a, b)} also enters. "
      + "Layout tree is refused, since the calculation leaves out interference"
  expect run_beside_lab(model.written("tree", parts), command) == refuses(1, message)
}

test "turning any beam to a part that isn't there is refused" (tree: Tree, beam: u8, command: u8)
    with scenarios {
  var parts = tree.parts()
  beams = model.all_beams(parts)
  (from, way) = beams[Int(beam) % beams.size]
  parts[from].redirect(way, 99)
  expect run_beside_lab(model.written("tree", parts), command)
    == refuses(1, "lab:{line_of(parts, from)}: no splitter, filter or detector is named p99")
}

test "a wrong line anywhere in a layout is refused with its number" (
  tree: Tree,
  place: u8,
  command: u8,
) with scenarios {
  (wrong, message) = each(
    ("detector spare", "no path from the input leads to spare"),
    ("filter ring: 1 -> ring", "no path from the input leads to ring"),
    (
      "splitter amplifier: 1/2 -> dump, 1/3 -> dump, 1/5 -> dump",
      "amplifier gives out more light than it takes in: its shares total 31/30",
    ),
    (
      "source short: P(0) = 1/3, P(1) = 0.666666",
      "a source's chances must total 1, not 1499999/1500000",
    ),
    (
      "detector keen: efficiency 7/6",
      "expected a number from 0 to 1, such as 1/3, 0.25 or 80%, but found `7/6`",
    ),
  )

  var lines = tree.written("tree").lines().map(line => "{line}\n")
  at = 1 + Int(place) % lines.size
  lines.insert(at, "{wrong}\n")
  expect run_beside_lab(lines.join(""), command) == refuses(1, "lab:{at + 1}: {message}")
}
