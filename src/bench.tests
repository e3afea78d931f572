import ./helpers { optics_of, source_of }

const two_layouts = """
  # Each layout has its own names.
  source single: P(1) = 1

  layout direct
    input -> A
    detector A: efficiency 60%

  layout split
    input -> half
    splitter half: 1/2 -> A, 1/2 -> dim
    filter dim: 50% -> B
    detector A
    detector B: efficiency 2/3

  source dark: P(0) = 1
  """

test "parts belong to the layout above them" {
  bench = parse(two_layouts)
  expect bench.sources.keys() == ["single", "dark"]
  expect bench.sources.get("single") == source_of("0 1")
  expect bench.layouts.map(layout => layout.name) == ["direct", "split"]
  expect bench.layouts.map(layout => layout.optics()) == [optics_of("0.6"), optics_of("1/2 1/6")]
}

test "a file from Windows reads the same" {
  expect parse("\u{feff}" + two_layouts.replace("\n", "\r\n")) == parse(two_layouts)
}

test "a mistake names its line" {
  expect parse("\n# note\ndetector A") fails Mistake {
    line: 3,
    message: "expected `layout NAME` before A",
  }

  expect parse("source s: P(0) = 1\nsource s: P(1) = 1") fails Mistake {
    line: 2,
    message: "there's already a source s",
  }

  expect parse("layout a\ninput -> dump\nlayout a") fails Mistake {
    line: 3,
    message: "there's already a layout a",
  }

  expect parse("layout a\ninput -> dump\ninput -> dump") fails Mistake {
    line: 3,
    message: "input was already described on line 2",
  }
}

test "one layout that rejoins spoils the file" {
  expect parse(two_layouts.replace("50% -> B", "50% -> A")) fails Mistake { line: 11, .. }
}

test "a damaged file is read or refused, and never crashes" (position: u16, byte: u8?) {
  var damaged = copy two_layouts.bytes
  at = Int(position) % damaged.size
  if byte is some(new_byte) { damaged[at] = new_byte } else { damaged.truncate(at) }

  // Mending a bad byte lets the rest of its line be read.
  if each(false, true) { damaged = damaged.utf8_lossy().into_bytes() }
  bench = parse(damaged) catch mistake {
    ends = damaged.count(each => each is '\n' | '\r') - damaged.find_all_bytes("\r\n").size
    expect 1 <= mistake.line <= ends + 1
    return
  }

  for layout in bench.layouts { _ = layout.optics() }
}

// Every ASCII character that can be seen, which includes all that the format gives a meaning to.
fn each_mark() -> Char { Char(u8(each(33..127))) }

// A line of every kind. The names are in capitals, so that a test can replace them.
const every_kind = """
  source LAMP: P(0) = 1/4, P(1) = 0.75
  layout BENCH
  input -> HALF
  splitter HALF: 1/3 -> dump, 0.5 -> GRAY
  filter GRAY: 1e-1 -> EYE
  detector EYE: efficiency 60%, false clicks 1e-3
  """

test "a name is kept whole and changes no number, or else is refused where it first appears" {
  (plain, first_line) = each(("LAMP", 1), ("BENCH", 2), ("HALF", 3), ("GRAY", 4), ("EYE", 5))
  mark = each_mark()
  name = each("{plain}{mark}2", "{plain}{mark}")
  renamed = every_kind.replace(plain, name)
  if mark is not 'a'..='z' | 'A'..='Z' | '0'..='9' | '_' | '-' | '.' {
    expect parse(renamed) fails Mistake { line: first_line, .. }
    return
  }

  bench = parse(renamed)
  [layout] = bench.layouts else panic("there's one layout")
  [reach] = layout.reaches else panic("there's one detector")
  expect "{bench.sources.keys().join(" ")} {layout.name} {reach.name}"
    == "LAMP BENCH EYE".replace(plain, name)
  expect bench.sources.values() == [source_of("1/4 3/4")]
  expect "{reach.caught.exact()} {reach.false_clicks.exact()}" == "3/100 1/1000"
}

test "nothing that's typed into a line as part of a word makes the rest of it go unread" {
  line = each(every_kind.lines())
  mark = each_mark()
  typed = each("{mark}", " {mark}2", "\t{mark}2")
  for at in 1..=line.size {
    file = "\n\n{line[..at]}{typed}{line[at..]} ?"
    expect statement.read_line(file) fails Mistake { line: 3, .. }
  }
}
