// Reads one line of a bench file. README.md describes the format.
import unicode
import ./fraction { Fraction }
import ./layout { Action, Beam, Part, Sensor }
import ./mistake { Mistake, expected }
import ./source { PhotonCount, Source }

pub type Statement = source(Text, Source) | layout(Text) | part(Part)

const dump = "dump"

// `content` is what the line says, with no comment and no space around it.
pub fn parse(content: Str, line: Int) -> Statement {
  (before_arrow, after_arrow) = content.cut_text("->")
  if before_arrow.trim() == layout.input and after_arrow is some(target) {
    beam = Beam { share: fraction.one(), to: parse_target(target, line), line }
    return :part(Part { name: layout.input, action: :passes([beam]), line })
  }

  (head, details) = content.cut(':')
  items = if details is some(list) { list.split(',').map(item => item.trim()) } else { [] }
  match head.words().list() {
    ["source", name] => :source(parse_name(name, line), parse_source(items, line))
    ["layout", name] if details is none => :layout(parse_name(name, line))
    ["splitter", name] => named_part(name, parse_splitter(items, line), line)
    ["filter", name] => named_part(name, parse_filter(items, line), line)
    ["detector", name] => named_part(name, parse_detector(items, line), line)
    else => fail expected(form_of(head), content, line)
  }
}

// How a line that begins like this one should be written.
fn form_of(head: Str) -> Str {
  match head.words().first() else "" {
    "source" => "`source NAME: P(0) = CHANCE, P(1) = CHANCE`"
    "layout" => "`layout NAME`"
    "input" => "`input -> NAME`"
    "splitter" => "`splitter NAME: SHARE -> NAME, SHARE -> NAME`"
    "filter" => "`filter NAME: SHARE -> NAME`"
    "detector" => "`detector NAME: efficiency CHANCE, false clicks CHANCE`"
    else => "source, layout, input, splitter, filter or detector"
  }
}

// A name can't begin with a dash, which on the command line would make it an option.
fn parse_name(text: Str, line: Int) -> Text {
  is_name = not text.is_empty()
    and not text.starts_with("-")
    and text.char_list().all(c => unicode.is_letter(c) or c is '0'..='9' | '_' | '-' | '.')
  if not is_name {
    fail expected("a name made of letters, digits, _, - and .", text, line)
  }

  text
}

fn parse_chance(text: Str, line: Int) -> Fraction {
  if fraction.parse(text.trim()) is some(chance) and not chance.exceeds(fraction.one()) {
    return chance
  }

  fail expected("a number from 0 to 1, such as 1/3, 0.25 or 80%", text.trim(), line)
}

fn parse_source(items: [Str], line: Int) -> Source {
  var chances = Map<PhotonCount, Fraction>()
  for item in items {
    (left, some(chance)) = item.cut('=') else fail expected("`P(PHOTONS) = CHANCE`", item, line)
    count = parse_photon_count(left.trim())
      else fail expected("a number of photons, as in P(2)", left.trim(), line)
    if chances.has(count) { fail Mistake { line, message: "P({count}) is given twice" } }
    chances[count] = parse_chance(chance, line)
  }

  Source(chances) catch wrong {
    fail Mistake { line, message: "a source's chances must total 1, not {wrong.total.exact()}" }
  }
}

fn parse_photon_count(text: Str) -> PhotonCount? {
  digits = try (try text.strip_prefix("P(")).strip_suffix(")")
  PhotonCount.of(try digits.trim().parse_digits(10))
}

fn named_part(name: Str, action: Action, line: Int) -> Statement {
  if name == layout.input or name == dump {
    fail Mistake { line, message: "{name} has a meaning of its own, so it can't name a part" }
  }

  :part(Part { name: parse_name(name, line), action, line })
}

fn parse_splitter(items: [Str], line: Int) -> Action {
  if items.size < 2 {
    fail Mistake { line, message: "a splitter needs two beams or more: {form_of("splitter")}" }
  }

  :passes(items.map(item => parse_beam(item, line)))
}

fn parse_filter(items: [Str], line: Int) -> Action {
  [item] = items else fail Mistake { line, message: "a filter has one beam: {form_of("filter")}" }
  :passes([parse_beam(item, line)])
}

fn parse_beam(item: Str, line: Int) -> Beam {
  (share, some(target)) = item.cut_text("->") else fail expected("`SHARE -> NAME`", item, line)
  Beam { share: parse_chance(share, line), to: parse_target(target, line), line }
}

fn parse_target(text: Str, line: Int) -> Text? {
  if text.trim() == dump { none } else { parse_name(text.trim(), line) }
}

// A detector is perfect in whatever isn't given.
fn parse_detector(items: [Str], line: Int) -> Action {
  var efficiency: Fraction? = none, false_clicks: Fraction? = none
  for item in items {
    match item.words().list() {
      ["efficiency", chance] if efficiency is none => efficiency = parse_chance(chance, line)
      ["false", "clicks", chance] if false_clicks is none => {
        false_clicks = parse_chance(chance, line)
      }
      else => fail expected("`efficiency CHANCE` or `false clicks CHANCE`, once each", item, line)
    }
  }

  :detects(Sensor {
    efficiency: efficiency else fraction.one(),
    false_clicks: false_clicks else fraction.zero(),
  })
}
