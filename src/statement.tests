import ./helpers { number, source_of }
import ./text_file

// What a file's one statement says. It's none if there are only blank lines and comments.
pub fn read_line(text: Str) -> Statement? {
  var said: Statement? = none
  text_file.for_each_line(text, (content, line) => { said = parse(content, line) })
  said
}

fn action_of(text: Str) -> Action {
  some(:part(part)) = read_line(text) else panic("not a part: {text}")
  part.action
}

fn beam(share: Str, to: Text?) -> Beam { Beam { share: number(share), to, line: 1 } }

fn sensor(efficiency: Str, false_clicks: Str) -> Action {
  :detects(Sensor { efficiency: number(efficiency), false_clicks: number(false_clicks) })
}

fn complaint(text: Str) -> Text {
  _ = read_line(text) catch mistake { return mistake.message }
  "accepted"
}

test "blank lines and comments say nothing" { expect read_line(each("", " \t", " # a: b")) is none }

test "a # that starts a line begins a comment, whatever follows it" {
  comment = each("#", "#2", "## APD#2, efficiency 10%", "# 45° #")
  expect read_line("{each("", " ", "\t \t")}{comment}") is none
}

test "after other text, a comment has a space or a tab on each side of its #" {
  comment = each("#", "# 2", "#\t2", "# # APD#2, efficiency 10%", "# 45° #")
  expect action_of("detector A: efficiency 60%{each(" ", "\t")}{comment}") == sensor("0.6", "0")
}

test "any other # is refused" {
  stray =
    each("#", "#dim", "# dim", " #2", "\t#2", " ## dim", " #2 # dim", "\u{c}# dim", " #\u{a0}")
  expect complaint("detector A: efficiency 60%{stray}")
    .ends_with("a comment needs a space on each side of its `#`")
}

test "a serial number with a space after its # is a comment" {
  expect action_of("detector A # 1043: efficiency 60%") == sensor("1", "0")
}

test "a source's counts may have gaps, and come in any order" {
  expect read_line("source pairs: P(2) = 25%, P(0)=3/4  # dim")
    == :source("pairs", source_of("3/4 0 1/4"))
}

test "each kind of part is read" {
  expect read_line("layout Prüfung-2.b") == :layout("Prüfung-2.b")
  expect action_of("input->half") == :passes([beam("1", "half")])
  expect action_of("filter dim: 10% -> A") == :passes([beam("0.1", "A")])
  expect action_of("splitter s: 1/3 -> A, 0.5 -> dump")
    == :passes([beam("1/3", "A"), beam("0.5", none)])
  expect action_of("detector A: false clicks 1e-3, efficiency 60%") == sensor("0.6", "0.001")
  expect action_of("detector A") == sensor("1", "0")
}

test "a chance is from 0 to 1 wherever it's given" {
  bad = each("60", "101%", "-0.1", "1/0", "half")
  text = each(
    "source s: P(1) = {bad}",
    "filter f: {bad} -> A",
    "splitter s: 0 -> A, {bad} -> B",
    "detector A: efficiency {bad}",
    "detector A: false clicks {bad}",
  )

  expect complaint(text)
    == "expected a number from 0 to 1, such as 1/3, 0.25 or 80%, but found `{bad}`"
}

test "a source's mistakes are explained" {
  expect complaint("source s: P(0) = 0.5, P(1) = 0.4")
    == "a source's chances must total 1, not 9/10"
  expect complaint("source s") == "a source's chances must total 1, not 0"
  expect complaint("source s: P(1) = 1/2, P(01) = 1/2") == "P(1) is given twice"
  expect complaint("source s: P(1) = 0,5") == "expected `P(PHOTONS) = CHANCE`, but found `5`"
  count = each("P(-1)", "P(1.5)", "1", "P(999999999999999999)", "P(99999999999999999999999)")
  expect complaint("source s: {count} = 1")
    == "expected a number of photons, as in P(2), but found `{count}`"
}

test "a part's mistakes are explained" {
  expect complaint("splitter s: 1/2 -> A").starts_with("a splitter needs two beams or more")
  expect complaint("filter f: 1/2 -> A, 1/2 -> B").starts_with("a filter has one beam")
  expect complaint("filter f: 1/2") == "expected `SHARE -> NAME`, but found `1/2`"
  expect complaint("input -> A, B").starts_with("expected a name")
  expect complaint("input ->").ends_with("but found nothing")
  expect complaint("detector {each("dump", "input")}").ends_with("so it can't name a part")
  expect complaint("detector A: efficiency 1, efficiency 0").ends_with("but found `efficiency 0`")
  expect complaint("detector A efficiency 1").starts_with("expected `detector NAME: ")
  expect complaint("layout -x").starts_with("expected a name")
  expect complaint("mirror m").starts_with("expected source, layout, input, splitter")
}
