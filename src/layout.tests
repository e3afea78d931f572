import ./helpers { number }

// Each beam is a share and a part's name.
fn passing(line: Int, name: Str, beams: [(Str, Str)]) -> Part {
  action = Action.passes(beams.map(((share, to)) => {
    Beam { share: number(share), to: if to == "dump" { none } else { to }, line }
  }))

  Part { name, action, line }
}

fn entering(name: Str) -> Part { passing(1, input, [("1", name)]) }

fn detector(line: Int, name: Str, efficiency: Str = "1") -> Part {
  sensor = Sensor { efficiency: number(efficiency), false_clicks: fraction.zero() }
  Part { name, action: :detects(sensor), line }
}

fn caught(parts: [Part]) -> Text {
  Layout("bench", 0, parts).reaches.map(reach => "{reach.name}={reach.caught.exact()}").join(" ")
}

test "shares multiply along each path, whatever order the parts are in" {
  parts = [
    detector(2, "B", efficiency: "60%"),
    passing(3, "dim", [("1/5", "B")]),
    passing(4, "split", [("1/3", "A"), ("1/2", "dim")]),
    detector(5, "A"),
    entering("split"),
  ]

  expect caught(parts) == "B=3/50 A=1/3"
}

test "any number of beams may be dumped" {
  split = passing(2, "split", [("1/4", "dump"), ("1/4", "dump"), ("1/2", "A")])
  expect caught([entering("split"), split, detector(3, "A")]) == "A=1/2"
}

test "an interferometer is refused" {
  parts = [
    entering("first"),
    passing(2, "first", [("1/2", "arm"), ("1/2", "second")]),
    passing(3, "arm", [("1", "second")]),
    passing(4, "second", [("1/2", "A"), ("1/2", "dump")]),
    detector(5, "A"),
  ]

  expect caught(parts) fails Rejoin { name: "second", first_line: 2, second_line: 3 }
}

test "two beams on one detector are refused, even if one is dark" {
  split = passing(2, "split", [("1/2", "A"), (each("1/2", "0"), "A")])
  expect caught([entering("split"), split, detector(3, "A")]) fails Rejoin { name: "A", .. }
}

test "a loop is refused" {
  expect caught([entering("ring"), passing(2, "ring", [("1/2", "ring")])]) fails Rejoin { .. }
  expect caught([entering("ring"), passing(2, "ring", [("1", input)])]) fails Mistake {
    line: 2,
    ..,
  }

  expect caught([entering("dump"), passing(2, "ring", [("1", "ring")])]) fails Mistake {
    line: 2,
    message: "no path from the input leads to ring",
  }
}

test "parts have to be described once each, and be connected" {
  expect caught([detector(2, "A")]) fails Mistake { line: 0, .. }
  expect caught([entering("A")]) fails Mistake { line: 1, .. }
  expect caught([entering("A"), detector(2, "A"), detector(3, "A")]) fails Mistake { line: 3, .. }
  expect caught([entering("A"), detector(2, "A"), detector(3, "B")]) fails Mistake { line: 3, .. }
}

test "a splitter can't make light" {
  split = passing(2, "split", [("1/2", "dump"), ("0.500001", "dump")])
  expect caught([entering("split"), split]) fails Mistake { line: 2, .. }
}
