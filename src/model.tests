// A slow, obvious version of the physics, which calls nothing of the program's. It deals out a
// whole pulse at each splitter and filter, where the program subtracts chances of silence.

pub data Ratio { top: i128, bottom: i128 }

fn gcd(a: i128, b: i128) -> i128 {
  if b == 0 { max(a, -a) } else { gcd(b, a % b) }
}

pub fn ratio(top: i128, bottom: i128) -> Ratio {
  common = gcd(top, bottom)
  Ratio { top: top / common, bottom: bottom / common }
}

pub fn Ratio.plus(self, other: Ratio) -> Ratio {
  bottom = @bottom / gcd(@bottom, other.bottom) * other.bottom
  ratio(@top * (bottom / @bottom) + other.top * (bottom / other.bottom), bottom)
}

fn Ratio.times(self, other: Ratio) -> Ratio { ratio(@top * other.top, @bottom * other.bottom) }

pub fn Ratio.written(self) -> Text {
  if @bottom == 1 { "{@top}" } else { "{@top}/{@bottom}" }
}

// Every chance on the bench is in sixths. With three levels and four photons, an i128 is enough.
pub type Sixths = Int where 0 <= it <= 6
type Count = Int where 0 <= it <= 4

// Splitters have extra cases, to be drawn more often.
type Kind = two_way | two_way_too | three_way | four_way | filter | detector | dump

// Where one sixth of a part's light goes. Each case stands for a beam, or else for a loss.
type Way = first | second | third | fourth | fifth

// The file's lines are sorted by `order`.
data Place { kind: Kind, ways: [Way; 6], efficiency: Sixths, false_clicks: Sixths, order: u8 }

// The input feeds the first place, and each part's beams take the next places that are free.
pub data Tree { places: [Place; 24] }

// Each of these photon counts is equally likely, and they may repeat.
pub data Lamp { counts: [Count; 5] }

// `to` is a part's position in `Tree.parts`, or none for a dump.
pub data Beam { share: Sixths, to: Size? }
pub type Element = passes(List<Beam>) | detects(efficiency: Sixths, false_clicks: Sixths)
pub data Part { element: Element, order: u8 }

// Each detector doubles the number of patterns, so any more become dumps.
const max_detectors = 8

// The first part is the input, and every other is entered by one beam.
pub fn Tree.parts(self) -> List<Part> {
  var parts: List<Part> = [Part { element: :passes([]), order: @places[0].order }], used = 1
  first = @grow(edit parts, edit used, 0)
  parts[0].element = :passes([Beam { share: 6, to: first }])
  parts
}

fn Tree.grow(self, edit parts: List<Part>, edit used: Int, depth: Int) -> Size? {
  Place { kind, ways, efficiency, false_clicks, order } = try @places.get(used)
  used += 1
  if kind is :dump { return none }

  at = parts.size
  if kind is :detector or depth == 3 {
    if parts.count(part => part.element is :detects(_, _)) == max_detectors { return none }
    parts.push(Part { element: :detects(efficiency, false_clicks), order })
    return at
  }

  beam_count = match kind {
    :filter => 1
    :three_way => 3
    :four_way => 4
    else => 2
  }

  parts.push(Part { element: :passes([]), order })
  var beams = List<Beam>()
  for beam in 0..beam_count {
    share = ways.count(way => Int(way) % (beam_count + 1) == beam)
    beams.push(Beam { share, to: @grow(edit parts, edit used, depth + 1) })
  }

  parts[at].element = :passes(beams)
  at
}

fn target(beam: Beam) -> Text {
  if beam.to is some(at) { "p{at}" } else { "dump" }
}

fn line_of(at: Size, part: Part) -> Text {
  match part.element {
    :detects(efficiency, noise) =>
      "detector p{at}: efficiency {efficiency}/6, false clicks {noise}/6"
    :passes(beams) if at == 0 => "input -> {target(beams[0])}"
    :passes(beams) => {
      kind = if beams.size == 1 { "filter" } else { "splitter" }
      "{kind} p{at}: {beams.map(beam => "{beam.share}/6 -> {target(beam)}").join(", ")}"
    }
  }
}

// The positions of the parts, in the order of their lines.
pub fn file_order(parts: [Part]) -> List<Size> {
  List<Size>.filled_by(parts.size, at => at).sorted_by(at => parts[at].order)
}

pub fn written(name: Str, parts: [Part]) -> Text {
  "layout {name}\n{file_order(parts).map(at => "{line_of(at, parts[at])}\n").join("")}"
}

// Each beam, as the position of its part and its position among that part's beams.
pub fn all_beams(parts: [Part]) -> List<(Size, Size)> {
  var found = List<(Size, Size)>()
  for at, part in parts {
    if part.element is :passes(beams) {
      for way in 0..beams.size { found.push((at, way)) }
    }
  }

  found
}

pub fn Part.beams(self) -> [Beam] {
  if @element is :passes(beams) { beams } else { [] }
}

pub fn Part.redirect(edit self, way: Size, to: Size) {
  if edit @element is :passes(beams) { beams[way].to = to }
}

pub fn Tree.written(self, name: Str) -> Text { written(name, @parts()) }

// The names of the detectors, in the order of their lines.
pub fn Tree.detectors(self) -> List<Text> {
  parts = @parts()
  file_order(parts).filter(at => parts[at].element is :detects(_, _)).map(at => "p{at}")
}

// What a student would do by hand: each such detector's line is gone, and its beam goes to a dump.
fn Tree.written_without(self, name: Str, ignored: [Text]) -> Text {
  gone = @detectors().filter(detector => ignored.has(detector))
  var parts = @parts()
  for edit part in parts {
    if edit part.element is :passes(beams) {
      for edit beam in beams {
        if gone.has(target(beam)) { beam.to = none }
      }
    }
  }

  kept = file_order(parts).filter(at => not gone.has("p{at}"))
  "layout {name}\n{kept.map(at => "{line_of(at, parts[at])}\n").join("")}"
}

fn Lamp.written(self, name: Str) -> Text {
  chances = [0, 1, 2, 3, 4].map(n => "P({n}) = {@counts.count(count => count == n)}/5")
  "source {name}: {chances.join(", ")}\n"
}

// A whole bench file. Its sources are named a and b, and its layouts 0, 1 and so on.
pub fn bench_of(lamps: [Lamp], trees: [Tree], without: [Text] = []) -> Text {
  var file = ""
  for at, lamp in lamps { file += lamp.written("ab"[at..at + 1]) }
  for at, tree in trees { file += tree.written_without("{at}", without) }
  file
}

// The chance of each set of detectors that may click.
pub type Chances = Map<List<Text>, Ratio>

fn add_chance(edit chances: Chances, fired: [Text], chance: Ratio) {
  edit total = chances.get_or_insert(copy fired, ratio(0, 1))
  total = total.plus(chance)
}

// The chance of each way that the photons can go: how many take each share. The rest are lost.
fn deal(photons: Int, shares: [Sixths]) -> Map<List<Int>, Ratio> {
  var dealt = Map<List<Int>, Ratio>()
  if photons == 0 {
    dealt[List.filled(shares.size, 0)] = ratio(1, 1)
    return dealt
  }

  for counts, chance in deal(photons - 1, shares) {
    for way in 0..=shares.size {
      var next = copy counts
      if way < shares.size { next[way] += 1 }
      sixths = if way < shares.size { shares[way] } else { 6 - shares.sum() }
      edit total = dealt.get_or_insert(next, ratio(0, 1))
      total = total.plus(chance.times(ratio(sixths, 6)))
    }
  }

  dealt
}

// Item n is what happens beyond a beam that carries n photons.
fn outcomes(parts: [Part], to: Size?) -> List<Chances> {
  var by_photons = List.filled(5, Chances())
  at = to else return List.filled(5, silence(ratio(1, 1)))
  match parts[at].element {
    :detects(efficiency, noise) => for photons, edit chances in by_photons {
      for seen, chance in deal(photons, [efficiency]) {
        clicks = if seen[0] > 0 { 6 } else { noise }
        add_chance(edit chances, ["p{at}"], chance.times(ratio(clicks, 6)))
        add_chance(edit chances, [], chance.times(ratio(6 - clicks, 6)))
      }
    }
    :passes(beams) => {
      beyond = beams.map(beam => outcomes(parts, beam.to))
      for photons, edit chances in by_photons {
        for counts, chance in deal(photons, beams.map(beam => beam.share)) {
          var joint = silence(chance)
          for way, count in counts { joint = side_by_side(joint, beyond[way][count]) }
          for fired, then in joint { add_chance(edit chances, fired, then) }
        }
      }
    }
  }

  by_photons
}

fn silence(chance: Ratio) -> Chances { Map.of_pairs([([], chance)]) }

// Once the photons are dealt, two branches do as they do independently.
fn side_by_side(left: Chances, right: Chances) -> Chances {
  var both = Chances()
  for on_left, left_chance in left {
    for on_right, right_chance in right {
      add_chance(edit both, on_left + on_right, left_chance.times(right_chance))
    }
  }

  both
}

// Each set of detectors is in the order of their lines.
pub fn Tree.patterns(self, lamp: Lamp) -> Chances {
  parts = @parts()
  names = file_order(parts).map(at => "p{at}")
  by_photons = outcomes(parts, 0)
  var chances = Chances()
  for photons in lamp.counts {
    for fired, chance in by_photons[photons] {
      add_chance(edit chances, names.filter(name => fired.has(name)), chance.times(ratio(1, 5)))
    }
  }

  chances
}

// The chances for someone who can't see the ignored detectors.
pub fn unaware_of(ignored: [Text], chances: Chances) -> Chances {
  var others = Chances()
  for fired, chance in chances {
    add_chance(edit others, fired.filter(name => not ignored.has(name)), chance)
  }

  others
}

pub fn chance_that(chances: Chances, happens: fn([Text]) -> Bool) -> Ratio {
  var total = ratio(0, 1)
  for fired, chance in chances {
    if happens(fired) { total = total.plus(chance) }
  }

  total
}

pub fn Ratio.to_float(self) -> F64 { F64(@top) / F64(@bottom) }

// How much more often the first source gives the patterns that favor it.
pub fn Tree.difference(self, first: Lamp, second: Lamp) -> Ratio {
  others = @patterns(second)
  var total = ratio(0, 1)
  for fired, chance in @patterns(first) {
    other = others.get(fired) else panic("both list every pattern")
    if chance.is_above(other) { total = total.plus(chance.minus(other)) }
  }

  total
}

// Toss a coin to choose the source, see one pattern, and name the source that gives it more often.
pub fn Tree.right_guess(self, first: Lamp, second: Lamp) -> Ratio {
  others = @patterns(second)
  var total = ratio(0, 1)
  for fired, chance in @patterns(first) {
    other = others.get(fired) else panic("both list every pattern")
    likelier = if chance.is_above(other) { chance } else { other }
    total = total.plus(likelier.times(ratio(1, 2)))
  }

  total
}

fn Ratio.minus(self, other: Ratio) -> Ratio {
  @plus(Ratio { top: -other.top, bottom: other.bottom })
}

pub fn Ratio.is_above(self, other: Ratio) -> Bool { @minus(other).top > 0 }
