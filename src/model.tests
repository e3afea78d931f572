// A slow, obvious version of the physics, which calls nothing of the program's. It deals out a
// whole pulse at each splitter and filter, where the program subtracts chances of silence.

pub data Ratio { top: i128, bottom: i128 }

fn gcd(a: i128, b: i128) -> i128 {
  if b == 0 { max(a, -a) } else { gcd(b, a % b) }
}

pub fn ratio(top: i128, bottom: i128) -> Ratio {
  common = gcd(top, bottom)
  Ratio { top: top / common, bottom: bottom / common }
}

pub fn Ratio.plus(self, other: Ratio) -> Ratio {
  bottom = @bottom / gcd(@bottom, other.bottom) * other.bottom
  ratio(@top * (bottom / @bottom) + other.top * (bottom / other.bottom), bottom)
}

fn Ratio.times(self, other: Ratio) -> Ratio { ratio(@top * other.top, @bottom * other.bottom) }

pub fn Ratio.written(self) -> Text {
  if @bottom == 1 { "{@top}" } else { "{@top}/{@bottom}" }
}

// Every chance on the bench is in sixths. With three levels and four photons, an i128 is enough.
type Sixths = Int where 0 <= it <= 6
type Count = Int where 0 <= it <= 4

// A place in a full binary tree. Detectors and splitters have extra cases, to be drawn more often.
type Kind = splitter | splitter_too | splitter_again | filter | detector | dump
data Place { kind: Kind, first: Sixths, second: Sixths }

// Place 1 is fed by the input, and place n feeds 2n and 2n + 1.
pub data Tree { places: [Place; 16] }

// Each of these photon counts is equally likely, and they may repeat.
pub data Lamp { counts: [Count; 5] }

type Element =
  | splitter(reflected: Sixths, transmitted: Sixths)
  | filter(passed: Sixths)
  | detector(efficiency: Sixths, false_clicks: Sixths)
  | dump

fn Tree.element(self, at: Int) -> Element {
  Place { kind, first, second } = @places[at]
  if kind is :dump { return :dump }
  if kind is :detector or at >= 8 { return :detector(first, second) }
  if kind is :filter { :filter(first) } else { :splitter(first, min(second, 6 - first)) }
}

fn Tree.name(self, at: Int) -> Text {
  if @element(at) is :dump { "dump" } else { "p{at}" }
}

// Each part is written after those that it feeds.
fn Tree.lines(self, at: Int) -> Text {
  (left, right) = (2 * at, 2 * at + 1)
  match @element(at) {
    :dump => ""
    :detector(efficiency, noise) =>
      "detector p{at}: efficiency {efficiency}/6, false clicks {noise}/6\n"
    :filter(passed) => @lines(left) + "filter p{at}: {passed}/6 -> {@name(left)}\n"
    :splitter(a, b) => {
      @lines(left)
        + @lines(right)
        + "splitter p{at}: {a}/6 -> {@name(left)}, {b}/6 -> {@name(right)}\n"
    }
  }
}

pub fn Tree.written(self, name: Str) -> Text { "layout {name}\n{@lines(1)}input -> {@name(1)}\n" }

pub fn Lamp.written(self, name: Str) -> Text {
  chances = [0, 1, 2, 3, 4].map(n => "P({n}) = {@counts.count(count => count == n)}/5")
  "source {name}: {chances.join(", ")}\n"
}

// The chance of each set of detectors that may click.
pub type Chances = Map<List<Text>, Ratio>

fn add_chance(edit chances: Chances, fired: [Text], chance: Ratio) {
  edit total = chances.get_or_insert(copy fired, ratio(0, 1))
  total = total.plus(chance)
}

// The chance that the photons go to the first beam, the second and nowhere in each possible way.
fn deal(photons: Int, first: Sixths, second: Sixths) -> Map<(Int, Int), Ratio> {
  if photons == 0 { return Map.of_pairs([((0, 0), ratio(1, 1))]) }

  var dealt = Map<(Int, Int), Ratio>()
  for (a, b), chance in deal(photons - 1, first, second) {
    for (counts, sixths) in [
      ((a + 1, b), first),
      ((a, b + 1), second),
      ((a, b), 6 - first - second),
    ] {
      edit total = dealt.get_or_insert(counts, ratio(0, 1))
      total = total.plus(chance.times(ratio(sixths, 6)))
    }
  }

  dealt
}

fn Tree.outcomes(self, at: Int, photons: Int) -> Chances {
  var chances = Chances()
  match @element(at) {
    :dump => add_chance(edit chances, [], ratio(1, 1))
    :detector(efficiency, noise) => for (seen, _), chance in deal(photons, efficiency, 0) {
      clicks = if seen > 0 { 6 } else { noise }
      add_chance(edit chances, ["p{at}"], chance.times(ratio(clicks, 6)))
      add_chance(edit chances, [], chance.times(ratio(6 - clicks, 6)))
    }
    :filter(passed) => for (through, _), chance in deal(photons, passed, 0) {
      for fired, then in @outcomes(2 * at, through) {
        add_chance(edit chances, fired, chance.times(then))
      }
    }
    :splitter(reflected, transmitted) => for (a, b), chance in deal(
      photons, reflected, transmitted,
    ) {
      on_right = @outcomes(2 * at + 1, b)
      for left, left_chance in @outcomes(2 * at, a) {
        for right, right_chance in on_right {
          add_chance(edit chances, left + right, chance.times(left_chance).times(right_chance))
        }
      }
    }
  }

  chances
}

pub fn Tree.patterns(self, lamp: Lamp) -> Chances {
  var chances = Chances()
  for photons in lamp.counts {
    for fired, chance in @outcomes(1, photons) {
      add_chance(edit chances, fired, chance.times(ratio(1, 5)))
    }
  }

  chances
}

pub fn chance_that(chances: Chances, happens: fn([Text]) -> Bool) -> Ratio {
  var total = ratio(0, 1)
  for fired, chance in chances {
    if happens(fired) { total = total.plus(chance) }
  }

  total
}

pub fn Ratio.to_float(self) -> F64 { F64(@top) / F64(@bottom) }

// How much more often the first source gives the patterns that favor it.
pub fn Tree.difference(self, first: Lamp, second: Lamp) -> Ratio {
  others = @patterns(second)
  var total = ratio(0, 1)
  for fired, chance in @patterns(first) {
    other = others.get(fired) else panic("both list every pattern")
    if chance.is_above(other) { total = total.plus(chance.minus(other)) }
  }

  total
}

fn Ratio.minus(self, other: Ratio) -> Ratio {
  @plus(Ratio { top: -other.top, bottom: other.bottom })
}

pub fn Ratio.is_above(self, other: Ratio) -> Bool { @minus(other).top > 0 }
