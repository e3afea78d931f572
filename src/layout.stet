// Checks that a layout is a branching tree, and follows the light through it to the detectors.
import ./fraction { Fraction }
import ./mistake { Mistake }
import ./optics { Optics, Reach, has_no_false_clicks }
import ./paths {
  Route, detectors_among, goes_astray, has_distinct_names, has_no_second_path, has_stray_beam,
  is_described, is_reach_of, is_reached, is_well_formed, leads_to, makes_light, passed_along, sends,
}

part proofs/shares, proofs/one_path

// The name of the part at which light enters.
pub const input = "input"

// A share of the light that enters a part, and where it goes next. `to` is none for a beam dump.
pub data Beam { share: Fraction, to: Text?, line: Int }

// Both are chances, so neither is more than one.
pub data Sensor { efficiency: Fraction, false_clicks: Fraction }

// The input, splitters and filters all pass light on, and lose what their beams leave out.
pub type Action = passes(List<Beam>) | detects(Sensor)

pub data Part { name: Text, action: Action, line: Int }

// Only `Layout.new` can make one, so every Layout has passed its checks.
pub type Layout { pub readonly name: Text, pub readonly reaches: List<Reach> }

// Two beams enter the part called `name`.
pub data Rejoin { name: Text, first_line: Int, second_line: Int }

// Two paths that part can only meet again where two beams enter one part.
pub spec fn rejoins(beams: [Beam]) -> Bool {
  any later in 0..beams.size {
    beams[later].to is not none and any earlier in 0..later { beams[earlier].to == beams[later].to }
  }
}

// The layout has just the detectors that were described, in order, each with its share of the
// light.
pub spec fn Layout.is_built_from(self, parts: [Part]) -> Bool {
  @reaches.size == detectors_among(parts).size
    and every at, reach in @reaches { is_reach_of(parts, detectors_among(parts)[at], reach) }
}

// Parts may come in any order. `line` is where the layout begins.
pub fn Layout.new(name: Str, line: Int, parts: [Part]) -> Layout {
  // A layout whose paths rejoin is refused, and no other is refused for that reason.
  claim (fails Rejoin) == rejoins(parts.flat_map(part => part.beams()))

  // Every sound tree is accepted, light has one way to each part, and the shares are that way's.
  claim succeeds == (is_well_formed(parts) and not rejoins(parts.flat_map(part => part.beams())))
  claim if succeeds { has_no_second_path(parts) }
  claim if succeeds { result.name == name and result.is_built_from(parts) }

  refuse_rejoining(parts.flat_map(part => part.beams()))

  by_name = index_parts(parts)
  if not by_name.has(input) {
    fail Mistake { line, message: "layout {name} needs a line such as `input -> NAME`" }
  }

  arriving = follow_light(by_name)

  // The walk found just the parts that a path leads to.
  prove every part in parts { arriving.has(part.name) == is_reached(parts, part.name) } by {
    if arriving.get(part.name) is some(share) {
      arriving_is_reaching(parts, part.name, share)
    } else {
      prove every route: Route { not leads_to(parts, route.beams, part.name) } by {
        no_path_is_missed(parts, arriving, route.beams, part.name)
      }
    }
  }

  var reaches = List<Reach>()
  for at, part in parts {
    invariant every done in parts[..at] { arriving.has(done.name) }
    invariant reaches.size == detectors_among(parts[..at]).size
    invariant every index, reach in reaches {
      is_reach_of(parts, detectors_among(parts[..at])[index], reach)
    }

    share = arriving.get(part.name)
      else fail Mistake { line: part.line, message: "no path from the input leads to {part.name}" }

    if part.action is :detects(sensor) {
      caught = share.times(sensor.efficiency)
      reach = Reach { name: part.name, caught, false_clicks: sensor.false_clicks }
      proof is_caught(parts, part, sensor, share, reach)
      reaches.push(reach)
    }
  }

  proof trees_have_no_second_path(parts)
  Layout { name, reaches }
}

// The detectors are in the order in which they were described.
pub fn Layout.optics(self) -> Optics {
  claim result.is_made_of(@reaches)
  claim if @false_clicks_are_off() { has_no_false_clicks(result.detectors) }

  Optics(@reaches)
}

pub spec fn Layout.false_clicks_are_off(self) -> Bool {
  every reach in @reaches { reach.false_clicks.numerator.value() == 0 }
}

pub fn Layout.turn_off_false_clicks(edit self) {
  claim @false_clicks_are_off()

  // Nothing else changes.
  claim @name == old @name and @reaches.size == (old @reaches).size
  claim every at, reach in @reaches {
    reach == Reach { ..(old @reaches)[at], false_clicks: reach.false_clicks }
  }

  for edit reach in @reaches { reach.false_clicks = fraction.zero() }
}

pub spec fn Layout.has_none_of(self, names: [Text]) -> Bool {
  every reach in @reaches { not names.has(reach.name) }
}

// It's as if their beams went to a dump, since light that no detector catches is lost.
pub fn Layout.ignore_detectors(edit self, names: [Text]) {
  claim @has_none_of(names)

  // The others keep their order, their light and their false clicks.
  claim @name == old @name
  claim @reaches == (old @reaches).filter(reach => not names.has(reach.name))

  @reaches.retain(reach => not names.has(reach.name))
}

fn Part.beams(self) -> [Beam] {
  // The claims about rejoining use this too, so they wouldn't notice a beam that it repeated.
  claim if @action is :passes(beams) { result == beams } else { result.is_empty() }

  match @action {
    :passes(beams) => beams
    :detects(_) => []
  }
}

// Beams that meet could interfere, even one that carries no light today or one that loops back.
fn refuse_rejoining(beams: [Beam]) {
  claim fails == rejoins(beams)

  var entered_on_line = Map<Text, Int>()
  for at, beam in beams {
    invariant every name: Text {
      entered_on_line.has(name) == any earlier in 0..at { beams[earlier].to == name }
    }

    name = beam.to else continue
    if entered_on_line.get(name) is some(first_line) {
      fail Rejoin { name, first_line, second_line: beam.line }
    }

    entered_on_line[name] = beam.line
  }
}

spec fn is_by_name(parts: Map<Text, Part>) -> Bool {
  every name, part in parts { part.name == name }
}

fn index_parts(parts: [Part]) -> Map<Text, Part> {
  claim succeeds == (has_distinct_names(parts) and every part in parts { not makes_light(part) })
  claim if succeeds { result.values() == parts and is_by_name(result) }

  var by_name = Map<Text, Part>()
  for at, part in parts {
    invariant by_name.values() == parts[..at] and is_by_name(by_name)
    invariant has_distinct_names(parts[..at])
      and every done in parts[..at] { not makes_light(done) }

    if by_name.get(part.name) is some(earlier) {
      message = "{part.name} was already described on line {earlier.line}"
      fail Mistake { line: part.line, message }
    }

    total = fraction.total(part.beams().map(beam => beam.share))
    if total.exceeds(fraction.one()) {
      message =
        "{part.name} gives out more light than it takes in: its shares total {total.exact()}"
      fail Mistake { line: part.line, message }
    }

    by_name[part.name] = part
  }

  by_name
}

// Returns the share of the input that arrives at each part that a path leads to. This ends because
// no beam enters the input, and no two enter the same part.
fn follow_light(parts: Map<Text, Part>) -> Map<Text, Fraction> {
  proved require is_by_name(parts)
  claim if fails {
    any part in parts.values() { has_stray_beam(parts.values(), part) }
  }

  claim if succeeds { result.has(input) }
  claim if succeeds {
    every name, part in parts {
      not result.has(name) or is_followed(parts.values(), part, result, [])
    }
  }

  claim if succeeds {
    every name, share in result { arrives(parts.values(), name, share) }
  }

  var arriving = Map<Text, Fraction>()
  var pending: List<(Text, Fraction)> = [(input, fraction.one())]
  proof arrives_by(parts.values(), Route { beams: [] }, input, pending[0].1)
  while pending.pop() is some((name, share)) {
    invariant is_found(input, arriving, pending)
    invariant every done, part in parts {
      not arriving.has(done) or is_followed(parts.values(), part, arriving, pending)
    }

    invariant every done, amount in arriving { arrives(parts.values(), done, amount) }
    invariant every entry in pending { arrives(parts.values(), entry.0, entry.1) }

    part = parts.get(name) else panic("only described parts are pending")
    spec waiting = pending
    for at, beam in part.beams() {
      invariant waiting.is_prefix_of(pending)
      invariant every done in part.beams()[..at] {
        not goes_astray(parts.values(), done)
          and if done.to is some(to) { is_found(to, arriving, pending) }
      }

      invariant every entry in pending { arrives(parts.values(), entry.0, entry.1) }

      next = beam.to else continue
      if next == input or not parts.has(next) {
        fail Mistake { line: beam.line, message: "no splitter, filter or detector is named {next}" }
      }

      passed = share.times(beam.share)
      proof follows_beam(parts.values(), part, share, beam, next, passed)
      pending.push((next, passed))
    }

    arriving[name] = share
  }

  arriving
}
