// What a layout's description means: which way light can go, and how much of it arrives. None of
// this runs. layout.stet is proved to agree with it.
import ./fraction { Fraction, Ratio }
import ./layout { Beam, Part, input }
import ./optics { Reach }

// Beams that light follows, one after another.
pub spec data Route { beams: [Beam] }

pub spec fn sends(part: Part, beam: Beam) -> Bool {
  part.action is :passes(beams) and beams.has(beam)
}

// Whether these beams lead from the input to the part called `name`.
pub spec fn leads_to(parts: [Part], beams: [Beam], name: Str) -> Bool {
  decreases beams.size

  last = beams.last() else return name == input
  last.to == name and any part in parts {
    sends(part, last) and leads_to(parts, beams[..beams.size - 1], part.name)
  }
}

pub spec fn is_reached(parts: [Part], name: Str) -> Bool {
  any route: Route { leads_to(parts, route.beams, name) }
}

pub spec fn has_distinct_names(parts: [Part]) -> Bool {
  every later in 0..parts.size {
    every earlier in 0..later { parts[earlier].name != parts[later].name }
  }
}

pub spec fn is_described(parts: [Part], name: Str) -> Bool {
  any part in parts { part.name == name }
}

pub spec fn makes_light(part: Part) -> Bool {
  :passes(beams) = part.action else return false
  total = fraction.sum_of(beams.map(beam => beam.share))
  total.top > total.bottom
}

// A beam has to end in a dump, or at a described part other than the input.
pub spec fn goes_astray(parts: [Part], beam: Beam) -> Bool {
  beam.to is some(name) and (name == input or not is_described(parts, name))
}

pub spec fn has_stray_beam(parts: [Part], part: Part) -> Bool {
  part.action is :passes(beams) and any beam in beams { goes_astray(parts, beam) }
}

// All that's asked of a layout, besides that its paths don't rejoin.
pub spec fn is_well_formed(parts: [Part]) -> Bool {
  has_distinct_names(parts) and is_described(parts, input) and every part in parts {
    is_reached(parts, part.name) and not makes_light(part) and not has_stray_beam(parts, part)
  }
}

// Light could interfere only if it had two ways to get somewhere.
pub spec fn has_no_second_path(parts: [Part]) -> Bool {
  every name: Text {
    every first: Route {
      every second: Route {
        if leads_to(parts, first.beams, name) and leads_to(parts, second.beams, name) {
          first.beams == second.beams
        }
      }
    }
  }
}

// The share of the light that's left after these beams.
pub spec fn passed_along(beams: [Beam]) -> Ratio {
  last = beams.last() else return Ratio { top: 1, bottom: 1 }
  passed_along(beams[..beams.size - 1]).times(last.share.ratio())
}

// A detector catches the product of the shares on its path, times its efficiency.
pub spec fn is_reach_of(parts: [Part], part: Part, reach: Reach) -> Bool {
  part.action is :detects(sensor)
    and reach.name == part.name
    and reach.false_clicks == sensor.false_clicks
    and any route: Route {
      leads_to(parts, route.beams, part.name)
        and reach.caught.is_worth(passed_along(route.beams).times(sensor.efficiency.ratio()))
    }
}

pub spec fn detectors_among(parts: [Part]) -> [Part] {
  parts.filter(part => part.action is :detects(_))
}
