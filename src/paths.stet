// What a layout's description means: which way light can go, and how much of it arrives. None of
// this runs. layout.stet is proved to agree with it.
import ./fraction { Fraction, Ratio }
import ./layout { Beam, Part, input }
import ./optics { Reach }

// Beams that light follows, one after another.
pub spec data Route { beams: [Beam] }

pub spec fn sends(part: Part, beam: Beam) -> Bool {
  part.action is :passes(beams) and beams.has(beam)
}

// Whether these beams lead from the input to the part called `name`.
pub spec fn leads_to(parts: [Part], beams: [Beam], name: Str) -> Bool {
  decreases beams.size

  last = beams.last() else return name == input
  last.to == name and any part in parts {
    sends(part, last) and leads_to(parts, beams[..beams.size - 1], part.name)
  }
}

// The share of the light that's left after these beams.
pub spec fn passed_along(beams: [Beam]) -> Ratio {
  last = beams.last() else return Ratio { top: 1, bottom: 1 }
  passed_along(beams[..beams.size - 1]).times(last.share.ratio())
}

// A detector catches the product of the shares on its path, times its efficiency.
pub spec fn is_reach_of(parts: [Part], part: Part, reach: Reach) -> Bool {
  part.action is :detects(sensor)
    and reach.name == part.name
    and reach.false_clicks == sensor.false_clicks
    and any route: Route {
      leads_to(parts, route.beams, part.name)
        and reach.caught.is_worth(passed_along(route.beams).times(sensor.efficiency.ratio()))
    }
}

pub spec fn detectors_among(parts: [Part]) -> [Part] {
  parts.filter(part => part.action is :detects(_))
}
