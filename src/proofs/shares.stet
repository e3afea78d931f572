// Why the shares that `follow_light` hands on are the products along the paths.
part of layout

spec fn arrives(parts: [Part], name: Str, share: Fraction) -> Bool {
  opaque
  any route: Route { carries(parts, route, name, share) }
}

spec fn carries(parts: [Part], route: Route, name: Str, share: Fraction) -> Bool {
  leads_to(parts, route.beams, name) and share.is_worth(passed_along(route.beams))
}

proof fn arrives_by(parts: [Part], route: Route, name: Str, share: Fraction) {
  require carries(parts, route, name, share)
  claim arrives(parts, name, share)
}

proof fn follows_beam(
  parts: [Part],
  part: Part,
  share: Fraction,
  beam: Beam,
  name: Str,
  passed: Fraction,
) {
  require parts.has(part), arrives(parts, part.name, share), sends(part, beam), beam.to == name
  require passed.is_worth(share.ratio().times(beam.share.ratio()))
  claim arrives(parts, name, passed)

  prove every route: Route {
    if carries(parts, route, part.name, share) { arrives(parts, name, passed) }
  } by {
    spec longer = route.beams + [beam]
    fraction.products_agree(passed, share, passed_along(route.beams), beam.share.ratio())
    arrives_by(parts, Route { beams: longer }, name, passed)
  }
}

proof fn is_caught(parts: [Part], part: Part, sensor: Sensor, share: Fraction, reach: Reach) {
  require arrives(parts, part.name, share), part.action == :detects(sensor)
  require reach.name == part.name, reach.false_clicks == sensor.false_clicks
  require reach.caught.is_worth(share.ratio().times(sensor.efficiency.ratio()))
  claim is_reach_of(parts, part, reach)

  prove every route: Route {
    if carries(parts, route, part.name, share) { is_reach_of(parts, part, reach) }
  } by {
    fraction.products_agree(
      reach.caught,
      share,
      passed_along(route.beams),
      sensor.efficiency.ratio(),
    )
  }
}

proof fn arriving_is_reaching(parts: [Part], name: Str, share: Fraction) {
  require arrives(parts, name, share)
  claim is_reached(parts, name)
}

spec fn is_found(name: Str, arriving: Map<Text, Fraction>, pending: [(Text, Fraction)]) -> Bool {
  arriving.has(name) or any entry in pending { entry.0 == name }
}

// Each of the part's beams has been checked, and the part that it enters is done or pending.
spec fn is_followed(
  parts: [Part],
  part: Part,
  arriving: Map<Text, Fraction>,
  pending: [(Text, Fraction)],
) -> Bool {
  every beam in part.beams() {
    not goes_astray(parts, beam) and if beam.to is some(name) { is_found(name, arriving, pending) }
  }
}

proof fn no_path_is_missed(parts: [Part], arriving: Map<Text, Fraction>, beams: [Beam], name: Str) {
  require arriving.has(input)
  require every part in parts {
    not arriving.has(part.name) or is_followed(parts, part, arriving, [])
  }

  decreases beams.size
  claim if leads_to(parts, beams, name) { arriving.has(name) }

  if beams.size > 0 {
    prove every part in parts {
      if leads_to(parts, beams[..beams.size - 1], part.name) { arriving.has(part.name) }
    } by {
      no_path_is_missed(parts, arriving, beams[..beams.size - 1], part.name)
    }
  }
}
