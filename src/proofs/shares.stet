// Why the shares that `follow_light` hands on are the products along the paths.
part of layout

spec fn arrives(parts: [Part], name: Str, share: Fraction) -> Bool {
  opaque
  any route: Route { carries(parts, route, name, share) }
}

spec fn carries(parts: [Part], route: Route, name: Str, share: Fraction) -> Bool {
  leads_to(parts, route.beams, name) and share.is_worth(passed_along(route.beams))
}

proof fn arrives_by(parts: [Part], route: Route, name: Str, share: Fraction) {
  require carries(parts, route, name, share)
  claim arrives(parts, name, share)
}

proof fn follows_beam(
  parts: [Part],
  part: Part,
  share: Fraction,
  beam: Beam,
  name: Str,
  passed: Fraction,
) {
  require parts.has(part), arrives(parts, part.name, share), sends(part, beam), beam.to == name
  require passed.is_worth(share.ratio().times(beam.share.ratio()))
  claim arrives(parts, name, passed)

  prove every route: Route {
    if carries(parts, route, part.name, share) { arrives(parts, name, passed) }
  } by {
    spec longer = route.beams + [beam]
    prove longer[..longer.size - 1] == route.beams
    fraction.products_agree(passed, share, passed_along(route.beams), beam.share.ratio())
    arrives_by(parts, Route { beams: longer }, name, passed)
  }
}

proof fn is_caught(parts: [Part], part: Part, sensor: Sensor, share: Fraction, reach: Reach) {
  require arrives(parts, part.name, share), part.action == :detects(sensor)
  require reach.name == part.name, reach.false_clicks == sensor.false_clicks
  require reach.caught.is_worth(share.ratio().times(sensor.efficiency.ratio()))
  claim is_reach_of(parts, part, reach)

  prove every route: Route {
    if carries(parts, route, part.name, share) { is_reach_of(parts, part, reach) }
  } by {
    fraction.products_agree(
      reach.caught,
      share,
      passed_along(route.beams),
      sensor.efficiency.ratio(),
    )
  }
}
