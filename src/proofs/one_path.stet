// Why refusing two beams into one part is enough: walking back from any part, there's never a
// choice.
part of layout

proof fn trees_have_no_second_path(parts: [Part]) {
  require is_well_formed(parts), not rejoins(parts.flat_map(part => part.beams()))
  claim has_no_second_path(parts)

  prove every name: Text {
    every first: Route {
      every second: Route {
        if leads_to(parts, first.beams, name) and leads_to(parts, second.beams, name) {
          first.beams == second.beams
        }
      }
    }
  } by {
    paths_agree(parts, first.beams, second.beams, name)
  }
}

proof fn paths_agree(parts: [Part], first: [Beam], second: [Beam], name: Str) {
  require is_well_formed(parts), not rejoins(parts.flat_map(part => part.beams()))
  require leads_to(parts, first, name), leads_to(parts, second, name)
  decreases first.size
  claim first == second

  if first.last() is some(a) and second.last() is some(b) {
    spec (before_a, before_b) = (first[..first.size - 1], second[..second.size - 1])
    prove every i in 0..parts.size {
      every j in 0..parts.size {
        if sends(parts[i], a)
            and leads_to(parts, before_a, parts[i].name)
            and sends(parts[j], b)
            and leads_to(parts, before_b, parts[j].name) {
          a == b and before_a == before_b
        }
      }
    } by {
      one_beam_enters(parts, i, a, j, b)
      paths_agree(parts, before_a, before_b, parts[i].name)
    }
  }
}

proof fn one_beam_enters(parts: [Part], i: Int, a: Beam, j: Int, b: Beam) {
  require 0 <= i < parts.size, 0 <= j < parts.size, sends(parts[i], a), sends(parts[j], b)
  require a.to is not none, a.to == b.to, not rejoins(parts.flat_map(part => part.beams()))
  claim i == j and a == b

  // Both are in the list of all beams, where no two enter one part, so they're in the same place.
  is_listed(parts, i, a)
  is_listed(parts, j, b)
}

// Where a part's beams begin in the list of all beams.
spec fn start(parts: [Part], at: Int) -> Int {
  if not (0 <= at <= parts.size) { return 0 }
  parts[..at].flat_map(part => part.beams()).size
}

spec fn position(parts: [Part], at: Int, beam: Beam) -> Int {
  part = parts.get(at) else return 0
  start(parts, at) + (part.beams().find(beam) else 0)
}

proof fn is_listed(parts: [Part], at: Int, beam: Beam) {
  require 0 <= at < parts.size, sends(parts[at], beam)

  spec all = parts.flat_map(part => part.beams())
  claim start(parts, at) <= position(parts, at, beam) < start(parts, at + 1) <= all.size
  claim all[position(parts, at, beam)] == beam
}
