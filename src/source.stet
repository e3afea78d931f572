// A source of light, described by how many photons it puts in a pulse.
import big { Nat }
import ./fraction { Fraction }

pub type PhotonCount = Int where 0 <= it < Size.max_items()

// A pulse has n photons with chance odds[n] / whole. The list ends at the most that it can have.
pub type Source { pub readonly odds: List<Nat>, pub readonly whole: Nat }
  claim @whole.value() > 0 and @odds.sum(odds => odds.value()) == @whole.value()

pub spec fn Source.emits_fewer_than(self, photons: Int) -> Bool {
  every count, odds in @odds { count < photons or odds.value() == 0 }
}

pub spec fn Source.odds_of(self, photons: Int) -> Int {
  if 0 <= photons < @odds.size { @odds[photons].value() } else { 0 }
}

// Each number of photons has the chance that was given for it, or none if it wasn't listed.
pub spec fn Source.has_chances(self, chances: Map<PhotonCount, Fraction>) -> Bool {
  every photons: PhotonCount {
    match chances.get(photons) {
      some(chance) => chance.equals(@odds_of(photons), @whole.value())
      none => @odds_of(photons) == 0
    }
  }
}

pub proof fn Source.emits_only_what_was_given(
  self,
  chances: Map<PhotonCount, Fraction>,
  limit: Int,
) {
  require @has_chances(chances),
    every photons, chance in chances { photons < limit or chance.is_zero() }
  claim @emits_fewer_than(limit)
}

pub data WrongTotal { total: Fraction }

// Fails unless the chances total exactly one. A count that isn't given has no chance.
pub fn Source.new(chances: Map<PhotonCount, Fraction>) -> Source {
  spec given = fraction.sum_of(chances.values())
  claim fails == (given.top != given.bottom)
  claim if succeeds { result.has_chances(chances) }

  // This comes first, so that a mistyped count is refused before any room is made for it.
  total = fraction.total(chances.values())
  if not total.is_same_as(fraction.one()) { fail WrongTotal { total } }

  var by_count = List<Fraction>()
  for count, chance in chances {
    invariant every photons: PhotonCount {
      if chances.get(photons) is some(wanted) and not _rest.has(photons) and not wanted.is_zero() {
        photons < by_count.size and by_count[photons] == wanted
      } else {
        photons >= by_count.size or by_count[photons].is_zero()
      }
    }

    if chance.is_zero() { continue }
    by_count.grow_to(count + 1, fraction.zero())
    by_count[count] = chance
  }

  terms = fraction.in_common_terms(by_count)
  var whole = Nat.zero()
  for odds in terms.numerators { whole = whole.add(odds) }
  if whole.compare(terms.denominator) != 0 { panic("the chances were found to total one") }

  Source { odds: terms.numerators, whole }
}
