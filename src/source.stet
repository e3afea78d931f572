// A source of light, described by how many photons it puts in a pulse.
import big { Nat }
import ./fraction { Fraction }

pub type PhotonCount = Int where 0 <= it < Size.max_items()

// A pulse has n photons with chance odds[n] / whole. The list ends at the most that it can have.
pub type Source { pub readonly odds: List<Nat>, pub readonly whole: Nat }
  claim @whole.value() > 0 and @odds.sum(odds => odds.value()) == @whole.value()

pub spec fn Source.emits_fewer_than(self, photons: Int) -> Bool {
  every count, odds in @odds { count < photons or odds.value() == 0 }
}

pub data WrongTotal { total: Fraction }

// Fails unless the chances total exactly one. A count that isn't given has no chance.
pub fn Source.new(chances: Map<PhotonCount, Fraction>) -> Source {
  // This comes first, so that a mistyped count is refused before any room is made for it.
  total = fraction.total(chances.values())
  if not total.is_same_as(fraction.one()) { fail WrongTotal { total } }

  var by_count = List<Fraction>()
  for count, chance in chances {
    if chance.is_zero() { continue }
    by_count.grow_to(count + 1, fraction.zero())
    by_count[count] = chance
  }

  terms = fraction.in_common_terms(by_count)
  var whole = Nat.zero()
  for odds in terms.numerators { whole = whole.add(odds) }
  if whole.compare(terms.denominator) != 0 { panic("the chances were found to total one") }

  Source { odds: terms.numerators, whole }
}
