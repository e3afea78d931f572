// All that a layout does to one photon: it's caught by one of the detectors, or else it's lost.
// With no paths rejoining, each photon takes its chances independently of the others.
import big { Nat }
import ./fraction { Fraction }

// A photon is caught with chance caught / Optics.whole. Whatever the photons do, the odds of a
// false click during a pulse are `noisy` to `quiet`.
pub data Detector { name: Text, caught: Nat, noisy: Nat, quiet: Nat }

pub spec fn has_no_false_clicks(detectors: [Detector]) -> Bool {
  every detector in detectors { detector.noisy.value() == 0 }
}

// A photon is lost with chance lost / whole.
pub type Optics {
  pub readonly detectors: List<Detector>,
  pub readonly lost: Nat,
  pub readonly whole: Nat,
}
  claim @whole.value() > 0
  claim @lost.value() + @detectors.sum(detector => detector.caught.value()) == @whole.value()
  claim every detector in @detectors { detector.noisy.value() + detector.quiet.value() > 0 }

// A detector, with the chance that a photon from the source reaches it and is detected.
pub data Reach { name: Text, caught: Fraction, false_clicks: Fraction }

pub spec fn Reach.is_kept_by(self, detector: Detector, whole: Int) -> Bool {
  detector.name == @name
    and @caught.equals(detector.caught.value(), whole)
    and detector.noisy.value() == @false_clicks.numerator.value()
    and detector.noisy.value() + detector.quiet.value() == @false_clicks.denominator.value()
}

// It has just these detectors, in order, with their names, their shares and their false clicks.
pub spec fn Optics.is_made_of(self, reaches: [Reach]) -> Bool {
  @detectors.size == reaches.size
    and every at, reach in reaches { reach.is_kept_by(@detectors[at], @whole.value()) }
}

// The chances of being caught can't total more than one, and nor can a chance of a false click.
pub fn Optics.new(reaches: [Reach]) -> Optics {
  claim result.is_made_of(reaches)

  terms = fraction.in_common_terms(reaches.map(reach => reach.caught))
  var detectors = List<Detector>(), lost = terms.denominator
  for at, reach in reaches {
    caught = terms.numerators[at]
    lost = lost.checked_sub(caught) else panic("the detectors catch no more light than there is")
    noisy = reach.false_clicks.numerator
    quiet = reach.false_clicks.denominator.checked_sub(noisy) else panic("a chance is at most one")
    detectors.push(Detector { name: reach.name, caught, noisy, quiet })
  }

  Optics { detectors, lost, whole: terms.denominator }
}
