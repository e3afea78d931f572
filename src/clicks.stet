// Works out the chance of every click pattern.
//
// A pattern is a number with a bit for each detector, which is set if that detector clicks. The
// first detector has the lowest bit, so 0 is silence.
//
// Following each photon would take time exponential in their number, so this subtracts instead. If
// x is the share of the light that's lost or caught by some set of detectors, all the others miss
// a whole pulse with chance G(x), the sum of chance(n photons) * x^n. A detector clicks in just the
// cases that remain when those where it's silent are taken from those where it may do anything.
import big { Nat }
import ./fraction { Fraction }
import ./optics { Detector, Optics }
import ./source { Source }

// Pattern p comes up with chance weights[p] / whole. Sharing one denominator saves reducing a
// fraction at every step.
pub type Prediction { pub readonly weights: List<Nat>, pub readonly whole: Nat }

pub fn predict(source: Source, optics: Optics) -> Prediction {
  coefficients = coefficients_of(source.odds, optics.whole)
  weights = pattern_weights(optics.detectors, coefficients, optics.lost)

  var whole = source.whole.mul(optics.whole.pow(source.odds.size - 1))
  for detector in optics.detectors { whole = whole.mul(detector.quiet.add(detector.noisy)) }
  Prediction { weights, whole }
}

pub fn Prediction.chance(self, pattern: Size) -> Fraction { Fraction(@weights[pattern], @whole) }

// The positions of the detectors that click in a pattern.
pub fn members(pattern: Size) -> List<Size> {
  var positions = List<Size>(), rest = pattern, position = 0
  while rest > 0 {
    if rest % 2 == 1 { positions.push(position) }
    rest /= 2
    position += 1
  }

  positions
}

// The coefficients of G, lowest first, scaled so that G can be given a whole number out of `whole`.
fn coefficients_of(odds: [Nat], whole: Nat) -> List<Nat> {
  List.filled_by(odds.size, count => odds[count].mul(whole.pow(odds.size - 1 - count)))
}

fn evaluate(coefficients: [Nat], x: Nat) -> Nat {
  var sum = Nat.zero()
  for coefficient in reverse coefficients { sum = coefficient.add(x.mul(sum)) }
  sum
}

// The weight of each pattern of `detectors`, in pulses whose other photons all fall in a share of
// the light called `elsewhere`.
fn pattern_weights(detectors: [Detector], coefficients: [Nat], elsewhere: Nat) -> List<Nat> {
  first = detectors.first() else return [evaluate(coefficients, elsewhere)]
  when_missed = pattern_weights(detectors[1..], coefficients, elsewhere)
  either_way = pattern_weights(detectors[1..], coefficients, elsewhere.add(first.caught))

  any_noise = first.quiet.add(first.noisy)
  var weights = List<Nat>()
  for rest in 0..when_missed.size {
    silent = first.quiet.mul(when_missed[rest])
    clicked =
      any_noise.mul(either_way[rest]).checked_sub(silent) else panic("a chance is never negative")
    weights.push(silent)
    weights.push(clicked)
  }

  weights
}
