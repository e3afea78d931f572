// Works out the chance of every click pattern.
//
// A pattern is a number with a bit for each detector, which is set if that detector clicks. The
// first detector has the lowest bit, so 0 is silence.
//
// Following each photon would take time exponential in their number, so this subtracts instead. If
// x is the share of the light that's lost or caught by some set of detectors, all the others miss
// a whole pulse with chance G(x), the sum of chance(n photons) * x^n. A detector clicks in just the
// cases that remain when those where it's silent are taken from those where it may do anything.
import big { Nat, power }
import ./fraction { Fraction }
import ./optics { Detector, Optics, has_no_false_clicks }
import ./physics { has_first, in_flight, including, pulse_weight, settled, when_caught }
import ./source { PhotonCount, Source }

part proofs/total, proofs/exactness, proofs/few_photons

// Pattern p comes up with chance weights[p] / whole. Sharing one denominator saves reducing a
// fraction at every step.
pub type Prediction {
  pub readonly detector_count: Size,
  pub readonly weights: List<Nat>,
  pub readonly whole: Nat,
}
  claim @weights.size == power(2, @detector_count)

  // All click patterns, including silence, total exactly one.
  claim @whole.value() > 0 and total(@weights) == @whole.value()

pub spec fn total(weights: [Nat]) -> Int { weights.sum(weight => weight.value()) }

pub spec fn click_count(pattern: Int) -> Int {
  if pattern <= 0 { 0 } else { pattern % 2 + click_count(pattern / 2) }
}

pub fn predict(source: Source, optics: Optics) -> Prediction {
  claim result.detector_count == optics.detectors.size

  // Each weight is what following the photons one at a time would give.
  claim every pattern, weight in result.weights {
    weight.value() == pulse_weight(source, optics, pattern, source.odds.size)
  }

  // With false clicks off, one photon never fires two detectors, nor two photons three, and so on.
  claim every pattern, weight in result.weights {
    if has_no_false_clicks(optics.detectors) and source.emits_fewer_than(click_count(pattern)) {
      weight.value() == 0
    }
  } by {
    if has_no_false_clicks(optics.detectors) and source.emits_fewer_than(click_count(pattern)) {
      too_few_in_pulse(source, optics, pattern, source.odds.size)
    }
  }

  coefficients = coefficients_of(source.odds, optics.whole)
  weights = pattern_weights(optics.detectors, coefficients, optics.lost)
  photon_scale = optics.whole.pow(source.odds.size - 1)
  whole = source.whole.mul(photon_scale).mul(noise_scale(optics.detectors))

  proof all_light_is_certain(source.odds, optics.whole.value(), coefficients, coefficients.size)
  prove every pattern, weight in weights {
    weight.value() == pulse_weight(source, optics, pattern, source.odds.size)
  } by {
    mixture_is_the_pulse(source, optics, pattern, coefficients, coefficients.size)
  }

  Prediction { detector_count: optics.detectors.size, weights, whole }
}

// The same rule, from the chances that the instructor gave to the fraction that's printed.
pub proof fn one_photon_never_fires_two(
  chances: Map<PhotonCount, Fraction>,
  optics: Optics,
  pattern: Size,
) {
  require every photons, chance in chances { photons <= 1 or chance.is_zero() }
  require has_no_false_clicks(optics.detectors)
  require pattern < power(2, optics.detectors.size), click_count(pattern) >= 2
  claim if Source(chances) returns source and predict(source, optics) returns prediction {
    if prediction.chance(pattern) returns chance { chance.is_zero() }
  }

  if Source(chances) returns source {
    source.emits_only_what_was_given(chances, click_count(pattern))
  }
}

pub fn Prediction.chance(self, pattern: Size) -> Fraction {
  claim result.equals(@weights[pattern].value(), @whole.value())

  Fraction(@weights[pattern], @whole)
}

// The positions of the detectors that click in a pattern.
pub fn members(pattern: Size) -> List<Size> {
  claim result.size == click_count(pattern)

  var positions = List<Size>(), rest = pattern, position = 0
  while rest > 0 {
    if rest % 2 == 1 { positions.push(position) }
    rest /= 2
    position += 1
  }

  positions
}

// In a table, patterns with fewer clicks come first, and then those with earlier detectors.
pub fn reading_place(pattern: Size) -> (Int, u64) {
  (u64(pattern).count_ones(), ~u64(pattern).reverse_bits())
}

// The common denominator of the detectors' false clicks.
fn noise_scale(detectors: [Detector]) -> Nat {
  claim result.value() == noise_product(detectors)

  var product = Nat.from_u64(1)
  for detector in reverse detectors { product = detector.quiet.add(detector.noisy).mul(product) }

  product
}

// The coefficients of G, lowest first, scaled so that G can be given a whole number out of `whole`.
fn coefficients_of(odds: [Nat], whole: Nat) -> List<Nat> {
  claim are_coefficients(result, odds, whole.value())

  List.filled_by(odds.size, count => odds[count].mul(whole.pow(odds.size - 1 - count)))
}

fn evaluate(coefficients: [Nat], x: Nat) -> Nat {
  claim result.value() == polynomial(coefficients, x.value(), coefficients.size)

  var sum = Nat.zero()
  for at, coefficient in reverse coefficients {
    invariant polynomial(coefficients, x.value(), at) + sum.value() * power(x.value(), at)
      == polynomial(coefficients, x.value(), coefficients.size)

    sum = coefficient.add(x.mul(sum))
  }

  sum
}

// The weight of each pattern of `detectors`, in pulses whose other photons all fall in a share of
// the light called `elsewhere`.
fn pattern_weights(detectors: [Detector], coefficients: [Nat], elsewhere: Nat) -> List<Nat> {
  spec all_light = elsewhere.value() + detectors.sum(detector => detector.caught.value())
  claim result.size == power(2, detectors.size)
  claim total(result)
    == noise_product(detectors) * polynomial(coefficients, all_light, coefficients.size)
  claim every pattern, weight in result {
    weight.value() == mixed(detectors, pattern, coefficients, elsewhere.value(), coefficients.size)
  }

  proof mixing_commutes(detectors, 0, coefficients, elsewhere.value(), coefficients.size)
  first = detectors.first() else return [evaluate(coefficients, elsewhere)]
  when_missed = pattern_weights(detectors[1..], coefficients, elsewhere)
  either_way = pattern_weights(detectors[1..], coefficients, elsewhere.add(first.caught))

  any_noise = first.quiet.add(first.noisy)
  var weights = List<Nat>()
  for rest in 0..when_missed.size {
    invariant weights.size == 2 * rest
    invariant total(weights) == any_noise.value() * total(either_way[..rest])
    invariant every pattern, weight in weights {
      weight.value()
        == mixed(detectors, pattern, coefficients, elsewhere.value(), coefficients.size)
    }

    proof mixing_commutes(detectors, 2 * rest, coefficients, elsewhere.value(), coefficients.size)
    proof mixing_commutes(
      detectors,
      2 * rest + 1,
      coefficients,
      elsewhere.value(),
      coefficients.size,
    )

    silent = first.quiet.mul(when_missed[rest])

    // No chance is negative, so the panic below can't happen.
    prove silent.value() <= any_noise.value() * either_way[rest].value() by {
      mixture_is_not_negative(
        detectors,
        2 * rest + 1,
        coefficients,
        elsewhere.value(),
        coefficients.size,
      )
    }

    clicked =
      any_noise.mul(either_way[rest]).checked_sub(silent) else panic("a chance is never negative")
    weights.push(silent)
    weights.push(clicked)
  }

  weights
}
