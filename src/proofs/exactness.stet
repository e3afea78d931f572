// Why subtracting chances of silence gives the same weights as following each photon.
part of clicks

// What `pattern_weights` works out for one pattern, in a pulse of just this many photons. The code
// only needs an empty `hit`, but the induction needs them all.
spec fn subtracted(detectors: [Detector], pattern: Int, hit: Int, photons: Int, x: Int) -> Int {
  first = detectors.first() else return power(x, photons)
  when_missed = subtracted(detectors[1..], pattern / 2, hit / 2, photons, x)
  either_way = subtracted(detectors[1..], pattern / 2, hit / 2, photons, x + first.caught.value())
  with_first(first, pattern, hit, when_missed, either_way)
}

spec fn with_first(
  first: Detector,
  pattern: Int,
  hit: Int,
  when_missed: Int,
  either_way: Int,
) -> Int {
  silent = if has_first(hit) { 0 } else { first.quiet.value() * when_missed }
  if has_first(pattern) {
    (first.quiet.value() + first.noisy.value()) * either_way - silent
  } else {
    silent
  }
}

// The counterpart of `physics.when_caught`.
spec fn subtracted_when_caught(
  detectors: [Detector],
  pattern: Int,
  hit: Int,
  photons: Int,
  x: Int,
  among: Int,
) -> Int {
  if not (0 < among <= detectors.size) { return 0 }
  at = among - 1
  subtracted_when_caught(detectors, pattern, hit, photons, x, at)
    + detectors[at].caught.value() * subtracted(detectors, pattern, including(hit, at), photons, x)
}

proof fn with_no_photons(detectors: [Detector], pattern: Int, hit: Int, x: Int) {
  claim subtracted(detectors, pattern, hit, 0, x) == settled(detectors, pattern, hit)

  if detectors.first() is some(first) {
    with_no_photons(detectors[1..], pattern / 2, hit / 2, x)
    with_no_photons(detectors[1..], pattern / 2, hit / 2, x + first.caught.value())
  }
}

// A photon is caught by the first detector or by one of the rest.
proof fn caught_by_first_or_rest(
  detectors: [Detector],
  pattern: Int,
  hit: Int,
  photons: Int,
  x: Int,
  among: Int,
) {
  require 0 < among <= detectors.size, hit >= 0

  spec first = detectors[0]
  spec wider = x + first.caught.value()
  claim subtracted_when_caught(detectors, pattern, hit, photons, x, among)
    == first.caught.value() * subtracted(detectors, pattern, including(hit, 0), photons, x)
      + with_first(
        first,
        pattern,
        hit,
        subtracted_when_caught(detectors[1..], pattern / 2, hit / 2, photons, x, among - 1),
        subtracted_when_caught(detectors[1..], pattern / 2, hit / 2, photons, wider, among - 1),
      )

  if among > 1 {
    caught_by_first_or_rest(detectors, pattern, hit, photons, x, among - 1)
    prove including(hit, among - 1) / 2 == including(hit / 2, among - 2)
    prove has_first(including(hit, among - 1)) == has_first(hit)
  }
}

// The subtraction obeys the same rule as `physics.in_flight`.
proof fn one_more_photon(detectors: [Detector], pattern: Int, hit: Int, photons: Int, x: Int) {
  require photons >= 0, hit >= 0
  claim subtracted(detectors, pattern, hit, photons + 1, x)
    == x * subtracted(detectors, pattern, hit, photons, x)
      + subtracted_when_caught(detectors, pattern, hit, photons, x, detectors.size)

  if detectors.first() is some(first) {
    one_more_photon(detectors[1..], pattern / 2, hit / 2, photons, x)
    one_more_photon(detectors[1..], pattern / 2, hit / 2, photons, x + first.caught.value())
    caught_by_first_or_rest(detectors, pattern, hit, photons, x, detectors.size)
    prove including(hit, 0) / 2 == hit / 2 and has_first(including(hit, 0))
  }
}

proof fn subtraction_follows_photons(
  detectors: [Detector],
  pattern: Int,
  hit: Int,
  photons: Int,
  x: Int,
) {
  require photons >= 0, hit >= 0
  decreases (photons, 0)
  claim subtracted(detectors, pattern, hit, photons, x)
    == in_flight(detectors, pattern, hit, photons, x)

  if photons == 0 {
    with_no_photons(detectors, pattern, hit, x)
  } else {
    one_more_photon(detectors, pattern, hit, photons - 1, x)
    subtraction_follows_photons(detectors, pattern, hit, photons - 1, x)
    catches_agree(detectors, pattern, hit, photons - 1, x, detectors.size)
  }
}

proof fn catches_agree(
  detectors: [Detector],
  pattern: Int,
  hit: Int,
  photons: Int,
  x: Int,
  among: Int,
) {
  require photons >= 0, hit >= 0, 0 <= among <= detectors.size
  decreases (photons, among)
  claim subtracted_when_caught(detectors, pattern, hit, photons, x, among)
    == when_caught(detectors, pattern, hit, photons, x, among)

  if among > 0 {
    catches_agree(detectors, pattern, hit, photons, x, among - 1)
    subtraction_follows_photons(detectors, pattern, including(hit, among - 1), photons, x)
  }
}

// `subtracted`, added up over the first `terms` photon numbers.
spec fn mixed(detectors: [Detector], pattern: Int, coefficients: [Nat], x: Int, terms: Int) -> Int {
  if not (0 < terms <= coefficients.size) { return 0 }
  mixed(detectors, pattern, coefficients, x, terms - 1)
    + coefficients[terms - 1].value() * subtracted(detectors, pattern, 0, terms - 1, x)
}

// It makes no difference whether photon numbers are mixed before the subtraction or after it.
proof fn mixing_commutes(
  detectors: [Detector],
  pattern: Int,
  coefficients: [Nat],
  x: Int,
  terms: Int,
) {
  require 0 <= terms <= coefficients.size
  claim mixed(detectors, pattern, coefficients, x, terms)
    == if detectors.first() is some(first) {
      with_first(
        first,
        pattern,
        0,
        mixed(detectors[1..], pattern / 2, coefficients, x, terms),
        mixed(detectors[1..], pattern / 2, coefficients, x + first.caught.value(), terms),
      )
    } else {
      polynomial(coefficients, x, terms)
    }

  if terms > 0 {
    mixing_commutes(detectors, pattern, coefficients, x, terms - 1)
  }
}

proof fn mixture_is_the_pulse(
  source: Source,
  optics: Optics,
  pattern: Int,
  coefficients: [Nat],
  terms: Int,
) {
  require are_coefficients(coefficients, source.odds, optics.whole.value())
  require 0 <= terms <= coefficients.size
  claim mixed(optics.detectors, pattern, coefficients, optics.lost.value(), terms)
    == pulse_weight(source, optics, pattern, terms)

  if terms > 0 {
    mixture_is_the_pulse(source, optics, pattern, coefficients, terms - 1)
    subtraction_follows_photons(optics.detectors, pattern, 0, terms - 1, optics.lost.value())
  }
}

proof fn mixture_is_not_negative(
  detectors: [Detector],
  pattern: Int,
  coefficients: [Nat],
  x: Int,
  terms: Int,
) {
  require x >= 0, 0 <= terms <= coefficients.size
  decreases terms
  claim mixed(detectors, pattern, coefficients, x, terms) >= 0

  if terms > 0 {
    mixture_is_not_negative(detectors, pattern, coefficients, x, terms - 1)
    subtraction_follows_photons(detectors, pattern, 0, terms - 1, x)
  }
}
