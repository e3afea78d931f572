// Why the patterns total one: each detector's two cases add up to "it may do anything", so together
// they come to G of all the light, which is the total of the source's chances.
part of clicks

// The first `terms` terms of the polynomial, at x.
spec fn polynomial(coefficients: [Nat], x: Int, terms: Int) -> Int {
  if not (0 < terms <= coefficients.size) { return 0 }
  polynomial(coefficients, x, terms - 1) + coefficients[terms - 1].value() * power(x, terms - 1)
}

spec fn are_coefficients(coefficients: [Nat], odds: [Nat], whole: Int) -> Bool {
  coefficients.size == odds.size and every count in 0..odds.size {
    coefficients[count].value() == odds[count].value() * power(whole, odds.size - 1 - count)
  }
}

spec fn noise_product(detectors: [Detector]) -> Int {
  claim if detectors.all(detector => detector.noisy.value() + detector.quiet.value() > 0) {
    result > 0
  }

  first = detectors.first() else return 1
  (first.quiet.value() + first.noisy.value()) * noise_product(detectors[1..])
}

proof fn all_light_is_certain(odds: [Nat], whole: Int, coefficients: [Nat], terms: Int) {
  require are_coefficients(coefficients, odds, whole), 0 <= terms <= odds.size
  claim polynomial(coefficients, whole, terms) == total(odds[..terms]) * power(whole, odds.size - 1)

  if terms > 0 {
    all_light_is_certain(odds, whole, coefficients, terms - 1)
    big.exponents_add(whole, odds.size - terms, terms - 1)
  }
}
