// Why dividing by the greatest common divisor leaves nothing more to cancel.
part of fraction

proof fn gcd_scales(factor: Int, a: Int, b: Int) {
  require factor > 0, a >= 0, b >= 0
  decreases b
  claim gcd(factor * a, factor * b) == factor * gcd(a, b)

  if b > 0 { gcd_scales(factor, b, a % b) }
}

// No number but one divides both the numerator and the denominator.
pub proof fn nothing_cancels(fraction: Fraction, factor: Int, top: Int, bottom: Int) {
  require library_gcd_is_right(), factor > 0
  require fraction.numerator.value() == factor * top,
    fraction.denominator.value() == factor * bottom
  claim factor == 1

  gcd_scales(factor, top, bottom)
}
