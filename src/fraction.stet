// Exact fractions of any size, as people type and read them. None is negative.
import big { Nat }

part proofs/lowest_terms

// Compare two of them by `is_same_as`. `==` gives the same answer, but only by relying on big's
// gcd.
pub type Fraction { pub readonly numerator: Nat, pub readonly denominator: Nat }
  claim @denominator.value() > 0
  claim if library_gcd_is_right() { gcd(@numerator.value(), @denominator.value()) == 1 }

// Euclid's definition of the greatest common divisor.
pub spec fn gcd(a: Int, b: Int) -> Int {
  decreases max(b, 0)

  if b <= 0 or a < 0 { a } else { gcd(b, a % b) }
}

// big's gcd is tested but not proved. A proved one of our own made some benches twice as slow, so
// only lowest terms rest on this, and never what a fraction is worth.
pub spec fn library_gcd_is_right() -> Bool {
  every a: Nat {
    every b: Nat {
      if a.gcd(b) returns common { common.value() == gcd(a.value(), b.value()) }
    }
  }
}

// Whether the fraction equals top / bottom.
pub spec fn Fraction.equals(self, top: Int, bottom: Int) -> Bool {
  @numerator.value() * bottom == top * @denominator.value()
}

// A number as the claims work it out: top / bottom, by the rules taught in school, never reduced.
pub spec data Ratio { top: Int, bottom: Int }

pub spec fn Fraction.is_worth(self, ratio: Ratio) -> Bool { @equals(ratio.top, ratio.bottom) }

pub spec fn Fraction.ratio(self) -> Ratio {
  Ratio { top: @numerator.value(), bottom: @denominator.value() }
}

pub spec fn Ratio.plus(self, other: Ratio) -> Ratio {
  Ratio { top: @top * other.bottom + other.top * @bottom, bottom: @bottom * other.bottom }
}

pub spec fn Ratio.times(self, other: Ratio) -> Ratio {
  Ratio { top: @top * other.top, bottom: @bottom * other.bottom }
}

pub spec fn sum_of(fractions: [Fraction]) -> Ratio {
  claim result.bottom > 0

  last = fractions.last() else return Ratio { top: 0, bottom: 1 }
  sum_of(fractions[..fractions.size - 1]).plus(last.ratio())
}

// How many digits `rounded` shows, not counting leading zeros.
pub const significant_digits = 6

pub fn Fraction.new(numerator: Nat, denominator: Nat) -> Fraction {
  require not denominator.is_zero()
  claim result.equals(numerator.value(), denominator.value())

  common = numerator.gcd(denominator)
  top = divide_exactly(numerator, common)
  bottom = divide_exactly(denominator, common)
  proof gcd_scales(common.value(), top.value(), bottom.value())
  Fraction { numerator: top, denominator: bottom }
}

fn divide_exactly(number: Nat, divisor: Nat) -> Nat {
  claim divisor.value() > 0 and result.value() * divisor.value() == number.value()

  division = number.div_rem(divisor) else panic("a divisor is never zero")
  if not division.remainder.is_zero() { panic("the divisor leaves no remainder") }
  division.quotient
}

pub fn floor_quotient(number: Nat, divisor: Nat) -> Nat {
  (number.div_rem(divisor) else panic("a divisor is never zero")).quotient
}

pub fn zero() -> Fraction {
  claim result.equals(0, 1)

  Fraction { numerator: Nat.zero(), denominator: Nat.from_u64(1) }
}

pub fn one() -> Fraction {
  claim result.equals(1, 1)

  Fraction { numerator: Nat.from_u64(1), denominator: Nat.from_u64(1) }
}

pub fn Fraction.is_zero(self) -> Bool {
  claim result == @equals(0, 1)

  @numerator.is_zero()
}

pub spec fn Fraction.is_above(self, other: Fraction) -> Bool {
  opaque
  @numerator.value() * other.denominator.value() > other.numerator.value() * @denominator.value()
}

pub fn Fraction.exceeds(self, other: Fraction) -> Bool {
  claim result == @is_above(other)

  @numerator.mul(other.denominator).compare(other.numerator.mul(@denominator)) > 0
}

pub fn Fraction.is_same_as(self, other: Fraction) -> Bool {
  claim result == @is_worth(other.ratio())

  @numerator.mul(other.denominator).compare(other.numerator.mul(@denominator)) == 0
}

pub fn Fraction.plus(self, other: Fraction) -> Fraction {
  claim result.is_worth(@ratio().plus(other.ratio()))

  Fraction(
    @numerator.mul(other.denominator).add(other.numerator.mul(@denominator)),
    @denominator.mul(other.denominator),
  )
}

pub fn Fraction.times(self, other: Fraction) -> Fraction {
  claim result.is_worth(@ratio().times(other.ratio()))

  Fraction(@numerator.mul(other.numerator), @denominator.mul(other.denominator))
}

pub fn total(fractions: [Fraction]) -> Fraction {
  claim result.is_worth(sum_of(fractions))

  var sum = zero()
  for at, fraction in fractions {
    // The running sum is reduced at each step, and is still worth the unreduced one.
    invariant sum.is_worth(sum_of(fractions[..at]))

    next = sum.plus(fraction)
    proof sums_agree(next, sum, sum_of(fractions[..at]), fraction.ratio())
    sum = next
  }

  sum
}

// Reducing a term first doesn't change what a sum is worth.
proof fn sums_agree(sum: Fraction, reduced: Fraction, term: Ratio, other: Ratio) {
  require reduced.is_worth(term), sum.is_worth(reduced.ratio().plus(other))
  claim sum.is_worth(term.plus(other))
}

// Nor does reducing a factor change what a product is worth.
pub proof fn products_agree(product: Fraction, reduced: Fraction, factor: Ratio, other: Ratio) {
  require reduced.is_worth(factor), product.is_worth(reduced.ratio().times(other))
  claim product.is_worth(factor.times(other))

  // Bring in the factor's own denominator, and then the reduced one, `b`, cancels.
  spec (top, bottom) = (product.numerator.value(), product.denominator.value())
  spec (a, b) = (reduced.numerator.value(), reduced.denominator.value())
  big.multiply_both_sides(factor.bottom, top * b * other.bottom, a * other.top * bottom)
}

// Fractions that share a denominator, so that arithmetic on them needs only whole numbers.
pub data CommonTerms { numerators: List<Nat>, denominator: Nat }

pub fn in_common_terms(fractions: [Fraction]) -> CommonTerms {
  claim result.denominator.value() > 0 and result.numerators.size == fractions.size
  claim every at, fraction in fractions {
    fraction.equals(result.numerators[at].value(), result.denominator.value())
  }

  var denominator = Nat.from_u64(1)
  for fraction in fractions {
    invariant denominator.value() > 0

    shared_factor = denominator.gcd(fraction.denominator)
    denominator = denominator.mul(divide_exactly(fraction.denominator, shared_factor))
  }

  numerators = fractions.map(fraction => {
    fraction.numerator.mul(divide_exactly(denominator, fraction.denominator))
  })

  CommonTerms { numerators, denominator }
}

// Reads a ratio (1/3), a decimal (0.25, .25 or 2.5e-6) or a percentage (12.5%), without rounding.
pub fn parse(text: Str) -> Fraction? {
  if text.strip_suffix("%") is some(percentage) {
    return (try parse_decimal(percentage)).times(power_of_ten(-2))
  }

  (top, some(bottom)) = text.cut('/') else return parse_decimal(text)
  denominator = try parse_whole(bottom)
  if denominator.is_zero() { return none }
  Fraction(try parse_whole(top), denominator)
}

fn parse_decimal(text: Str) -> Fraction? {
  lower = text.lower_ascii()
  (mantissa, exponent_text) = lower.cut('e')
  exponent = try i16.of(try (exponent_text else "0").to_int())
  (whole, after_point) = mantissa.cut('.')
  decimals = after_point else ""
  digits = try parse_whole("{whole}{decimals}")
  Fraction(digits, Nat.from_u64(1)).times(power_of_ten(Int(exponent) - decimals.size))
}

// Reads nothing but digits, however many.
pub fn parse_whole(digits: Str) -> Nat? { Nat.parse_decimal(digits, max_digits: digits.size) }

fn power_of_ten(exponent: Int) -> Fraction {
  power = Nat.from_u64(10).pow(exponent.abs())
  if exponent >= 0 { Fraction(power, Nat.from_u64(1)) } else { Fraction(Nat.from_u64(1), power) }
}

// Writes the fraction in full, as in 3/8, 0 or 1.
pub fn Fraction.exact(self) -> Text {
  if @denominator == Nat.from_u64(1) { "{@numerator}" } else { "{@numerator}/{@denominator}" }
}

pub fn Fraction.rounded(self) -> Text { rounded_quotient(@numerator, @denominator) }

// Writes a quotient to six significant digits, as in 0.375, 0.333333 or 2.5e-9, with a half rounded
// up. It doesn't use floats, in which a small enough chance would become 0.
pub fn rounded_quotient(numerator: Nat, denominator: Nat) -> Text {
  if numerator.is_zero() { return "0" }

  // Enough places for the quotient to have a digit to round by. 2^3 is less than 10.
  extra_bits = max(denominator.bit_length() - numerator.bit_length(), 0)
  places = significant_digits + 2 + extra_bits / 3
  scaled = numerator.mul(Nat.from_u64(10).pow(places))
  division = scaled.div_rem(denominator) else panic("a denominator is never zero")
  digits = division.quotient.decimal()

  leading = digits[..significant_digits + 1].to_int() else panic("these are digits")
  kept = "{(leading + 5) / 10}"  // 9999995 carries, and so keeps one digit more.
  exponent = digits.size - places - 1 + (kept.size - significant_digits)
  place_point(without_trailing_zeros(kept), exponent)
}

// Writes digits that are already rounded as `rounded` would, though the exponent may be of any
// size.
pub fn written_decimal(digits: Str, exponent: Nat) -> Text {
  kept = without_trailing_zeros(digits)
  if exponent.to_u64() is some(small) and small < significant_digits {
    return place_point(kept, Int(small))
  }

  "{place_point(kept, 0)}e{exponent}"
}

fn without_trailing_zeros(digits: Str) -> Str {
  last = digits.bytes.find_last_where(digit => digit != '0') else return ""
  digits[..last + 1]
}

// `exponent` is the power of ten that the first digit stands for.
fn place_point(digits: Str, exponent: Int) -> Text {
  if exponent < -4 or exponent >= significant_digits {
    return "{place_point(digits, 0)}e{exponent}"
  }

  if exponent < 0 { return "0.{"0".repeat(-exponent - 1)}{digits}" }
  if digits.size <= exponent + 1 { return digits.pad_end(exponent + 1, '0') }
  "{digits[..exponent + 1]}.{digits[exponent + 1..]}"
}
