// Natural logarithms to any precision. A float's 16 digits won't do for a number of pulses that's
// printed in full, or for odds that have an exponent in the trillions.
import big { Nat }
import ./fraction { floor_quotient }

// The bits that a caller adds to those that it needs. No number has over 2^54 bits, so an error of
// a few units is under 1e-20 even once it's multiplied by a logarithm.
pub const spare_bits = 128

// ln(top / bottom) in units of 2^-bits. It's never too large, and less than two units too small.
pub fn below(top: Nat, bottom: Nat, bits: Size) -> Nat {
  require not bottom.is_zero() and top.compare(bottom) >= 0

  // Each square root halves the logarithm, until the series needs few terms. More roots pay only
  // when the numbers are long.
  closeness = 2 + bits.isqrt() / 8
  most_roots = closeness + bit_length(top.bit_length())

  // Every step rounds down. Together they lose less than 2^(roots + 1) * (places + 7) of the last
  // place, which these extra places keep under one unit of the result.
  places = bits + most_roots + bit_length(bits + 128) + 2
  one = Nat.from_u64(1).shl(places)
  near_one = one.add(one.shr(closeness))
  var x = floor_quotient(top.shl(places), bottom), roots = 0
  while x.compare(near_one) > 0 {
    x = x.shl(places).sqrt()
    roots += 1
  }

  // ln x = 2 (z + z^3 / 3 + z^5 / 5 + ...), where z = (x - 1) / (x + 1).
  excess = x.checked_sub(one) else panic("a root of one or more is one or more")
  z = floor_quotient(excess.shl(places), x.add(one))
  z_squared = z.mul(z).shr(places)
  var sum = Nat.zero(), power = z, exponent: u64 = 1
  while not power.is_zero() {
    sum = sum.add(floor_quotient(power, Nat.from_u64(exponent)))
    power = power.mul(z_squared).shr(places)
    exponent += 2
  }

  sum.shl(roots + 1).shr(places - bits)
}

// The same, but always too large, by two units at most.
pub fn above(top: Nat, bottom: Nat, bits: Size) -> Nat {
  below(top, bottom, bits).add(Nat.from_u64(2))
}

fn bit_length(number: Size) -> Size { 64 - u64(number).leading_zeros() }
