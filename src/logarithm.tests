import ./helpers { nat }

test "known logarithms come out right to 70 places" {
  (top, bottom, digits) = each(
    (1, 1, "0"),
    (2, 1, "6931471805599453094172321214581765680755001343602552541206800094933936"),
    (10, 1, "23025850929940456840179914546843642076011014886287729760333279009675726"),
  )

  expect below(nat(top), nat(bottom), 300).mul(nat(10).pow(70)).shr(300).decimal() == digits
}

// With so few bits, e^(units / 2^bits) can be compared with a ratio by exact powers.
type FewBits = Int where 0 <= it <= 6

test "the bounds hold the logarithm between them" (a: u32, b: u32, bits: FewBits) {
  (top, bottom) = (nat(Int(max(a, b)) + 1), nat(Int(min(a, b)) + 1))
  low = Int(below(top, bottom, bits).to_u64() else panic("it's small"))
  high = Int(above(top, bottom, bits).to_u64() else panic("it's small"))
  expect high - low == 2

  // e lies between 2.718281828459045235 and the next number with as many digits.
  (e, scale) = (2_718281828459045235, nat(10).pow(18))
  (top_power, bottom_power) = (top.pow(1 << bits), bottom.pow(1 << bits))
  expect nat(e + 1).pow(low).mul(bottom_power).compare(top_power.mul(scale.pow(low))) <= 0
  expect nat(e).pow(high).mul(bottom_power).compare(top_power.mul(scale.pow(high))) > 0
}

type Bits = Int where 0 <= it <= 700

test "a finer logarithm stays within the bounds of a coarser one" (
  small: List<u64>,
  excess: List<u64>,
  bits: Bits,
) {
  bottom = Nat.from_limbs(small).add(nat(1))
  top = bottom.add(Nat.from_limbs(excess))
  expect below(top, bottom, bits).shl(100).compare(above(top, bottom, bits + 100)) < 0
  expect below(top, bottom, bits + 100).compare(above(top, bottom, bits).shl(100)) < 0
}

test "the logarithm of a huge power is a multiple of its base's" {
  (bits, exponent) = (each(0, 64, 1000), each(1, 1000, 20_000))
  (top, bottom) = (nat(7).pow(exponent), nat(2).pow(exponent))
  least = below(nat(7), nat(2), bits + 100).mul(nat(exponent))
  most = above(nat(7), nat(2), bits + 100).mul(nat(exponent))
  expect below(top, bottom, bits).shl(100).compare(most) < 0
  expect above(top, bottom, bits).shl(100).compare(least) > 0
}
