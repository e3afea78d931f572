fn ratio(numerator: Int, denominator: Int) -> Fraction {
  Fraction(Nat.from_u64(u64(numerator)), Nat.from_u64(u64(denominator)))
}

fn exactly(text: Str) -> Text? { parse(text).map(number => number.exact()) }
fn roughly(text: Str) -> Text? { parse(text).map(number => number.rounded()) }

type Denominator = u16 where it > 0

test "each way to write a number is read exactly" {
  expect exactly("2/6") == "1/3"
  expect exactly("0.1") == "1/10"
  expect exactly(".25") == "1/4"
  expect exactly("12.5%") == "1/8"
  expect exactly("2.5e-6") == "1/400000"
  expect exactly("1E2") == "100"
  expect exactly("0/7") == "0"
  expect exactly("1.000") == "1"
  expect exactly("0.100000000000000000001") == "100000000000000000001/1000000000000000000000"
}

type Places = Int where 0 <= it <= 9
type Exponent = Int where -6 <= it <= 6

test "a decimal is read exactly, with any exponent or percent sign" (
  digits: u32,
  places: Places,
  exponent: Exponent,
) {
  scale = 10.pow(places)
  decimals = if places == 0 { "" } else { ".{(Int(digits) % scale).zero_pad(places)}" }
  plain = "{Int(digits) / scale}{decimals}"
  (up, down) = (10.pow(max(exponent, 0)), 10.pow(max(-exponent, 0)))
  expect parse(plain) == ratio(digits, scale)
  expect parse("{plain}%") == ratio(digits, scale * 100)
  expect parse("{plain}e{exponent}") == ratio(Int(digits) * up, scale * down)
  expect parse("{plain}e{exponent}%") == ratio(Int(digits) * up, scale * down * 100)
}

test "anything else isn't a number" {
  text = each("", ".", "%", "-1", "+1", "1/0", "1/", "/2", "1/2/3", "0.5/2", "1.2.3", "1e", "e3")
  expect parse(text) is none
}

test "an exponent too large to work with isn't a number" {
  expect parse(each("1e-99999999999", "1e99999999999999999999")) is none
}

test "an exponent has to fit in 16 bits" {
  expect exactly("1e-32768") == "1/1{"0".repeat(32768)}"
  expect exactly("1e32767") == "1{"0".repeat(32767)}"
  expect parse(each("1e-32769", "1e32768")) is none
}

test "what's written exactly reads back the same" (numerator: u32, denominator: Denominator) {
  number = ratio(numerator, denominator)
  expect parse(number.exact()) == number
}

test "arithmetic agrees with whole numbers" (a: u16, b: Denominator, c: u16, d: Denominator) {
  (left, right) = (ratio(a, b), ratio(c, d))
  expect left.plus(right) == ratio(Int(a) * d + Int(c) * b, Int(b) * d)
  expect left.times(right) == ratio(Int(a) * c, Int(b) * d)
  expect left.exceeds(right) == (Int(a) * d > Int(c) * b)
  expect left.is_same_as(right) == (Int(a) * d == Int(c) * b)
}

fn euclid(first: Nat, second: Nat) -> Nat {
  var a = first, b = second
  while a.div_rem(b) is some(division) { a = replace(edit b, division.remainder) }
  a
}

// The proof of lowest terms rests on this, as `library_gcd_is_right`.
test "big's gcd agrees with Euclid's" (a: List<u64>, b: List<u64>, factor: List<u64>) {
  common = each(Nat.from_u64(1), Nat.from_limbs(factor))
  (left, right) = (Nat.from_limbs(a).mul(common), Nat.from_limbs(b).mul(common))
  expect left.gcd(right) == euclid(left, right)
}

test "neighboring Fibonacci numbers, which take a gcd the most steps, come out in lowest terms" {
  factor = Nat.from_u64(30).pow(each(0, 1, 40))
  var smaller = Nat.zero(), larger = Nat.from_u64(1)
  for _ in 0..500 {
    reduced = Fraction(smaller.mul(factor), larger.mul(factor))
    expect (reduced.numerator, reduced.denominator) == (smaller, larger)
    next = smaller.add(larger)
    smaller = replace(edit larger, next)
  }
}

test "common terms use the least common denominator" {
  terms = in_common_terms([ratio(1, 4), ratio(5, 6), zero()])
  expect terms.numerators.map(numerator => "{numerator}").join(" ") == "3 10 0"
  expect terms.denominator == Nat.from_u64(12)
}

test "rounding keeps six significant digits" {
  expect roughly("0") == "0"
  expect roughly("1") == "1"
  expect roughly("3/8") == "0.375"
  expect roughly("2/3") == "0.666667"
  expect roughly("0.1234565") == "0.123457"
  expect roughly("0.12345649") == "0.123456"
  expect roughly("0.9999995") == "1"
  expect roughly("1/3000") == "0.000333333"
  expect roughly("1/30000") == "3.33333e-5"
  expect roughly("1e-400") == "1e-400"
  expect roughly("1200") == "1200"
  expect roughly("12.5") == "12.5"
  expect roughly("999999.5") == "1e6"
}

test "a rounded number is close to the real one" (numerator: u32, denominator: u32) {
  shown = ratio(numerator, Int(denominator) + 1).rounded().to_float() else panic("it's a number")
  real = F64(numerator) / (F64(denominator) + 1.0)
  expect (shown - real).abs() <= real * 0.000005
}
