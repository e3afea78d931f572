import ./helpers { number, source_of }

test "the odds end at the most photons that a pulse can have" {
  source = source_of("1/4 0 3/4 0")
  expect source.odds.map(odds => "{odds}").join(" ") == "1 0 3"
  expect source.whole == Nat.from_u64(4)
}

test "chances have to total exactly one" {
  expect source_of("0.333 0.333 0.333") fails WrongTotal { total: number("0.999") }
  expect source_of("1 1") fails WrongTotal { total: number("2") }
  expect source_of(each("", "0")) fails WrongTotal { total: number("0") }
}

test "a wrong total is refused before room is made for a huge count" {
  chances = Map<PhotonCount, Fraction>.of_pairs([(0, number("1")), (47_483_647_000, number("1"))])
  expect Source(chances) fails WrongTotal { total: number("2") }
}
