// Short ways for tests to write numbers, sources and optics.
import big { Nat }
import ./fraction { Fraction }
import ./optics { Optics, Reach }
import ./source { PhotonCount, Source }

pub fn nat(whole: Int) -> Nat { Nat.from_u64(u64(whole)) }

pub fn number(text: Str) -> Fraction { fraction.parse(text) else panic("not a number: {text}") }

// Takes the chances of no photons, one photon and so on, as in "1/2 0 1/2".
pub fn source_of(chances: Str) -> Source {
  var by_count = Map<PhotonCount, Fraction>()
  for count, chance in chances.words().list() { by_count[count] = number(chance) }
  Source(by_count)
}

// Takes each detector's chance of catching a photon. They're named A, B and so on.
pub fn optics_of(caught: Str, false_clicks: Str = "0") -> Optics {
  var reaches = List<Reach>()
  for at, chance in caught.words().list() {
    name = "ABCDEFGH"[at..at + 1]
    reaches.push(Reach { name, caught: number(chance), false_clicks: number(false_clicks) })
  }

  Optics(reaches)
}
