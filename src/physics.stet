// What a pattern's chance means: follow the photons one at a time, and then see what clicks. None
// of this runs. clicks.stet is proved to give the same answers.
//
// Each chance is a whole number, a weight, over a denominator that all the patterns share. Sets of
// detectors are numbered as patterns are, with the first detector in the lowest bit.
import big { power }
import ./optics { Detector, Optics }
import ./source { Source }

// The weight of a pattern in a pulse that has fewer than `below` photons. A photon that isn't
// emitted counts as certain, which is `optics.whole`, to keep the denominators equal.
pub spec fn pulse_weight(source: Source, optics: Optics, pattern: Int, below: Int) -> Int {
  if not (0 < below <= source.odds.size) { return 0 }

  photons = below - 1
  emitted = source.odds[photons].value() * power(optics.whole.value(), source.odds.size - below)
  pulse_weight(source, optics, pattern, photons)
    + emitted * in_flight(optics.detectors, pattern, 0, photons, optics.lost.value())
}

// The weight of a pattern when the detectors in `hit` have caught a photon, and `photons` more are
// on their way. The next one is either lost or caught.
pub spec fn in_flight(
  detectors: [Detector],
  pattern: Int,
  hit: Int,
  photons: Int,
  lost: Int,
) -> Int {
  decreases (max(photons, 0), 0)
  claim if lost >= 0 { result >= 0 }

  if photons <= 0 { return settled(detectors, pattern, hit) }
  lost * in_flight(detectors, pattern, hit, photons - 1, lost)
    + when_caught(detectors, pattern, hit, photons - 1, lost, detectors.size)
}

// The same, just after one of the first `among` detectors has caught a photon.
pub spec fn when_caught(
  detectors: [Detector],
  pattern: Int,
  hit: Int,
  photons: Int,
  lost: Int,
  among: Int,
) -> Int {
  decreases (max(photons, 0), max(among, 0))
  claim if lost >= 0 { result >= 0 }

  if not (0 < among <= detectors.size) { return 0 }
  at = among - 1
  when_caught(detectors, pattern, hit, photons, lost, at)
    + detectors[at].caught.value() * in_flight(
      detectors,
      pattern,
      including(hit, at),
      photons,
      lost,
    )
}

// The weight of a pattern once every photon has landed. A detector that was hit is sure to click,
// however many photons it caught, and any other clicks only falsely.
pub spec fn settled(detectors: [Detector], pattern: Int, hit: Int) -> Int {
  claim result >= 0

  first = detectors.first() else return 1
  stays_silent = if has_first(hit) { 0 } else { first.quiet.value() }
  clicks = first.quiet.value() + first.noisy.value() - stays_silent
  (if has_first(pattern) { clicks } else { stays_silent })
    * settled(detectors[1..], pattern / 2, hit / 2)
}

pub spec fn has_first(set: Int) -> Bool { set % 2 == 1 }

// The set with the detector at position `at` added to it.
pub spec fn including(set: Int, at: Int) -> Int {
  claim if set >= 0 { result >= 0 }

  if at <= 0 { set / 2 * 2 + 1 } else { including(set / 2, at - 1) * 2 + set % 2 }
}
