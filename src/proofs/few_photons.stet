// Why photons can't fire more detectors than there are photons: with no false clicks, each click
// has to be explained by a hit, and a photon explains one at most.
part of clicks

// How many of the first `count` detectors click without having been hit.
spec fn unexplained(pattern: Int, hit: Int, count: Int) -> Int {
  claim result >= 0

  if count <= 0 { return 0 }
  (if has_first(pattern) and not has_first(hit) { 1 } else { 0 })
    + unexplained(pattern / 2, hit / 2, count - 1)
}

proof fn no_click_is_explained_at_first(pattern: Int, count: Int) {
  require count >= 0, 0 <= pattern < power(2, count)
  decreases count
  claim unexplained(pattern, 0, count) == click_count(pattern)

  if count > 0 { no_click_is_explained_at_first(pattern / 2, count - 1) }
}

proof fn a_hit_explains_one_click(pattern: Int, hit: Int, count: Int, at: Int) {
  require hit >= 0
  decreases max(count, 0)
  claim unexplained(pattern, including(hit, at), count) >= unexplained(pattern, hit, count) - 1

  if count > 0 and at > 0 {
    a_hit_explains_one_click(pattern / 2, hit / 2, count - 1, at - 1)
  }
}

proof fn clicks_need_hits(detectors: [Detector], pattern: Int, hit: Int) {
  require has_no_false_clicks(detectors), unexplained(pattern, hit, detectors.size) > 0
  claim settled(detectors, pattern, hit) == 0

  if unexplained(pattern / 2, hit / 2, detectors.size - 1) > 0 {
    clicks_need_hits(detectors[1..], pattern / 2, hit / 2)
  }
}

proof fn too_few_in_flight(detectors: [Detector], pattern: Int, hit: Int, photons: Int, lost: Int) {
  require has_no_false_clicks(detectors), hit >= 0
  require 0 <= photons < unexplained(pattern, hit, detectors.size)
  decreases (photons, 0)
  claim in_flight(detectors, pattern, hit, photons, lost) == 0

  if photons == 0 {
    clicks_need_hits(detectors, pattern, hit)
  } else {
    too_few_in_flight(detectors, pattern, hit, photons - 1, lost)
    too_few_when_caught(detectors, pattern, hit, photons - 1, lost, detectors.size)
  }
}

proof fn too_few_when_caught(
  detectors: [Detector],
  pattern: Int,
  hit: Int,
  photons: Int,
  lost: Int,
  among: Int,
) {
  require has_no_false_clicks(detectors), hit >= 0, 0 <= among <= detectors.size
  require 0 <= photons < unexplained(pattern, hit, detectors.size) - 1
  decreases (photons, among)
  claim when_caught(detectors, pattern, hit, photons, lost, among) == 0

  if among > 0 {
    too_few_when_caught(detectors, pattern, hit, photons, lost, among - 1)
    a_hit_explains_one_click(pattern, hit, detectors.size, among - 1)
    too_few_in_flight(detectors, pattern, including(hit, among - 1), photons, lost)
  }
}

proof fn too_few_in_pulse(source: Source, optics: Optics, pattern: Int, below: Int) {
  require has_no_false_clicks(optics.detectors), 0 <= pattern < power(2, optics.detectors.size)
  require source.emits_fewer_than(click_count(pattern)), 0 <= below <= source.odds.size
  claim pulse_weight(source, optics, pattern, below) == 0

  if below > 0 {
    too_few_in_pulse(source, optics, pattern, below - 1)
    no_click_is_explained_at_first(pattern, optics.detectors.size)
    if below - 1 < click_count(pattern) {
      too_few_in_flight(optics.detectors, pattern, 0, below - 1, optics.lost.value())
    }
  }
}
