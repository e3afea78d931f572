import ./helpers { optics_of }

test "patterns are listed by their number of clicks, and then as the detectors were" {
  detectors = optics_of("0 0 0 0").detectors
  names = reading_order(16).map(pattern => pattern_name(detectors, pattern).replace(" + ", ""))
  expect names.join(" ") == "(silence) A B C D AB AC AD BC BD CD ABC ABD ACD BCD ABCD"
}
