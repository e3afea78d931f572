import ./helpers { optics_of, source_of }

// The chances of silence, A, B, A and B, C and so on.
fn chances(source: Str, optics: Optics) -> Text {
  prediction = predict(source_of(source), optics)
  List.filled_by(prediction.weights.size, pattern => prediction.chance(pattern).exact()).join(" ")
}

test "one photon fires one detector at most" {
  expect chances("0 1", optics_of("1/2 1/3")) == "1/6 1/2 1/3 0"
}

test "two photons part at a splitter half of the time" {
  expect chances("0 0 1", optics_of("1/2 1/2")) == "0 1/4 1/4 1/2"
}

test "five photons make one click" {
  expect chances("0 0 0 0 0 1", optics_of("1")) == "0 1"
  expect chances("0 0 0 0 0 1", optics_of("1/2")) == "1/32 31/32"
}

test "three photons reach three detectors in six ways out of 27" {
  expect chances("0 0 0 1", optics_of("1/3 1/3 1/3")) == "0 1/27 1/27 2/9 1/27 2/9 2/9 2/9"
}

test "a source's photon numbers are mixed by their chances" {
  expect chances("1/2 1/4 1/4", optics_of("1/2 1/2")) == "1/2 3/16 3/16 1/8"
}

test "false clicks are independent, and let one photon look like two" {
  expect chances("1", optics_of("1/2 1/2", false_clicks: "0.1")) == "81/100 9/100 9/100 1/100"
  expect chances("0 1", optics_of("1/2 1/2", false_clicks: "0.1")) == "0 9/20 9/20 1/10"
  expect chances("0 1", optics_of("1/2 0", false_clicks: "1")) == "0 0 0 1"
}

test "with no detectors there's only silence" { expect chances("1/2 1/2", optics_of("")) == "1" }
