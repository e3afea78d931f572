// Benches and counts that the tests of several subjects use.

pub const lab = """
  source single: P(1) = 1
  source pairs: P(0) = 1/2, P(2) = 1/2

  layout direct
    input -> A
    detector A: efficiency 1/2

  layout split
    input -> half
    splitter half: 1/2 -> A, 1/2 -> B
    detector A: efficiency 1/2, false clicks 10%
    detector B: efficiency 1/2
  """

// Two faint sources, as a lab has them.
pub const faint_lab = """
  source heralded: P(0) = 0.980004, P(1) = 0.019992, P(2) = 0.000004
  source laser: P(0) = 0.979219, P(1) = 0.020564, P(2) = 0.000216, P(3) = 0.000001

  layout direct
    input -> A
    detector A: efficiency 65%, false clicks 1e-6

  layout two-way
    input -> half
    splitter half: 1/2 -> A, 1/2 -> B
    detector A: efficiency 55%, false clicks 1e-6
    detector B: efficiency 55%, false clicks 1e-6

  layout three-way
    input -> thirds
    splitter thirds: 1/3 -> A, 1/3 -> B, 1/3 -> C
    detector A: efficiency 52%, false clicks 1e-6
    detector B: efficiency 52%, false clicks 1e-6
    detector C: efficiency 52%, false clicks 1e-6
  """

// `whole` and `halves` catch half of the light, and `close` catches a hair less.
pub const close_lab = """
  source one: P(1) = 1
  source dark: P(0) = 1
  layout close
    input -> A
    detector A: efficiency 4999999999/10000000000, false clicks 0
  layout whole
    input -> A
    detector A: efficiency 1/2, false clicks 0
  layout blind
    input -> dump
  layout halves
    input -> s
    splitter s: 1/2 -> A, 1/2 -> B
    detector A: efficiency 1/2, false clicks 0
    detector B: efficiency 1/2, false clicks 0
  """

pub const three_way_lab = """
  source one: P(0) = 1/2, P(1) = 1/2
  source pairs: P(0) = 3/4, P(2) = 1/4
  layout three
    input -> s
    splitter s: 1/3 -> A, 1/3 -> B, 1/3 -> C
    detector A: efficiency 9/10, false clicks 1/100
    detector B: efficiency 9/10, false clicks 1/100
    detector C: efficiency 9/10, false clicks 1/100
  """

pub const example: [u8] = embed "../../examples/lab.bench"
pub const two_way_counts: [u8] = embed "../../examples/two-way.counts"
pub const leaky_counts: [u8] = embed "../../examples/leaky.counts"

// The run of `leaky_counts`, written the other way.
pub const leaky_patterns =
  "(silence): 5596\nA: 806\nB: 789\nC: 2401\nA + B: 5\nA + C: 204\nB + C: 198\nA + B + C: 1\n"
