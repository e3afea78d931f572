# Is the heralded source really giving single photons, or could it be a dim laser?
# Both average half a photon in a pulse. The laser's Poisson odds are rounded and cut off at four.
source heralded: P(0) = 50.5%, P(1) = 49%, P(2) = 0.5%
source laser: P(0) = 0.606, P(1) = 0.304, P(2) = 0.076, P(3) = 0.012, P(4) = 0.002

layout direct
  input -> A
  detector A: efficiency 60%, false clicks 1e-3

# Hanbury Brown and Twiss: a single photon can only go one way.
layout two-way
  input -> half
  splitter half: 1/2 -> A, 1/2 -> B
  detector A: efficiency 60%, false clicks 1e-3
  detector B: efficiency 60%, false clicks 1e-3

layout three-way
  input -> third
  splitter third: 1/3 -> A, 2/3 -> half
  splitter half: 1/2 -> B, 1/2 -> C
  detector A: efficiency 60%, false clicks 1e-3
  detector B: efficiency 60%, false clicks 1e-3
  detector C: efficiency 60%, false clicks 1e-3

layout filtered
  input -> gray
  filter gray: 25% -> half
  splitter half: 1/2 -> A, 1/2 -> B
  detector A: efficiency 60%, false clicks 1e-3
  detector B: efficiency 60%, false clicks 1e-3
