# Notes

## Open questions about the spec
- **What does it mean for two sources to appear different?** The spec names no measure. Layouts are
  ranked by the total variation distance between the two sources' click patterns, which is exact and
  says how well *one* pulse tells them apart. Over a long run of pulses another layout may do better.
- **Does "fire together" rule out the other detectors?** Here it doesn't: a coincidence of A and B
  counts whatever C does, as a coincidence counter would. "A and B and no other" is a click pattern.
- **Are a source's "odds" chances or relative weights?** Here they're chances, and a source whose
  chances don't total exactly one is refused, since rescaling them would hide a typing mistake.

## Rules that must always hold
1. One photon never fires two detectors when false clicks are turned off.
2. All click patterns, including silence, total exactly one.
3. A layout whose paths rejoin is refused.
4. Every fraction is exact: it's the chance that I'd get by following each photon through the bench,
   with a detector clicking once whether one photon arrives or five.
5. The coincidence tables agree with the click patterns.
6. A layout is never ranked above one that tells the two sources apart better.
7. A mistake in my bench file is refused with its line, and never turned into numbers.
