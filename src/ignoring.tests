import ./clicks
import ./coincidence
import ./helpers { nat }
import ./sheet { Entry, Key }

test "the check among listed groups agrees with the one among all groups" (
  tallies: [u8; 16],
  slip: u8,
) {
  // Start from a run with many patterns unseen, and get one count wrong by one at most.
  var counts = List.filled(16, 0)
  for pattern, tally in tallies {
    for group in 0..16 {
      if (pattern & group) == group { counts[group] += Int(tally) % 4 / 2 }
    }
  }

  wrong = Int(slip) % 16
  counts[wrong] = (counts[wrong] + each(-1, 0, 1)).abs()

  lists_zeros = each(true, false)
  var entries = List<Entry>()
  for group in 1..16 {
    if counts[group] > 0 or lists_zeros {
      entries.push(Entry { group: clicks.members(group), count: nat(counts[group]) })
    }
  }

  key = Key { kind: :pulses, count: nat(counts[0]), line: 1 }
  expect can_coincide(Sheet { detectors: ["A", "B", "C", "D"], key, entries })
    == (coincidence.separate_groups(counts.map(nat), 4) is not none)
}
