import ./helpers { nat }

// What counters read after a run, by looking at every pattern for every group.
fn counted(run: [Int]) -> List<Int> {
  List.filled_by(run.size, group => {
    var sum = 0
    for pattern, count in run {
      if (pattern & group) == group { sum += count }
    }

    sum
  })
}

type DetectorCount = Int where 0 <= it <= 4

test "a run's patterns are found again from its coincidences" (
  counts: [u8; 16],
  detectors: DetectorCount,
) {
  run = counts[..1 << detectors].map(count => Int(count))
  expect separate_groups(counted(run).map(nat), detectors) == run.map(nat)
}

test "coincidences that need a negative count of any one pattern come from no run" {
  var run = List.filled(16, 1)
  run[each(0..15)] = -1
  expect separate_groups(counted(run).map(nat), 4) is none
}
