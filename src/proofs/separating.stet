// Why `separate_groups` finds any run that fits: split by what the first detector does, the run's
// two halves fit the two halves of the counts.
part of coincidence

// The counts of the other detectors' groups, with the first one silent and with it clicking.
spec fn are_halves(if_silent: [Nat], if_clicked: [Nat], groups: [Nat]) -> Bool {
  if_silent.size == if_clicked.size
    and 2 * if_silent.size <= groups.size
    and every rest in 0..if_silent.size {
      if_clicked[rest].value() == groups[2 * rest + 1].value()
        and if_silent[rest].value() + if_clicked[rest].value() == groups[2 * rest].value()
    }
}

// The patterns in which the first detector is silent, for 0, or clicks, for 1.
spec fn half_of(run: [Nat], first: Int) -> [Nat] {
  claim result.size == run.size / 2
  claim every rest, count in result {
    count == run[2 * rest + if first == 0 { 0 } else { 1 }]
  }

  range_list(0, run.size / 2)
    .map(rest => run.get(2 * rest + if first == 0 { 0 } else { 1 }) else Nat.zero())
}

proof fn halves_are_counted(run: [Nat], groups: [Nat], rest: Int) {
  require are_counted_as(run, groups), run.size % 2 == 0, 0 <= rest < run.size / 2
  claim groups[2 * rest + 1].value() == together(half_of(run, 1), rest, run.size / 2)
  claim groups[2 * rest].value()
    == groups[2 * rest + 1].value() + together(half_of(run, 0), rest, run.size / 2)

  halves_add_up(run, half_of(run, 0), half_of(run, 1), 2 * rest, run.size / 2)
  halves_add_up(run, half_of(run, 0), half_of(run, 1), 2 * rest + 1, run.size / 2)
}

proof fn both_are_counted(run: [Nat], groups: [Nat], if_silent: [Nat], if_clicked: [Nat]) {
  require are_counted_as(run, groups), are_halves(if_silent, if_clicked, groups)
  require groups.size == 2 * if_silent.size
  claim are_counted_as(half_of(run, 0), if_silent) and are_counted_as(half_of(run, 1), if_clicked)

  prove every rest in 0..if_silent.size {
    if_silent[rest].value() == together(half_of(run, 0), rest, if_silent.size)
      and if_clicked[rest].value() == together(half_of(run, 1), rest, if_silent.size)
  } by {
    halves_are_counted(run, groups, rest)
  }
}
