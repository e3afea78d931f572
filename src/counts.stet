// Works out the run that a file of counts describes: how often each pattern was seen.
import big { Nat, power }
import ./clicks { total }
import ./coincidence { are_counted_as, are_equal }
import ./ignoring
import ./mistake { Mistake }
import ./optics { Detector }
import ./sheet { Kind, Sheet, impossible_counts }

// Pattern p was seen in seen[p] of the pulses.
pub data Run { seen: List<Nat>, pulses: Nat }

// `has_line[p]` is whether some line names just the detectors of pattern p. Unlike the run, that
// depends on how the counts were written.
pub data Counts { run: Run, has_line: List<Bool> }

// The lines may also name the `ignored` detectors, but the run has only the patterns of the `kept`.
pub fn parse(contents: [u8], kept: [Detector], ignored: [Text] = []) -> Counts {
  written = sheet.read(contents, kept.map(detector => detector.name) + ignored)
  counts_on(ignoring.leave_out(ignored, written))
}

fn counts_on(tallied: Sheet) -> Counts {
  Sheet { detectors, key, entries } = tallied

  // Groups are numbered as patterns are. The key is the count of the one that has no detectors.
  var listed: List<Nat> = [key.count]
  for _ in detectors { listed.grow_by(listed.size, Nat.zero()) }
  var has_line = List.filled(listed.size, false)
  for entry in entries {
    pattern = entry.group.sum(at => 1 << at)
    listed[pattern] = listed[pattern].add(entry.count)
    if entry.has_line { has_line[pattern] = true }
  }

  Counts { run: run_of(listed, detectors.size, key.kind, key.line), has_line }
}

// Whether a run with these counts of each pattern would be written down as `listed`.
spec fn is_written_as(seen: [Nat], kind: Kind, listed: [Nat]) -> Bool {
  match kind {
    :silence => are_equal(seen, listed)
    :pulses => are_counted_as(seen, listed)
  }
}

fn run_of(listed: [Nat], detector_count: Size, kind: Kind, line: Int) -> Run {
  proved require listed.size == power(2, detector_count)

  // Counts are accepted only if a run of one pulse or more gives them.
  claim if succeeds {
    is_written_as(result.seen, kind, listed)
      and result.pulses.value() == total(result.seen)
      and result.pulses.value() > 0
  }

  // Every such run is read back as it was, whichever way it's written.
  claim every run: List<Nat> {
    if is_written_as(run, kind, listed) and total(run) > 0 {
      succeeds and are_equal(result.seen, run)
    }
  }

  seen = match kind {
    :silence => copy listed
    :pulses => coincidence.separate_groups(listed, detector_count) else fail impossible_counts(line)
  }

  var pulses = Nat.zero()
  for count in seen { pulses = pulses.add(count) }
  if pulses.is_zero() { fail Mistake { line, message: "the run has no pulses" } }

  Run { seen, pulses }
}
