// All that `judge` finds out about one run, before any of it is put into words.
import ./clicks { Prediction }
import ./counts { Counts, Run }
import ./doubts { Note }
import ./judging { Verdict }
import ./optics { Detector, Optics }
import ./pair { Pair }
import ./source { Source }

pub data Judgment {
  detectors: List<Detector>,
  run: Run,
  predictions: Pair<Prediction>,
  verdict: Verdict,
  notes: Pair<Note?>,
  forgotten_patterns: List<Size>,
}

pub fn Judgment.new(take counted: Counts, sources: Pair<Source>, optics: Optics) -> Judgment {
  first = clicks.predict(sources.first, optics)
  second = clicks.predict(sources.second, optics)
  verdict = judging.judge(counted.run, first, second)
  notes = Pair {
    first: doubts.note_on(:first, verdict, counted.run, first),
    second: doubts.note_on(:second, verdict, counted.run, second),
  }

  forgotten_patterns = doubts.forgotten_patterns(counted, first, second)
  Judgment {
    detectors: optics.detectors,
    run: counted.run,
    predictions: Pair { first, second },
    verdict,
    notes,
    forgotten_patterns,
  }
}
