// Lays out the results as tables. The exact fraction comes last, since it can be very long.
import big { Nat }
import unicode
import ./clicks { Prediction, reading_place }
import ./coincidence
import ./counts { Run }
import ./doubts
import ./fraction { Fraction }
import ./judging { Verdict }
import ./judgment { Judgment }
import ./optics { Detector }
import ./pair { Pair, Side }
import ./planning { Plan }
import ./ranking { Score }
import ./standings { Standing }

// Every pattern, with the chance that just those detectors click.
pub fn patterns(detectors: [Detector], prediction: Prediction) -> Text {
  var rows: List<List<Text>> = [["Only these click", "Chance", "Exactly"]], total = Nat.zero()
  for pattern in reading_order(prediction.weights.size) {
    rows.push(chance_row(pattern_name(detectors, pattern), prediction.chance(pattern)))
    total = total.add(prediction.weights[pattern])
  }

  rows.push(chance_row("(total)", Fraction(total, prediction.whole)))
  unicode.format_table(rows, [])
}

// How often each group of detectors fires together, and how often each number of them does.
pub fn coincidences(detectors: [Detector], prediction: Prediction) -> Text {
  "{group_table(detectors, prediction)}\n{count_table(prediction)}"
}

fn group_table(detectors: [Detector], prediction: Prediction) -> Text {
  groups = coincidence.group_weights(prediction)
  var rows: List<List<Text>> = [["At least these click", "Correlation", "Chance", "Exactly"]]
  for group in reading_order(groups.size)[1..] {
    chance = Fraction(groups[group], prediction.whole)
    correlation = correlation_cell(groups, prediction.whole, group)
    rows.push([pattern_name(detectors, group), correlation, chance.rounded(), chance.exact()])
  }

  unicode.format_table(rows, [])
}

fn correlation_cell(groups: [Nat], whole: Nat, group: Size) -> Text {
  if clicks.members(group).size < 2 { return "-" }
  ratio = coincidence.correlation(groups, whole, group) else return "-"
  fraction.rounded_quotient(ratio.observed, ratio.if_independent)
}

fn count_table(prediction: Prediction) -> Text {
  var rows: List<List<Text>> = [["Number of clicks", "Chance", "Exactly"]]
  for count, weight in coincidence.count_weights(prediction) {
    rows.push(chance_row("{count}", Fraction(weight, prediction.whole)))
  }

  unicode.format_table(rows, [])
}

pub fn ranks(scores: [Score], names: Pair<Text>) -> Text {
  proved require standings.is_best_first(scores)

  ranked("Best", names, ["Right guess", "Difference", "Exactly"], scores, score => {
    [score.right_guess().rounded(), score.difference.rounded(), score.difference.exact()]
  })
}

pub fn plans(planned: [Plan], names: Pair<Text>) -> Text {
  proved require standings.is_best_first(planned)

  ranked("Quickest", names, ["Pulses"], planned, plan => [plan.pulses?.decimal() else "never"])
}

// The winners, and then a row for each layout, with `cells` after its rank and its name.
fn ranked<T: Standing>(
  title: Str,
  names: Pair<Text>,
  headings: [Text],
  listed: [T],
  cells: fn(T) -> List<Text>,
) -> Text {
  proved require standings.is_best_first(listed)

  var rows: List<List<Text>> = [["Rank", "Layout"] + headings], winners = List<Text>()
  for at, rank in standings.rank_numbers(listed) {
    own = listed[at]
    rows.push(["{rank}", own.layout_name()] + cells(own))
    if rank == 1 and own.tells_apart() { winners.push(own.layout_name()) }
  }

  "{winners_line(title, winners, names)}\n\n{unicode.format_table(rows, [])}"
}

fn winners_line(title: Str, winners: [Text], names: Pair<Text>) -> Text {
  if winners.is_empty() { return "No layout tells {names.first} from {names.second}" }
  tie = if winners.size > 1 { " (a tie)" } else { "" }
  "{title} at telling {names.first} from {names.second}: {winners.join(", ")}{tie}"
}

// The verdict, its notes and the table.
pub fn verdict(judged: Judgment, names: Pair<Text>) -> Text {
  var lines: List<Text> = [verdict_line(judged.verdict, names)]
  for side in Side.all {
    // A source has one note, even if it's judged against itself.
    if note_line(judged, side, names.on(side)) is some(line) { lines.push_unique(line) }
  }

  // The table isn't given a name, since that would keep a second copy of it in memory.
  "{lines.join("\n")}\n\n{seen_and_expected(judged, names)}"
}

fn verdict_line(reached: Verdict, names: Pair<Text>) -> Text {
  match reached {
    :rules_out_both => "The counts rule out both sources"
    :rules_out(side) => "The counts rule out {names.on(side)}"
    :favors_neither => "The counts favor neither source"
    :favors(side, odds) => "The counts favor {names.on(side)}, by {odds.written()} to 1"
  }
}

fn note_line(judged: Judgment, side: Side, name: Str) -> Text? {
  Judgment { detectors, run, predictions, notes, .. } = judged
  match try notes.on(side) {
    :never_gives(pattern) =>
      "Note: {name} never gives {pattern_name(detectors, pattern)} (seen {run.seen[pattern]})"
    :fits_badly(pattern) => "Note: {name} fits badly at {pattern_name(detectors, pattern)} "
      + "(seen {run.seen[pattern]}, expected {expected_cell(run, predictions.on(side), pattern)})"
  }
}

// How often each pattern was seen, and how often each source would give it.
fn seen_and_expected(judged: Judgment, names: Pair<Text>) -> Text {
  Judgment { detectors, run, predictions, .. } = judged
  var rows: List<List<Text>> = [
    ["Only these click", "Seen", "Expected from {names.first}", "Expected from {names.second}"],
  ]
  for pattern in reading_order(run.seen.size) {
    rows.push([
      pattern_name(detectors, pattern),
      run.seen[pattern].decimal(),
      expected_cell(run, predictions.first, pattern),
      expected_cell(run, predictions.second, pattern),
    ])
  }

  unicode.format_table(rows, [])
}

fn expected_cell(run: Run, prediction: Prediction, pattern: Size) -> Text {
  fraction.rounded_quotient(prediction.weights[pattern].mul(run.pulses), prediction.whole)
}

// It's none if no pattern's line was forgotten. The reader sees each pattern as a row of the table.
pub fn forgotten_lines_warning(judged: Judgment) -> Text? {
  forgotten = judged.forgotten_patterns
  first = pattern_name(judged.detectors, try forgotten.min_by(reading_place))
  "{first} has no line, though a source expects it {doubts.min_expected_to_warn} times or more "
    + "({forgotten.size.with_noun("row")} in all). What isn't listed counts 0, and a line with a "
    + "count of 0 confirms it"
}

fn chance_row(label: Str, chance: Fraction) -> List<Text> {
  [label, chance.rounded(), chance.exact()]
}

fn reading_order(pattern_count: Size) -> List<Size> {
  var order = List<Size>.filled_by(pattern_count, pattern => pattern)
  order.sort_by(reading_place)
  order
}

fn pattern_name(detectors: [Detector], pattern: Size) -> Text {
  if pattern == 0 { return "(silence)" }
  clicks.members(pattern).map(at => detectors[at].name).join(" + ")
}
