// The command line. This is the only module that reads files or prints.
import cli
import io
import system
import ./bench { Bench }
import ./clicks { Prediction }
import ./counts { Counts }
import ./judgment { Judgment }
import ./layout { Layout }
import ./mistake { Mistake }
import ./optics { Detector, has_no_false_clicks }
import ./pair { Pair }
import ./planning { Risk }
import ./ranking
import ./report
import ./sheet { NoLength }
import ./source { Source }

// Predicts detector clicks behind beam splitters, as exact fractions.
data Options {
  no_false_clicks: Bool,  // turn off every detector's false clicks
  ignore: List<Text>,     // leave out this detector, and lose its light
  command: Command,
}

type Command =
  | patterns(file: cli.File, Choice)      // print the chance of every click pattern
  | coincidences(file: cli.File, Choice)  // print how often detectors fire together
  // find the layout that best tells two sources apart
  | rank(file: cli.File, source: Text, other_source: Text)
  // find the layout that tells two sources apart in the fewest pulses
  | plan(file: cli.File, source: Text, other_source: Text, Tolerance)
  // say which of two sources a run's counts favor
  | judge(file: cli.File, source: Text, other_source: Text, counts: cli.File, Setup)

data Choice {
  layout: Text?,  // show only this layout
  source: Text?,  // show only this source
}

data Tolerance {
  risk: Risk = planning.usual_risk(),  // the chance of naming the wrong source that you accept
}

data Setup {
  layout: Text,  // the layout on which the run was counted
}

Options is cli.Cli { ignore as "--ignore NAME", command as "COMMAND" }
Choice is cli.Cli { layout as "-l --layout NAME", source as "-s --source NAME" }
Tolerance is cli.Cli { risk as "--risk R" }
Setup is cli.Cli { layout as "-l --layout NAME" }

// The warning is for standard error.
data Answer { output: Text, warning: Text? = none }

// The command needs a source, a layout or a detector that the file doesn't have.
data Missing { message: Text }

// The message begins with the name of the file of counts, where other failures are the bench's.
data BadCounts { message: Text }

fn missing(kind: Str, name: Str, known: [Text]) -> Missing {
  Missing { message: "there's no {kind} {name}. The file has {known.join(", ")}" }
}

fn read_bench(file: cli.File) -> Bench {
  loaded = bench.parse(io.read(file.path()))
  if loaded.sources.is_empty() { fail Missing { message: "the file describes no source" } }
  if loaded.layouts.is_empty() { fail Missing { message: "the file describes no layout" } }
  loaded
}

fn read_counts(file: cli.File, detectors: [Detector], ignored: [Text]) -> Counts {
  contents = io.read(file.path())
  counts.parse(contents, detectors, ignored) catch e {
    message = match e {
      Mistake(mistake) => mistake.in_file(file.text())
      NoLength(_) => "{file.text()}: the counts need a line `(silence): N` or `(pulses): N`"
    }

    fail BadCounts { message }
  }
}

fn source_named(loaded: Bench, name: Str) -> Source {
  loaded.sources.get(name) else fail missing("source", name, loaded.sources.keys())
}

fn sources_named(loaded: Bench, names: Pair<Text>) -> Pair<Source> {
  Pair { first: source_named(loaded, names.first), second: source_named(loaded, names.second) }
}

fn layout_named(loaded: Bench, name: Str) -> Layout {
  loaded.layouts.first_where(layout => layout.name == name)
    else fail missing("layout", name, loaded.layouts.map(layout => layout.name))
}

// The layout with this name, or else all of them.
fn chosen_layouts(loaded: Bench, name: Str?) -> List<Layout> {
  if name is some(wanted) { [layout_named(loaded, wanted)] } else { loaded.layouts }
}

// Each name has to be a detector's, in one at least of the layouts that the command uses.
fn refuse_unknown_detectors(loaded: Bench, chosen: Str?, names: [Text]) {
  var known = Set<Text>()
  for layout in chosen_layouts(loaded, chosen) {
    for reach in layout.reaches { known.add(reach.name) }
  }

  unknown = names.first_where(name => not known.has(name)) else return
  owner = if chosen is some(name) { "Layout {name}" } else { "The file" }
  listed = if known.is_empty() { "none" } else { known.keys().join(", ") }
  fail Missing { message: "there's no detector {unknown} to ignore. {owner} has {listed}" }
}

// A section for each chosen source on each chosen layout.
fn sections(loaded: Bench, choice: Choice, tables: fn([Detector], Prediction) -> Text) -> Text {
  layouts = chosen_layouts(loaded, choice.layout)
  source_names: List<Text> = if choice.source is some(name) {
    [name]
  } else {
    loaded.sources.keys()
  }

  var parts = List<Text>()
  for layout in layouts {
    optics = layout.optics()
    for name in source_names {
      prediction = clicks.predict(source_named(loaded, name), optics)
      parts.push("Layout {layout.name}, source {name}\n\n{tables(optics.detectors, prediction)}")
    }
  }

  parts.join("\n")
}

fn rank(loaded: Bench, names: Pair<Text>) -> Answer {
  Pair { first, second } = sources_named(loaded, names)
  Answer { output: report.ranks(ranking.rank(loaded.layouts, first, second), names) }
}

fn plan(loaded: Bench, names: Pair<Text>, risk: Risk) -> Answer {
  Pair { first, second } = sources_named(loaded, names)
  Answer { output: report.plans(planning.plan(loaded.layouts, first, second, risk), names) }
}

fn judge(loaded: Bench, names: Pair<Text>, layout: Str, file: cli.File, ignored: [Text]) -> Answer {
  sources = sources_named(loaded, names)
  optics = layout_named(loaded, layout).optics()
  judged = Judgment(read_counts(file, optics.detectors, ignored), sources, optics)
  warning = report.forgotten_lines_warning(judged).map(text => "{file.text()}: warning: {text}")
  Answer { output: report.verdict(judged, names), warning }
}

fn Command.file(self) -> cli.File {
  match self {
    :patterns(file, _) | :coincidences(file, _) | :rank(file, _, _) => file
    :plan(file, _, _, _) | :judge(file, _, _, _, _) => file
  }
}

// It's none if the command uses every layout.
fn Command.layout(self) -> Str? {
  match self {
    :patterns(_, choice) | :coincidences(_, choice) => choice.layout
    :rank(_, _, _) | :plan(_, _, _, _) => none
    :judge(_, _, _, _, setup) => setup.layout
  }
}

// Each name once, in the command line's order.
fn Options.ignored(self) -> List<Text> { Set.of(@ignore).keys() }

// The bench as the options leave it. Every command takes its layouts from here.
fn prepared_bench(options: Options) -> Bench {
  claim if succeeds and options.no_false_clicks {
    every layout in result.layouts { layout.false_clicks_are_off() }
  }

  claim if succeeds {
    every layout in result.layouts { layout.has_none_of(options.ignore) }
  }

  var loaded = read_bench(options.command.file())
  ignored = options.ignored()
  if not ignored.is_empty() {
    refuse_unknown_detectors(loaded, options.command.layout(), ignored)
    for edit layout in loaded.layouts { layout.ignore_detectors(ignored) }
  }

  if options.no_false_clicks {
    for edit layout in loaded.layouts { layout.turn_off_false_clicks() }
  }

  loaded
}

fn answer(options: Options, loaded: Bench) -> Answer {
  match options.command {
    :patterns(_, choice) => Answer { output: sections(loaded, choice, report.patterns) }
    :coincidences(_, choice) => Answer { output: sections(loaded, choice, report.coincidences) }
    :rank(_, first, second) => rank(loaded, Pair { first, second })
    :plan(_, first, second, tolerance) => plan(loaded, Pair { first, second }, tolerance.risk)
    :judge(_, first, second, file, setup) =>
      judge(loaded, Pair { first, second }, setup.layout, file, options.ignored())
  }
}

fn run(options: Options) -> Answer {
  // --no-false-clicks holds for every prediction of every command, and nothing else turns them off.
  claim before clicks.predict(_, optics) {
    if options.no_false_clicks { has_no_false_clicks(optics.detectors) }
  }

  claim if not options.no_false_clicks { Layout.turn_off_false_clicks never called }

  // An ignored detector is in no prediction of any command, and only --ignore takes one out.
  claim before clicks.predict(_, optics) {
    every detector in optics.detectors { not options.ignore.has(detector.name) }
  }

  claim before Layout.ignore_detectors(_, names) {
    every name in names { options.ignore.has(name) }
  }

  answer(options, prepared_bench(options))
}

fn complain(exit_code: u8, message: Str) -> u8 {
  io.report(exit_code, "clicks: {system.unquoted_line(message)}")
}

fn main() -> u8 {
  options = cli.read<Options>("clicks") catch e { return cli.report(e) }
  Answer { output, warning } = run(options) catch e {
    file = options.command.file().text()
    return match e {
      Mistake(mistake) => complain(1, mistake.in_file(file))
      Missing(absent) => complain(1, "{file}: {absent.message}")
      BadCounts(bad) => complain(1, bad.message)
      io.Error(error) => complain(2, "{error.unquoted()}")
    }
  }

  // This comes first, so that it's given even if only the verdict is read, as with `| head -1`.
  if warning is some(message) { Log.line("clicks: {system.unquoted_line(message)}") }
  io.with_stdout(print => print(output)) catch e { return complain(3, "output was lost: {e}") }
  0
}
