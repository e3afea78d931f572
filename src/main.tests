// Runs the real main on a simulated machine. The tests here are of the command line, and those of
// each other subject have a file in src/end_to_end.
import server/scenarios { CommandResult, run_command }
import ./end_to_end/samples { lab }

// Runs a command beside a file called lab, and counts in one called run.
pub fn run_on(
  contents: [u8],
  arguments: Str,
  counted: [u8] = "(pulses): 9\nA: 4",
) -> CommandResult {
  var outcome = CommandResult {}
  scenarios.run(main, autostart: false, files: [("lab", contents), ("run", counted)], () => {
    outcome = run_command(arguments)
  })

  outcome
}

pub fn judge_on(contents: [u8], counted: [u8], arguments: Str) -> CommandResult {
  run_on(contents, "judge lab {arguments}", counted)
}

// Each command, for a file that has the sources of `lab` and a layout of this name.
pub fn every_command(layout: Str) -> List<Text> {
  [
    "patterns lab",
    "patterns lab -l {layout}",
    "coincidences lab",
    "rank lab single pairs",
    "plan lab single pairs",
    "judge lab single pairs run -l {layout}",
  ]
}

// Runs a command on a file that has this layout and then the lab's, which are sound.
pub fn run_beside_lab(layout: Str, command: u8) -> CommandResult {
  commands = every_command("direct")
  run_on(layout + lab, commands[Int(command) % commands.size])
}

pub fn prints(text: Str) -> CommandResult { CommandResult { stdout: "{text}\n" } }

pub fn refuses(exit_code: u8, message: Str) -> CommandResult {
  CommandResult { exit_code, stderr: "clicks: {message}\n" }
}

test "without a choice, every source is tried on every layout" with scenarios {
  expect run_on(lab, "patterns lab").stdout.lines().filter(line => line.starts_with("Layout")) == [
    "Layout direct, source single",
    "Layout direct, source pairs",
    "Layout split, source single",
    "Layout split, source pairs",
  ]
}

test "each section of a long report is what asking for it alone prints" with scenarios {
  command = each("patterns lab", "coincidences lab")
  (option, layouts, sources) = each(
    ("", "direct split", "single pairs"),
    ("-l split", "split", "single pairs"),
    ("-s pairs", "direct split", "pairs"),
  )

  var alone = List<Text>()
  for layout in layouts.words() {
    for source in sources.words() {
      alone.push(run_on(lab, "{command} -l {layout} -s {source}").stdout)
    }
  }

  expect run_on(lab, "{command} {option}") == CommandResult { stdout: alone.join("\n") }
}

test "an unknown name is refused with the names that there are" with scenarios {
  (option, message) = each(
    ("-s laser", "lab: there's no source laser. The file has single, pairs"),
    ("-l ring", "lab: there's no layout ring. The file has direct, split"),
  )

  expect run_on(lab, "patterns lab {option}") == refuses(1, message)
}

test "a file that can't be read exits with 2" with scenarios {
  expect run_on(lab, "patterns other") == refuses(2, "other: no such file or folder")
}

test "--no-false-clicks is the same as a file without any" with scenarios {
  command = each(every_command("split"))
  turned_off = run_on(lab, "{command} --no-false-clicks")
  expect turned_off.exit_code == 0
  expect turned_off == run_on(lab.replace(", false clicks 10%", ""), command)
}

test "the last --layout counts" with scenarios {
  expect judge_on(lab, "(pulses): 2\nB: 1", "single pairs run -l direct -l split").exit_code == 0
}
