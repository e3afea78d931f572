// The commands in README.md print just what it shows.
import server/scenarios
import ../main { prints, run_on }
import ./samples { example, leaky_counts, two_way_counts }

const readme: [u8] = embed "../../README.md"

data Example { arguments: Text, output: Text }

// A command's output is the indented text below it.
fn shown_runs() -> List<Example> {
  page = readme.utf8() else panic("README.md is UTF-8")
  page.split_text("    $ out/clicks ").map(part => "{part}")[1..].map(part => {
    (arguments, some(rest)) = part.cut('\n') else panic("a command has output")
    lines = rest.lines()
    end = lines.find_where(line => not line.is_empty() and not line.starts_with("    "))
    output = lines[..end else lines.size].map(line => line.trim_prefix("    ")).join("\n")
    Example { arguments, output: output.trim_end() }
  })
}

test "README.md shows every command" {
  name = each("patterns", "coincidences", "rank", "plan", "judge")
  expect shown_runs().any(shown => shown.arguments.starts_with(name))
}

test "each command in README.md prints what's shown" with scenarios {
  shown = each(shown_runs())
  (path, counted) = if shown.arguments.contains("leaky") {
    ("examples/leaky.counts", leaky_counts)
  } else {
    ("examples/two-way.counts", two_way_counts)
  }

  arguments = shown.arguments.replace("examples/lab.bench", "lab").replace(path, "run")
  expect run_on(example, arguments, counted) == prints(shown.output)
}
