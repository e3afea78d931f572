// Reads a whole bench file: the sources, and the layouts that they can be tried on.
import ./layout { Layout, Part, Rejoin }
import ./mistake { Mistake }
import ./source { Source }
import ./statement

// Each is in the order of the file.
pub data Bench { sources: Map<Text, Source>, layouts: List<Layout> }

// A layout whose parts are still being read.
data Draft { name: Text, line: Int, parts: List<Part> }

// Fails with a Mistake if anything is wrong, even in a layout that the command won't use.
pub fn parse(text: Str) -> Bench {
  var sources = Map<Text, Source>(), drafts = List<Draft>(), layout_names = Set<Text>()
  for index, content in with_lf_ends(text).trim_prefix("\u{feff}").lines() {
    line = index + 1
    said = statement.parse(content, line) else continue
    match take said {
      :source(name, source) => {
        if sources.has(name) {
          fail Mistake { line, message: "there's already a source {name}" }
        }

        sources[name] = source
      }
      :layout(name) => {
        if not layout_names.add(name) {
          fail Mistake { line, message: "there's already a layout {name}" }
        }

        drafts.push(Draft { name, line, parts: [] })
      }
      :part(part) => {
        edit draft = drafts.last()
          else fail Mistake { line, message: "expected `layout NAME` before {part.name}" }
        draft.parts.push(part)
      }
    }
  }

  Bench { sources, layouts: drafts.map(draft => draft.finish()) }
}

// A line ends at LF, CR LF or a lone CR.
fn with_lf_ends(text: Str) -> Text { text.replace("\r\n", "\n").replace("\r", "\n") }

fn Draft.finish(self) -> Layout {
  Layout(@name, @line, @parts) catch Rejoin(rejoin) {
    message =
      "paths rejoin at {rejoin.name}, which a beam on line {rejoin.first_line} also enters. "
        + "Layout {@name} is refused, since the calculation leaves out interference"
    fail Mistake { line: rejoin.second_line, message }
  }
}
