// Reads a whole bench file: the sources, and the layouts that they can be tried on.
import ./layout { Layout, Part, Rejoin }
import ./mistake { Mistake }
import ./source { Source }
import ./statement
import ./text_file

// Each is in the order of the file.
pub data Bench { sources: Map<Text, Source>, layouts: List<Layout> }

// A layout whose parts are still being read.
data Draft { name: Text, line: Int, parts: List<Part> }

// Fails with a Mistake if anything is wrong, even in a layout that the command won't use.
pub fn parse(contents: [u8]) -> Bench {
  var sources = Map<Text, Source>(), drafts = List<Draft>(), layout_names = Set<Text>()
  text_file.for_each_line(contents, (content, line) => {
    match statement.parse(content, line) {
      :source(name, source) => {
        if sources.has(name) {
          fail Mistake { line, message: "there's already a source {name}" }
        }

        sources[name] = source
      }
      :layout(name) => {
        if not layout_names.add(name) {
          fail Mistake { line, message: "there's already a layout {name}" }
        }

        drafts.push(Draft { name, line, parts: [] })
      }
      :part(part) => {
        edit draft = drafts.last()
          else fail Mistake { line, message: "expected `layout NAME` before {part.name}" }
        draft.parts.push(part)
      }
    }
  })

  Bench { sources, layouts: drafts.map(draft => draft.finish()) }
}

fn Draft.finish(self) -> Layout {
  Layout(@name, @line, @parts) catch Rejoin(rejoin) {
    message =
      "paths rejoin at {rejoin.name}, which a beam on line {rejoin.first_line} also enters. "
        + "Layout {@name} is refused, since the calculation leaves out interference"
    fail Mistake { line: rejoin.second_line, message }
  }
}
