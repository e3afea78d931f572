// Something that's wrong in a bench file or in a run's counts, worded for the person who wrote it.
pub data Mistake { line: Int, message: Text }

pub fn Mistake.in_file(self, file: Str) -> Text { "{file}:{@line}: {@message}" }

pub fn expected(wanted: Str, found: Str, line: Int) -> Mistake {
  shown = if found.is_empty() { "nothing" } else { "`{found}`" }
  Mistake { line, message: "expected {wanted}, but found {shown}" }
}
