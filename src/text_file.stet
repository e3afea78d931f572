// What a bench file and a file of counts share: UTF-8, line ends, comments and blank lines.
import ./mistake { Mistake }

const blank = ascii_set(" \t")

// Passes on each line that says something, with its number. Comments come off a line at a time, so
// that a stray # isn't reported ahead of a mistake that `read_line` finds above it.
pub fn for_each_line<E>(contents: [u8], read_line: fn(Str, Int) fails E) {
  for index, text in decode(contents).lines() {
    line = index + 1
    content = without_comment(text, line).trim()
    if not content.is_empty() { read_line(content, line) }
  }
}

// Returns the file's text with LF at the end of each line, where it may have CR LF or a lone CR,
// and without a byte-order mark.
fn decode(contents: [u8]) -> Text {
  unmarked = contents.strip_prefix("\u{feff}") else contents
  bytes = unmarked.replace("\r\n", "\n").replace("\r", "\n")
  if bytes.find_invalid_utf8() is some(at) {
    line = bytes[..at].count(byte => byte == '\n') + 1
    fail Mistake { line, message: "this line isn't UTF-8 text. Save the file as UTF-8" }
  }

  bytes.into_text() else panic("no invalid byte was found")
}

// A # that might be part of a name, as in APD#2 or APD #2, is refused, since the line would often
// make sense without what follows it.
fn without_comment(text: Str, line: Int) -> Str {
  // Nothing is dropped but a comment, and no comment is kept.
  claim if succeeds { text.starts_with(result) and not result.has('#') }
  claim if succeeds {
    result.size == text.size or can_begin_comment(text.bytes, result.size)
  }

  // A line is refused exactly when it has a # that's in no comment.
  claim succeeds == every at in 0..text.size {
    if text[at] == '#' {
      any start in 0..=at { can_begin_comment(text.bytes, start) }
    }
  }

  at = text.bytes.find('#') else return text
  starts_line = text.bytes.skip(0, blank) == at
  space_follows = at + 1 == text.size or blank.has(text[at + 1])
  if starts_line or (blank.has(text[at - 1]) and space_follows) { return text[..at] }

  message =
    "a name or a number can't have a `#`, and a comment needs a space on each side of its `#`"
  fail Mistake { line, message }
}

spec fn can_begin_comment(text: [u8], at: Int) -> Bool {
  if text.get(at) != '#' { return false }
  is_first = every i in 0..at { text[i] is ' ' | '\t' }
  has_space_before = text.get(at - 1) is some(' ' | '\t')
  has_space_after = text.get(at + 1) is some(' ' | '\t') | none
  is_first or (has_space_before and has_space_after)
}
