// Reads back what a command printed, and has the messages that several subjects expect.
import server/scenarios { CommandResult }

// The cells of each row of the output's nth table, without its heading.
pub fn rows_of(output: Str, nth: Int) -> List<List<Text>> {
  block = output.split_text("\n\n").get(nth) else panic("no table {nth} in {output}")
  block.lines()[1..].map(line => {
    line.split_text("  ").map(cell => "{cell.trim()}").filter(cell => not cell.is_empty())
  })
}

// The verdict and its notes.
pub fn heading_of(outcome: CommandResult) -> List<Text> {
  outcome.stdout.cut_text("\n\n").0.lines().map(line => "{line}")
}

pub fn exact_column(rows: [List<Text>]) -> Map<Text, Text> {
  Map.of(rows, row => (row[0], row[row.size - 1]))
}

// Whether a cell shows this number, to within half of its sixth significant digit.
pub fn is_rounded(cell: Str, number: F64) -> Bool {
  shown = cell.to_float() else return false
  if number == 0.0 { return shown == 0.0 }

  // The extra is for a number that lies halfway, which a float can't hold exactly.
  (shown - number).abs() <= 0.500001 * 10.0.pow(number.log10().floor() - 5.0)
}

// Whether each row's last two cells, the rounded chance and the exact one, agree.
pub fn rounds_each_chance(rows: [List<Text>]) -> Bool {
  rows.all(row => {
    (top, bottom) = row[row.size - 1].cut('/')
    is_rounded(row[row.size - 2], float_of(top) / float_of(bottom else "1"))
  })
}

fn float_of(digits: Str) -> F64 { digits.to_float() else panic("not a number: {digits}") }

// What a # that doesn't begin a comment is refused with.
pub const stray_hash =
  "a name or a number can't have a `#`, and a comment needs a space on each side of its `#`"

pub const not_utf8 = "this line isn't UTF-8 text. Save the file as UTF-8"

pub const no_such_run =
  "no run could give these counts. With (pulses), a line counts every pulse in "
    + "which at least its detectors clicked, and a group that isn't listed counts 0"
