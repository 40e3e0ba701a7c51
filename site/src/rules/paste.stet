// Reads the rows that a teacher pastes from a spreadsheet, or types by hand.
import csv
import unicode
import ./amounts { Amount }
import ./sketch { Year }

// With more, a phone would have less than a pixel for each year.
const most_rows = 250
const fewest_rows = 2 * sketch.fewest_in_each_part
const grouping_spaces: List<Text> = [" ", "\u{a0}", "\u{202f}"]

pub data Row { year: Year, value: Amount }

// Why something that the teacher entered can't be used, in words for her. If they quote a cell,
// `unquoted` says the same where a student might read it.
pub data Problem { message: Text, unquoted: Text? = none }

data Line { number: Int, year: Year, value: Text }

// Returns the rows in order of their years.
pub fn read_rows(text: Str) -> List<Row> fails Problem {
  claim if succeeds { result.size >= fewest_rows }

  lines = read_lines(text).sorted_by(line => line.year)
  if not (fewest_rows <= lines.size <= most_rows) {
    fail Problem {
      message: "A chart needs {fewest_rows} to {most_rows} years, and this has {lines.size}.",
    }
  }

  for i in 1..lines.size {
    if lines[i].year == lines[i - 1].year {
      fail on_line(lines[i].number, "{lines[i].year} is there twice.")
    }
  }

  values = read_values(lines)
  List.filled_by(lines.size, i => Row { year: lines[i].year, value: values[i] })
}

// The lowest row and the highest. Of several with one value, it's the earliest.
pub fn extremes(rows: [Row]) -> (Row, Row) {
  require rows.size > 0
  claim rows.has(result.0) and rows.has(result.1)
  claim every row in rows { result.0.value <= row.value <= result.1.value }
  claim every row in rows { row.value != result.0.value or result.0.year <= row.year }
  claim every row in rows { row.value != result.1.value or result.1.year <= row.year }

  lowest = rows.min_by(row => (row.value, row.year)) else panic("there's a row")
  highest = rows.min_by(row => (-row.value, row.year)) else panic("there's a row")
  (lowest, highest)
}

fn on_line(number: Int, what: Str) -> Problem { Problem { message: "Line {number}: {what}" } }

fn in_cell(number: Int, cell: Str, what: Str) -> Problem {
  Problem { message: "Line {number}: “{cell}” {what}", unquoted: "Line {number}: a cell {what}" }
}

fn read_lines(text: Str) -> List<Line> fails Problem {
  var lines = List<Line>()
  for index, line in text.replace("\u{feff}", "").lines() {
    number = index + 1
    cells = split_cells(without_last_commas(line))
    first = cells.first() else continue

    // A heading has no digits, so a mistyped first year isn't taken for one.
    if lines.is_empty() and not has_digit(first) { continue }
    year = Year.of(first.to_int() else -1) else fail in_cell(number, first, "isn’t a year.")
    if cells.size != 2 { fail on_line(number, "give a year and just one value.") }
    lines.push(Line { number, year, value: cells[1] })
  }

  lines
}

fn without_last_commas(line: Str) -> Str {
  var rest = unicode.trim(line)
  while rest.strip_suffix(",") is some(shorter) { rest = unicode.trim(shorter) }

  rest
}

// Returns the cells that aren't blank. A bare comma is tried last, since it may be inside a number.
fn split_cells(line: Str) -> List<Text> {
  is_spaced = line.cut(' ').0.to_int() is not none and line.cut(',').0.trim().to_int() is none
  tidy = if line.has('"') { Text(line) } else { line.replace(", ", "\t") }
  separator: csv.Separator = if tidy.has('\t') {
    '\t'
  } else if tidy.has(';') {
    ';'
  } else if is_spaced {
    ' '
  } else {
    ','
  }

  rows = csv.rows(tidy, separator) catch _ { return [tidy] }
  rows
    .flat_map(row => row.map(cell => Text(unicode.trim(cell))))
    .filter(cell => not cell.is_empty())
}

fn read_values(lines: [Line]) -> List<Amount> fails Problem {
  has_decimal_comma =
    lines.any(line => needs_decimal_comma(line.value)) or groups_by_spaces_alone(lines)
  var values = List<Amount>(), is_rounded = false
  for line in lines {
    number = read_number(line.value, has_decimal_comma)
      else fail in_cell(line.number, line.value, "isn’t a number like the others.")
    exact = number * F64(amounts.one)
    value = Amount.of(exact.round().to_int() else Int.max_value())
      else fail on_line(line.number, "that’s over a trillion. Use a larger unit.")
    values.push(value)
    if (F64(value) - exact).abs() > 0.000001 { is_rounded = true }
  }

  // Rounding to thousandths would change the shape of a series that varies this little.
  if is_rounded and values.all(value => (value - values[0]).abs() < 100) {
    fail Problem { message: "These values differ by too little to chart. Use a smaller unit." }
  }

  values
}

// One such cell changes how all the others are read, so a stray comma isn't enough.
fn needs_decimal_comma(cell: Str) -> Bool {
  is_between_digits(",", cell)
    and read_number(cell, false) is none
    and read_number(cell, true) is not none
}

// Beside 1 300, the comma in 980,250 is a decimal one, unless a value shows another way of writing.
fn groups_by_spaces_alone(lines: [Line]) -> Bool {
  lines.any(line => is_grouped_by_space(line.value))
    and lines.all(line => not line.value.has('.') and line.value.bytes.count(it => it == ',') <= 1)
}

fn is_grouped_by_space(cell: Str) -> Bool {
  grouping_spaces.any(space => is_between_digits(space, cell))
}

fn read_number(cell: Str, has_decimal_comma: Bool) -> F64? {
  if not has_digit(cell) { return none }
  var bare = cell.replace("−", "-")
  for mark in ["$", "£", "€", "¥", "₹", "%"] {
    if is_between_digits(mark, bare) { return none }
    bare = bare.replace(mark, "")
  }

  (point, grouping) = if has_decimal_comma { (",", ".") } else { (".", ",") }
  if is_grouped_by_space(bare) and bare.contains(grouping) { return none }
  bare = Text(unicode.trim(bare))
  for space in grouping_spaces { bare = bare.replace(space, grouping) }

  (whole, fraction) = bare.cut_text(point)
  groups = whole.split_text(grouping).list()
  if groups.size > 1 and not are_thousands(groups) { return none }
  decimals = if fraction is some(digits) { ".{digits}" } else { "" }
  "{groups.join("")}{decimals}".to_float()
}

fn has_digit(cell: Str) -> Bool { cell.bytes.any(byte => byte.is_digit()) }

fn is_between_digits(mark: Str, cell: Str) -> Bool {
  cell.split_text(mark).list().count(has_digit) > 1
}

fn are_thousands(groups: [Str]) -> Bool {
  leading = groups[0].to_int() else return false
  leading != 0
    and -999 <= leading <= 999
    and groups[1..].all(group => group.size == 3 and group.parse_digits(10) is not none)
}
