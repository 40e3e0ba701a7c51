// Reads the rows that a teacher pastes from a spreadsheet, or types by hand.
import csv
import unicode
import ./amounts { Amount }
import ./notation
import ./problem { Problem }
import ./sketch { Year }

// With more, a phone would have less than a pixel for each year.
const most_rows = 250
const fewest_rows = 2 * sketch.fewest_in_each_part

pub data Row { year: Year, value: Amount }

data Line { number: Int, year: Year, value: Text }

// Returns the rows in order of their years.
pub fn read_rows(text: Str) -> List<Row> fails Problem {
  claim if succeeds { result.size >= fewest_rows }

  lines = read_lines(text).sorted_by(line => line.year)
  if not (fewest_rows <= lines.size <= most_rows) {
    fail Problem {
      message: "A chart needs {fewest_rows} to {most_rows} years, and this has {lines.size}.",
    }
  }

  for i in 1..lines.size {
    if lines[i].year == lines[i - 1].year {
      fail on_line(lines[i].number, "{lines[i].year} is there twice.")
    }
  }

  values = read_values(lines)
  List.filled_by(lines.size, i => Row { year: lines[i].year, value: values[i] })
}

// The lowest row and the highest. Of several with one value, it's the earliest.
pub fn extremes(rows: [Row]) -> (Row, Row) {
  require rows.size > 0
  claim rows.has(result.0) and rows.has(result.1)
  claim every row in rows { result.0.value <= row.value <= result.1.value }
  claim every row in rows { row.value != result.0.value or result.0.year <= row.year }
  claim every row in rows { row.value != result.1.value or result.1.year <= row.year }

  lowest = rows.min_by(row => (row.value, row.year)) else panic("there's a row")
  highest = rows.min_by(row => (-row.value, row.year)) else panic("there's a row")
  (lowest, highest)
}

fn on_line(number: Int, what: Str) -> Problem { Problem { message: "Line {number}: {what}" } }

fn in_cell(number: Int, cell: Str, what: Str) -> Problem {
  Problem { message: "Line {number}: “{cell}” {what}", unquoted: "Line {number}: a cell {what}" }
}

fn read_lines(text: Str) -> List<Line> fails Problem {
  var lines = List<Line>()
  for index, line in text.replace("\u{feff}", "").lines() {
    number = index + 1
    cells = split_cells(without_last_commas(line))
    first = cells.first() else continue

    // A heading has no digits, so a mistyped first year isn't taken for one.
    if lines.is_empty() and not notation.has_digit(first) { continue }
    year = Year.of(first.to_int() else -1) else fail in_cell(number, first, "isn’t a year.")
    if cells.size != 2 { fail on_line(number, "give a year and just one value.") }
    lines.push(Line { number, year, value: cells[1] })
  }

  lines
}

fn without_last_commas(line: Str) -> Str {
  var rest = unicode.trim(line)
  while rest.strip_suffix(",") is some(shorter) { rest = unicode.trim(shorter) }

  rest
}

// Returns the cells that aren't blank. A bare comma is tried last, since it may be inside a number.
fn split_cells(line: Str) -> List<Text> {
  tidy = if line.has('"') { Text(line) } else { line.replace(", ", "\t") }
  separator: csv.Separator = if tidy.has('\t') {
    '\t'
  } else if tidy.has(';') {
    ';'
  } else if has_space_after_year(line) {
    ' '
  } else {
    ','
  }

  rows = csv.rows(tidy, separator) catch _ { return [tidy] }
  rows
    .flat_map(row => row.map(cell => Text(unicode.trim(cell))))
    .filter(cell => not cell.is_empty())
}

// In "2000 1,250" the space parts the cells. In "2000 ,9" it only pads the comma that does, which
// shows in there being nothing but the year before that comma.
fn has_space_after_year(line: Str) -> Bool {
  line.cut(' ').0.to_int() is not none and line.cut(',').0.trim().to_int() is none
}

fn read_values(lines: [Line]) -> List<Amount> fails Problem {
  written = notation.of_column(lines.map(line => line.value))
  var values = List<Amount>(), is_rounded = false
  for line in lines {
    number = written.read(line.value)
      else fail in_cell(line.number, line.value, "isn’t a number like the others.")
    exact = number * F64(amounts.one)
    value = Amount.of(exact.round().to_int() else Int.max_value())
      else fail on_line(line.number, "that’s over a trillion. Use a larger unit.")
    values.push(value)
    if (F64(value) - exact).abs() > 0.000001 { is_rounded = true }
  }

  // Rounding to thousandths would change the shape of a series that varies this little.
  if is_rounded and values.all(value => (value - values[0]).abs() < 100) {
    fail Problem { message: "These values differ by too little to chart. Use a smaller unit." }
  }

  values
}
