// How a pasted column writes its numbers. 1,250 can be read two ways, so one notation is chosen for
// the whole column, and then each cell has to be a number in it.
import unicode

// A space can group thousands in either.
pub table Notation | decimal_mark: Str | group_mark: Str {
  decimal_point    | "."               | ","
  decimal_comma    | ","               | "."
}

const grouping_spaces: List<Text> = [" ", "\u{a0}", "\u{202f}"]

// A comma groups thousands, unless the column shows in one of two ways that it's decimal.
pub fn of_column(cells: [Text]) -> Notation {
  if cells.any(cell => needs_decimal_comma(cell)) or groups_by_spaces_alone(cells) {
    :decimal_comma
  } else {
    :decimal_point
  }
}

// As 2,5 does. One such cell changes how all the others are read, so a stray comma isn't enough.
fn needs_decimal_comma(cell: Str) -> Bool {
  is_between_digits(",", cell)
    and Notation.decimal_point.read(cell) is none
    and Notation.decimal_comma.read(cell) is not none
}

// Beside 1 300, the comma in 980,250 is a decimal one, unless a value shows another way of writing.
fn groups_by_spaces_alone(cells: [Text]) -> Bool {
  cells.any(cell => is_grouped_by_space(cell))
    and cells.all(cell => not cell.has('.') and cell.bytes.count(it => it == ',') <= 1)
}

// Returns none if the cell isn't a number in this notation.
pub fn Notation.read(self, cell: Str) -> F64? {
  bare = try without_units(cell)
  (whole, fraction) = (try @with_one_group_mark(bare)).cut_text(@decimal_mark)
  groups = whole.split_text(@group_mark).list()
  if groups.size > 1 and not are_thousands(groups) { return none }
  decimals = if fraction is some(digits) { ".{digits}" } else { "" }
  "{groups.join("")}{decimals}".to_float()
}

// Returns none if there are no digits, or if a unit stands between two, as in 1€50.
fn without_units(cell: Str) -> Text? {
  if not has_digit(cell) { return none }
  var bare = cell.replace("−", "-")
  for unit in ["$", "£", "€", "¥", "₹", "%"] {
    if is_between_digits(unit, bare) { return none }
    bare = bare.replace(unit, "")
  }

  Text(unicode.trim(bare))
}

// Turns grouping spaces into the group mark. No number groups by both, so 1 250,125 can only have a
// decimal comma, and 1 250.125 a decimal point.
fn Notation.with_one_group_mark(self, number: Str) -> Text? {
  if is_grouped_by_space(number) and number.contains(@group_mark) { return none }
  var marked = Text(number)
  for space in grouping_spaces { marked = marked.replace(space, @group_mark) }

  marked
}

fn is_grouped_by_space(cell: Str) -> Bool {
  grouping_spaces.any(space => is_between_digits(space, cell))
}

pub fn has_digit(cell: Str) -> Bool { cell.bytes.any(byte => byte.is_digit()) }

fn is_between_digits(mark: Str, cell: Str) -> Bool {
  cell.split_text(mark).list().count(has_digit) > 1
}

fn are_thousands(groups: [Str]) -> Bool {
  leading = groups[0].to_int() else return false
  leading != 0
    and -999 <= leading <= 999
    and groups[1..].all(group => group.size == 3 and group.parse_digits(10) is not none)
}
