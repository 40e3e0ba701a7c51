import random { Rng }
import ./samples { column }

// Three plain rows follow the one that's tried.
fn first_value(line: Str) -> Text {
  rows = read_rows("{line}\n2001,1\n2002,2\n2003,3") catch problem { return problem.message }
  amounts.show(rows[0].value)
}

test "the usual ways to write a row all read the same" {
  for line in [
    "2000,1250.5",
    "2000\t1,250.50",
    "2000, $1,250.5",
    "2000  1,250.5",
    `2000,"1,250.5"`,
    "2000;1.250,5",
    "2000\t1 250,5 €",
    "\u{feff}2000,1250.5%,\r",
  ] {
    expect first_value(line) == "1,250.5"
  }

  expect first_value("2000\t0,125") == "0.125" and first_value("2000\t1,125") == "1,125"
  expect first_value("2000 −3.14159") == "−3.142"
}

test "headings and blank lines are skipped, and the years are put in order" {
  rows = read_rows("Otters\nYear,Count\n\n2010,4\n1990,1\n2005,3\n1995,2\n")
  expect rows.map(row => "{row.year}={amounts.show(row.value)}")
    == ["1990=1", "1995=2", "2005=3", "2010=4"]
}

test "a mistake is reported with its line" {
  expect first_value("2OOO,5") == "Line 1: “2OOO” isn’t a year."
  expect first_value("2000") == "Line 1: give a year and just one value."
  expect first_value("2000,1,250") == "Line 1: give a year and just one value."
  expect first_value("2002,5") == "Line 3: 2002 is there twice."
  expect first_value("2000,1000000000001") == "Line 1: that’s over a trillion. Use a larger unit."
  for cell in ["n/a", "-", "$", "NaN", "1.2.3", "12 34", "-9223372036854775808,000,000"] {
    expect first_value("2000\t{cell}") == "Line 1: “{cell}” isn’t a number like the others."
  }
}

test "a series that's too short, too long or too fine is refused" {
  expect first_value("") == "A chart needs 4 to 250 years, and this has 3."
  expect read_rows(List.filled_by(251, i => "{i},1").join("\n")) fails Problem { .. }
  expect read_rows("1,0.0001\n2,0.0002\n3,0.0004\n4,0.0003") fails Problem { .. }
  expect read_rows("1,0.001\n2,0.002\n3,0.007\n4,0.003").size == 4
}

test "any amount reads back as it's shown" (amount: Amount) {
  expect first_value("2000\t{amounts.show(amount)}") == amounts.show(amount)
}

test "no text makes the reader panic" (text: Text) {
  _ = first_value(text)
  _ = first_value("2000\t{text}")
}

fn values_in(text: Str) -> List<Text> { read_rows(text).map(row => amounts.show(row.value)) }

test "a space before the comma doesn't make it a decimal one" {
  expect values_in("2000 ,9\n2001 ,10\n2002 ,11\n2003 ,12") == ["9", "10", "11", "12"]
}

test "a comma at the end of one row doesn't shrink the others" {
  expect values_in("2000, 950,\n2001, 1,600\n2002, 1,250\n2003, 2,000")
    == ["950", "1,600", "1,250", "2,000"]
}

test "digits aren't joined across a currency's sign" {
  expect first_value("2000\t1€50") == "Line 1: “1€50” isn’t a number like the others."
}

fn pick(edit rng: Rng, choices: [Str]) -> Text { choices[rng.below(choices.size)] }

test "untidy rows read as they were meant, or are refused if a value holds the separator" (
  seed: u64,
) {
  var rng = random.new(seed)
  var rows = List<Row>(), text = "", is_unclear = false
  for year in 2000..2004 {
    value = Amount((rng.below(2000) - 500) * 10.pow(rng.below(6)))
    cell = pick(edit rng, ["", "$", "€ "]) + amounts.show(value) + pick(edit rng, ["", "%", " €"])
    between = pick(edit rng, ["\t", " \t ", ";", " ; ", " ", "   ", ",", ", ", " ,", " , "])
    end = pick(edit rng, ["", " ", ",", " ,", ", ", ",,", "\t", "\r"])
    rows.push(Row { year: Year(year), value })
    text += "{year}{between}{cell}{end}\n"
    if between.ends_with(",") and cell.has(',') { is_unclear = true }
    if between.replace(" ", "").is_empty() and cell.has(' ') { is_unclear = true }
  }

  if is_unclear {
    expect read_rows(text) fails Problem { .. }
  } else {
    expect read_rows(text) == rows
  }
}

test "only a decimal mark joins 1 and 50 into a number" {
  ascii = List.filled_by(95, i => "{Char(u8(32 + i))}")
  marks = ascii.filter(mark => mark.to_int() is none) + ["£", "€", "¥", "₹", "−", "\u{a0}"]
  expect marks.filter(mark => not first_value("2000\t1{mark}50").starts_with("Line 1:"))
    == [",", "."]
}

test "a stray comma beside one value changes no other" {
  stray = each(",950", "950,", "950,%", "$,950", `"950,"`)
  rows = read_rows(
    "2000{each("\t", ";", ", ")}{stray}\n2001\t1,600\n2002\t5\n2003\t7"
  ) catch problem {
    expect problem.message.starts_with("Line 1:") and stray != "950,"
    return
  }

  expect rows.map(row => amounts.show(row.value)) == ["950", "1,600", "5", "7"]
}

test "an exponent needs no decimal mark before it" {
  expect values_in("2000,1E+11\n2001,1.1E+11\n2002,1.2E+11\n2003,2e11")
    == ["100,000,000,000", "110,000,000,000", "120,000,000,000", "200,000,000,000"]
  expect first_value("2000,1E+13") == "Line 1: that’s over a trillion. Use a larger unit."
  expect first_value("2000,1E") == "Line 1: “1E” isn’t a number like the others."
}

test "any value reads back from a spreadsheet's scientific form" (seed: u64) {
  var rng = random.new(seed)
  (places, power) = (rng.below(3), rng.below(13) - 1)
  digits = 1 + rng.below(10.pow(places + 1) - 1)
  sign = pick(edit rng, ["", "-"])
  var cell = "{sign}{digits / 10.pow(places)}"
  if places > 0 {
    cell += pick(edit rng, [".", ","]) + (digits % 10.pow(places)).zero_pad(places)
  }

  cell += pick(edit rng, ["E", "e"]) + if power < 0 { "-" } else { pick(edit rng, ["", "+"]) }
  cell += power.abs().zero_pad(1 + rng.below(2))
  meant = digits * 10.pow(3 + power - places)
  expect first_value("2000\t{cell}") == amounts.show(if sign == "" { meant } else { -meant })
}

test "an exponent isn't taken for a group of thousands" {
  expect first_value("2000\t1,5E3") == "1,500"
  expect first_value("2000\t1 E+3") == "Line 1: “1 E+3” isn’t a number like the others."
}

const spaces: List<Text> = [" ", "\u{a0}", "\u{202f}"]

// One value has thousands, since 980,250 alone doesn't say which way it's meant.
test "a column that groups by spaces reads as it was meant, with either decimal mark" (seed: u64) {
  var rng = random.new(seed)
  (space, point) = (spaces[rng.below(3)], pick(edit rng, [",", "."]))
  var values = List.filled_by(4, _ => (rng.below(2000) - 500) * 10.pow(rng.below(9)) + rng.below(2))
  values[rng.below(4)] = (1000 + rng.below(9000)) * 1000 + rng.below(2) * rng.below(1000)
  cells = values.map(value => amounts.show(value).replace(",", space).replace(".", point))
  expect read_rows(column(cells)).map(row => Int(row.value)) == values
}

test "no value groups its thousands by two different marks" {
  marks = spaces + [",", "."]
  (first, second, beside) = (each(marks), each(marks), each("5", "2,5", "2.5", "1 300", "1,300"))
  read = values_in(column(["1{first}250{second}125", beside, "6", "7"])) catch _ { return }
  if first == second or (spaces.has(first) and spaces.has(second)) {
    expect read[0] == "1,250,125"
  } else {
    expect read[0] == "1,250.125"
  }
}

test "a space between thousands settles a comma in another value, unless that can only group" {
  expect values_in(column(["1 300", "980,250", "6", "7"])) == ["1,300", "980.25", "6", "7"]
  expect values_in(column(["1 300", "1,250,125", "6", "7"])) == ["1,300", "1,250,125", "6", "7"]
  expect values_in(column(["1 300", "1,250.5", "6", "7"])) == ["1,300", "1,250.5", "6", "7"]
  expect values_in(column(["1 300", "1.050", "6", "7"])) == ["1,300", "1.05", "6", "7"]
}
