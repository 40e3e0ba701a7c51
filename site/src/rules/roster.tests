import ./samples { Figure, handed, lesson_of, revealed, yearly }

const rising = yearly([10, 20], [30, 40])
const falling = yearly([40, 30], [20, 10])

// It differs from `rising` only in a hidden value.
const steeper = yearly([10, 20], [30, 41])

test "a later hand-in adds new charts, and is refused whole if it changes a guess" {
  var roster = Roster()
  expect roster.admit(handed("Cy", [(rising, [25, 30])])) == :added("Cy", 1)
  before = copy roster
  changed = handed("cy", [(falling, [25, 20]), (rising, [25, 31])])
  expect roster.admit(changed) == :conflict("Cy", changed.entries[1]) and roster == before

  both = handed("CY", [(rising, [25, 30]), (falling, [25, 20])])
  expect roster.admit(both) == :extended("Cy", 1) and roster.admit(both) == :unchanged("Cy")
  expect roster.students.values() == ["Cy"]

  roster.remove("cy")
  expect roster == Roster() and roster.admit(changed) == :added("cy", 2)
}

test "a full class refuses a new name, but takes a new chart from one of its own" {
  var roster = Roster()
  for i in 1..=200 {
    expect roster.admit(handed("S{i}", [(rising, [25, 30])])) is :added(_, _)
  }

  expect roster.admit(handed("Eve", [(rising, [25, 30])])) == :full("Eve")
  expect roster.admit(handed("s200", [(falling, [25, 30])])) == :extended("S200", 1)
  expect roster.count_drawn(rising) == 200 and roster.count_drawn(falling) == 1
  roster.remove("s7")
  expect roster.admit(handed("Eve", [(rising, [25, 30])])) == :added("Eve", 1)
}

table Spelling | typed: Name | person: Text {
  ana          | "Ana Roy"   | "ana roy"
  loud         | "ANA ROY"   | "ana roy"
  ben          | "ben"       | "ben"
  proper       | "Ben"       | "ben"
}

type Line = low | high
type Step = hand(Spelling, [Line?; 3]) | remove(Spelling) | spoil | clear

const charts = [rising, falling, steeper]

fn Line.guesses(self) -> List<Figure> {
  if self == :low { [20, 15] } else { [20, 45] }
}

// The model is a plain list, with a row for each sketch.
data Row { spelling: Spelling, chart: Int, line: Line }

test "a class agrees with a plain list of its sketches" (steps: List<Step>) {
  var roster = Roster(), model = List<Row>()
  for step in steps {
    match step {
      :hand(spelling, lines) => {
        held = model.filter(row => row.spelling.person == spelling.person)
        first = held.first()?.spelling else spelling
        rows = [0, 1, 2].filter_map(chart => lines[chart].map(line => Row {
          spelling: first,
          chart,
          line,
        }))

        if rows.is_empty() { continue }
        is_refused = rows.any(row => held.any(it => it.chart == row.chart and it.line != row.line))
        code =
          handed(spelling.typed, rows.map(row => (charts[row.chart], row.line.guesses()))).code()
        expect roster.collect(hand_in.find_all(code)).map(it => it.is_refusal()) == [is_refused]
        if not is_refused { model += rows.filter(row => not held.has(row)) }
      }
      :remove(spelling) => {
        roster.remove(spelling.person)
        model.retain(row => row.spelling.person != spelling.person)
      }
      :spoil => expect roster.collect([:damaged, :without_code]) == [:damaged, :without_code]
      :clear => {
        roster.clear()
        model.clear()
      }
    }

    expect Set.of(roster.students.values()) == Set.of(model.map(row => row.spelling.typed))
    expect roster.count_strays([rising]) == model.count(row => row.chart != 0)
    for chart, series in charts {
      drawn = model.filter(row => row.chart == chart)
      expect roster.count_drawn(series) == drawn.size == roster.outcomes(series).size
      for row in drawn {
        own = revealed(series, row.line.guesses()).outcome().map(it => Review(it))
        expect roster.reviews(row.spelling.person, lesson_of(charts))[chart] == own
      }
    }
  }

  expect json.try_decode<Roster>(json.encode(roster)) == roster
}
