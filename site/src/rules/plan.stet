// The lesson that a teacher is writing.
import json { Json }
import unicode
import ./lesson { Passage }
import ./paste { Row }
import ./problem { Problem }
import ./sketch { Series, Year, fewest_in_each_part }

// A passage as it was typed. It has no `id` until it's in the plan.
pub data Draft {
  id: Int? = none,
  rows: Text = "",
  last_shown: Year? = none,
  title: Text = "",
  story: Text = "",
  measure: Text = "",
  unit: Text = "",
  explanation: Text = "",
}

Draft is Json

// Nothing is typed in it. The chosen year has no field while there are no rows.
pub fn Draft.is_empty(self) -> Bool { self == Draft { id: @id, last_shown: @last_shown } }

// The years at which a chart's known part could end.
pub fn stopping_years(years: [Year]) -> [Year] {
  years[fewest_in_each_part - 1..years.size - fewest_in_each_part]
}

// The chart stops halfway, unless the teacher has chosen a year that's still among her rows.
pub fn Draft.series(self) -> Series fails Problem {
  rows = paste.read_rows(@rows)
  years = rows.map(row => row.year)
  last =
    stopping_years(years).first_where(year => @last_shown == year) else years[(years.size - 1) / 2]
  Series.split(years, rows.map(row => row.value), years.count(year => year <= last))
    else panic("the rows are in order, and there are enough")
}

pub fn Draft.passage(self) -> Passage fails Problem {
  series = @series()
  title = unicode.trim(@title)
  if title.is_empty() { fail Problem { message: "Give the chart a headline." } }
  Passage {
    title,
    story: @story.trim(),
    measure: if @measure.is_blank() { title } else { @measure.trim() },
    unit: @unit.trim(),
    series,
    explanation: @explanation.trim(),
  }
}

fn Draft.readable_rows(self) -> List<Row>? {
  paste.read_rows(@rows) catch _ { return none }
}

pub data Plan {
  title: Text = "",
  introduction: Text = "",
  has_saltmere: Bool = false,
  charts: List<Draft> = [],
  next_id: Int = 1,
}

Plan is Json

// Replaces the chart that the draft came from, or else adds it at the end.
pub fn Plan.put(edit self, draft: Draft) fails Problem {
  claim if fails { identical(self, old self) }

  _ = draft.passage()

  // Each of two charts with the same rows would give the other's answer away.
  rows = draft.readable_rows()
  if @charts.first_where(it => it.id != draft.id and it.readable_rows() == rows) is some(twin) {
    fail Problem { message: "“{twin.title}” already has these rows." }
  }

  if @charts.find_where(it => it.id == draft.id) is some(position) {
    @charts[position] = draft
  } else {
    @charts.push(Draft { ..draft, id: @next_id })
    @next_id += 1
  }
}
