// The form in which a teacher pastes a series, and writes its passage.
import ./frame { Frame }
import ./plot { Layer, Plot }
import ./rules/amounts { with_unit }
import ./rules/paste { Row }
import ./rules/plan { Draft }
import ./rules/sketch { Point, Series }
import ./teacher

const example = Draft {
  rows: "Year, Shops\n1985, 4\n1990, 15\n1995, 26\n2000, 33\n2005, 36\n2010, 17\n2015, 4\n2020, 1",
  title: "Be kind, rewind",
  story: "By 2000, Friday night meant a trip to the video shop, and DVDs were bringing in new customers.",
  measure: "Video rental shops in Saltmere",
  unit: "shops",
  explanation: "The discs were light enough to mail, and soon films needed no discs at all.",
}

// A series keeps its hidden values to itself, so the preview takes them from the rows.
type Preview = empty | refused(Text) | ready(series: Series, rows: List<Row>)

fn preview_of(draft: Draft) -> Preview {
  if draft.rows.is_blank() { return :empty }
  (Preview.ready(draft.series(), paste.read_rows(draft.rows))) catch problem {
    :refused(problem.message)
  }
}

pub view ChartForm(on.write: Draft) {
  var refusal = ""

  live draft = teacher.draft
  live preview = preview_of(@draft)

  task forget_refusal {
    restart on @draft

    @refusal = ""
  }

  <form
    class="chart-form"
    on.submit={teacher.save_draft() catch problem { @refusal = problem.message }}
  >
    <div class="stack">
      <label>
        "Years and values"
        <textarea
          id="rows"
          spellcheck="false"
          placeholder="1990, 15\n1995, 26\n2000, 33\n2005, 36"
          value={@draft.rows}
          on.input={on.write(Draft { ..@draft, rows: value })}
        ></textarea>
      </label>
      if @draft == Draft {} {
        <button type="button" on.click={on.write(example)}>"Fill in an example"</button>
      }
    </div>
    <div class="preview">
      match @preview {
        :empty => <p class="empty">
          "Paste two columns from a spreadsheet, and you’ll see the whole chart here."
        </p>
        :refused(message) => <p class="alert warning" role="status">{message}</p>
        :ready(series, rows) => {
          <WholeChart series={series} rows={rows} unit={@draft.unit.trim()}/>
          <label>
            "Last year that students see"
            <select
              value={series.anchor().year}
              on.change={on.write(Draft { ..@draft, last_shown: value })}
            >
              for year in plan.stopping_years(series.years) {
                <option value="{year}">"{year}"</option>
              }
            </select>
          </label>
        }
      }
    </div>
    <Words draft={@draft} on.write={on.write(value)}/>
    <footer>
      <button class="primary">
        if @draft.id is none { "Add to the lesson" } else { "Save changes" }
      </button>
      if @draft != Draft {} {
        <button type="button" class="ghost" on.click={_ = await teacher.open_draft(Draft {})}>
          "Clear the form"
        </button>
      }
      <span class="danger" role="alert">{@refusal}</span>
    </footer>
  </form>
}

// Shows every value as it was read, so that the teacher can spot one that was misread.
view WholeChart(series: Series, rows: [Row], unit: Str) {
  live hidden = rows[series.known.size..].map(row => Point { year: row.year, value: row.value })
  live extremes = paste.extremes(rows)

  fn cite(row: Row) -> Text { "{with_unit(row.value, unit)} in {row.year}" }

  <Plot series={series} unit={unit}>
    <Layer role="img" aria-label="Hidden from students: {plot.spoken(@hidden, unit)}">
      <polyline class="line withheld" points={Frame(series).trace([series.anchor()] + @hidden)}/>
    </Layer>
    <span class="tag withheld">"Hidden from students"</span>
  </Plot>
  <p class="extremes">
    "As read, the lowest is {cite(@extremes.0)}, and the highest {cite(@extremes.1)}."
  </p>
}

view Words(draft: Draft, on.write: Draft) {
  <div class="columns">
    <label>
      "Headline" <input value={draft.title} on.input={on.write(Draft { ..draft, title: value })}/>
    </label>
    <label>
      "What’s measured"
      <input value={draft.measure} on.input={on.write(Draft { ..draft, measure: value })}/>
    </label>
    <label>
      "Unit"
      <input
        placeholder="such as %, $ or km"
        value={draft.unit}
        on.input={on.write(Draft { ..draft, unit: value })}
      />
    </label>
  </div>
  <div class="columns">
    <label>
      "Story, shown before they draw"
      <textarea value={draft.story} on.input={on.write(Draft { ..draft, story: value })}></textarea>
    </label>
    <label>
      "Explanation, shown after the reveal"
      <textarea
        value={draft.explanation}
        on.input={on.write(Draft { ..draft, explanation: value })}
      ></textarea>
    </label>
  </div>
}
