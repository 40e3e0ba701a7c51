// A revealed chart as a table, for readers who can't see it or want to check the findings.
import fields
import extra/data_table
import ./rules/amounts { show }
import ./rules/sketch { Outcome }

data Row { year: Int, drawn: Int, real: Int, gap: Int }
pub Row is fields.Fields

pub view Numbers(outcome: Outcome, measure: Str, drawer: Str = "You") {
  var has_opened = false

  <details class="numbers">
    <summary on.click={@has_opened = true}>"See the numbers"</summary>
    if @has_opened {
      <Table outcome={outcome} measure={measure} drawer={drawer}/>
    }
  </details>
}

view Table(outcome: Outcome, measure: Str, drawer: Str) {
  live columns = [
    data_table.column("year", "Year"),
    data_table.column("drawn", drawer),
    data_table.column("real", "Real"),
    data_table.column("gap", "Gap"),
  ]
  live rows = outcome.guessed_readings()
    .map(it => Row { year: it.year, drawn: it.drawn, real: it.real, gap: it.gap() })
  live table = data_table.table(@rows, row => "{row.year}", @columns, is_paged: false)

  <data_table.Table table={@table} label={measure} cards={false} style.max-height="36rem">
    view cell(row, field) {
      match field {
        "year" => "{row.year}"
        "drawn" => "{show(row.drawn)}"
        "real" => "{show(row.real)}"
        else => "{if row.gap > 0 { "+" } else { "" }}{show(row.gap)}"
      }
    }
  </data_table.Table>
}
