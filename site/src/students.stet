// The class's habits and its table of students, which wait behind a button.
import fields
import icons { Icon }
import extra/data_table
import ./classroom
import ./copying { copy_and_tell }
import ./rules/habit_words
import ./rules/lesson { Lesson }
import ./rules/roster { most_students }
import ./rules/sheet
import ./rules/tally { Standing }

pub view Students(lesson: Lesson, edit chosen: Text?) {
  var is_shown = false

  live is_empty = classroom.current.students.is_empty()

  // Otherwise the next paste would show its habits.
  task hide_once_empty {
    run while @is_shown and @is_empty

    @is_shown = false
  }

  <section id="students" class="sheet-of-paper stack" tabindex="-1" aria-label="Students">
    <div class="row">
      <h2>"Students"</h2>
      <button
        class="end"
        aria-expanded={@is_shown}
        disabled={@is_empty}
        on.click={@is_shown = not @is_shown}
      >
        <Icon name={icons.users}/>
        if @is_shown { "Hide the habits and students" } else { "Show the habits and students" }
      </button>
    </div>
    if @chosen is some(student) and classroom.current.students.get(student) is some(name) {
      <div class="row">
        <span class="chosen" role="status">"{name}’s line is picked out on uncovered charts."</span>
        <button class="link" on.click={@chosen = none}>"Choose nobody"</button>
      </div>
    } else if @is_shown {
      <p class="muted">"Choose a name to pick out that student’s line on uncovered charts."</p>
    }
    if @is_shown and not @is_empty { <Standings lesson={lesson} chosen={edit @chosen}/> }
  </section>
}

view Standings(lesson: Lesson, edit chosen: Text?) {
  live standings = tally.standings(classroom.current, lesson)
  live counts = tally.class_habits(@standings)

  action copy_table() {
    skip if running

    await copy_and_tell(sheet.write(lesson, @standings), "Paste it into a spreadsheet.")
  }

  <h3>"The class’s habits"</h3>
  if @counts.is_empty() {
    <p>"Nobody has made the same mistake on two charts of this lesson."</p>
  }
  <ul class="counts class-habits">
    for count in @counts {
      <li>
        "{habit_words.as_habit(count.habit)}: "
        <strong>"{count.students} of {@standings.size.with_noun("student", "students")}"</strong>
      </li>
    }
  </ul>
  <Table standings={@standings} chosen={edit @chosen}/>
  <div class="row">
    <button on.click={copy_table()}><Icon name={icons.clipboard}/>"Copy the table"</button>
    <span class="muted">"The copy also has each chart’s three headlines."</span>
  </div>
}

data Row { student: Text, name: Text, charts: Int, habits: Int, which: Text }
pub Row is fields.Fields

const columns = [
  data_table.column("name", "Name", width: 160),
  data_table.column("charts", "Charts", width: 90),
  data_table.column("habits", "Habits", width: 90),
  data_table.column("which", "Which habits", sortable: false, cell_class: "which"),
  data_table.actions_column("Remove"),
]

view Table(standings: [Standing], edit chosen: Text?) {
  // The whole class is one page, so that every row is drawn, however its habits wrap.
  var query = data_table.Query { page_size: most_students }

  live rows = standings.map(it => Row {
    student: it.student,
    name: it.name,
    charts: it.charts(),
    habits: it.habits.size,
    which: sheet.list_habits(it),
  })

  live table =
    data_table.table(@rows, row => row.student, columns, query: @query, on.query: @query = value)

  <data_table.Table table={@table} label="Students by name">
    view cell(row, field) {
      match field {
        "name" => <button
          class="link pick"
          aria-pressed={@chosen == row.student}
          on.click={@chosen = if @chosen == row.student { none } else { row.student }}
        >
          {row.name}
        </button>
        "charts" => "{row.charts}"
        "habits" => "{row.habits}"
        "which" => "{row.which}"
        else => <button
          class="ghost small"
          aria-label="Remove {row.name}"
          on.click={classroom.remove_student(row.student, row.name)}
        >
          <Icon name={icons.trash_2}/>
        </button>
      }
    }
  </data_table.Table>
}
