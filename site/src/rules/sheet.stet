// The table of students, as text to paste into a spreadsheet.
import extra/data_table/clipboard_text
import ./habit_words
import ./lesson { Lesson }
import ./tally { Standing }
import ./wording { Aspect }

pub fn write(lesson: Lesson, standings: [Standing]) -> Text {
  var heading: List<Text> = ["Name", "Charts", "Habits", "Which habits"]
  for i, passage in lesson.passages {
    heading += Aspect.all.map(aspect => "{i + 1}. {passage.title}: {aspect.name}")
  }

  clipboard_text.write([heading] + standings.map(standing => row_for(standing, lesson)))
}

fn row_for(standing: Standing, lesson: Lesson) -> List<Text> {
  var cells: List<Text> = [
    standing.name,
    "{standing.charts()}",
    "{standing.habits.size}",
    list_habits(standing),
  ]
  for i, passage in lesson.passages {
    for aspect in Aspect.all {
      cells.push(
        standing.reviews[i].map(it => wording.describe(it, aspect, passage.unit).headline) else ""
      )
    }
  }

  cells
}

pub fn list_habits(standing: Standing) -> Text {
  standing.habits.map(habit => habit_words.as_habit(habit)).join(", ")
}
