// The words of the closing section, and the report that a reader hands in.
import ./habit_words
import ./habits { Pattern }
import ./hand_in { HandIn }
import ./lesson { Lesson }
import ./names
import ./notebook { Notebook }
import ./review { Review }
import ./wording { Aspect }

pub fn count_revealed(reviews: [Review?]) -> Int { reviews.count(review => review is not none) }

pub fn how_often(pattern: Pattern, reviews: [Review?]) -> Text {
  "In {pattern.charts.size} of your {count_revealed(reviews)} sketches"
}

pub fn summary(reviews: [Review?]) -> Text {
  (revealed, found) = (count_revealed(reviews), habits.find(reviews).size)
  if reviews.size < 2 {
    return "It takes two sketches to show a habit, and this lesson has only one chart."
  }

  if revealed < 2 {
    return "One miss isn’t a habit. Reveal {if revealed == 0 { "two charts" } else { "one more chart" }} to see what your sketches have in common."
  }

  so_far = if revealed < reviews.size { " so far" } else { "" }
  if found == 0 {
    return "No mistake comes up twice in your {revealed} sketches{so_far}."
  }

  "Your {revealed} sketches{so_far} show {found.with_noun("habit", "habits")}. A mistake counts only if you made it on at least two charts."
}

pub fn write(lesson: Lesson, notebook: Notebook) -> Text fails names.Refusal {
  name = names.read(notebook.name)
  reviews = lesson.reviews(notebook)
  var lines: List<Text> = [
    lesson.title,
    "Name: {name}",
    "Reader {notebook.reader} in this browser",
    "",
    summary(reviews),
  ]
  for pattern in habits.find(reviews) {
    lines.push(
      "- {habit_words.to_reader(pattern.habit)} (charts {pattern.charts.map(it => "{it + 1}").join(", ")})"
    )
  }

  for i, passage in lesson.passages {
    lines.push("\n{i + 1}. {passage.title}\n{findings(reviews[i], passage.unit)}")
  }

  lines.push("\nThis code is for your teacher. Hand it in whole.")
  lines.push(HandIn(name, lesson, notebook).code())
  lines.join("\n")
}

fn findings(review: Review?, unit: Str) -> Text {
  found = review else return "Not revealed yet."
  notes = Aspect.all.map(aspect => wording.describe(found, aspect, unit))
  notes.map(note => "- {note.headline}. {note.sentences.join(" ")}").join("\n")
}
