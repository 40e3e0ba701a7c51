// The words of the closing section, and the report that a reader hands in.
import ./habits { Habit, Pattern }
import ./hand_in { HandIn }
import ./lesson { Lesson }
import ./names
import ./notebook { Notebook }
import ./review { Review }
import ./wording { Aspect }

pub table name_of(habit: Habit) -> Str {
  :misses_turns      => "You miss turning points"
  :turns_late        => "You expect turns too late"
  :turns_early       => "You expect turns too soon"
  :imagines_turns    => "You expect turns that never come"
  :overdoes_rises    => "You exaggerate rises"
  :overdoes_falls    => "You exaggerate falls"
  :plays_down_change => "You play down change"
  :goes_wrong_way    => "You back the wrong direction"
  :aims_high         => "You guess too high"
  :aims_low          => "You guess too low"
}

pub table advice_for(habit: Habit) -> Str {
  :misses_turns      => "A trend lasts only as long as its cause. Ask what could make it stop."
  :turns_late        => "You see the change coming. Ask whether its cause is already at work."
  :turns_early       => "Effects trail their causes. Ask how long this one needs to work through."
  :imagines_turns    => "A story wants a twist, but data don’t. Ask whether anything has really changed."
  :overdoes_rises    => "Growth makes headlines, and its limits don’t. Ask what will push back."
  :overdoes_falls    => "Few things fall without end. Ask where the floor might be."
  :plays_down_change => "A flat line feels safe, but it’s a prediction too. Small steps add up."
  :goes_wrong_way    => "Before you draw, try to make the best case for the opposite direction."
  :aims_high         => "Picture the lowest line that you could believe, and then move toward it."
  :aims_low          => "Picture the highest line that you could believe, and then move toward it."
}

pub fn count_revealed(reviews: [Review?]) -> Int { reviews.count(review => review is not none) }

pub fn how_often(pattern: Pattern, reviews: [Review?]) -> Text {
  "In {pattern.charts.size} of your {count_revealed(reviews)} sketches"
}

pub fn summary(reviews: [Review?]) -> Text {
  (revealed, found) = (count_revealed(reviews), habits.find(reviews).size)
  if reviews.size < 2 {
    return "It takes two sketches to show a habit, and this lesson has only one chart."
  }

  if revealed < 2 {
    return "One miss isn’t a habit. Reveal {if revealed == 0 { "two charts" } else { "one more chart" }} to see what your sketches have in common."
  }

  so_far = if revealed < reviews.size { " so far" } else { "" }
  if found == 0 {
    return "No mistake comes up twice in your {revealed} sketches{so_far}."
  }

  "Your {revealed} sketches{so_far} show {found.with_noun("habit", "habits")}. A mistake counts only if you made it on at least two charts."
}

pub fn write(lesson: Lesson, notebook: Notebook) -> Text fails names.Refusal {
  name = names.read(notebook.name)
  reviews = lesson.reviews(notebook)
  var lines: List<Text> = [
    lesson.title,
    "Name: {name}",
    "Reader {notebook.reader} in this browser",
    "",
    summary(reviews),
  ]
  for pattern in habits.find(reviews) {
    lines.push(
      "- {name_of(pattern.habit)} (charts {pattern.charts.map(it => "{it + 1}").join(", ")})"
    )
  }

  for i, passage in lesson.passages {
    lines.push("\n{i + 1}. {passage.title}\n{findings(reviews[i], passage.unit)}")
  }

  lines.push("\nThis code is for your teacher. Hand it in whole.")
  lines.push(HandIn(name, lesson, notebook).code())
  lines.join("\n")
}

fn findings(review: Review?, unit: Str) -> Text {
  found = review else return "Not revealed yet."
  notes = Aspect.all.map(aspect => wording.describe(found, aspect, unit))
  notes.map(note => "- {note.headline}. {note.sentences.join(" ")}").join("\n")
}
