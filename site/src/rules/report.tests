import ./hand_in { Found }
import ./samples { draw_and_reveal, handed, lesson_of, outcome, yearly }

test "the summary says why there are no habits" {
  (high, low) = (Review(outcome([60, 70], [80, 90])), Review(outcome([60, 70], [50, 50])))
  expect summary([high, low]) == "No mistake comes up twice in your 2 sketches."
  expect summary([high, low, none]) == "No mistake comes up twice in your 2 sketches so far."
  expect summary([high]).ends_with("this lesson has only one chart.")
}

test "a habit is counted against the revealed sketches" {
  (high, low) = (Review(outcome([60, 70], [80, 90])), Review(outcome([60, 70], [50, 50])))
  reviews: List<Review?> = [high, low, none, high]
  expect how_often(habits.find(reviews)[0], reviews) == "In 2 of your 3 sketches"
}

fn habits_named(real: [Int], drawn: [Int]) -> List<Text> {
  review = Review(outcome(real, drawn))
  habits.find([review, review]).map(pattern => Text(habit_words.to_reader(pattern.habit)))
}

test "each mistake that's made twice is given its own name" {
  expect habits_named([60, 70], [70, 90]) == ["You exaggerate rises", "You guess too high"]
  expect habits_named([60, 70], [52, 54]) == ["You play down change", "You guess too low"]
  expect habits_named([70, 68, 50], [68, 70, 50]) == ["You expect turns too late"]
  expect habits_named([68, 70, 50], [70, 68, 50]) == ["You expect turns too soon"]
  expect habits_named([50, 50], [30, 10])
    == ["You expect turns that never come", "You exaggerate falls", "You guess too low"]
  expect habits_named([60, 50], [60, 70])
    == ["You miss turning points", "You back the wrong direction", "You guess too high"]
}

test "the results end with their code, and are still noticed without it" {
  series = yearly([10, 20], [30, 40])
  var notebook = Notebook()
  draw_and_reveal(edit notebook, series, [25, 30])
  notebook.sign(" Ana ")
  text = write(lesson_of([series]), notebook)
  words = text.cut_text("This code").0
  expect hand_in.find_all("{words}{text}{words}")
    == [:without_code, Found.whole(handed("Ana", [(series, [25, 30])])), :without_code]
}
