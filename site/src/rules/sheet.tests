import ./roster { Roster }
import ./samples { handed, lesson_of, yearly }

test "a name can't run as a formula, or spill into another cell" {
  (series, name) = (yearly([10, 20], [30, 40]), each("=1+1", "@Ana", "Ana \"A\", Roy"))
  var roster = Roster()
  _ = roster.collect([:whole(handed(name, [(series, [30, 40])]))])
  text = write(lesson_of([series]), tally.standings(roster, lesson_of([series])))
  expect not text.contains("\n=") and not text.contains("\n@")
  expect clipboard_text.read(text)[1]
    == [name, "1", "0", "", "About the right height", "About the right slope", "No turn to catch"]
}
