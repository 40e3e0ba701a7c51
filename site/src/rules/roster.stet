// A teacher's class: its students, and the guesses that they've handed in.
import json { Json }
import ./hand_in { Entry, Found, HandIn }
import ./lesson { Lesson }
import ./names { Name }
import ./review { Review }
import ./sketch { Outcome, Series, Sketch }

pub const most_students = 200

// A student is known by `names.key`. Each series is saved once, and not with each sketch of it,
// since a browser has little room.
pub type Roster {
  pub readonly students: Map<Text, Name>,
  guesses: Map<Series, Map<Text, List<Int?>>>,
}
  claim @students.size <= most_students
  // Nobody is in the class twice, however they spelled their name.
  claim every student, name in @students { student == names.key(name) }
  claim every series, drawn in @guesses {
    every student, line in drawn { @students.has(student) and series.is_filled_by(line) }
  }
  // A guess is never replaced, and it goes only when its student does.
  claim every method {
    every series, drawn in old @guesses {
      every student, line in drawn {
        not @students.has(student) or @guess(student, series) == line
      }
    }
  }

pub Roster is Json

pub fn Roster.new() -> Roster { Roster { students: Map(), guesses: Map() } }

fn Roster.guess(self, student: Str, series: Series) -> List<Int?>? {
  (try @guesses.get(series)).get(student)
}

// What became of a hand-in. A name is spelled as it is in the class, and `charts` counts new ones.
pub type Receipt =
  | added(name: Name, charts: Size)
  | extended(name: Name, charts: Size)
  | unchanged(name: Name)
  | conflict(name: Name, entry: Entry)
  | full(name: Name)
  | damaged
  | without_code

pub fn Receipt.is_refusal(self) -> Bool {
  self is not :added(_, _) | :extended(_, _) | :unchanged(_)
}

fn Roster.contradicts(self, student: Str, sketch: Sketch) -> Bool {
  @guess(student, sketch.series) is some(held) and held != sketch.guesses
}

fn Roster.admit(edit self, handed: HandIn) -> Receipt {
  student = names.key(handed.name)
  is_new = not @students.has(student)
  name = copy (@students.get(student) else handed.name)
  if is_new and @students.size >= most_students { return :full(name) }
  if handed.entries.first_where(it => @contradicts(student, it.sketch)) is some(entry) {
    return :conflict(name, entry)
  }

  charts = handed.entries.count(entry => @guess(student, entry.sketch.series) is none)
  if not is_new and charts == 0 { return :unchanged(name) }
  @students[student] = name
  for entry in handed.entries {
    @guesses.get_or_insert(entry.sketch.series, Map())[student] = entry.sketch.guesses
  }

  if is_new { :added(name, charts) } else { :extended(name, charts) }
}

pub fn Roster.collect(edit self, pasted: [Found]) -> List<Receipt> {
  var receipts = List<Receipt>()
  for found in pasted {
    receipts.push(match found {
      :whole(handed) => @admit(handed)
      :damaged => :damaged
      :without_code => :without_code
    })
  }

  receipts
}

pub fn Roster.remove(edit self, student: Str) {
  for _, edit drawn in @guesses { _ = drawn.swap_remove(student) }
  @guesses.retain((_, drawn) => not drawn.is_empty())
  _ = @students.swap_remove(student)
}

pub fn Roster.clear(edit self) {
  @guesses.clear()
  @students.clear()
}

// The student's sketch beside the truth, if they've handed one in for this very series.
pub fn Roster.outcome(self, student: Str, series: Series) -> Outcome? {
  Sketch.handed_in(series, try @guess(student, series)).outcome()
}

// For each passage, the review that the student's own page gave.
pub fn Roster.reviews(self, student: Str, lesson: Lesson) -> List<Review?> {
  lesson.passages.map(passage => @outcome(student, passage.series).map(it => Review(it)))
}

// There's one for each student who drew the series.
pub fn Roster.outcomes(self, series: Series) -> List<Outcome> {
  @students.keys().filter_map(student => @outcome(student, series))
}

pub fn Roster.count_drawn(self, series: Series) -> Size { @guesses.get(series)?.size else 0 }

// How many sketches fit none of the charts.
pub fn Roster.count_strays(self, charts: [Series]) -> Int {
  @guesses.keys().filter(series => not charts.has(series)).sum(series => Int(@count_drawn(series)))
}
