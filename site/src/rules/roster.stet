// A teacher's class: its students, and the guesses that they've handed in.
import json { Json }
import ./hand_in { Entry, Found, HandIn }
import ./lesson { Lesson }
import ./names { Name }
import ./review { Review }
import ./sketch { Outcome, Series, Sketch }

pub const most_students = 200

// A student is known by `names.key`. Each series is saved once, and not with each sketch of it,
// since a browser has little room.
pub type Roster {
  pub readonly students: Map<Text, Name>,
  guesses: Map<Series, Map<Text, List<Int?>>>,
}
  claim @students.size <= most_students
  // Nobody is in the class twice, however they spelled their name.
  claim every student, name in @students { student == names.key(name) }
  claim every series, drawn in @guesses {
    every student, line in drawn { @students.has(student) and series.is_filled_by(line) }
  }
  // A guess is never replaced, and it goes only when its student does.
  claim every method {
    every series, drawn in old @guesses {
      every student, line in drawn {
        not @students.has(student) or @guess(student, series) == line
      }
    }
  }

pub Roster is Json

pub fn Roster.new() -> Roster { Roster { students: Map(), guesses: Map() } }

fn Roster.guess(self, student: Str, series: Series) -> List<Int?>? {
  (try @guesses.get(series)).get(student)
}

// What became of a hand-in. A name is spelled as it is in the class, and `charts` counts new ones.
pub type Receipt =
  | added(name: Name, charts: Size)
  | extended(name: Name, charts: Size)
  | unchanged(name: Name)
  | conflict(name: Name, entry: Entry)
  | full(name: Name)
  | damaged
  | without_code

pub fn Receipt.is_refusal(self) -> Bool {
  self is not :added(_, _) | :extended(_, _) | :unchanged(_)
}

fn Roster.contradicts(self, student: Str, sketch: Sketch) -> Bool {
  @guess(student, sketch.series) is some(held) and held != sketch.guesses
}

// The student is in the class, with every guess of this hand-in.
spec fn Roster.holds(self, handed: HandIn) -> Bool {
  @students.has(names.key(handed.name)) and every entry in handed.entries {
    @guess(names.key(handed.name), entry.sketch.series) == entry.sketch.guesses
  }
}

// Nobody who was in `earlier` has been lost or respelled, and nor has any guess.
spec fn Roster.keeps(self, earlier: Roster) -> Bool {
  (every student, name in earlier.students { @students.get(student) == name })
    and every series, drawn in earlier.guesses {
      every student, line in drawn { @guess(student, series) == line }
    }
}

fn Roster.admit(edit self, handed: HandIn) -> Receipt {
  spec sender = names.key(handed.name)
  spec has_room = (old @students).has(sender) or old @students.size < 200
  spec differs = any entry in handed.entries {
    (old self).guess(sender, entry.sketch.series) is some(held) and held != entry.sketch.guesses
  }

  // It's refused only for want of room or for a different guess, and then none of it goes in.
  claim result.is_refusal() == (differs or not has_room)
  claim if result.is_refusal() { identical(self, old self) } else { @holds(handed) }
  claim @keeps(old self)

  // It adds nobody else, and no guess but its own.
  claim every other, _ in @students { other == sender or (old @students).has(other) }
  claim every series, drawn in @guesses {
    every other, line in drawn {
      (old self).guess(other, series) == line
        or (other == sender and any entry in handed.entries { entry.sketch.series == series })
    }
  }

  student = names.key(handed.name)
  is_new = not @students.has(student)
  name = copy (@students.get(student) else handed.name)
  if is_new and @students.size >= most_students { return :full(name) }
  if handed.entries.first_where(it => @contradicts(student, it.sketch)) is some(entry) {
    return :conflict(name, entry)
  }

  charts = handed.entries.count(entry => @guess(student, entry.sketch.series) is none)
  if not is_new and charts == 0 { return :unchanged(name) }
  @students[student] = name
  spec enrolled = self
  for done, entry in handed.entries {
    invariant @students == enrolled.students and @keeps(enrolled)
    invariant every earlier in handed.entries[..done] {
      @guess(student, earlier.sketch.series) == earlier.sketch.guesses
    }

    @guesses.get_or_insert(entry.sketch.series, Map())[student] = entry.sketch.guesses
  }

  if is_new { :added(name, charts) } else { :extended(name, charts) }
}

pub fn Roster.collect(edit self, pasted: [Found]) -> List<Receipt> {
  claim result.size == pasted.size and @keeps(old self)
  claim every i, found in pasted {
    result[i].is_refusal() or (found is :whole(handed) and @holds(handed))
  }

  var receipts = List<Receipt>()
  for done, found in pasted {
    invariant receipts.size == done and @keeps(old self)
    invariant every i in 0..done {
      receipts[i].is_refusal() or (pasted[i] is :whole(handed) and @holds(handed))
    }

    receipts.push(match found {
      :whole(handed) => @admit(handed)
      :damaged => :damaged
      :without_code => :without_code
    })
  }

  receipts
}

pub fn Roster.remove(edit self, student: Str) {
  claim not @students.has(student)
  claim every other, name in old @students { other == student or @students.get(other) == name }

  for _, edit drawn in @guesses { _ = drawn.swap_remove(student) }
  @guesses.retain((_, drawn) => not drawn.is_empty())
  _ = @students.swap_remove(student)
}

pub fn Roster.clear(edit self) {
  @guesses.clear()
  @students.clear()
}

// The student's sketch beside the truth, if they've handed one in for this very series.
pub fn Roster.outcome(self, student: Str, series: Series) -> Outcome? {
  Sketch.handed_in(series, try @guess(student, series)).outcome()
}

// For each passage, the review that the student's own page gave.
pub fn Roster.reviews(self, student: Str, lesson: Lesson) -> List<Review?> {
  claim result.size == lesson.passages.size
  claim every i, passage in lesson.passages {
    result[i]?.outcome == @outcome(student, passage.series)
  }

  lesson.passages.map(passage => @outcome(student, passage.series).map(it => Review(it)))
}

// The class has the very sketch that the student's own page judged, on the same series and scale.
pub proof fn judges_as_their_own_page(roster: Roster, handed: HandIn) {
  require roster.holds(handed)
  claim every entry in handed.entries {
    roster.outcome(names.key(handed.name), entry.sketch.series) == entry.sketch.outcome()
  }
}

// There's one for each student who drew the series.
pub fn Roster.outcomes(self, series: Series) -> List<Outcome> {
  claim result.size == @students.keys().count(student => @guess(student, series) is not none)
  claim every student, _ in @students {
    if @outcome(student, series) is some(own) { result.has(own) }
  }

  claim every outcome in result {
    any student, _ in @students { @outcome(student, series) == outcome }
  }

  @students.keys().filter_map(student => @outcome(student, series))
}

pub fn Roster.count_drawn(self, series: Series) -> Size { @guesses.get(series)?.size else 0 }

// How many sketches fit none of the charts.
pub fn Roster.count_strays(self, charts: [Series]) -> Int {
  @guesses.keys().filter(series => not charts.has(series)).sum(series => Int(@count_drawn(series)))
}
