// A series with a hidden part, and a reader's sketch of that part. They share this file so that the
// hidden values can be private to it. The page reads them through `Sketch.outcome`.
import bytes { Bytes }
import json { Json }
import ./amounts { Amount }
import ./axis { Axis }

// It takes two years to show a trend, and two more to draw one.
pub const fewest_in_each_part = 2

pub type Year = Int where 0 <= it <= 9999

pub type Series {
  pub readonly years: List<Year>,
  pub readonly known: List<Amount>,
  hidden: List<Amount>,
}
  claim @known.size >= fewest_in_each_part and @hidden.size >= fewest_in_each_part
  claim @years.size == @known.size + @hidden.size
  claim every i in 1..@years.size { @years[i - 1] < @years[i] }

pub Series is Json, Bytes

// Shows the first `shown` values. Returns none unless the years rise and each part has enough.
pub fn Series.split(years: [Year], values: [Amount], shown: Size) -> Series? {
  claim if result is some(series) {
    series.years == years and series.known.size == shown and series.known + series.hidden == values
  }

  if years.size != values.size { return none }
  if not (fewest_in_each_part <= shown <= values.size - fewest_in_each_part) { return none }
  if any i in 1..years.size { years[i - 1] >= years[i] } { return none }
  Series { years, known: values[..shown], hidden: values[shown..] }
}

pub fn Series.missing_years(self) -> [Year] { @years[@known.size..] }

pub fn Series.axis(self) -> Axis {
  // The right answer can always be drawn.
  claim every value in @known + @hidden { result.low <= value < result.high }

  Axis.around(@known[@known.size - 1], @known + @hidden)
}

// The axis tells two things of the answer, and no more: how far it gets from the last known value,
// and whether it goes below zero.
pub proof fn axis_tells_only_reach_and_sign(a: Series, b: Series) {
  require a.known == b.known
  require axis.have_same_reach_and_sign(
    a.known[a.known.size - 1],
    a.known + a.hidden,
    b.known + b.hidden,
  )
  claim a.axis() == b.axis()

  axis.tells_only_reach_and_sign(a.known[a.known.size - 1], a.known + a.hidden, b.known + b.hidden)
}

pub data Point { year: Year, value: Int }

pub fn Series.known_points(self) -> List<Point> {
  List.filled_by(@known.size, i => Point { year: @years[i], value: @known[i] })
}

// The last point that's shown, where the sketch begins.
pub fn Series.anchor(self) -> Point {
  Point { year: @years[@known.size - 1], value: @known[@known.size - 1] }
}

// `guesses` has a place for each missing year.
pub type Sketch {
  pub readonly series: Series,
  pub readonly guesses: List<Int?>,
  pub readonly is_revealed: Bool,
}
  claim @guesses.size == @series.hidden.size
  claim if @is_revealed {
    every guess in @guesses { guess is not none }
  }
  // Nothing changes a sketch once it's revealed.
  claim every method {
    if old @is_revealed { identical(self, old self) }
  }

pub Sketch is Json, Bytes

pub fn Sketch.blank(series: Series) -> Sketch {
  claim result.series == series and not result.is_revealed
  claim every guess in result.guesses { guess is none }

  Sketch { series, guesses: List.filled(series.hidden.size, none), is_revealed: false }
}

pub fn Series.is_filled_by(self, guesses: [Int?]) -> Bool {
  guesses.size == @missing_years().size and guesses.all(guess => guess is not none)
}

// A sketch that was revealed in a student's browser. app.stet keeps this from the article.
pub fn Sketch.handed_in(series: Series, guesses: [Int?]) -> Sketch {
  require series.is_filled_by(guesses)
  claim result.series == series and result.guesses == guesses and result.is_revealed

  Sketch { series, guesses, is_revealed: true }
}

// Takes each mark as the guess for its year. A mark for a year that isn't missing is ignored.
pub fn Sketch.draw(edit self, marks: Map<Year, Int>) {
  claim @series == old @series and @is_revealed == old @is_revealed
  claim @is_revealed or every i, year in @series.missing_years() {
    @guesses[i] == if marks.has(year) { marks.get(year) } else { (old @guesses)[i] }
  }

  if @is_revealed { return }
  for i, year in @series.missing_years() {
    if marks.get(year) is some(value) { @guesses[i] = value }
  }
}

pub fn Sketch.clear(edit self) {
  claim @series == old @series and @is_revealed == old @is_revealed
  claim @is_revealed or every guess in @guesses { guess is none }

  if not @is_revealed { @guesses.fill(none) }
}

pub fn Sketch.is_blank(self) -> Bool { @guesses.all(guess => guess is none) }

pub fn Sketch.is_complete(self) -> Bool { @guesses.all(guess => guess is not none) }

pub fn Sketch.reveal(edit self) {
  claim @series == old @series and @guesses == old @guesses
  claim @is_revealed == every guess in @guesses { guess is not none }

  if @is_complete() { @is_revealed = true }
}

pub fn Sketch.years_to_guess(self) -> List<Year> {
  var years = List<Year>()
  for i, year in @series.missing_years() {
    if @guesses[i] is none { years.push(year) }
  }

  years
}

// A revealed sketch beside the truth. Both lines have a value for every year, and they're the same
// up to `anchor_position`, which is where the last known year is in `years`.
pub data Outcome {
  years: List<Year>,
  anchor_position: Size,
  real: List<Int>,
  drawn: List<Int>,
  axis: Axis,
}
  where real.size == years.size
    and drawn.size == years.size
    and anchor_position + 1 < years.size
    and every i in 1..years.size { years[i - 1] < years[i] }
    and every i in 0..=anchor_position { real[i] == drawn[i] }

pub fn Sketch.outcome(self) -> Outcome? {
  claim (result is not none) == @is_revealed

  // Nobody sees the answer while a year has no guess.
  claim if any guess in @guesses { guess is none } { result is none }

  // Both lines begin with the known part, which the turns and the slopes read too.
  claim if result is some(outcome) {
    every i, value in @series.known { outcome.real[i] == value and outcome.drawn[i] == value }
  }

  // The sketch is judged on the scale that it was drawn on.
  claim if result is some(outcome) { outcome.axis == @series.axis() }

  // What's compared is the real data, and just what the reader drew.
  claim if result is some(outcome) {
    outcome.years == @series.years
      and outcome.anchor_position == @series.known.size - 1
      and every i, guess in @guesses {
        guess == outcome.drawn[outcome.anchor_position + 1 + i]
          and @series.hidden[i] == outcome.real[outcome.anchor_position + 1 + i]
      }
  }

  if not @is_revealed { return none }
  known = @series.known.map(value => Int(value))
  Outcome {
    years: @series.years,
    anchor_position: known.size - 1,
    real: known + @series.hidden.map(value => Int(value)),
    drawn: known + @guesses.map(guess => guess else panic("a revealed sketch is complete")),
    axis: @series.axis(),
  }
}

// Two unrevealed sketches that differ only in their answers look the same from outside this file,
// apart from `Series.axis`. A new way to read a series or a sketch belongs in these claims.
pub proof fn only_the_axis_tells(a: Sketch, b: Sketch) {
  require not a.is_revealed and not b.is_revealed
  require a.series.years == b.series.years and a.series.known == b.series.known
  require a.guesses == b.guesses
  claim a.series.missing_years() == b.series.missing_years()
  claim a.series.known_points() == b.series.known_points()
  claim a.series.anchor() == b.series.anchor()
  claim a.series.is_filled_by(a.guesses) == b.series.is_filled_by(a.guesses)
  claim Sketch.blank(a.series).guesses == Sketch.blank(b.series).guesses
  claim a.is_blank() == b.is_blank() and a.is_complete() == b.is_complete()
  claim a.years_to_guess() == b.years_to_guess()
  claim a.outcome() is none and b.outcome() is none
}

// Both lines in one year.
pub data Reading { year: Year, real: Int, drawn: Int }

pub fn Reading.gap(self) -> Int { @drawn - @real }

// This is what the two lines hold in one of the data's years.
pub spec fn Reading.is_of(self, outcome: Outcome) -> Bool {
  any i, year in outcome.years {
    year == @year and outcome.real[i] == @real and outcome.drawn[i] == @drawn
  }
}

pub fn Outcome.reading(self, position: Size) -> Reading {
  Reading { year: @years[position], real: @real[position], drawn: @drawn[position] }
}

pub fn Outcome.guessed_readings(self) -> List<Reading> {
  claim result.size == @years.size - @anchor_position - 1
  claim every i, reading in result {
    at = @anchor_position + 1 + i
    reading.year == @years[at] and reading.real == @real[at] and reading.drawn == @drawn[at]
  }

  List.filled_by(@years.size - @anchor_position - 1, i => @reading(@anchor_position + 1 + i))
}

pub fn Outcome.reading_in(self, year: Year) -> Reading {
  @reading(@years.find(year) else panic("the year is in the data"))
}

// These two begin at the anchor, so that they join the known part.
pub fn Outcome.real_points(self) -> List<Point> { @points_of(@real) }
pub fn Outcome.drawn_points(self) -> List<Point> { @points_of(@drawn) }

fn Outcome.points_of(self, line: [Int]) -> List<Point> {
  List.filled_by(line.size, i => Point { year: @years[i], value: line[i] })[@anchor_position..]
}
