// Every sketch that's been made in this browser. A classroom's computer has many readers, so the
// notebook can be handed on, but no page is ever torn out of it.
import json { Json }
import ./sketch { Outcome, Series, Sketch, Year }

// Readers are numbered from 1.
pub type Reader = Int where it >= 1

// A sketch is filed under its data, so rewording or moving a passage doesn't unlock it.
data Place { reader: Reader, series: Series }

// `name` is the present reader's, as it was typed.
pub type Notebook {
  pub readonly reader: Reader,
  pub readonly name: Text = "",
  sketches: Map<Place, Sketch>,
}
  claim every place, sketch in @sketches { sketch.series == place.series }
  // A reader who's still to come has drawn nothing.
  claim every place, _ in @sketches { place.reader <= @reader }
  // A revealed sketch is never changed, replaced or removed.
  claim every method {
    every place, sketch in old @sketches {
      not sketch.is_revealed or @sketches.get(place) == sketch
    }
  }

pub Notebook is Json

pub fn Notebook.new() -> Notebook {
  claim every series: Series { result.sketch(series).is_blank() }

  Notebook { reader: 1, sketches: Map() }
}

// The present reader's sketch of `series`.
pub fn Notebook.sketch(self, series: Series) -> Sketch {
  claim result.series == series
  claim if @sketches.get(Place { reader: @reader, series }) is some(kept) { result == kept }

  @sketches.get(Place { reader: @reader, series }) else Sketch.blank(series)
}

pub type Step = draw(Map<Year, Int>) | clear | reveal

spec fn Step.leads(self, from: Sketch, to: Sketch) -> Bool {
  match self {
    :draw(marks) => not to.is_revealed and every i, year in from.series.missing_years() {
      to.guesses.get(i) == some(if marks.has(year) { marks.get(year) } else { from.guesses[i] })
    }
    :clear => not to.is_revealed and every guess in to.guesses { guess is none }
    :reveal => to.guesses == from.guesses
      and to.is_revealed == every guess in from.guesses { guess is not none }
  }
}

pub fn Notebook.apply(edit self, series: Series, step: Step) {
  spec was = (old self).sketch(series)
  claim @reader == old @reader and @name == old @name

  // Until the reveal, each step does what the reader asked for, and no more.
  claim was.is_revealed or step.leads(was, @sketch(series))

  // Whatever the reader does next, a guess that they've seen the answer to reads back the same.
  claim every other: Series {
    if other != series or (old self).sketch(other).is_revealed {
      @sketch(other) == (old self).sketch(other)
    }
  }

  var sketch = @sketch(series)
  match step {
    :draw(marks) => sketch.draw(marks)
    :clear => sketch.clear()
    :reveal => sketch.reveal()
  }

  @sketches[Place { reader: @reader, series }] = sketch
}

pub fn Notebook.sign(edit self, name: Str) {
  claim @name == name and @reader == old @reader and @sketches == old @sketches

  @name = name
}

pub fn Notebook.hand_on(edit self) {
  claim @reader == old @reader + 1 and @name == ""

  // The next reader finds every chart blank, with its answer hidden.
  claim every series: Series {
    not @sketch(series).is_revealed and every guess in @sketch(series).guesses { guess is none }
  }

  @reader += 1
  @name = ""
}

// What earlier readers revealed. That holds the answer, so it waits for this reader's own reveal.
pub fn Notebook.earlier_outcomes(self, series: Series) -> List<Outcome> {
  claim @sketch(series).is_revealed or result.is_empty()

  // A gray line is an earlier reader's revealed sketch of this series, and none is left out.
  claim every outcome in result {
    any place, sketch in @sketches {
      place.reader < @reader and place.series == series and sketch.outcome() == outcome
    }
  }

  claim not @sketch(series).is_revealed or every place, sketch in @sketches {
    if place.reader < @reader and place.series == series and sketch.outcome() is some(outcome) {
      result.has(outcome)
    }
  }

  if not @sketch(series).is_revealed { return [] }
  var outcomes = List<Outcome>()
  for place, sketch in @sketches {
    if place.reader == @reader or place.series != series { continue }
    outcomes.push(sketch.outcome() else continue)
  }

  outcomes
}
