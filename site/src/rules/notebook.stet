// Every sketch that's been made in this browser. A classroom's computer has many readers, so the
// notebook can be handed on, but no page is ever torn out of it.
import json { Json }
import ./sketch { Outcome, Series, Sketch, Year }

// Readers are numbered from 1.
pub type Reader = Int where it >= 1

// A sketch is filed under its data, so rewording or moving a passage doesn't unlock it.
data Place { reader: Reader, series: Series }

pub type Notebook { pub readonly reader: Reader, sketches: Map<Place, Sketch> }
  claim every place, sketch in @sketches { sketch.series == place.series }
  // A revealed sketch is never changed, replaced or removed.
  claim every method {
    every place, sketch in old @sketches {
      not sketch.is_revealed or @sketches.get(place) == sketch
    }
  }

pub Notebook is Json

pub fn Notebook.new() -> Notebook { Notebook { reader: 1, sketches: Map() } }

// The present reader's sketch of `series`.
pub fn Notebook.sketch(self, series: Series) -> Sketch {
  claim result.series == series

  @sketches.get(Place { reader: @reader, series }) else Sketch.blank(series)
}

pub type Step = draw(Map<Year, Int>) | clear | reveal

pub fn Notebook.apply(edit self, series: Series, step: Step) {
  claim @reader == old @reader

  // Whatever the reader does next, a guess that they've seen the answer to reads back the same.
  claim every other: Series {
    if other != series or (old self).sketch(other).is_revealed {
      @sketch(other) == (old self).sketch(other)
    }
  }

  var sketch = @sketch(series)
  match step {
    :draw(marks) => sketch.draw(marks)
    :clear => sketch.clear()
    :reveal => sketch.reveal()
  }

  @sketches[Place { reader: @reader, series }] = sketch
}

pub fn Notebook.hand_on(edit self) { @reader += 1 }

// What earlier readers revealed. That holds the answer, so it waits for this reader's own reveal.
pub fn Notebook.earlier_outcomes(self, series: Series) -> List<Outcome> {
  claim @sketch(series).is_revealed or result.is_empty()

  if not @sketch(series).is_revealed { return [] }
  var outcomes = List<Outcome>()
  for place, sketch in @sketches {
    if place.reader == @reader or place.series != series { continue }
    outcomes.push(sketch.outcome() else continue)
  }

  outcomes
}
