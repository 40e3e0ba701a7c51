// An article: some passages, each with a chart to finish.
import ./notebook { Notebook }
import ./review { Review }
import ./sketch { Series }

// `measure` says what the chart counts. `explanation` is part of the answer, and is hidden with it.
pub data Passage {
  title: Text,
  story: Text,
  measure: Text,
  unit: Text,
  series: Series,
  explanation: Text,
}

pub type Lesson {
  pub readonly title: Text,
  pub readonly introduction: Text,
  pub readonly passages: List<Passage>,
}
  // Two passages with the same series would share a sketch, which could then pass for a habit.
  claim every later in 0..@passages.size {
    every earlier in 0..later { @passages[earlier].series != @passages[later].series }
  }

// Leaves out a passage that repeats an earlier one's series.
pub fn Lesson.new(title: Str, introduction: Str, wanted: [Passage]) -> Lesson {
  claim every passage in wanted { result.passages.any(kept => kept.series == passage.series) }

  var passages = List<Passage>()
  for passage in wanted {
    if passages.all(earlier => earlier.series != passage.series) { passages.push(passage) }
  }

  Lesson { title, introduction, passages }
}

// For each passage, the review of the present reader's own sketch, if they've revealed it.
pub fn Lesson.reviews(self, notebook: Notebook) -> List<Review?> {
  claim result.size == @passages.size
  claim every i, passage in @passages {
    (result[i] is not none) == notebook.sketch(passage.series).is_revealed
      and result[i]?.outcome == notebook.sketch(passage.series).outcome()
  }

  @passages.map(passage => notebook.sketch(passage.series).outcome().map(it => Review(it)))
}
