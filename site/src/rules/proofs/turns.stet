part of turns

// A small turn can't stick out of a large one, since the large swing would have ended it.
proof fn meeting_is_including(whole: Turn, part: Turn, outcome: Outcome, line: [Int], least: Int) {
  require least >= 0 and whole.meets(part)
  require whole.is_made_by(outcome.years, line, 3 * least)
  require part.is_made_by(outcome.years, line, least)
  claim whole.includes(part)

  prove every j in 0..outcome.years.size {
    every k in 0..j { outcome.years[k] < outcome.years[j] }
  }
}
