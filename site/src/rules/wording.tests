import ./amounts { Amount }
import ./samples { Figure, outcome, outcome_of }
import ./sketch { Series, Year }

fn said(aspect: Aspect, real: [Int], drawn: [Int], unit: Str = "cm") -> List<Text> {
  note = describe(Review(outcome(real, drawn)), aspect, unit)
  [note.headline] + note.sentences
}

test "the level gives both averages and the worst year" {
  expect said(:level, [60, 70, 80], [50, 40, 60], unit: "%") == [
    "Too low",
    "Your line averaged 50%, and the real one 70%.",
    "You were furthest out in 2003: 30 points under.",
  ]
}

test "the slope has a sentence for each stretch, and is headed by its worst" {
  expect said(:slope, [70, 60, 50], [95, 85, 75]) == [
    "Exaggerated the rise",
    "From 2001 to 2002 it rose by 20 cm, and your line rose by 45 cm: too steep.",
    "From 2002 to 2004 it fell by 20 cm, and your line fell by 20 cm: a good match.",
  ]
}

test "the timing is headed by a mistake, if there's one" {
  expect said(:timing, [70, 30, 40, 50, 60], [70, 40, 20, 20, 60]) == [
    "Placed the low point late",
    "The real peak came in 2002, and yours in 2002, right on time.",
    "The real low point came in 2003, and yours between 2004 and 2005. Timed by its last year, 2005, yours is 2 years later.",
  ]
}

test "a flat top that outlasts a real one is late by the years after it" {
  expect said(:timing, [55, 60, 60, 60, 60, 40, 20], [55, 60, 60, 60, 60, 60, 20]) == [
    "Placed the peak late",
    "The real peak came between 2003 and 2006, and yours between 2003 and 2007. Timed by its last year, 2007, yours is 1 year later.",
  ]
}

test "a flat top that's the same turn as a jagged line's is on time, and says by which year" {
  real = [60, 52, 90, 54, 62, 55, 40, 30]
  expect said(:timing, real, [70, 88, 88, 88, 88, 88, 88, 30]) == [
    "Caught the peak",
    "The real peak came in 2004, and yours between 2003 and 2008. Timed by its nearest year, 2004, yours is right on time.",
  ]
  expect said(:timing, real, [70, 84, 84, 84, 84, 84, 84, 30])[0] == "Placed the peak late"
}

test "a sketch's twin peaks are timed by the nearer one" {
  twins = [60, 70, 80, 72, 80, 50, 57, 30]
  expect said(:timing, [60, 70, 80, 70, 60, 50, 40, 30], twins) == [
    "Caught the peak",
    "The real peak came in 2004, and yours between 2004 and 2006, right on time.",
  ]
  expect said(:timing, [60, 80, 75, 70, 60, 50, 40, 30], twins) == [
    "Placed the peak late",
    "The real peak came in 2003, and yours between 2004 and 2006, 1 year later.",
  ]
}

test "an early turn is called early, and one that never came imagined" {
  expect said(:timing, [60, 70, 80, 50], [80, 70, 60, 50])
    == ["Placed the peak early", "The real peak came in 2004, and yours in 2002, 2 years earlier."]
  expect said(:timing, [60, 70], [70, 60])
    == ["Imagined a peak", "Your line has a peak in 2002. The real line has none to match."]
}

test "an imagined change is named for the way that the sketch went" {
  expect said(:slope, [50, 48], [60, 70]) == [
    "Imagined a rise",
    "From 2001 to 2003 it fell by 2 cm, and your line rose by 20 cm: too steep.",
  ]
  expect said(:slope, [50, 52], [40, 30])[0] == "Imagined a fall"
}

test "a sketch that goes the wrong way, or is right only on average, is told so" {
  expect said(:slope, [60, 70], [40, 30]) == [
    "Went the wrong way",
    "From 2001 to 2003 it rose by 20 cm, and your line fell by 20 cm: the wrong way.",
  ]

  note = describe(Review(outcome([60, 70], [30, 100])), :level, "")
  expect note.headline == "Right only on average" and not note.is_right
}

data Row { gap: u8, real: Amount, drawn: Amount }

// The years are at least two apart, so a midpoint or a neighbor would seldom be one of them.
fn review_of(rows: [Row]) -> Review {
  years = List.filled_by(rows.size, i => Year(1000 + rows[..i].sum(row => 2 + Int(row.gap) % 9)))
  series = Series.split(years, rows.map(row => row.real), rows.size / 2) else panic("too few rows")
  Review(outcome_of(series, rows[rows.size / 2..].map(row => Figure.units(row.drawn))))
}

test "the words name only years in the data" (first: [Row; 4], more: List<Row>) {
  found = review_of(more + first)
  for aspect in Aspect.all {
    note = describe(found, aspect, "")
    text = "{note.headline} {note.sentences.join(" ")}"

    // Any other number that has four digits has a comma too.
    for word in text.replace(", ", " ").replace(".", " ").replace(":", " ").split(' ') {
      number = word.to_int() else continue
      expect number < 1000 or found.outcome.years.any(year => year == number)
    }
  }
}

test "a perfect sketch gets no complaint" (first: [Row; 4], more: List<Row>) {
  found = review_of((more + first).map(row => Row { ..row, drawn: row.real }))
  expect Aspect.all.all(aspect => describe(found, aspect, "").is_right)
}

test "no sentence about the class says you" (real: [u8; 5], drawn: [u8; 5]) {
  review = Review(outcome(real.map(it => Int(it) % 5 * 20), drawn.map(it => Int(it) % 5 * 20)))
  for aspect in Aspect.all {
    (own, theirs) = (describe(review, aspect, ""), describe(review, aspect, "", voice: of_class))
    expect theirs.headline == own.headline and theirs.sentences.size == own.sentences.size
    expect not theirs.sentences.join(" ").lower_ascii().contains("you")
  }
}
