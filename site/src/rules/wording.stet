// Puts a review into words. Each year is copied from a finding, and none is worked out here.
import ./amounts { show, with_unit }
import ./crossing { Crossing }
import ./level { Level }
import ./review { Review }
import ./slope { Stretch }
import ./timing { Timing }
import ./turns { Turn }

pub table Aspect | label: Str {
  level          | "Level"
  slope          | "Slope"
  timing         | "Timing"
}

pub data Note { headline: Text, sentences: List<Text>, is_right: Bool }

// Whose line is being described. Each field is named for what's said to a reader.
pub data Voice { you_were: Text, opening_your: Text, your: Text, yours: Text }

pub const to_reader = Voice {
  you_were: "You were",
  opening_your: "Your",
  your: "your",
  yours: "yours",
}

pub const of_class = Voice {
  you_were: "The class was",
  opening_your: "The class’s",
  your: "the class’s",
  yours: "the class’s",
}

pub fn of_student(name: Str) -> Voice {
  Voice { you_were: "{name} was", opening_your: "{name}’s", your: "{name}’s", yours: "{name}’s" }
}

pub fn describe(review: Review, aspect: Aspect, unit: Str, voice: Voice = to_reader) -> Note {
  match aspect {
    :level => describe_level(review.level, review.crossing, unit, voice)
    :slope => describe_slope(review.stretches, unit, voice)
    :timing => describe_timing(review.timings, timing.leeway(review.outcome), voice)
  }
}

table level_headline(verdict: level.Verdict) -> Str {
  :close => "About the right height"
  :high  => "Too high"
  :low   => "Too low"
  :mixed => "Right only on average"
}

fn describe_level(found: Level, crossed: Crossing?, unit: Str, voice: Voice) -> Note {
  (drawn, real) = (with_unit(found.drawn_average, unit), with_unit(found.real_average, unit))
  var sentences: List<Text> = [
    "{voice.opening_your} line averaged {drawn}, and the real one {real}.",
  ]
  gap = found.widest.gap()
  if gap != 0 {
    side = if gap > 0 { "over" } else { "under" }
    sentences.push(
      "{voice.you_were} furthest out in {found.widest.year}: {difference(gap, unit)} {side}."
    )
  }

  if crossed is some(first) {
    way = "from {first.from.name} to {first.from.opposite().name}"
    sentences.push("{voice.opening_your} line crossed the real one in {first.year}, {way}.")
    if first.changes > 1 {
      sentences.push("It changed sides {first.changes} times in all.")
    }
  }

  Note { headline: level_headline(found.verdict), sentences, is_right: found.verdict == :close }
}

// The size of a change. From 10% to 15% is 5 points, and "5%" would say something else.
fn difference(change: Int, unit: Str) -> Text {
  if unit != "%" { return with_unit(change.abs(), unit) }
  "{show(change.abs())} {if change.abs() == amounts.one { "point" } else { "points" }}"
}

fn describe_slope(stretches: [Stretch], unit: Str, voice: Voice) -> Note {
  worst = stretches.max_by(stretch => (stretch.verdict != :matched, stretch.error()))
    else panic("there's always a stretch")
  Note {
    headline: slope_headline(worst),
    sentences: stretches.map(stretch => slope_sentence(stretch, unit, voice)),
    is_right: worst.verdict == :matched,
  }
}

fn direction(change: Int) -> Str {
  if change > 0 { "rise" } else { "fall" }
}

fn slope_headline(stretch: Stretch) -> Text {
  real = direction(stretch.real_change())
  match stretch.verdict {
    :matched => "About the right slope"
    :exaggerated => "Exaggerated the {real}"
    :understated => "Played down the {real}"
    :reversed => "Went the wrong way"
    :imagined => "Imagined a {direction(stretch.drawn_change())}"
  }
}

table slope_remark(verdict: slope.Verdict) -> Str {
  :matched                  => "a good match"
  :exaggerated or :imagined => "too steep"
  :understated              => "too flat"
  :reversed                 => "the wrong way"
}

fn slope_sentence(stretch: Stretch, unit: Str, voice: Voice) -> Text {
  (real, drawn) = (movement(stretch.real_change(), unit), movement(stretch.drawn_change(), unit))
  span = "From {stretch.from.year} to {stretch.to.year}"
  "{span} it {real}, and {voice.your} line {drawn}: {slope_remark(stretch.verdict)}."
}

fn movement(change: Int, unit: Str) -> Text {
  if change == 0 { return "ended where it began" }
  "{if change > 0 { "rose" } else { "fell" }} by {difference(change, unit)}"
}

fn describe_timing(timings: [Timing], leeway_years: Int, voice: Voice) -> Note {
  if timings.is_empty() {
    sentence = "The real line had no clear turning point, and nor did {voice.yours}."
    return Note { headline: "No turn to catch", sentences: [sentence], is_right: true }
  }

  lead = timings.first_where(finding => finding is not :on_time(_, _)) else timings[0]
  Note {
    headline: timing_headline(lead),
    sentences: timings.map(finding => timing_sentence(finding, leeway_years, voice)),
    is_right: lead is :on_time(_, _),
  }
}

pub table turn_name(kind: turns.Kind) -> Str {
  :peak   => "peak"
  :trough => "low point"
}

fn timing_headline(finding: Timing) -> Text {
  match finding {
    :on_time(real, _) => "Caught the {turn_name(real.kind)}"
    :late(real, _) => "Placed the {turn_name(real.kind)} late"
    :early(real, _) => "Placed the {turn_name(real.kind)} early"
    :missed(real) => "Missed the {turn_name(real.kind)}"
    :imagined(drawn) => "Imagined a {turn_name(drawn.kind)}"
  }
}

fn timing_sentence(finding: Timing, leeway_years: Int, voice: Voice) -> Text {
  match finding {
    :on_time(real, drawn) | :late(real, drawn) | :early(real, drawn) => {
      both = "The real {turn_name(real.kind)} came {when(real)}, and {voice.yours} {when(drawn)}"
      (delay, apart) = (drawn.delay_after(real), drawn.years_after(real))
      year = finding.flat_year(leeway_years) else return "{both}, {lateness(delay)}."
      if year < drawn.last {
        return "{both}. Timed by its nearest year, {year}, {voice.yours} is {lateness(apart)}."
      }

      "{both}. Timed by its last year, {year}, {voice.yours} is {lateness(delay)}."
    }
    :missed(real) => "The real {turn_name(real.kind)} came {when(real)}. {voice.opening_your} line has none to match."
    :imagined(drawn) => "{voice.opening_your} line has a {turn_name(drawn.kind)} {when(drawn)}. The real line has none to match."
  }
}

fn when(turn: Turn) -> Text {
  if turn.first == turn.last { "in {turn.first}" } else { "between {turn.first} and {turn.last}" }
}

fn lateness(years: Int) -> Text {
  if years == 0 { return "right on time" }
  "{years.abs().with_noun("year", "years")} {if years > 0 { "later" } else { "earlier" }}"
}
