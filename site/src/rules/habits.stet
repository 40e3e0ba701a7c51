// The mistakes that a reader makes more than once.
import ./review { Review }
import ./slope { Stretch }

pub type Habit =
  | misses_turns
  | turns_late
  | turns_early
  | imagines_turns
  | overdoes_rises
  | overdoes_falls
  | plays_down_change
  | goes_wrong_way
  | aims_high
  | aims_low

pub fn Habit.appears_in(self, review: Review?) -> Bool {
  found = review else return false
  match self {
    :misses_turns => found.timings.any(finding => finding is :missed(_))
    :turns_late => found.timings.any(finding => finding is :late(_, _))
    :turns_early => found.timings.any(finding => finding is :early(_, _))
    :imagines_turns => found.timings.any(finding => finding is :imagined(_))
    :overdoes_rises => found.stretches.any(it => is_overdone(it) and it.drawn_change() > 0)
    :overdoes_falls => found.stretches.any(it => is_overdone(it) and it.drawn_change() < 0)
    :plays_down_change => found.stretches.any(it => it.verdict == :understated)
    :goes_wrong_way => found.stretches.any(it => it.verdict == :reversed)
    :aims_high => found.level.verdict == :high
    :aims_low => found.level.verdict == :low
  }
}

fn is_overdone(stretch: Stretch) -> Bool { stretch.verdict is :exaggerated | :imagined }

// `charts` has the positions of the sketches that show the habit.
pub data Pattern { key habit: Habit, charts: List<Size> }

// `reviews` has a place for each chart, which is none until it's revealed. The commonest habits
// come first.
pub fn find(reviews: [Review?]) -> List<Pattern> {
  claim every habit in Habit.all {
    result.any(pattern => pattern.habit == habit)
      == (reviews.count(review => habit.appears_in(review)) >= 2)
  }

  // Nobody is given a habit for one sketch, or for a sketch that doesn't show it.
  claim every pattern in result {
    pattern.charts.size >= 2
      and pattern.charts[0] != pattern.charts[1]
      and every chart in pattern.charts { pattern.habit.appears_in(reviews[chart]) }
  }

  Habit.all
    .map(habit => Pattern { habit, charts: charts_showing(habit, reviews) })
    .filter(pattern => pattern.charts.size >= 2)
    .sorted_by(pattern => -Int(pattern.charts.size))
}

fn charts_showing(habit: Habit, reviews: [Review?]) -> List<Size> {
  claim result.size == reviews.count(review => habit.appears_in(review))
  claim every chart in result { chart < reviews.size and habit.appears_in(reviews[chart]) }
  claim every i in 1..result.size { result[i - 1] < result[i] }

  var charts = List<Size>()
  for chart, review in reviews {
    if habit.appears_in(review) { charts.push(chart) }
  }

  charts
}
