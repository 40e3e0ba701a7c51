// How many of a class's students made each kind of mistake.
import ./habits { Habit }
import ./review { Review }
import ./sketch { Outcome }

pub data Count { key habit: Habit, students: Size }

// `outcomes` has one sketch for each student who drew a chart.
pub fn mistakes(outcomes: [Outcome]) -> List<Count> {
  reviews = outcomes.map(outcome => some(Review(outcome)))
  ranked(Habit.all.map(habit => reviews.count(review => habit.appears_in(review))))
}

// `counts` goes with `Habit.all`, whose order settles a tie, as it does in the closing section.
fn ranked(counts: [Size]) -> List<Count> {
  require counts.size == Habit.all.size

  Habit.all
    .map(habit => Count { habit, students: counts[Int(habit)] })
    .filter(count => count.students > 0)
    .sorted_by(count => -Int(count.students))
}

pub table mistake_name(habit: Habit) -> Str {
  :misses_turns      => "Missing a turn"
  :turns_late        => "A late turn"
  :turns_early       => "An early turn"
  :imagines_turns    => "Imagining a turn"
  :overdoes_rises    => "Exaggerating a rise"
  :overdoes_falls    => "Exaggerating a fall"
  :plays_down_change => "Playing down change"
  :goes_wrong_way    => "The wrong direction"
  :aims_high         => "Too high"
  :aims_low          => "Too low"
}
