// How many of a class's students made each kind of mistake, and how many have each habit.
import extra/text_order
import ./habits { Habit }
import ./lesson { Lesson }
import ./names { Name }
import ./review { Review }
import ./roster { Roster }
import ./sketch { Outcome }

pub data Count { key habit: Habit, students: Size }

// `outcomes` has one sketch for each student who drew a chart.
pub fn mistakes(outcomes: [Outcome]) -> List<Count> {
  reviews = outcomes.map(outcome => some(Review(outcome)))
  ranked(Habit.all.map(habit => reviews.count(review => habit.appears_in(review))))
}

// How one student did on a lesson. `student` is their key in the roster.
pub type Standing {
  pub readonly student: Text,
  pub readonly name: Name,
  pub readonly reviews: List<Review?>,
  pub readonly habits: List<Habit>,
}

fn Standing.new(student: Str, name: Name, take reviews: List<Review?>) -> Standing {
  found = habits.find(reviews).map(pattern => pattern.habit)
  Standing { student, name, reviews, habits: found }
}

pub fn Standing.charts(self) -> Size { @reviews.count(review => review is not none) }

// They're in order of name.
pub fn standings(roster: Roster, lesson: Lesson) -> List<Standing> {
  roster.students.keys().sorted_by(student => text_order.sort_key(student)).map(student => {
    Standing(
      student,
      roster.students.get(student) else panic("it's a key"),
      roster.reviews(student, lesson),
    )
  })
}

pub fn class_habits(everyone: [Standing]) -> List<Count> {
  ranked(Habit.all.map(habit => everyone.count(standing => standing.habits.has(habit))))
}

// `counts` goes with `Habit.all`, whose order settles a tie, as it does in the closing section.
fn ranked(counts: [Size]) -> List<Count> {
  require counts.size == Habit.all.size

  Habit.all
    .map(habit => Count { habit, students: counts[Int(habit)] })
    .filter(count => count.students > 0)
    .sorted_by(count => -Int(count.students))
}

pub table mistake_name(habit: Habit) -> Str {
  :misses_turns      => "Missing a turn"
  :turns_late        => "A late turn"
  :turns_early       => "An early turn"
  :imagines_turns    => "Imagining a turn"
  :overdoes_rises    => "Exaggerating a rise"
  :overdoes_falls    => "Exaggerating a fall"
  :plays_down_change => "Playing down change"
  :goes_wrong_way    => "The wrong direction"
  :aims_high         => "Too high"
  :aims_low          => "Too low"
}

pub table habit_name(habit: Habit) -> Str {
  :misses_turns      => "Missing turns"
  :turns_late        => "Late turns"
  :turns_early       => "Early turns"
  :imagines_turns    => "Imagining turns"
  :overdoes_rises    => "Exaggerating rises"
  :overdoes_falls    => "Exaggerating falls"
  :plays_down_change => "Playing down change"
  :goes_wrong_way    => "The wrong direction"
  :aims_high         => "Guessing too high"
  :aims_low          => "Guessing too low"
}
