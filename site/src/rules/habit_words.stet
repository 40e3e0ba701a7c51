// All that the page calls each habit, and its advice about it.
import ./habits { Habit }

// The heading in a reader's closing section.
pub table to_reader(habit: Habit) -> Str {
  :misses_turns      => "You miss turning points"
  :turns_late        => "You expect turns too late"
  :turns_early       => "You expect turns too soon"
  :imagines_turns    => "You expect turns that never come"
  :overdoes_rises    => "You exaggerate rises"
  :overdoes_falls    => "You exaggerate falls"
  :plays_down_change => "You play down change"
  :goes_wrong_way    => "You back the wrong direction"
  :aims_high         => "You guess too high"
  :aims_low          => "You guess too low"
}

pub table advice(habit: Habit) -> Str {
  :misses_turns      => "A trend lasts only as long as its cause. Ask what could make it stop."
  :turns_late        => "You see the change coming. Ask whether its cause is already at work."
  :turns_early       => "Effects trail their causes. Ask how long this one needs to work through."
  :imagines_turns    => "A story wants a twist, but data don’t. Ask whether anything has really changed."
  :overdoes_rises    => "Growth makes headlines, and its limits don’t. Ask what will push back."
  :overdoes_falls    => "Few things fall without end. Ask where the floor might be."
  :plays_down_change => "A flat line feels safe, but it’s a prediction too. Small steps add up."
  :goes_wrong_way    => "Before you draw, try to make the best case for the opposite direction."
  :aims_high         => "Picture the lowest line that you could believe, and then move toward it."
  :aims_low          => "Picture the highest line that you could believe, and then move toward it."
}

// For the teacher, when it's made on one chart.
pub table as_mistake(habit: Habit) -> Str {
  :misses_turns      => "Missing a turn"
  :turns_late        => "A late turn"
  :turns_early       => "An early turn"
  :imagines_turns    => "Imagining a turn"
  :overdoes_rises    => "Exaggerating a rise"
  :overdoes_falls    => "Exaggerating a fall"
  :plays_down_change => "Playing down change"
  :goes_wrong_way    => "The wrong direction"
  :aims_high         => "Too high"
  :aims_low          => "Too low"
}

// For the teacher, when a student makes it on two charts or more.
pub table as_habit(habit: Habit) -> Str {
  :misses_turns      => "Missing turns"
  :turns_late        => "Late turns"
  :turns_early       => "Early turns"
  :imagines_turns    => "Imagining turns"
  :overdoes_rises    => "Exaggerating rises"
  :overdoes_falls    => "Exaggerating falls"
  :plays_down_change => "Playing down change"
  :goes_wrong_way    => "The wrong direction"
  :aims_high         => "Guessing too high"
  :aims_low          => "Guessing too low"
}
