// How many of a class's students made each kind of mistake, and how many have each habit.
import extra/text_order
import ./habits { Habit }
import ./lesson { Lesson }
import ./names { Name }
import ./review { Review }
import ./roster { Roster }

pub data Count { key habit: Habit, students: Size }

// The commonest comes first, and a tie goes by the order of `Habit`, as in the closing section.
spec fn are_ranked(counts: [Count]) -> Bool {
  (every count in counts { count.students > 0 }) and every i in 1..counts.size {
    (earlier, later) = (counts[i - 1], counts[i])
    earlier.students > later.students
      or (earlier.students == later.students and Int(earlier.habit) < Int(later.habit))
  }
}

// `students` is what the list says of a habit, or it's zero and the habit is left out.
spec fn gives(counts: [Count], habit: Habit, students: Int) -> Bool {
  (every count in counts { count.habit != habit or count.students == students })
    and (students == 0 or any count in counts { count.habit == habit })
}

// `reviews` are the students' own, of one chart.
pub fn mistakes(reviews: [Review?]) -> List<Count> {
  claim are_ranked(result)
  claim every habit: Habit {
    gives(result, habit, reviews.count(review => habit.appears_in(review)))
  }

  ranked(Habit.all.map(habit => reviews.count(review => habit.appears_in(review))))
}

// How one student did on a lesson. `student` is their key in the roster.
pub type Standing {
  pub readonly student: Text,
  pub readonly name: Name,
  pub readonly reviews: List<Review?>,
  pub readonly habits: List<Habit>,
}
  // They're the habits that the closing section finds in these reviews.
  claim @habits == habits_in(@reviews)

fn habits_in(reviews: [Review?]) -> List<Habit> {
  habits.find(reviews).map(pattern => pattern.habit)
}

fn Standing.new(student: Str, name: Name, take reviews: List<Review?>) -> Standing {
  found = habits_in(reviews)
  Standing { student, name, reviews, habits: found }
}

pub fn Standing.charts(self) -> Size { @reviews.count(review => review is not none) }

// They're in order of name.
pub fn standings(roster: Roster, lesson: Lesson) -> List<Standing> {
  // Each student is there once, with their own reviews.
  claim result.size == roster.students.size
  claim every student, _ in roster.students {
    any it in result { it.student == student }
  }

  claim every it in result {
    roster.students.get(it.student) == it.name
      and it.reviews.size == lesson.passages.size
      and every i, passage in lesson.passages {
        it.reviews[i]?.outcome == roster.outcome(it.student, passage.series)
      }
  }

  roster.students.keys().sorted_by(student => text_order.sort_key(student)).map(student => {
    Standing(
      student,
      roster.students.get(student) else panic("it's a key"),
      roster.reviews(student, lesson),
    )
  })
}

pub fn class_habits(everyone: [Standing]) -> List<Count> {
  claim are_ranked(result)
  claim every habit: Habit {
    gives(result, habit, everyone.count(standing => standing.habits.has(habit)))
  }

  ranked(Habit.all.map(habit => everyone.count(standing => standing.habits.has(habit))))
}

// `counts` goes with `Habit.all`.
fn ranked(counts: [Size]) -> List<Count> {
  require counts.size == Habit.all.size
  claim are_ranked(result)
  claim every habit: Habit { gives(result, habit, counts[Int(habit)]) }

  Habit.all
    .map(habit => Count { habit, students: counts[Int(habit)] })
    .filter(count => count.students > 0)
    .sorted_by(count => -Int(count.students))
}
