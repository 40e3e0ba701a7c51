// A chart of the class's once it's uncovered: their lines, and then the real one and the findings.
import ./classroom
import ./explanation { Explanation }
import ./findings { Findings }
import ./frame { Frame }
import ./marks { Marks }
import ./numbers { Numbers }
import ./plot { Layer, Plot }
import ./rules/habit_words
import ./rules/lesson { Passage }
import ./rules/middle
import ./rules/review { Review }
import ./rules/roster { Roster }
import ./rules/sketch { Outcome, Series }
import ./rules/tally
import ./rules/wording { Aspect, Voice }

// Any more lines would run together into a blot, so they're then drawn thinner and fainter.
const most_uncrowded_lines = 40

// The student whose line is picked out. `outcome` is none if they didn't hand this chart in.
data Chosen { name: Text, outcome: Outcome? }

fn look_up(roster: Roster, chosen_key: Text?, series: Series) -> Chosen? {
  key = try chosen_key
  Chosen { name: try roster.students.get(key), outcome: roster.outcome(key, series) }
}

// Two lines get findings: the class's middle line, and the chosen student's.
type Subject = middle | chosen

data Judged { subject: Subject, voice: Voice, review: Review }

fn judge_middle(line: Outcome?) -> Judged? {
  Judged { subject: :middle, voice: wording.of_class, review: Review(try line) }
}

fn judge_chosen(chosen: Chosen?) -> Judged? {
  voice = wording.of_student(try chosen?.name)
  Judged { subject: :chosen, voice, review: Review(try chosen?.outcome) }
}

// The one finding, of either line, that's shown on the chart.
data Marked { subject: Subject, aspect: Aspect }

fn Judged.aspect_in(self, marked: Marked?) -> Aspect? {
  if marked?.subject == @subject { marked?.aspect } else { none }
}

// `chosen_key` is a student's key in the roster.
pub view Uncovered(number: Int, passage: Passage, shows_answer: Bool, chosen_key: Text?) {
  var marked: Marked? = none

  live frame = Frame(passage.series)
  live outcomes = classroom.current.outcomes(passage.series)
  live maybe_middle = middle.line(@outcomes)
  live chosen = look_up(classroom.current, chosen_key, passage.series)
  live judged_middle = if shows_answer { judge_middle(@maybe_middle) } else { none }
  live judged_chosen = if shows_answer { judge_chosen(@chosen) } else { none }

  fn mark(finding: Marked) {
    @marked = finding
    Window.scroll_into_view("plot-{number}")
  }

  middle_line = @maybe_middle else return

  <Plot series={passage.series} unit={passage.unit}>
    <ClassLines
      number={number}
      frame={@frame}
      outcomes={@outcomes}
      middle_line={middle_line}
      unit={passage.unit}
    />
    if shows_answer {
      <Layer class="sweeping" aria-hidden="true">
        <polyline class="line real" points={@frame.trace(middle_line.real_points())}/>
      </Layer>
    }
    if @chosen?.outcome is some(line) {
      <Layer aria-hidden="true">
        <polyline class="line chosen" points={@frame.trace(line.drawn_points())}/>
      </Layer>
    }
    <MarksOn line={@judged_middle} frame={@frame} marked={@marked}/>
    <MarksOn line={@judged_chosen} frame={@frame} marked={@marked}/>
  </Plot>
  <Key chosen={@chosen} shows_answer={shows_answer}/>
  <div aria-live="polite">
    if @judged_middle is some(judged) {
      <div class="verdict">
        <FindingsOn line={judged} unit={passage.unit} marked={@marked} on.mark={mark(value)}/>
        <Mistakes outcomes={@outcomes}/>
        if @chosen is some(chosen) and @judged_chosen is some(line) {
          <div class="own">
            <h3>"{chosen.name}’s findings"</h3>
            <FindingsOn line={line} unit={passage.unit} marked={@marked} on.mark={mark(value)}/>
          </div>
        }
        <Explanation words={passage.explanation}/>
        <Numbers outcome={middle_line} measure={passage.measure} drawer="Middle line"/>
      </div>
    }
  </div>
}

view ClassLines(number: Int, frame: Frame, outcomes: [Outcome], middle_line: Outcome, unit: Str) {
  live middle_points = middle_line.drawn_points()

  <Layer id="plot-{number}" class.crowded={outcomes.size > most_uncrowded_lines} aria-hidden="true">
    for i, outcome in outcomes key i {
      <polyline class="line student" points={frame.trace(outcome.drawn_points())}/>
    }
  </Layer>
  <Layer role="img" aria-label="The middle line: {plot.spoken(@middle_points[1..], unit)}">
    <polyline class="line middle" points={frame.trace(@middle_points)}/>
  </Layer>
}

view Key(chosen: Chosen?, shows_answer: Bool) {
  <p class="key">
    <span class="student">"Each student"</span>
    <span class="middle">"The class’s middle line"</span>
    if shows_answer { <span class="real">"What happened"</span> }
    if chosen?.name is some(name) {
      <span class="chosen">
        if chosen?.outcome is none { "{name} didn’t hand this in" } else { "{name}" }
      </span>
    }
  </p>
}

view MarksOn(line: Judged?, frame: Frame, marked: Marked?) {
  if line is some(judged) and judged.aspect_in(marked) is some(aspect) {
    <div class.own={judged.subject == :chosen}>
      <Marks frame={frame} review={judged.review} aspect={aspect}/>
    </div>
  }
}

view FindingsOn(line: Judged, unit: Str, marked: Marked?, on.mark: Marked) {
  <Findings
    review={line.review}
    unit={unit}
    marked={line.aspect_in(marked)}
    voice={line.voice}
    on.mark={on.mark(Marked { subject: line.subject, aspect: value })}
  />
}

view Mistakes(outcomes: [Outcome]) {
  live counts = tally.mistakes(outcomes.map(outcome => some(Review(outcome))))

  <div class="mistakes">
    <h3>"The students’ own mistakes"</h3>
    if @counts.is_empty() { <p>"Nobody made one here."</p> }
    <ul class="counts">
      for count in @counts {
        <li>
          "{habit_words.as_mistake(count.habit)}: "
          <strong>"{count.students} of {outcomes.size}"</strong>
        </li>
      }
    </ul>
  </div>
}
