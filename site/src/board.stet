// One chart of the class's, which is covered until the teacher uncovers it.
import ./classroom
import ./findings { Findings }
import ./frame { Frame }
import ./marks { Marks }
import ./numbers { Numbers }
import ./plot { Layer, Plot }
import ./rules/lesson { Passage }
import ./rules/middle
import ./rules/review { Review }
import ./rules/roster { Roster }
import ./rules/sketch { Outcome }
import ./rules/tally
import ./rules/wording { Aspect }

// She can go back to any stage, but forward only to the next.
table Stage | label: Str {
  covered   | "Covered"
  lines     | "Class’s lines"
  answer    | "Real line"
}

pub view Board(number: Int, passage: Passage, chosen: Text?) {
  var stage = Stage.covered

  live count = classroom.current.count_drawn(passage.series)

  // Otherwise the next paste would uncover it.
  task cover_once_empty {
    run while @stage != :covered and @count == 0

    @stage = :covered
  }

  <section
    class="board sheet-of-paper"
    id="chart-{number}"
    tabindex="-1"
    aria-label={passage.title}
  >
    <header>
      <div>
        <span class="kicker">
          "Chart {number} · Drawn by {@count.with_noun("student", "students")}"
        </span>
        <h2>{passage.title}</h2>
      </div>
      <div class="segmented" role="group" aria-label="Uncover chart {number}">
        for choice in Stage.all {
          <button
            aria-pressed={choice == @stage}
            disabled={Int(choice) > if @count == 0 { 0 } else { Int(@stage) + 1 }}
            on.click={@stage = choice}
          >
            {choice.label}
          </button>
        }
      </div>
    </header>
    <figure>
      <figcaption>{passage.measure}</figcaption>
      if @stage != :covered and @count > 0 {
        <Uncovered
          number={number}
          passage={passage}
          shows_answer={@stage == :answer}
          chosen={chosen}
        />
      } else {
        <Plot series={passage.series} unit={passage.unit}>
          <p class="invitation" style.left="{Frame(passage.series).hidden_from()}%">
            if @count == 0 { "Nobody has handed this in" } else { "What did the class draw?" }
          </p>
        </Plot>
      }
    </figure>
  </section>
}

// `outcome` is none if the student didn't hand this chart in.
data Chosen { name: Text, outcome: Outcome? }

fn look_up(roster: Roster, student: Str, passage: Passage) -> Chosen? {
  Chosen {
    name: try roster.students.get(student),
    outcome: roster.outcome(student, passage.series),
  }
}

type Whose = class | student

view Uncovered(number: Int, passage: Passage, shows_answer: Bool, chosen: Text?) {
  var marked: (Whose, Aspect)? = none

  live frame = Frame(passage.series)
  live outcomes = classroom.current.outcomes(passage.series)
  live typical = middle.line(@outcomes)
  live verdict = if shows_answer { @typical.map(it => Review(it)) } else { none }
  live picked = if chosen is some(student) {
    look_up(classroom.current, student, passage)
  } else {
    none
  }

  live own_verdict = if shows_answer and @picked?.outcome is some(own) {
    some(Review(own))
  } else {
    none
  }

  fn marked_for(whose: Whose) -> Aspect? {
    if @marked is some((owner, aspect)) and owner == whose { aspect } else { none }
  }

  fn mark(whose: Whose, aspect: Aspect) {
    @marked = (whose, aspect)
    Window.scroll_into_view("plot-{number}")
  }

  middle_points = @typical?.drawn_points() else return

  <Plot series={passage.series} unit={passage.unit}>
    <Layer id="plot-{number}" class.crowded={@outcomes.size > 40} aria-hidden="true">
      for i, outcome in @outcomes key i {
        <polyline class="line student" points={@frame.trace(outcome.drawn_points())}/>
      }
    </Layer>
    <Layer role="img" aria-label="The middle line: {plot.spoken(middle_points[1..], passage.unit)}">
      <polyline class="line middle" points={@frame.trace(middle_points)}/>
    </Layer>
    if @verdict is some(review) {
      <Layer class="sweeping" aria-hidden="true">
        <polyline class="line real" points={@frame.trace(review.outcome.real_points())}/>
      </Layer>
    }
    if @picked?.outcome is some(own) {
      <Layer aria-hidden="true">
        <polyline class="line chosen" points={@frame.trace(own.drawn_points())}/>
      </Layer>
    }
    if @verdict is some(review) and marked_for(:class) is some(aspect) {
      <Marks frame={@frame} review={review} aspect={aspect}/>
    }
    if @own_verdict is some(review) and marked_for(:student) is some(aspect) {
      <div class="own"><Marks frame={@frame} review={review} aspect={aspect}/></div>
    }
  </Plot>
  <p class="key">
    <span class="student">"Each student"</span>
    <span class="middle">"The class’s middle line"</span>
    if shows_answer { <span class="real">"What happened"</span> }
    if @picked is some(student) {
      <span class="chosen">
        if student.outcome is none {
          "{student.name} didn’t hand this in"
        } else {
          "{student.name}"
        }
      </span>
    }
  </p>
  <div aria-live="polite">
    if @verdict is some(review) {
      <div class="verdict">
        <Findings
          review={review}
          unit={passage.unit}
          marked={marked_for(:class)}
          voice={wording.of_class}
          on.mark={mark(:class, value)}
        />
        <Mistakes outcomes={@outcomes}/>
        if @picked is some(student) and @own_verdict is some(own) {
          <div class="own">
            <h3>"{student.name}’s findings"</h3>
            <Findings
              review={own}
              unit={passage.unit}
              marked={marked_for(:student)}
              voice={wording.of_student(student.name)}
              on.mark={mark(:student, value)}
            />
          </div>
        }
        if not passage.explanation.is_empty() {
          <p class="explanation"><strong>"What happened. "</strong>{passage.explanation}</p>
        }
        <Numbers outcome={review.outcome} measure={passage.measure} drawer="Middle line"/>
      </div>
    }
  </div>
}

view Mistakes(outcomes: [Outcome]) {
  live counts = tally.mistakes(outcomes.map(outcome => some(Review(outcome))))

  <div class="mistakes">
    <h3>"The students’ own mistakes"</h3>
    if @counts.is_empty() { <p>"Nobody made one here."</p> }
    <ul class="counts">
      for count in @counts {
        <li>
          "{tally.mistake_name(count.habit)}: "
          <strong>"{count.students} of {outcomes.size}"</strong>
        </li>
      }
    </ul>
  </div>
}
