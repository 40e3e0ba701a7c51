// One chart of the class's, which is covered until the teacher uncovers it.
import ./classroom
import ./frame { Frame }
import ./plot { Plot }
import ./rules/lesson { Passage }
import ./uncovered { Uncovered }

// She can go back to any stage, but forward only to the next.
table Stage | label: Str {
  covered   | "Covered"
  lines     | "Class’s lines"
  answer    | "Real line"
}

pub view Board(number: Int, passage: Passage, chosen_key: Text?) {
  var stage = Stage.covered

  live count = classroom.current.count_drawn(passage.series)

  // Otherwise the next paste would uncover it.
  task cover_once_empty {
    run while @stage != :covered and @count == 0

    @stage = :covered
  }

  <section
    class="board sheet-of-paper"
    id="chart-{number}"
    tabindex="-1"
    aria-label={passage.title}
  >
    <header>
      <div>
        <span class="kicker">
          "Chart {number} · Drawn by {@count.with_noun("student", "students")}"
        </span>
        <h2>{passage.title}</h2>
      </div>
      <div class="segmented" role="group" aria-label="Uncover chart {number}">
        for choice in Stage.all {
          <button
            aria-pressed={choice == @stage}
            disabled={Int(choice) > if @count == 0 { 0 } else { Int(@stage) + 1 }}
            on.click={@stage = choice}
          >
            {choice.label}
          </button>
        }
      </div>
    </header>
    <figure>
      <figcaption>{passage.measure}</figcaption>
      if @stage != :covered and @count > 0 {
        <Uncovered
          number={number}
          passage={passage}
          shows_answer={@stage == :answer}
          chosen_key={chosen_key}
        />
      } else {
        <Plot series={passage.series} unit={passage.unit}>
          <p class="invitation" style.left="{Frame(passage.series).hidden_from()}%">
            if @count == 0 { "Nobody has handed this in" } else { "What did the class draw?" }
          </p>
        </Plot>
      }
    </figure>
  </section>
}
