// One chart of the class's, which is covered until the teacher uncovers it.
import ./classroom
import ./frame { Frame }
import ./plot { Layer, Plot }
import ./rules/lesson { Passage }
import ./rules/middle

pub view Board(number: Int, passage: Passage) {
  var is_uncovered = false

  live count = classroom.current.count_drawn(passage.series)

  // Otherwise the next paste would uncover it.
  task cover_once_empty {
    run while @is_uncovered and @count == 0

    @is_uncovered = false
  }

  // Going back from another site can bring the page back just as it was left.
  task cover_on_leaving {
    run while @is_uncovered

    await Window.wait_for(["pagehide"])
    @is_uncovered = false
  }

  <section
    class="board sheet-of-paper"
    id="chart-{number}"
    tabindex="-1"
    aria-label={passage.title}
  >
    <header>
      <div>
        <span class="kicker">
          "Chart {number} · Drawn by {@count.with_noun("student", "students")}"
        </span>
        <h2>{passage.title}</h2>
      </div>
      <div class="segmented" role="group" aria-label="Uncover chart {number}">
        <button aria-pressed={not @is_uncovered} on.click={@is_uncovered = false}>"Covered"</button>
        <button aria-pressed={@is_uncovered} disabled={@count == 0} on.click={@is_uncovered = true}>
          "Class’s lines"
        </button>
      </div>
    </header>
    <figure>
      <figcaption>{passage.measure}</figcaption>
      if @is_uncovered and @count > 0 {
        <Uncovered passage={passage}/>
      } else {
        <Plot series={passage.series} unit={passage.unit}>
          <p
            class="invitation"
            style.left="{Frame(passage.series).x(passage.series.anchor().year)}%"
          >
            if @count == 0 { "Nobody has handed this in" } else { "What did the class draw?" }
          </p>
        </Plot>
      }
    </figure>
  </section>
}

view Uncovered(passage: Passage) {
  live frame = Frame(passage.series)
  live outcomes = classroom.current.outcomes(passage.series)

  typical = middle.line(@outcomes) else return

  <Plot series={passage.series} unit={passage.unit}>
    <Layer class.crowded={@outcomes.size > 40} aria-hidden="true">
      for i, outcome in @outcomes key i {
        <polyline class="line student" points={@frame.trace(outcome.drawn_points())}/>
      }
    </Layer>
    <Layer
      role="img"
      aria-label="The middle line: {plot.spoken(typical.drawn_points()[1..], passage.unit)}"
    >
      <polyline class="line middle" points={@frame.trace(typical.drawn_points())}/>
    </Layer>
  </Plot>
  <p class="key">
    <span class="student">"Each student"</span>
    <span class="middle">"The class’s middle line"</span>
  </p>
}
