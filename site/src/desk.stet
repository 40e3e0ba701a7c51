// The teacher's screen, where she builds a lesson from her own series.
import browser
import icons { Icon }
import router
import extra/sortable { Sortable }
import ./chart_form { ChartForm }
import ./copying { copy_and_tell }
import ./handout
import ./masthead { Masthead }
import ./rules/plan { Draft }
import ./teacher

pub view Desk() {
  // A student may be the one who opens the desk, so a filled form shows only where it's asked for.
  var is_unfolded = false

  task fold_once_empty {
    run while @is_unfolded and teacher.draft.is_empty()

    @is_unfolded = false
  }

  // Going back from another site can bring the page back just as it was left.
  task fold_on_leaving {
    run while @is_unfolded

    await Window.wait_for(["pagehide"])
    @is_unfolded = false
  }

  fn unfold() {
    @is_unfolded = true
    Window.focus("rows")
  }

  fn write(typed: Draft) {
    teacher.set_draft(typed)
    @is_unfolded = true
  }

  <Masthead><a href="#">"Back to Saltmere"</a></Masthead>
  <main id="top" tabindex="-1" class="article desk">
    <header class="opening">
      <div>
        <h1>"Make your own lesson"</h1>
        <p>
          "Paste in any series that goes by years, and give your class the link. Nothing is uploaded: your work stays in this browser, and the link carries the whole lesson."
        </p>
      </div>
      <a class="button" href="#class"><Icon name={icons.users}/>"Class results"</a>
    </header>
    <section class="sheet-of-paper">
      <h2>
        if teacher.draft.id is none { "Add a chart" } else { "Edit a chart" }
      </h2>
      if @is_unfolded or teacher.draft.is_empty() {
        <ChartForm on.write={write(value)}/>
      } else {
        <div class="row folded">
          <button on.click={unfold()}>"Continue your chart"</button>
          <span class="muted">"It’s folded away, so that students don’t see its answer."</span>
        </div>
      }
    </section>
    <section class="sheet-of-paper stack">
      <h2>"Your lesson"</h2>
      <ChartList on.open={if await teacher.open_draft(value) { unfold() }}/>
      <Settings/>
      <Sharing/>
    </section>
  </main>
}

view Sharing() {
  live offer = handout.offer(teacher.current)

  match @offer {
    :ready(code, lesson) => <LinkButtons code={code} size={lesson.passages.size}/>
    :empty => {}
    :refused(message) => <p class="alert warning" role="status">{message}</p>
  }
}

view LinkButtons(code: Str, size: Int) {
  action copy_link() {
    skip if running

    await copy_and_tell(
      "{window.origin}{router.url.cut('#').0}#lesson={code}",
      "If you change the lesson, copy its link again.",
      other_way: "Try it as a student, and copy the address there.",
    )
  }

  <div class="row">
    <button class="primary" on.click={copy_link()}>
      <Icon name={icons.link}/>"Copy the link for students"
    </button>
    <a class="button" href="#lesson={code}">
      <Icon name={icons.pencil_line}/>"Try it as a student"
    </a>
    <span class="muted size">
      "{size.with_noun("chart", "charts")}."
      if size == 1 { " It takes two to find a habit." }
    </span>
  </div>
}

view ChartList(on.open: Draft) {
  if teacher.current.charts.is_empty() {
    <p class="muted">"The charts that you add will be listed here."</p>
  } else {
    <Sortable
      items={teacher.current.charts}
      id={chart => chart.id}
      name={chart => chart.title}
      label="Your charts"
      on.move={teacher.move_chart(value)}
    >
      view row(chart) {
        <div class="row planned">
          <strong>{chart.title}</strong>
          <button class="ghost small end" aria-label="Edit {chart.title}" on.click={on.open(chart)}>
            "Edit"
          </button>
          <button
            class="ghost small"
            aria-label="Remove {chart.title}"
            on.click={teacher.remove_chart(chart)}
          >
            <Icon name={icons.trash_2}/>
          </button>
        </div>
      }
    </Sortable>
  }
}

view Settings() {
  live plan = teacher.current

  <label>
    <input
      type="checkbox"
      checked={@plan.has_saltmere}
      on.change={teacher.set_has_saltmere(checked)}
    />
    "Begin with the six Saltmere charts"
  </label>
  <label>
    "Lesson title"
    <input
      placeholder={handout.default_title}
      value={@plan.title}
      on.input={teacher.set_title(value)}
    />
  </label>
  <label>
    "Introduction"
    <textarea
      placeholder={handout.default_introduction}
      value={@plan.introduction}
      on.input={teacher.set_introduction(value)}
    ></textarea>
  </label>
}
