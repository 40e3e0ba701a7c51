// The teacher's screen, where she builds a lesson from her own series.
import icons { Icon }
import ./chart_form { ChartForm }
import ./handout
import ./masthead { Masthead }
import ./teacher

pub view Desk() {
  <Masthead><a href="#">"Back to Saltmere"</a></Masthead>
  <main class="article desk">
    <header class="opening">
      <div>
        <h1>"Make your own lesson"</h1>
        <p>
          "Paste in any series that goes by years, and give your class the link. Nothing is uploaded: your work stays in this browser, and the link carries the whole lesson."
        </p>
      </div>
    </header>
    <section class="sheet-of-paper">
      <h2>
        if teacher.draft.id is none { "Add a chart" } else { "Edit a chart" }
      </h2>
      <ChartForm/>
    </section>
    <section class="sheet-of-paper stack">
      <h2>"Your lesson"</h2>
      <Sharing/>
    </section>
  </main>
}

view Sharing() {
  live code = handout.pack(teacher.current)
  live size = handout.unpack(@code)?.passages.size else 0

  if @size > 0 {
    <div class="row">
      <a class="button" href="#lesson={@code}">
        <Icon name={icons.pencil_line}/>"Try it as a student"
      </a>
      <span class="muted size">
        "{@size.with_noun("chart", "charts")}."
        if @size == 1 { " It takes two to find a habit." }
      </span>
    </div>
  }
}
