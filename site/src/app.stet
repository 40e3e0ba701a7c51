// Draw the Trend First: an article whose charts the reader has to finish before seeing the truth.
import router
import site
import widgets/dialog
import widgets/toasts
import ./article { Article }
import ./classroom
import ./desk { Desk }
import ./handout
import ./reader
import ./results { Results }
import ./rules/notebook { Notebook }
import ./rules/roster { Roster }
import ./rules/sketch { Sketch }
import ./saltmere
import ./sections { go_to }
import ./teacher

const config = site.Config { base: "./" }

// The notebook's methods keep a revealed guess, and no handler makes a new one to replace it.
claim never uses Notebook.new

// Nor can a handler save another over it. Each of these is one line long, since it's let off all
// that it calls. A new control goes through one of them, and doesn't join the list.
claim never uses Storage.set except [
  reader.take_step,
  reader.sign,
  reader.hand_on,
  teacher.set_draft,
  teacher.change_plan,
  classroom.change_roster,
]

// Handing over can't be undone, so the reader has to agree to it.
claim before Notebook.hand_on(_) { dialog.confirm returned true }

// So does the teacher before she loses a student or the class, and no handler makes a new class.
claim before Roster.remove(_, _) { dialog.confirm returned true }
claim before Roster.clear(_) { dialog.confirm returned true }
claim never uses Roster.new

// Collecting never changes the charts of whoever reads in this browser: only the article can.
claim never uses reader.take_step except [Article]
claim never uses reader.hand_on except [Article]

// A reader's answer is only ever unlocked in the notebook, where the guess is then locked too.
claim never uses Sketch.reveal except [reader.take_step]

// The only other way to an answer is by a guess that's been handed in, and only the teacher's
// screen can take it.
claim never uses Sketch.handed_in except [Roster.outcome]
claim never uses Roster.outcome except [Results]

// The screen is chosen by what follows the #, so the page works in any folder of any host.
view Page() {
  live place = router.fragment()
  live lesson = match @place.strip_prefix("lesson=") {
    some(code) => handout.unpack(code)
    none => some(saltmere.article)
  }

  // A browser doesn't take a change of fragment for a new screen, so it would stay scrolled down.
  task start_at_the_top {
    restart on @place

    if router.arrival != :loaded { go_to(:top) }
  }

  if @place == "teach" {
    <Desk/>
  } else if @place is "class" | "class=own" {
    <Results is_own={@place == "class=own"}/>
  } else if @lesson is some(lesson) {
    <Article key="{reader.book.reader} {@place}" lesson={lesson}/>
  } else {
    <BrokenLink/>
  }
  <dialog.ConfirmDialog/>
  <toasts.ToastList/>
}

view BrokenLink() {
  <main class="flow narrow">
    <h1>"This link is incomplete"</h1>
    <p>
      "A lesson’s link is long, and part of this one is missing. Ask your teacher to send it again."
    </p>
    <p><a href="#">"Read about Saltmere instead"</a></p>
  </main>
}
