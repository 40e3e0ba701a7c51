// The screen on which a teacher collects her class's sketches, and projects them.
import ./board { Board }
import ./classroom
import ./handout
import ./inbox { Inbox }
import ./masthead { Masthead }
import ./rules/lesson { Lesson }
import ./rules/plan { Plan }
import ./saltmere
import ./sections { go_to }
import ./students { Students }
import ./teacher

// `excuse` says why the lesson has no charts.
data Viewed { lesson: Lesson, excuse: Text? = none }

fn own_lesson(plan: Plan) -> Viewed {
  nothing = Lesson("", "", [])
  match handout.offer(plan) {
    :ready(_, lesson) => Viewed { lesson }
    :empty => Viewed { lesson: nothing, excuse: "Your lesson has no charts yet." }
    :refused(message) => Viewed { lesson: nothing, excuse: "Your lesson can’t be shown. {message}" }
  }
}

pub view Results(is_own: Bool) {
  var visits = 1

  live viewed = if is_own {
    own_lesson(teacher.current)
  } else {
    Viewed { lesson: saltmere.article }
  }

  live strays = classroom.current.count_strays(@viewed.lesson.passages.map(it => it.series))

  // Going back from another site can bring the page back just as it was left.
  task cover_on_leaving {
    loop {
      await Window.wait_for(["pagehide"])
      @visits += 1
    }
  }

  <Masthead>
    <nav aria-label="Charts">
      for i, _ in @viewed.lesson.passages key i {
        <button class="plain" aria-label="Chart {i + 1}" on.click={go_to(:chart(i + 1))}>
          "{i + 1}"
        </button>
      }
      <button class="plain" on.click={go_to(:students)}>"Students"</button>
    </nav>
    <a href="#teach">"For teachers"</a>
  </Masthead>
  <main id="top" tabindex="-1" class="article results">
    <header class="opening">
      <div>
        <h1>"Class results"</h1>
        <p>
          "Paste in what your students hand in, and then uncover each chart as you discuss it. The class stays in this browser."
        </p>
      </div>
    </header>
    <nav class="row lessons" aria-label="Lesson in view">
      <a class="button" href="#class" aria-current={if is_own { "false" } else { "page" }}>
        "Saltmere"
      </a>
      <a class="button" href="#class=own" aria-current={if is_own { "page" } else { "false" }}>
        "My lesson"
      </a>
      if @strays > 0 {
        <span class="muted strays">
          "{@strays.with_noun("sketch fits", "sketches fit")} no chart in view, and will be kept."
        </span>
      }
    </nav>
    <Inbox lesson={@viewed.lesson}/>
    if @viewed.excuse is some(excuse) { <p class="alert warning" role="status">{excuse}</p> }
    <Discussion key="{is_own} {@visits}" lesson={@viewed.lesson}/>
  </main>
}

// A chart that's given another series is another chart, and starts covered.
view Discussion(lesson: Lesson) {
  // It's a student's key in the roster.
  var chosen: Text? = none

  task forget_once_removed {
    run while @chosen is some(student) and not classroom.current.students.has(student)

    @chosen = none
  }

  <div>
    for i, passage in lesson.passages key passage.series {
      <Board number={i + 1} passage={passage} chosen_key={@chosen}/>
    }
    <Students lesson={lesson} chosen={edit @chosen}/>
  </div>
}
