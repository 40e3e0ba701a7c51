// The end of the article, where the sketches are laid side by side and their habits are named.
import icons { Icon }
import ./comparison { Lines }
import ./copying { copy_and_tell }
import ./frame { Frame }
import ./plot { Layer }
import ./reader
import ./rules/habit_words
import ./rules/habits { Pattern }
import ./rules/lesson { Lesson, Passage }
import ./rules/names
import ./rules/report
import ./rules/review { Review }
import ./rules/wording { Aspect }
import ./sections { go_to }

pub view Closing(lesson: Lesson, reviews: [Review?]) {
  var refusal: names.Refusal? = none

  live patterns = habits.find(reviews)

  task forget_refusal {
    restart on reader.book.name

    @refusal = none
  }

  action copy_report() {
    skip if running

    text = report.write(lesson, reader.book) catch problem {
      @refusal = problem
      Window.focus("name")
      return
    }

    await copy_and_tell(text, "Paste it wherever you hand in work.")
  }

  <section id="habits" tabindex="-1" aria-label="Your habits">
    <div class="prose">
      <p class="kicker">"In closing"</p>
      <h2>"Your habits of mind"</h2>
      <p class="summary">{report.summary(reviews)}</p>
      <ul class="habits">
        for pattern in @patterns {
          <HabitNote pattern={pattern} lesson={lesson} reviews={reviews}/>
        }
      </ul>
    </div>
    <div class="gallery">
      for i, passage in lesson.passages key i {
        <Thumbnail number={i + 1} passage={passage} review={reviews[i]}/>
      }
    </div>
    <Signature refusal={@refusal}/>
    if report.count_revealed(reviews) > 0 {
      <footer class="parting">
        <button class="primary" on.click={copy_report()}>
          <Icon name={icons.clipboard}/>"Copy my results"
        </button>
        <button on.click={if await reader.ask_to_hand_on() { go_to(:chart(1)) }}>
          <Icon name={icons.users}/>
          "Hand over to the next reader"
        </button>
      </footer>
    }
  </section>
}

// The browser mustn't offer the name to the next reader.
view Signature(refusal: names.Refusal?) {
  <div class="signature">
    <label>
      "Your name"
      <input
        id="name"
        autocomplete="off"
        aria-invalid={refusal is not none}
        aria-describedby="name-refusal"
        value={reader.book.name}
        on.input={reader.sign(value)}
      />
    </label>
    <p id="name-refusal" class="danger" role="alert">
      match refusal {
        some(:blank) => "Type your name first, so that your teacher knows whose results these are."
        some(:too_long) => "Shorten your name to {names.longest} characters or fewer."
        none => {}
      }
    </p>
  </div>
}

view HabitNote(pattern: Pattern, lesson: Lesson, reviews: [Review?]) {
  <li>
    <span class="kicker">{report.how_often(pattern, reviews)}</span>
    <h3>{habit_words.to_reader(pattern.habit)}</h3>
    <div>{habit_words.advice(pattern.habit)}</div>
    <div class="evidence">
      for chart in pattern.charts {
        <button class="link" on.click={go_to(:chart(chart + 1))}>
          {lesson.passages[chart].title}
        </button>
      }
    </div>
  </li>
}

view Thumbnail(number: Int, passage: Passage, review: Review?) {
  live frame = Frame(passage.series)

  <button class="plain thumbnail" on.click={go_to(:chart(number))}>
    <strong>"{number}. {passage.title}"</strong>
    <span class="miniature">
      if review is some(found) {
        <Lines frame={@frame} outcome={found.outcome}/>
      } else {
        <span class="unknown" style.left="{@frame.hidden_from()}%">"?"</span>
      }
      <Layer aria-hidden="true">
        <polyline class="line known" points={@frame.trace(passage.series.known_points())}/>
      </Layer>
    </span>
    if review is some(found) {
      for aspect in Aspect.all {
        note = wording.describe(found, aspect, passage.unit)
        <small class={if note.is_right { "hit" } else { "miss" }}>
          {note.headline}
        </small>
      }
    } else {
      <small>"Not revealed yet"</small>
    }
  </button>
}
