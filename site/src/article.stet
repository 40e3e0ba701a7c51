// A lesson, as its reader sees it.
import ./chapter { Chapter }
import ./closing { Closing }
import ./masthead { Masthead }
import ./reader
import ./rules/lesson { Lesson }
import ./rules/review { Review }
import ./sections { go_to }
import ./skyline { Skyline }

pub view Article(lesson: Lesson) {
  live reviews = lesson.reviews(reader.book)

  <Masthead><Progress reviews={@reviews}/><a href="#teach">"For teachers"</a></Masthead>
  <main id="top" tabindex="-1" class="article">
    <header class="opening">
      <div>
        <h1>{lesson.title}</h1>
        <p>{lesson.introduction}</p>
      </div>
      <Skyline/>
    </header>
    for i, passage in lesson.passages key i {
      <Chapter number={i + 1} passage={passage} review={@reviews[i]}/>
    }
    <Closing lesson={lesson} reviews={@reviews}/>
  </main>
}

view Progress(reviews: [Review?]) {
  <nav aria-label="Charts">
    for i, review in reviews key i {
      is_done = review is not none
      <button
        class="plain"
        class.done={is_done}
        aria-label="Chart {i + 1}{if is_done { ", revealed" } else { "" }}"
        on.click={go_to(:chart(i + 1))}
      >
        "{i + 1}"
      </button>
    }
    <button
      class="plain"
      class.done={reviews.all(review => review is not none)}
      on.click={go_to(:habits)}
    >
      "Habits"
    </button>
  </nav>
}
