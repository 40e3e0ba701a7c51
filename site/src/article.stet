// A lesson, as its reader sees it.
import ./chapter { Chapter }
import ./closing { Closing }
import ./reader
import ./rules/lesson { Lesson }

pub view Article(lesson: Lesson) {
  live reviews = lesson.reviews(reader.book)

  <main class="article">
    <header class="opening">
      <h1>{lesson.title}</h1>
      <p>{lesson.introduction}</p>
    </header>
    for i, passage in lesson.passages key i {
      <Chapter number={i + 1} passage={passage} review={@reviews[i]}/>
    }
    <Closing lesson={lesson} reviews={@reviews}/>
  </main>
}
