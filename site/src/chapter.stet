// One passage of the article, with its chart.
import ./answer { Answer }
import ./drawing { Drawing }
import ./reader
import ./rules/lesson { Passage }
import ./rules/review { Review }

pub view Chapter(number: Int, passage: Passage, review: Review?) {
  var began_hidden = review is none

  <section class="chapter" id="chart-{number}" tabindex="-1" aria-label={passage.title}>
    <div class="prose">
      <p class="kicker">"Chart {number}"</p>
      <h2>{passage.title}</h2>
      <p>{passage.story}</p>
    </div>
    <figure class="sheet-of-paper" class.revealed={review is not none} tabindex="-1">
      <figcaption>{passage.measure}</figcaption>
      if review is some(found) {
        <Answer passage={passage} review={found} is_fresh={@began_hidden}/>
      } else {
        <Drawing saved={reader.book.sketch(passage.series)} unit={passage.unit}/>
      }
    </figure>
  </section>
}
