// One passage of the article, with its chart.
import ./answer { Answer }
import ./drawing { Drawing }
import ./reader
import ./rules/lesson { Passage }
import ./rules/review { Review }

pub view Chapter(number: Int, passage: Passage, review: Review?) {
  var began_hidden = review is none

  // The findings will appear under the chart, so make room for them.
  fn lock_in() {
    reader.take_step(passage.series, :reveal)
    Window.scroll_to("figure-{number}")
  }

  <section class="chapter" id="chart-{number}" tabindex="-1" aria-label={passage.title}>
    <div class="prose">
      <p class="kicker">"Chart {number}"</p>
      <h2>{passage.title}</h2>
      <p>{passage.story}</p>
    </div>
    <figure
      id="figure-{number}"
      class="sheet-of-paper"
      class.revealed={review is not none}
      tabindex="-1"
    >
      <figcaption>{passage.measure}</figcaption>
      if review is some(found) {
        <Answer number={number} passage={passage} review={found} is_fresh={@began_hidden}/>
      } else {
        <Drawing
          saved={reader.book.sketch(passage.series)}
          unit={passage.unit}
          on.reveal={lock_in()}
        />
      }
    </figure>
  </section>
}
