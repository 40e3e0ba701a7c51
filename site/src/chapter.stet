// One passage of the article, with its chart.
import ./drawing { Drawing }
import ./reader
import ./rules/lesson { Passage }

pub view Chapter(number: Int, passage: Passage) {
  live sketch = reader.book.sketch(passage.series)

  <section class="chapter" id="chart-{number}" tabindex="-1" aria-label={passage.title}>
    <div class="prose">
      <p class="kicker">"Chart {number}"</p>
      <h2>{passage.title}</h2>
      <p>{passage.story}</p>
    </div>
    <figure class="sheet-of-paper">
      <figcaption>{passage.measure}</figcaption>
      <Drawing saved={@sketch} unit={passage.unit}/>
    </figure>
  </section>
}
