// A chart after its reveal. The real line unrolls, and then the findings appear.
import ./comparison { Lines, Readout }
import ./explanation { Explanation }
import ./findings { Findings }
import ./frame { Frame }
import ./marks { Marks }
import ./numbers { Numbers }
import ./plot { Layer, Plot }
import ./reader
import ./rules/lesson { Passage }
import ./rules/review { Review }
import ./rules/wording { Aspect }

const unroll_ms = 1800.0

// A chart that was revealed on an earlier visit isn't `is_fresh`, and doesn't unroll again.
pub view Answer(number: Int, passage: Passage, review: Review, is_fresh: Bool) {
  var progress = if is_fresh and not prefers_stillness() { 0.0 } else { 1.0 }
  var pointer_x: F64? = none
  var marked = if review.timings.is_empty() { Aspect.level } else { Aspect.timing }

  live outcome = review.outcome
  live earlier = reader.book.earlier_outcomes(passage.series)
  live frame = Frame(passage.series)
  live edge = 100.0 - (1.0 - @progress) * (100.0 - @frame.hidden_from())
  live is_unrolled = @progress >= 1.0
  live year = if @is_unrolled and @pointer_x is some(x) {
    some(@frame.nearest_year(passage.series.missing_years(), x))
  } else {
    passage.series.missing_years().last_where(it => @frame.x(it) <= @edge)
  }

  task unroll {
    run while not @is_unrolled

    began = await Window.next_frame()
    loop {
      now = await Window.next_frame()
      @progress = min((now - began) / unroll_ms, 1.0)
    }
  }

  fn mark(aspect: Aspect) {
    @marked = aspect
    Window.scroll_into_view("plot-{number}")
  }

  <Plot series={passage.series} unit={passage.unit}>
    <Layer aria-hidden="true">
      for i, other in @earlier key i {
        <polyline class="line earlier" points={@frame.trace(other.drawn_points())}/>
      }
    </Layer>
    <Lines frame={@frame} outcome={@outcome} edge={@edge}/>
    if @is_unrolled {
      <Marks frame={@frame} review={review} aspect={@marked}/>
    }
    if @year is some(year) {
      <Readout frame={@frame} reading={@outcome.reading_in(year)} unit={passage.unit}/>
    }
    <div
      id="plot-{number}"
      class="layer"
      on.pointermove={@pointer_x = plot.place_of(event).0}
      on.pointerleave={@pointer_x = none}
    ></div>
  </Plot>
  if not @earlier.is_empty() {
    <p class="footnote">
      "In gray: what {@earlier.size.with_noun("earlier reader", "earlier readers")} drew in this browser."
    </p>
  }
  <div aria-live="polite">
    if @is_unrolled {
      <div class="verdict">
        <Findings review={review} unit={passage.unit} marked={@marked} on.mark={mark(value)}/>
        <Explanation words={passage.explanation}/>
        <Numbers outcome={@outcome} measure={passage.measure}/>
      </div>
    }
  </div>
}

fn prefers_stillness() -> Bool { Window.matches_media("(prefers-reduced-motion: reduce)") }
