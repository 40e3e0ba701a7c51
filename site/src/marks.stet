// Shows on the chart what a finding is talking about.
import browser
import ./frame { Frame }
import ./plot { Dot, Layer }
import ./rules/labels { Area, Label }
import ./rules/review { Review }
import ./rules/sketch { Outcome, Point }
import ./rules/timing { Timing }
import ./rules/turns { Turn }
import ./rules/wording { Aspect }

// In pixels, as answer.css has it.
const ring_width = 18

pub view Marks(frame: Frame, review: Review, aspect: Aspect) {
  <div class="marks" aria-hidden="true">
    match aspect {
      :level => <Averages frame={frame} review={review}/>
      :slope => <Slopes frame={frame} review={review}/>
      :timing => <Turns frame={frame} review={review}/>
    }
  </div>
}

pub table caption(aspect: Aspect) -> Str {
  :level  => "The flat bands are the two averages."
  :slope  => "The straight bands join the ends of each stretch."
  :timing => "A ring marks each turning point."
}

view Averages(frame: Frame, review: Review) {
  live ends = [review.outcome.years[review.outcome.anchor_position + 1], frame.last_year]

  fn flat_at(value: Int) -> Text { frame.trace(@ends.map(year => Point { year, value })) }

  <Layer>
    <polyline class="band real" points={flat_at(review.level.real_average)}/>
    <polyline class="band drawn" points={flat_at(review.level.drawn_average)}/>
  </Layer>
}

view Slopes(frame: Frame, review: Review) {
  <Layer>
    for i, stretch in review.stretches key i {
      ends = [stretch.from, stretch.to]
      real = ends.map(end => Point { year: end.year, value: end.real })
      drawn = ends.map(end => Point { year: end.year, value: end.drawn })
      <polyline class="band real" points={frame.trace(real)}/>
      <polyline class="band drawn" points={frame.trace(drawn)}/>
    }
  </Layer>
}

data Ring { turn: Turn, point: Point }

fn real_ring(finding: Timing) -> Ring? {
  turn = try finding.real()
  Ring { turn, point: Point { year: turn.first, value: turn.value } }
}

// A flat top may dip a little, so the height is read from the line.
fn drawn_ring(finding: Timing, outcome: Outcome) -> Ring? {
  turn = try finding.drawn()
  year = finding.flat_year(timing.leeway(outcome)) else turn.first
  Ring { turn, point: Point { year, value: outcome.reading_in(year).drawn } }
}

// Whether two years collide depends on the screen and the font, so both are measured.
view Turns(frame: Frame, review: Review) {
  var whole_plot = Area { width: 0, height: 0 }
  var digit = Area { width: 0, height: 0 }

  // The real line's turns come first, so that their years get the first choice of room.
  live real = review.timings.filter_map(finding => real_ring(finding))
  live ringed = @real + review.timings.filter_map(finding => drawn_ring(finding, review.outcome))
  live wanted = @ringed.map(it => label_for(it, frame, @whole_plot, @digit))
  live places = labels.place(@wanted)

  fn measure_plot(element: HTMLElement) {
    ResizeObserver(_ => @whole_plot = area_of(element)).observe(element)
  }

  fn measure_digit(element: HTMLElement) {
    ResizeObserver(_ => @digit = area_of(element)).observe(element)
  }

  <div class="layer" on.mount={measure_plot(element)}>
    <span class="tag digit" on.mount={measure_digit(element)}></span>
    for i, marked in @ringed key i {
      ring = @wanted[i].ring
      <div class={if i < @real.size { "real" } else { "drawn" }}>
        <Dot class="ring" frame={frame} point={marked.point}>
          if @places[i] is some(spot) {
            <span
              class="tag"
              style.width="{spot.width}px"
              style.translate="{spot.x - ring.x}px {spot.y - ring.y}px"
            >
              {years_of(marked.turn)}
            </span>
          }
        </Dot>
      </div>
    }
  </div>
}

fn pixels(length: F64) -> Int { length.round().to_int() else panic("it fits on a screen") }

fn area_of(element: HTMLElement) -> Area {
  Area { width: element.offset_width, height: element.offset_height }
}

fn label_for(marked: Ring, frame: Frame, whole_plot: Area, digit: Area) -> Label {
  ring = Area {
    x: pixels(frame.x(marked.point.year) * F64(whole_plot.width) / 100.0) - ring_width / 2,
    y: pixels(frame.y(marked.point.value) * F64(whole_plot.height) / 100.0) - ring_width / 2,
    width: ring_width,
    height: ring_width,
  }

  width = (years_of(marked.turn).char_count() + 1) * digit.width
  Label(ring, marked.turn.kind == :peak, width, digit.height, whole_plot)
}

fn years_of(turn: Turn) -> Text {
  if turn.first == turn.last { "{turn.first}" } else { "{turn.first}–{turn.last}" }
}
