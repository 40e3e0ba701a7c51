// Shows on the chart what a finding is talking about.
import ./frame { Frame }
import ./plot { Dot, Layer }
import ./rules/review { Review }
import ./rules/sketch { Point }
import ./rules/turns { Turn }
import ./rules/wording { Aspect }

pub view Marks(frame: Frame, review: Review, aspect: Aspect) {
  <div class="marks" aria-hidden="true">
    match aspect {
      :level => <Averages frame={frame} review={review}/>
      :slope => <Slopes frame={frame} review={review}/>
      :timing => <Turns frame={frame} review={review}/>
    }
  </div>
}

pub table caption(aspect: Aspect) -> Str {
  :level  => "The flat bands are the two averages."
  :slope  => "The straight bands join the ends of each stretch."
  :timing => "A ring marks each turning point."
}

view Averages(frame: Frame, review: Review) {
  live ends = [review.outcome.years[review.outcome.anchor + 1], frame.last_year]

  fn flat_at(value: Int) -> Text { frame.trace(@ends.map(year => Point { year, value })) }

  <Layer>
    <polyline class="band real" points={flat_at(review.level.real_average)}/>
    <polyline class="band drawn" points={flat_at(review.level.drawn_average)}/>
  </Layer>
}

view Slopes(frame: Frame, review: Review) {
  <Layer>
    for i, stretch in review.stretches key i {
      ends = [stretch.from, stretch.to]
      real = ends.map(end => Point { year: end.year, value: end.real })
      drawn = ends.map(end => Point { year: end.year, value: end.drawn })
      <polyline class="band real" points={frame.trace(real)}/>
      <polyline class="band drawn" points={frame.trace(drawn)}/>
    }
  </Layer>
}

view Turns(frame: Frame, review: Review) {
  for i, finding in review.timings key i {
    if finding is :on_time(real, drawn)
        and (real.value - drawn.value).abs() <= frame.axis.tolerance() {
      <CloseRings frame={frame} real={real} drawn={drawn}/>
      continue
    }
    if finding.real() is some(turn) {
      <div class="real"><Ring frame={frame} turn={turn}/></div>
    }
    if finding.drawn() is some(turn) {
      <div class="drawn"><Ring frame={frame} turn={turn}/></div>
    }
  }
}

// Both labels go beyond the outer ring, and take a row each unless they say the same.
view CloseRings(frame: Frame, real: Turn, drawn: Turn) {
  live rise = frame.y(real.value) - frame.y(drawn.value)
  live overshoot = if real.kind == :peak { @rise } else { -@rise }

  <div class="real" style.--clearance="{max(@overshoot, 0.0)}cqh">
    <Ring frame={frame} turn={real}/>
  </div>
  <div
    class="drawn"
    class.second-row={years_of(drawn) != years_of(real)}
    style.--clearance="{max(-@overshoot, 0.0)}cqh"
  >
    <Ring frame={frame} turn={drawn}/>
  </div>
}

view Ring(frame: Frame, turn: Turn) {
  <Dot class="ring" frame={frame} point={Point { year: turn.first, value: turn.value }}>
    <span class="tag" class.below={turn.kind == :trough}>{years_of(turn)}</span>
  </Dot>
}

fn years_of(turn: Turn) -> Text {
  if turn.first == turn.last { "{turn.first}" } else { "{turn.first}–{turn.last}" }
}
