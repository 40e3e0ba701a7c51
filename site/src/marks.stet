// Shows on the chart what a finding is talking about.
import ./frame { Frame }
import ./plot { Dot, Layer }
import ./rules/review { Review }
import ./rules/sketch { Point }
import ./rules/turns { Turn }
import ./rules/wording { Aspect }

pub view Marks(frame: Frame, review: Review, aspect: Aspect) {
  <div class="marks" aria-hidden="true">
    match aspect {
      :level => <Averages frame={frame} review={review}/>
      :slope => <Slopes frame={frame} review={review}/>
      :timing => <Turns frame={frame} review={review}/>
    }
  </div>
}

pub table caption(aspect: Aspect) -> Str {
  :level  => "The flat bands are the two averages."
  :slope  => "The straight bands join the ends of each stretch."
  :timing => "A ring marks each turning point."
}

view Averages(frame: Frame, review: Review) {
  live ends = [review.outcome.years[review.outcome.anchor + 1], frame.last_year]

  fn flat_at(value: Int) -> Text { frame.trace(@ends.map(year => Point { year, value })) }

  <Layer>
    <polyline class="band real" points={flat_at(review.level.real_average)}/>
    <polyline class="band drawn" points={flat_at(review.level.drawn_average)}/>
  </Layer>
}

view Slopes(frame: Frame, review: Review) {
  <Layer>
    for i, stretch in review.stretches key i {
      ends = [stretch.from, stretch.to]
      real = ends.map(end => Point { year: end.year, value: end.real })
      drawn = ends.map(end => Point { year: end.year, value: end.drawn })
      <polyline class="band real" points={frame.trace(real)}/>
      <polyline class="band drawn" points={frame.trace(drawn)}/>
    }
  </Layer>
}

view Turns(frame: Frame, review: Review) {
  for i, finding in review.timings key i {
    if finding.real() is some(turn) {
      <div class="real"><Ring frame={frame} turn={turn}/></div>
    }
    if finding.drawn() is some(turn) {
      <div class="drawn"><Ring frame={frame} turn={turn}/></div>
    }
  }
}

view Ring(frame: Frame, turn: Turn) {
  <Dot class="ring" frame={frame} point={Point { year: turn.first, value: turn.value }}>
    <span class="tag" class.below={turn.kind == :trough}>
      if turn.first == turn.last { "{turn.first}" } else { "{turn.first}–{turn.last}" }
    </span>
  </Dot>
}
