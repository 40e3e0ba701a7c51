// The parts that every chart is made of. Lines are SVG that stretches with the plot, and dots and
// words are HTML, so that they keep their shape.
import ./frame { Frame }
import ./rules/amounts
import ./rules/sketch { Point, Series }

// The axes and the known part of a series. `children` are drawn over them.
pub view Plot(series: Series, unit: Str, children: view()) {
  live frame = Frame(series)
  live anchor = @frame.anchor

  <div class="chart">
    <div class="values" aria-hidden="true">
      for tick in @frame.axis.ticks() { <span>{amounts.show(tick)}</span> }
    </div>
    <div class="plot">
      <div class="unknown" style.left="{@frame.hidden_from()}%"></div>
      for tick in @frame.axis.ticks() {
        <div class="gridline" style.top="{@frame.y(tick)}%"></div>
      }
      <div
        class="plumb-line"
        style.left="{@frame.hidden_from()}%"
        style.top="{@frame.y(@anchor.value)}%"
      ></div>
      <Layer role="img" aria-label={spoken(series.known_points(), unit)}>
        <polyline class="line known" points={@frame.trace(series.known_points())}/>
      </Layer>
      children()
      <Dot class="last-known" frame={@frame} point={@anchor}/>
    </div>
    <div class="years" aria-hidden="true">
      for year in @frame.years_to_label(series) {
        <span style.left="{@frame.x(year)}%">"{year}"</span>
      }
    </div>
    // A sketch can go anywhere in the plot, so the last known value is written outside it.
    <div class="anchor" style.--x="{@frame.hidden_from()}cqw">
      <span class="tag">{amounts.with_unit(@anchor.value, unit)}</span>
    </div>
  </div>
}

pub view Layer(children: view(), ...svg) {
  <svg class="layer" viewBox="0 0 100 100" preserveAspectRatio="none" ...>children()</svg>
}

pub view Dot(frame: Frame, point: Point, children: view(), ...div) {
  <div class="dot" style.left="{frame.x(point.year)}%" style.top="{frame.y(point.value)}%" ...>
    children()
  </div>
}

// Where a pointer is, for a handler whose element covers the plot.
pub fn place_of(event: PointerEvent) -> (F64, F64) {
  (100.0 * event.x / max(event.width, 1.0), 100.0 * event.y / max(event.height, 1.0))
}

pub fn label(point: Point, unit: Str) -> Text {
  "{point.year}: {amounts.with_unit(point.value, unit)}"
}

pub fn spoken(points: [Point], unit: Str) -> Text { points.map(it => label(it, unit)).join("; ") }
