// Draws a sketch and the real line together.
import ./frame { Frame }
import ./plot { Dot, Layer }
import ./rules/amounts { with_unit }
import ./rules/sketch { Outcome, Point, Reading }

// The real line, and the gap between the two, show as far as `edge`.
pub view Lines(frame: Frame, outcome: Outcome, edge: F64 = 100.0) {
  live real = outcome.real_points()
  live drawn = outcome.drawn_points()

  <Layer aria-hidden="true"><polyline class="line drawn" points={frame.trace(@drawn)}/></Layer>
  <Layer class.unrolling={edge < 100.0} style.--edge="{edge}%" aria-hidden="true">
    <polygon class="gap" points={frame.trace(@real + @drawn.reversed())}/>
    <polyline class="line real" points={frame.trace(@real)}/>
  </Layer>
}

// Labels both lines in one year. The higher label goes above its dot, and the lower one below. A
// phone has no room beside the dots, so there the styles show the legend instead.
pub view Readout(frame: Frame, reading: Reading, unit: Str) {
  live year = reading.year
  live yours = "You: {with_unit(reading.drawn, unit)}"
  live truth = "Real, {@year}: {with_unit(reading.real, unit)}"

  <Dot class="drawn readout" frame={frame} point={Point { year: @year, value: reading.drawn }}>
    <span class="tag" class.below={reading.gap() <= 0}>{@yours}</span>
  </Dot>
  <Dot class="real readout" frame={frame} point={Point { year: @year, value: reading.real }}>
    <span class="tag" class.below={reading.gap() > 0}>{@truth}</span>
  </Dot>
  <div class="legend"><span>{@truth}</span><span>{@yours}</span></div>
}
