// A chart that's waiting for the reader's sketch.
import icons { Icon }
import ./frame { Frame }
import ./keys
import ./plot { Dot, Layer, Plot }
import ./reader
import ./rules/sketch { Point, Sketch, Year }
import ./stroke { Stroke }

pub view Drawing(saved: Sketch, unit: Str, on.reveal) {
  var held: Stroke? = none
  var pen: Point? = none

  live series = saved.series
  live hidden_from = Frame(@series).hidden_from()
  live shown = with_stroke(saved, @held)

  fn press(event: PointerEvent) {
    if event.button != 0 or @held is not none { return }
    (x, y) = plot.place_of(event)
    @held = Stroke.begin(@series, event.id, x, y)
    @pen = none
  }

  fn drag(event: PointerEvent) {
    (x, y) = plot.place_of(event)
    if edit @held is some(held) and held.pointer_id == event.id { held.move_to(x, y) }
  }

  // A stroke that's interrupted keeps what it has drawn so far.
  fn lift(event: PointerEvent) {
    if @held is some(held) and held.pointer_id == event.id {
      marks = held.marks()
      if not marks.is_empty() { reader.take_step(@series, :draw(marks)) }
      @held = none
    }
  }

  fn press_key(event: KeyEvent) {
    if event.alt or event.ctrl or event.meta { return }
    year = @pen?.year else @series.missing_years()[0]
    point = keys.move_pen(reader.book.sketch(@series), year, event.key, event.shift) else return
    event.prevent_default()
    @pen = point
    reader.take_step(@series, :draw(Map.of([point], it => (it.year, it.value))))
  }

  fn erase() {
    @pen = none
    reader.take_step(@series, :clear)
  }

  <Plot series={@series} unit={unit}>
    <Guesses
      sketch={@shown}
      unit={unit}
      current={if @held is some(held) { held.year() } else { @pen?.year }}
    />
    if @shown.is_blank() {
      <p class="invitation" style.left="{@hidden_from}%">
        <Icon name={icons.pencil_line}/>
        "Draw the rest"
      </p>
    }
    <div
      class="pad"
      tabindex="0"
      role="application"
      aria-label="Your sketch. Right and Left choose a year, and Up and Down set your guess."
      on.keydown={press_key(event)}
      on.pointerdown={press(event)}
      on.pointermove={drag(event)}
      on.pointerup={lift(event)}
      on.pointercancel={lift(event)}
    >
      <div class="no-scrolling" style.left="{@hidden_from}%"></div>
    </div>
  </Plot>
  <p class="sr-only pen" role="status">
    if @pen is some(pen) { {plot.label(pen, unit)} }
  </p>
  <footer class="controls">
    <div class="guidance">
      <p class="remaining" role="status">{what_remains(@shown)}</p>
      <p class="key-help">
        "Or use the keys: ← → for the year, ↑ ↓ for your guess, Shift for small steps."
      </p>
    </div>
    <button class="ghost" disabled={saved.is_blank()} on.click={erase()}>"Erase"</button>
    <button
      class="primary reveal"
      disabled={not saved.is_complete() or @held is not none}
      on.click={on.reveal()}
    >
      <Icon name={icons.lock}/>
      "Lock in and reveal"
    </button>
  </footer>
}

view Guesses(sketch: Sketch, unit: Str, current: Year?) {
  live frame = Frame(sketch.series)
  live runs = unbroken_runs(sketch)

  <Layer aria-hidden="true">
    for i, run in @runs key i { <polyline class="line drawn" points={@frame.trace(run)}/> }
  </Layer>
  for year in sketch.years_to_guess() {
    <div class="blank" style.left="{@frame.x(year)}%"></div>
  }
  for i, year in sketch.series.missing_years() key year {
    point = Point { year, value: sketch.guesses[i] else continue }
    <Dot class="drawn guess" class.current={year == current} frame={@frame} point={point}>
      if year == current {
        <span class="tag">{plot.label(point, unit)}</span>
      }
    </Dot>
  }
}

fn with_stroke(take sketch: Sketch, held: Stroke?) -> Sketch {
  if held is some(stroke) { sketch.draw(stroke.marks()) }
  sketch
}

// The line breaks wherever a year has no guess, so that the gap can be seen.
fn unbroken_runs(sketch: Sketch) -> List<List<Point>> {
  var runs: List<List<Point>> = [[sketch.series.anchor()]]
  for i, year in sketch.series.missing_years() {
    match sketch.guesses[i] {
      some(value) => runs[runs.size - 1].push(Point { year, value })
      none => runs.push([])
    }
  }

  runs.filter(run => run.size > 1)
}

fn what_remains(sketch: Sketch) -> Text {
  years = sketch.years_to_guess()
  if sketch.is_blank() {
    return "Drag across the shaded years, all the way to {years[years.size - 1]}."
  }

  match years {
    [] => "Is that what you believe? You can’t change it after the reveal."
    [only] => "Only {only} still needs a guess."
    [first, ..] => "{years.size} years still need a guess, starting with {first}."
  }
}
