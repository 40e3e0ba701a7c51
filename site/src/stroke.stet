// Turns one drag of a pointer into guesses.
import ./frame { Frame }
import ./rules/sketch { Series, Year }
import ./steps

// A pointer that's within this percentage of the plot from a year or a point is on it.
const on_the_spot = 0.75

// A hand that moves up or down may lean by this much, in widths of the plot for each height.
const shaky_lean = 0.1

// It's surely not drawing a slope if it leans by less than this.
const upright_lean = 0.05

// A press that's within this percentage of the plot's height from a value is on its row of pixels.
const on_the_row = 0.15

data Place { x: F64, y: F64 }

pub type Stroke {
  pub readonly pointer_id: Int,
  series: Series,
  frame: Frame,
  start: Place,
  at: Place,
  // Where the stroke last passed each year, or else began beside it.
  met: Map<Year, Place> = Map(),
  // The guesses that stay when the pointer moves on.
  kept: Map<Year, Int> = Map(),
}

pub fn Stroke.begin(series: Series, pointer_id: Int, x: F64, y: F64) -> Stroke {
  start = Place { x, y }
  var stroke = Stroke { pointer_id, series, frame: Frame(series), start, at: start }
  if stroke.year() is some(year) { stroke.meet(year, start) }
  stroke
}

// The missing year that's nearest the pointer. It's none while the pointer is over the known part.
pub fn Stroke.year(self) -> Year? { @year_beside(@at) }

fn Stroke.year_beside(self, place: Place) -> Year? {
  nearest = @frame.nearest_year(@series.years, place.x)
  if nearest > @series.anchor().year { nearest } else { none }
}

// The guesses, if the stroke were to end here.
pub fn Stroke.marks(self) -> Map<Year, Int> {
  var marks = @kept
  if @year_in_hand() is some(year) { marks[year] = @value_at(@at.y) }
  marks
}

pub fn Stroke.move_to(edit self, x: F64, y: F64) {
  to = Place { x, y }
  @meet_years_crossed(to)
  @at = to
  if @year_in_hand() is some(year) and @met.get(year) is some(from) and @is_upright_since(from) {
    @kept[year] = @value_at(y)
  }
}

fn Stroke.value_at(self, y: F64) -> Int { steps.nearest(@frame, y, @level_y()) }

// Where the hand takes the last known value to be. A stroke that began just off that value is level
// while it stays at its own height. One that sets out from the known part may be further off.
fn Stroke.level_y(self) -> F64 {
  is_from_anchor = @year_beside(@start) is none or @start.x <= @frame.hidden_from() + on_the_spot
  reach = if is_from_anchor { on_the_spot } else { on_the_row }
  exact = @frame.y(@frame.anchor.value)
  if (@start.y - exact).abs() <= reach { @start.y } else { exact }
}

fn Stroke.meet(edit self, year: Year, place: Place) {
  @met[year] = place
  @kept[year] = @value_at(place.y)
}

// A quick hand passes several years between two events.
fn Stroke.meet_years_crossed(edit self, to: Place) {
  if to.x == @at.x { return }
  for year in copy @series.missing_years() {
    along = (@frame.x(year) - @at.x) / (to.x - @at.x)
    if 0.0 <= along <= 1.0 {
      @meet(year, Place { x: @frame.x(year), y: @at.y + along * (to.y - @at.y) })
    }
  }
}

// The nearest year follows the pointer until the stroke has met it and moved away. If it followed
// until the next year took over, each guess would be half a year ahead of what was drawn.
fn Stroke.year_in_hand(self) -> Year? {
  year = try @year()
  from = @met.get(year) else return year
  is_as_near = (@at.x - @frame.x(year)).abs() <= (from.x - @frame.x(year)).abs() + on_the_spot
  is_only_year = @met.size == 1 and @year_beside(@start) == year
  is_being_set = is_only_year and @at.leans_within(shaky_lean, @start)
  if is_as_near or is_being_set { year } else { none }
}

// Where years are close, a slope can be very steep. But none leaves the chart before the next year.
fn Stroke.is_upright_since(self, from: Place) -> Bool {
  @at.leans_within(min(upright_lean, @frame.least_gap(@series.years) / 100.0), from)
}

fn Place.leans_within(self, lean: F64, from: Place) -> Bool {
  (@x - from.x).abs() <= lean * (@y - from.y).abs()
}
