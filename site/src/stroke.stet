// Turns one drag of a pointer into guesses. The rules' numbers are those in README.md.
import ./frame { Frame }
import ./rules/sketch { Series, Year }
import ./steps

// A pointer that's within this percentage of the plot from a year or a point is on it.
const on_the_spot = 0.75

// A press that's within this percentage of the plot's height from a value is on its row of pixels.
const on_the_row = 0.15

// A hand never moves quite straight up or down, so it may lean by this many widths of the plot for
// each height. The loose lean decides what a stroke sets if it ends, where a mistake is undone as
// the stroke goes on. The strict one decides what stays, so no slope may pass for it.
const loose_lean = 0.1
const strict_lean = 0.05

data Place { x: F64, y: F64 }

// `place` is where the stroke last passed a year, or else began beside it. `guess` is what the year
// keeps when the pointer moves on. It's the height of `place`, until rule 4 changes it.
data Meeting { place: Place, guess: Int }

pub type Stroke {
  pub readonly pointer_id: Int,
  series: Series,
  frame: Frame,
  start: Place,
  at: Place,
  met: Map<Year, Meeting> = Map(),
}

// Rule 1: a year gets the height at which the stroke began beside it, until the stroke passes it.
pub fn Stroke.begin(series: Series, pointer_id: Int, x: F64, y: F64) -> Stroke {
  start = Place { x, y }
  var stroke = Stroke { pointer_id, series, frame: Frame(series), start, at: start }
  if stroke.year() is some(year) { stroke.meet(year, start) }
  stroke
}

pub fn Stroke.move_to(edit self, x: F64, y: F64) {
  to = Place { x, y }
  @meet_years_passed(to)
  @at = to
  @keep_upright_move()
}

// The guesses, if the stroke were to end here.
pub fn Stroke.marks(self) -> Map<Year, Int> {
  var marks = Map<Year, Int>()
  for year, meeting in @met { marks[year] = meeting.guess }

  if @year_set_by_ending() is some(year) { marks[year] = @value_at(@at.y) }
  marks
}

// The missing year that's nearest the pointer. It's none while the pointer is over the known part.
pub fn Stroke.year(self) -> Year? { @year_beside(@at) }

// Rule 1: a year gets the height at which it was last passed. One move may pass several.
fn Stroke.meet_years_passed(edit self, to: Place) {
  if to.x == @at.x { return }
  for year in copy @series.missing_years() {
    along = (@frame.x(year) - @at.x) / (to.x - @at.x)
    if 0.0 <= along <= 1.0 {
      @meet(year, Place { x: @frame.x(year), y: @at.y + along * (to.y - @at.y) })
    }
  }
}

fn Stroke.meet(edit self, year: Year, place: Place) {
  @met[year] = Meeting { place, guess: @value_at(place.y) }
}

// Rule 2: ending on a year, or short of one that the stroke hasn't met, sets that year.
// Rule 3: so does ending straight above or below where it began, if it has met no other year.
fn Stroke.year_set_by_ending(self) -> Year? {
  year = try @year()
  meeting = @met.get(year) else return year
  if @is_still_on(year, meeting) or @is_adjusting_only(year) { year } else { none }
}

// The pointer is hardly further from the year than where it met it. If a year followed the pointer
// until the next took over, each guess would be half a year ahead of what was drawn.
// Rule 5 follows: a pointer that's past the right edge has left the last year.
fn Stroke.is_still_on(self, year: Year, meeting: Meeting) -> Bool {
  (@at.x - @frame.x(year)).abs() <= (meeting.place.x - @frame.x(year)).abs() + on_the_spot
}

fn Stroke.is_adjusting_only(self, year: Year) -> Bool {
  @met.size == 1 and @year_beside(@start) == year and @at.leans_within(loose_lean, @start)
}

// Rule 4: a height that's reached by moving straight up or down stays if the stroke goes on.
fn Stroke.keep_upright_move(edit self) {
  year = @year_set_by_ending() else return
  place = @met.get(year)?.place else return

  // Where years are close, a slope can be steeper still. But none leaves the chart before the next.
  lean = min(strict_lean, @frame.least_gap(@series.years) / 100.0)
  if @at.leans_within(lean, place) { @met[year] = Meeting { place, guess: @value_at(@at.y) } }
}

// Rule 6: a stroke that begins just off the last known value is level while it stays at that
// height. One that sets out from the known part may be further off.
fn Stroke.level_y(self) -> F64 {
  is_from_anchor = @year_beside(@start) is none or @start.x <= @frame.hidden_from() + on_the_spot
  reach = if is_from_anchor { on_the_spot } else { on_the_row }
  exact = @frame.y(@frame.anchor.value)
  if (@start.y - exact).abs() <= reach { @start.y } else { exact }
}

fn Stroke.value_at(self, y: F64) -> Int { steps.nearest(@frame, y, @level_y()) }

fn Stroke.year_beside(self, place: Place) -> Year? {
  nearest = @frame.nearest_year(@series.years, place.x)
  if nearest > @frame.anchor.year { nearest } else { none }
}

fn Place.leans_within(self, lean: F64, from: Place) -> Bool {
  (@x - from.x).abs() <= lean * (@y - from.y).abs()
}
