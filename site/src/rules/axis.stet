// A chart's vertical scale. One that hugged the data would give the answer away, so this one leaves
// as much room above the last known value as below it.
import ./amounts { Amount }

const most_steps = 8

pub data Axis { low: Int, high: Int, step: Int } where low < high and step > 0

// `middle` is the last known value. The axis stops at zero unless the data go below it.
pub fn Axis.around(middle: Amount, values: [Amount]) -> Axis {
  proved require values.has(middle)

  claim every value in values { result.low <= value < result.high }

  // The room on the two sides differs only by rounding, unless the axis stops at zero.
  claim result.low == 0 or ((result.high - middle) - (middle - result.low)).abs() < result.step

  // This does tell of a hidden negative value, if the known part has none.
  claim (result.low < 0) == any value in values { value < 0 }

  Axis.reaching(middle, reach_of(middle, values), values.any(value => value < 0))
}

fn reach_of(middle: Amount, values: [Amount]) -> Int {
  claim every value in values { (value - middle).abs() <= result }
  claim values.is_empty() or any value in values { (value - middle).abs() == result }

  values.map(value => (value - middle).abs()).max() else 0
}

fn Axis.reaching(middle: Amount, reach: Int, has_negative: Bool) -> Axis {
  room = if reach == 0 { max(middle.abs() / 2, amounts.one) } else { reach + reach.ceil_div(3) }
  bottom = if has_negative { middle - room } else { max(0, middle - room) }
  top = middle + room
  step = round_step((top - bottom).ceil_div(most_steps))
  Axis { low: bottom.floor_div(step) * step, high: top.ceil_div(step) * step, step }
}

// The two lists go equally far from `middle`, on whichever side, and both or neither go below zero.
pub spec fn have_same_reach_and_sign(middle: Int, these: [Amount], those: [Amount]) -> Bool {
  reaches_as_far(middle, these, those)
    and reaches_as_far(middle, those, these)
    and these.any(value => value < 0) == those.any(value => value < 0)
}

spec fn reaches_as_far(middle: Int, these: [Amount], those: [Amount]) -> Bool {
  every other in those {
    any value in these { (value - middle).abs() >= (other - middle).abs() }
  }
}

pub proof fn tells_only_reach_and_sign(middle: Amount, these: [Amount], those: [Amount]) {
  require these.has(middle) and those.has(middle)
  require have_same_reach_and_sign(middle, these, those)
  claim Axis.around(middle, these) == Axis.around(middle, those)

  prove reach_of(middle, these) == reach_of(middle, those)
}

// Returns the first of 1, 2, 5, 10, 20, 50 and so on that's at least `least`.
fn round_step(least: Int) -> Int {
  power = power_of_ten_within(least)
  [power, 2 * power, 5 * power].first_where(step => step >= least) else (10 * power)
}

fn power_of_ten_within(limit: Int) -> Int {
  var power = 1
  while power <= limit / 10 { power *= 10 }

  power
}

pub fn Axis.height(self) -> Int { @high - @low }

pub fn Axis.ticks(self) -> List<Int> {
  List.filled_by(@height() / @step + 1, i => @low + i * @step)
}

// Round values are this far apart, since a hand can't draw more finely.
pub fn Axis.grain(self) -> Int {
  claim 1 <= result <= max(1, (@high - @low) / 100)

  power_of_ten_within(@height() / 100)
}

// Returns the nearest round value that's on the axis.
pub fn Axis.snap(self, value: Int) -> Int { amounts.round_to(value, @grain()).clamp(@low, @high) }

// A difference of up to a twentieth of the chart's height is put down to the hand, and not to the
// reader's beliefs.
pub fn Axis.tolerance(self) -> Int {
  claim 20 * result <= @high - @low < 20 * (result + 1)

  @height() / 20
}
