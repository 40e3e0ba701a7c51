// The numbers on a chart. They're counted in thousandths, so that comparing two is exact.

pub const one = 1000

// A series may run to a trillion either way, which is about the longest label that an axis can fit.
pub const largest = 1_000_000_000_000 * one

pub type Amount = Int where -largest <= it <= largest

// Writes thousandths as a person would, as in "1,250" or "−0.4".
pub fn show(amount: Int) -> Text {
  sign = if amount < 0 { "−" } else { "" }
  whole = (amount.abs() / one).with_commas()
  var fraction = ".{(amount.abs() % one).zero_pad(3)}"
  while fraction.ends_with("0") or fraction == "." { fraction.truncate(fraction.size - 1) }

  "{sign}{whole}{fraction}"
}

// A currency's sign goes before the number, and any other unit goes after it.
pub fn with_unit(amount: Int, unit: Str) -> Text {
  match unit {
    "" => show(amount)
    "$" | "£" | "€" | "¥" | "₹" => "{if amount < 0 { "−" } else { "" }}{unit}{show(amount.abs())}"
    "%" | "°" | "°C" | "°F" => "{show(amount)}{unit}"
    else => "{show(amount)} {unit}"
  }
}

// Returns the nearest multiple of `grain`.
pub fn round_to(amount: Int, grain: Int) -> Int {
  require grain > 0

  (amount + grain / 2).floor_div(grain) * grain
}

expect [0, 1_250_000, -400, 10_050, 7].map(show) == ["0", "1,250", "−0.4", "10.05", "0.007"]
expect with_unit(-5000, "$") == "−$5" and with_unit(5000, "%") == "5%"
expect with_unit(5000, "otters") == "5 otters" and with_unit(5000, "") == "5"
expect [149, 150, -149, -151].map(amount => round_to(amount, 100)) == [100, 200, -100, -200]
