import random
import ./axis { Axis }
import ./samples { outcome }

// The real line is level at 50, and these are the sketch's gaps from 2002 on. The tolerance is 5.
fn with_gaps(gaps: [Int]) -> Crossing? {
  find(outcome(gaps.map(_ => 50), gaps.map(gap => 50 + gap)))
}

test "a sketch has to be out by more than the twentieth on both sides" {
  expect with_gaps([6, -6]) == Crossing { year: 2002, from: :over, changes: 1 }
  expect with_gaps([-6, 6]) == Crossing { year: 2002, from: :under, changes: 1 }
  expect with_gaps([5, -30]) is none and with_gaps([30, -5]) is none
  expect with_gaps([0, 0]) is none and with_gaps([30, -5, 30]) is none
}

test "the lines meet in the nearer year, or the earlier if it's halfway" {
  expect [19, 20, 21].map(gap => with_gaps([gap, -20])?.year else 0) == [2002, 2002, 2003]
}

test "the meeting is the first after the last year that was clearly on the old side" {
  expect with_gaps([9, -2, 9, 3, -1, 4, -9])?.year == 2006
  expect with_gaps([9, 1, 0, 0, 0, -9])?.year == 2004
  expect with_gaps([9, 0, 4, 4, -9])?.year == 2003
  expect with_gaps([-4, 9, -9]) == Crossing { year: 2003, from: :over, changes: 1 }
}

test "the first change is given, and all of them are counted" {
  expect with_gaps([-9, -9, 8, -5, 9, 0, -9, 9])
    == Crossing { year: 2004, from: :under, changes: 3 }
}

// README.md's rule for a crossing, followed in 27,720ths of a year. The gaps are from −6 to 6, so
// the lines can only meet at such a moment.
const moments = 27_720

fn slowly(years: [Year], gaps: [Int], tolerance: Int) -> Crossing? {
  clear = List.filled_by(gaps.size, i => i).filter(i => gaps[i].abs() > tolerance)
  changes = List
    .filled_by(clear.size, i => i)
    .filter(i => i > 0 and gaps[clear[i - 1]] * gaps[clear[i]] < 0)
  last = clear[(try changes.first()) - 1]
  for i in last..gaps.size - 1 {
    if gaps[i] * gaps[i + 1] > 0 { continue }
    meeting =
      years[i] * moments + (years[i + 1] - years[i]) * moments * gaps[i] / (gaps[i] - gaps[i + 1])
    whole = (meeting + moments / 2 - 1) / moments
    nearest = years.min_by(year => (year * moments - meeting).abs()) else panic("there are years")
    return Crossing {
      year: if years.any(year => year == whole) { Year(whole) } else { nearest },
      from: if gaps[last] > 0 { :over } else { :under },
      changes: changes.size,
    }
  }

  panic("the lines never met")
}

test "it matches a slow model, with and without gaps in the years" (seed: u64) {
  var rng = random.new(seed)
  for apart in [1, 2, 10] {
    size = 4 + rng.below(12)
    years = List.filled_by(size, i => Year(1900 + apart * i + rng.below(apart)))
    real = List.filled_by(size, _ => 10 + rng.below(40))
    gaps = List.filled_by(size, i => if i < 2 { 0 } else { rng.below(13) - 6 })
    drawn = List.filled_by(size, i => real[i] + gaps[i])
    axis = Axis { low: 0, high: 60, step: 10 }
    expect find(Outcome { years, anchor_position: 1, real, drawn, axis }) == slowly(years, gaps, 3)
  }
}
