import ./samples { outcome }

test "an even number's median is halfway between the middle two, rounded down" {
  expect median([7]) == 7 and median([9, 1, 2]) == 2 and median([100, 3, 0, 8]) == 5
  expect median([-1, -2]) == -2 and median([-1, 0]) == -1 and median([4, 4, 4, 9]) == 4
}

test "the middle line takes each year by itself, and keeps the real line" {
  drawn = [[10, 90], [20, 10], [90, 30]].map(guesses => outcome([60, 70], guesses))
  expect line(drawn) == outcome([60, 70], [20, 30]) and line([]) is none
}
