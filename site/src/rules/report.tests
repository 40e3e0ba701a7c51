import ./samples { outcome }

test "the summary says why there are no habits" {
  (high, low) = (Review(outcome([60, 70], [80, 90])), Review(outcome([60, 70], [50, 50])))
  expect summary([high, low]) == "No mistake comes up twice in your 2 sketches."
  expect summary([high, low, none]) == "No mistake comes up twice in your 2 sketches so far."
  expect summary([high]).ends_with("this lesson has only one chart.")
}

test "a habit is counted against the revealed sketches" {
  (high, low) = (Review(outcome([60, 70], [80, 90])), Review(outcome([60, 70], [50, 50])))
  reviews: List<Review?> = [high, low, none, high]
  expect how_often(habits.find(reviews)[0], reviews) == "In 2 of your 3 sketches"
}
