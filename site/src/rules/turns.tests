// The years are the values' positions, and the tolerance is 2.
fn turns_in(values: [Int]) -> List<Turn> {
  find_unseen(List.filled_by(values.size, i => Year(i)), values, 0, 2)
}

test "a line that only rises, stays flat or wobbles has no turns" {
  expect turns_in([1, 5, 9, 9]).is_empty()
  expect turns_in([4, 4, 4]).is_empty()
  expect turns_in([0, 9, 7, 12, 10]).is_empty()
  expect turns_in([1, 0, 9]).is_empty()
}

test "turns are found at their extremes, however slowly the line comes back" {
  expect turns_in([0, 9, 8, 7, 6, 7, 9]) == [Turn.at(:peak, 1, 9), Turn.at(:trough, 4, 6)]
}

test "a flat top is one turn, and another turn is measured from its nearer end" {
  [flat] = turns_in([0, 0, 9, 9, 9, 0]) else panic("there's one turn")
  expect flat == Turn { kind: :peak, value: 9, first: 2, last: 4 }
  expect [1, 3, 7].map(year => Turn.at(:peak, Year(year), 9).years_after(flat)) == [-1, 0, 3]
}

test "a turn is unseen until the line has clearly come back from it" {
  values = [0, 9, 8, 3, 0]
  expect find_unseen([0, 1, 2, 3, 4], values, 2, 2) == [Turn.at(:peak, 1, 9)]
  expect find_unseen([0, 1, 2, 3, 4], values, 3, 2).is_empty()
}

test "turns alternate, and the line between two stays between them" (first: u8, rest: List<u8>) {
  values = ([first] + rest).map(value => Int(value % 12))
  turns = turns_in(values)
  for i in 1..turns.size {
    (from, to) = (turns[i - 1], turns[i])
    (low, high) = if from.kind == :peak { (to.value, from.value) } else { (from.value, to.value) }
    expect from.kind != to.kind and high - low > 2
    expect values[from.last..to.first].all(value => low <= value <= high)
  }
}
