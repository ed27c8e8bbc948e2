test "everyone gets the same mix" {
  expect deal([12, 6], [12, 6]) == [[8, 4], [4, 2]]
  expect deal([12, 5, 3], [10, 6, 4]) == [[6, 4, 2], [3, 1, 1], [1, 1, 1]]
}

test "the largest taker doesn't get all of the small lots" {
  rows = deal([1, 1, 1, 1, 1, 1, 24], [20, 10])
  expect rows[6] == [16, 8]
}

test "empty lots and takers get nothing" {
  expect deal([0, 3], [2, 0, 1]) == [[0, 0, 0], [2, 0, 1]]
  expect deal([0], [0, 0]) == [[0, 0]]
  expect deal([], [0]) == []
}

type Few = Int where 0 <= it <= 5

// Any grid's row and column sums are lots and totals that match.
test "every lot is used up and every total is met" (grid: [[Few; 5]; 6]) {
  lots = grid.map(row => row.sum())
  totals = List.filled_by(5, j => grid.sum(row => row[j]))
  rows = deal(lots, totals)
  expect rows.map(row => row.sum()) == lots
  expect List.filled_by(5, j => rows.sum(row => row[j])) == totals
}
