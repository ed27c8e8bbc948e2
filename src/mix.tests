fn deal_afresh(lots: [Int], totals: [Int]) -> List<List<Int>> {
  deal(lots, totals, lots.map(_ => totals.map(_ => 0)))
}

test "everyone gets the same mix" {
  expect deal_afresh([12, 6], [12, 6]) == [[8, 4], [4, 2]]
  expect deal_afresh([12, 5, 3], [10, 6, 4]) == [[6, 4, 2], [3, 1, 1], [1, 1, 1]]
}

test "the largest taker doesn't get all of the small lots" {
  rows = deal_afresh([1, 1, 1, 1, 1, 1, 24], [20, 10])
  expect rows[6] == [16, 8]
}

test "empty lots and takers get nothing" {
  expect deal_afresh([0, 3], [2, 0, 1]) == [[0, 0, 0], [2, 0, 1]]
  expect deal_afresh([0], [0, 0]) == [[0, 0]]
  expect deal_afresh([], [0]) == []
}

type Few = Int where 0 <= it <= 5

// Any grid's row and column sums are lots and totals that match.
test "every lot is used up and every total is met" (grid: [[Few; 5]; 6]) {
  lots = grid.map(row => row.sum())
  totals = List.filled_by(5, j => grid.sum(row => row[j]))
  rows = deal_afresh(lots, totals)
  expect rows.map(row => row.sum()) == lots
  expect List.filled_by(5, j => rows.sum(row => row[j])) == totals
}

test "a whole part is never rounded up, however much is owed" {
  expect deal([2, 1, 1], [2, 1, 1], [[9_000_000, 0, 0], [0, 0, 0], [0, 0, 0]])[0][0] == 1
}

test "a part is kept to the nearest millionth, with halves rounded up" {
  expect [1, 2].map(lot => part_of(lot, 1, 3)) == [333_333, 666_667]
  expect [2_000_000, 2_000_001].map(all => part_of(1, 1, all)) == [1, 0]
}

test "a part that's too small for the ledger can still be rounded up" {
  // The other way rounds up two parts that are each a whole case short, to the nearest millionth.
  expect deal([1, 9_999_999], [9_999_999, 1], [[0, 2_000_001], [0, 0]]) == [[0, 1], [9_999_999, 0]]
  expect deal([1, 9_999_999], [9_999_999, 1], [[0, 2_000_000], [0, 0]]) == [[1, 0], [9_999_998, 1]]
}

test "a taker with no balances counts 0, whatever its part" {
  // The last has 0.75 of the first lot and 2.25 of the second, so only the other's balances decide.
  expect deal([1, 3], [1, 3], [[500_000], [0]]) == [[1, 0], [0, 3]]
  expect deal([1, 3], [1, 3], [[499_999], [0]]) == [[0, 1], [1, 2]]
}

test "the check refuses a way that misses a total, strays from a part or isn't the best" {
  owed: List<List<Int>> = [[0, 1], [0, 0]]
  expect passes_check([[0, 1], [1, 0]], [0, 0, 500_000, 500_000], [1, 1], [1, 1], owed)

  wrong: List<List<Int>> =
    each([[1, 0], [0, 1]], [[1, 1], [0, 0]], [[0, 1], [0, 1]], [[-1, 2], [2, -1]])
  prices = [0, each(-1, 0, 1), 500_000 + each(-1, 0, 1), 500_000 + each(-1, 0, 1, 2)]
  expect not passes_check(wrong, prices.map(price => i128(price)), [1, 1], [1, 1], owed)
}
