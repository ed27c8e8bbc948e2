// Why a way that follows some prices is the best. Every fair way has as many leftovers of each lot,
// and for each taker, so the prices come to the same in all of them. That leaves the margins, and
// this way has every margin that's positive, and none that's negative.
part of mix

spec fn price(prices: [i128], node: Int) -> Int { prices.get(node) else 0 }

// Taker j's part of lot i is rounded, and if it has a fraction, in the direction of its margin.
spec fn part_follows_prices(
  rows: [List<Int>],
  prices: [i128],
  lots: [Int],
  totals: [Int],
  owed: [List<Int>],
  i: Int,
  j: Int,
) -> Bool {
  (lot, total, cases) = (lots.get(i) else 0, totals.get(j) else 0, cell(rows, i, j))
  whole = down(lot, total, lots.sum())
  margin = owed_if_down(lots, totals, owed, i, j) - price(prices, lots.size + j) + price(prices, i)
  cases >= 0
    and is_rounded(cases, lot, total, lots.sum())
    and (whole * lots.sum() == lot * total or if cases > whole { margin >= 0 } else { margin <= 0 })
}

spec fn follows_prices(
  rows: [List<Int>],
  prices: [i128],
  lots: [Int],
  totals: [Int],
  owed: [List<Int>],
) -> Bool {
  every i in 0..lots.size {
    every j in 0..totals.size { part_follows_prices(rows, prices, lots, totals, owed, i, j) }
  }
}

proof fn prices_show_most_owed(
  rows: [List<Int>],
  prices: [i128],
  lots: [Int],
  totals: [Int],
  owed: [List<Int>],
) {
  require lots.all(lot => lot >= 0), totals.all(total => total >= 0)
  require is_fair(rows, lots, totals), follows_prices(rows, prices, lots, totals, owed)
  claim is_most_owed(rows, lots, totals, owed)

  prove every other: Way {
    if is_fair(other.rows, lots, totals) {
      owed_where_up(other.rows, lots, totals, owed) <= owed_where_up(rows, lots, totals, owed)
    }
  } by {
    is_no_better(other.rows, rows, prices, lots, totals, owed)
  }
}

// How many more cases of lot i taker j gets in the other way.
spec fn extra(other: [List<Int>], rows: [List<Int>], i: Int, j: Int) -> Int {
  cell(other, i, j) - cell(rows, i, j)
}

// What lot i's extra cases come to at the takers' prices.
spec fn row_cost(other: [List<Int>], rows: [List<Int>], prices: [i128], i: Int, count: Int) -> Int {
  range_list(0, count).sum(j => price(prices, rows.size + j) * extra(other, rows, i, j))
}

proof fn is_no_better(
  other: [List<Int>],
  rows: [List<Int>],
  prices: [i128],
  lots: [Int],
  totals: [Int],
  owed: [List<Int>],
) {
  require lots.all(lot => lot >= 0), totals.all(total => total >= 0), is_fair(other, lots, totals)
  require is_fair(rows, lots, totals), follows_prices(rows, prices, lots, totals, owed)
  claim owed_where_up(other, lots, totals, owed) <= owed_where_up(rows, lots, totals, owed)

  prove every i in 0..lots.size {
    owed_in_row(other, lots, totals, owed, i, totals.size)
      <= owed_in_row(rows, lots, totals, owed, i, totals.size)
        + row_cost(other, rows, prices, i, totals.size)
  } by {
    row_gains_its_cost(other, rows, prices, lots, totals, owed, i, totals.size)
  }

  costs_cancel(other, rows, prices, lots, totals, totals.size)
  sum_le(
    range_list(0, lots.size),
    i => owed_in_row(other, lots, totals, owed, i, totals.size),
    i => owed_in_row(rows, lots, totals, owed, i, totals.size)
      + row_cost(other, rows, prices, i, totals.size),
  )
}

proof fn row_gains_its_cost(
  other: [List<Int>],
  rows: [List<Int>],
  prices: [i128],
  lots: [Int],
  totals: [Int],
  owed: [List<Int>],
  i: Int,
  count: Int,
) {
  require lots.all(lot => lot >= 0), totals.all(total => total >= 0), is_fair(other, lots, totals)
  require is_fair(rows, lots, totals), follows_prices(rows, prices, lots, totals, owed)
  require 0 <= i < lots.size, 0 <= count <= totals.size
  claim owed_in_row(other, lots, totals, owed, i, count)
    <= owed_in_row(rows, lots, totals, owed, i, count)
      + row_cost(other, rows, prices, i, count)
      - price(prices, i) * (other[i][..count].sum() - rows[i][..count].sum())

  if count > 0 {
    row_gains_its_cost(other, rows, prices, lots, totals, owed, i, count - 1)
    is_down_or_one_more(other[i][count - 1], lots[i], totals[count - 1], lots.sum())
    is_down_or_one_more(rows[i][count - 1], lots[i], totals[count - 1], lots.sum())
  }
}

proof fn is_down_or_one_more(cases: Int, lot: Int, total: Int, all: Int) {
  require lot >= 0, total >= 0, is_rounded(cases, lot, total, all)
  claim cases == down(lot, total, all)
    or cases == down(lot, total, all) + 1 and down(lot, total, all) * all != lot * total
}

proof fn costs_cancel(
  other: [List<Int>],
  rows: [List<Int>],
  prices: [i128],
  lots: [Int],
  totals: [Int],
  count: Int,
) {
  require is_fair(other, lots, totals), is_fair(rows, lots, totals), 0 <= count <= totals.size
  claim range_list(0, rows.size).sum(i => row_cost(other, rows, prices, i, count)) == 0

  if count > 0 {
    costs_cancel(other, rows, prices, lots, totals, count - 1)
    one_more_taker(other, rows, prices, count - 1, rows.size)
  }
}

proof fn one_more_taker(other: [List<Int>], rows: [List<Int>], prices: [i128], j: Int, count: Int) {
  require j >= 0, 0 <= count <= rows.size, other.size == rows.size
  claim range_list(0, count).sum(i => row_cost(other, rows, prices, i, j + 1))
    == range_list(0, count).sum(i => row_cost(other, rows, prices, i, j))
      + price(prices, rows.size + j) * (
        other[..count].sum(row => row.get(j) else 0) - rows[..count].sum(row => row.get(j) else 0)
      )

  if count > 0 { one_more_taker(other, rows, prices, j, count - 1) }
}
