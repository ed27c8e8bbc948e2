// Decides which items make up each pantry's cases, once it's known how many cases each one gets.
import ./leftovers { Option }
import ./shares { one_case }

part proofs/mix

// A way to deal the lots, in which taker j gets `rows[i][j]` cases of lot i.
pub spec data Way { rows: List<List<Int>> }

pub spec fn cell(rows: [List<Int>], i: Int, j: Int) -> Int { rows.get(i)?.get(j) else 0 }

// `cases` is the part `lot * total / all` rounded up or down, so it's exact if that's whole.
pub spec fn is_rounded(cases: Int, lot: Int, total: Int, all: Int) -> Bool {
  if all > 0 { (cases * all - lot * total).abs() < all } else { cases == 0 }
}

// That part, rounded down.
pub spec fn down(lot: Int, total: Int, all: Int) -> Int {
  if all > 0 { lot * total / all } else { 0 }
}

// That part in millionths of a case, to the nearest, with halves rounded up.
pub spec fn millionths(lot: Int, total: Int, all: Int) -> Int {
  if all > 0 { (2 * lot * total * one_case + all) / (2 * all) } else { 0 }
}

// Every lot is used up and every total is met.
pub spec fn meets_totals(rows: [List<Int>], lots: [Int], totals: [Int]) -> Bool {
  rows.size == lots.size
    and (every i, row in rows { row.size == totals.size and row.sum() == lots[i] })
    and every j, total in totals { rows.sum(row => row.get(j) else 0) == total }
}

// The same, with each part rounded up or down.
pub spec fn is_fair(rows: [List<Int>], lots: [Int], totals: [Int]) -> Bool {
  meets_totals(rows, lots, totals) and every i, row in rows {
    every j, cases in row {
      cases >= 0 and is_rounded(cases, lots[i], totals[j], lots.sum())
    }
  }
}

// What taker j would be owed of lot i afterwards if its part were rounded down, or 0 if it keeps no
// balances.
pub spec fn owed_if_down(lots: [Int], totals: [Int], owed: [List<Int>], i: Int, j: Int) -> Int {
  balance = owed.get(i)?.get(j) else return 0
  (lot, total) = (lots.get(i) else 0, totals.get(j) else 0)
  balance + millionths(lot, total, lots.sum()) - down(lot, total, lots.sum()) * one_case
}

// That amount, added up over those of the first `count` parts of lot i that are rounded up.
pub spec fn owed_in_row(
  rows: [List<Int>],
  lots: [Int],
  totals: [Int],
  owed: [List<Int>],
  i: Int,
  count: Int,
) -> Int {
  range_list(0, count).sum(j => {
    is_up = cell(rows, i, j) > down(lots.get(i) else 0, totals.get(j) else 0, lots.sum())
    if is_up { owed_if_down(lots, totals, owed, i, j) } else { 0 }
  })
}

// The same, over all the parts that are rounded up.
pub spec fn owed_where_up(rows: [List<Int>], lots: [Int], totals: [Int], owed: [List<Int>]) -> Int {
  range_list(0, lots.size).sum(i => owed_in_row(rows, lots, totals, owed, i, totals.size))
}

// No fair way puts the leftovers where they're more owed than this one does.
pub spec fn is_most_owed(rows: [List<Int>], lots: [Int], totals: [Int], owed: [List<Int>]) -> Bool {
  every other: Way {
    if is_fair(other.rows, lots, totals) {
      owed_where_up(other.rows, lots, totals, owed) <= owed_where_up(rows, lots, totals, owed)
    }
  }
}

// Deals out lots of `lots[i]` cases so that taker j gets `totals[j]` in all, of which
// `result[i][j]` are from lot i. It's owed `owed[i][j]` millionths of a case of that lot, and a
// taker past the end of `owed[i]` keeps no balances. Of ways that tie, the first taker gets as much
// as it can of the first lot, then of the next, and so on down the takers.
pub fn deal(lots: [Int], totals: [Int], owed: [List<Int>]) -> List<List<Int>> {
  require owed.size == lots.size
  proved require lots.all(lot => lot >= 0) and totals.all(total => total >= 0)
  proved require lots.sum() == totals.sum()
  claim is_fair(result, lots, totals) and is_most_owed(result, lots, totals, owed)

  (rows, prices) = propose(lots, totals, owed)
  if not passes_check(rows, prices, lots, totals, owed) { panic("the search finds the best way") }
  proof prices_show_most_owed(rows, prices, lots, totals, owed)
  rows
}

// Returns a way, and a price for each lot and then for each taker.
fn propose(lots: [Int], totals: [Int], owed: [List<Int>]) -> (List<List<Int>>, List<i128>) {
  all = lots.sum()
  var rows = lots.map(lot => totals.map(total => whole_part(lot, total, all)))
  var quotas = lots + totals, options = List<Option>()
  for j, total in totals {
    for i, lot in lots {
      quotas[i] -= rows[i][j]
      quotas[lots.size + j] -= rows[i][j]
      if i128(rows[i][j]) * all == i128(lot) * total { continue }
      options.push(Option {
        lot: i,
        taker: lots.size + j,
        worth: worth(lot, total, all, owed[i].get(j)),
      })
    }
  }

  choice = leftovers.choose(options, quotas)
  for at, option in options {
    if choice.is_taken[at] { rows[option.lot][option.taker - lots.size] += 1 }
  }

  (rows, choice.prices)
}

// Checks that a way is fair, and that each part with a fraction is rounded up if that's worth more
// than the taker's price less the lot's, and down if it's worth less. Then no fair way is better.
fn passes_check(
  rows: [List<Int>],
  prices: [i128],
  lots: [Int],
  totals: [Int],
  owed: [List<Int>],
) -> Bool {
  proved require owed.size == lots.size
  proved require lots.all(lot => lot >= 0) and totals.all(total => total >= 0)
  proved require lots.sum() == totals.sum()
  claim if result {
    is_fair(rows, lots, totals) and follows_prices(rows, prices, lots, totals, owed)
  }

  if prices.size != lots.size + totals.size or not adds_up(rows, lots, totals) { return false }
  all = lots.sum()
  for i, lot in lots {
    invariant every done in 0..i {
      every j in 0..totals.size {
        part_follows_prices(rows, prices, lots, totals, owed, done, j)
      }
    }

    for j, total in totals {
      invariant every done in 0..j {
        part_follows_prices(rows, prices, lots, totals, owed, i, done)
      }

      margin = worth(lot, total, all, owed[i].get(j)) - (prices[lots.size + j] - prices[i])
      if not is_right(rows[i][j], lot, total, all, margin) { return false }
    }
  }

  true
}

fn adds_up(rows: [List<Int>], lots: [Int], totals: [Int]) -> Bool {
  claim if result { meets_totals(rows, lots, totals) }

  if rows.size != lots.size { return false }
  for i, row in rows {
    invariant every done in 0..i {
      rows[done].size == totals.size and rows[done].sum() == lots[done]
    }

    if row.size != totals.size or row.sum() != lots[i] { return false }
  }

  for j, total in totals {
    if rows.sum(row => row[j]) != total { return false }
  }

  true
}

fn is_right(cases: Int, lot: Int, total: Int, all: Int, margin: i128) -> Bool {
  whole = whole_part(lot, total, all)
  if i128(whole) * all == i128(lot) * total { return cases == whole }
  cases == whole and margin <= 0 or cases == whole + 1 and margin >= 0
}

// A taker's part of a lot, rounded down.
fn whole_part(lot: Int, total: Int, all: Int) -> Int {
  claim result == down(lot, total, all)

  if all > 0 { Int(i128(lot) * total / all) } else { 0 }
}

// A taker's part of a lot, in millionths of a case.
pub fn part_of(lot: Int, total: Int, all: Int) -> Int {
  claim result == millionths(lot, total, all)

  if all > 0 { Int((2 * i128(lot) * total * one_case + all) / (2 * all)) } else { 0 }
}

// What a leftover of this lot is worth to a taker with this balance, if it keeps one.
fn worth(lot: Int, total: Int, all: Int, balance: Int?) -> Int {
  owed = balance else return 0
  owed + (part_of(lot, total, all) - whole_part(lot, total, all) * one_case)
}
