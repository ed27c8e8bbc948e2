// Why `deal` meets every total. This is the Gale-Ryser theorem: a taker gets at most one leftover
// from each lot, so k lots can place at most `capacity(unfilled, k)`. At first no k lots have more
// leftovers than that, and serving the most unfilled takers first keeps it so.
part of mix

spec fn down(lot: Int, total: Int, all: Int) -> Int {
  if all > 0 { lot * total / all } else { 0 }
}

// What rounding down loses, multiplied by `all`.
spec fn lost(lot: Int, total: Int, all: Int) -> Int {
  claim if lot >= 0 and total >= 0 and all > 0 { 0 <= result < all }

  lot * total - down(lot, total, all) * all
}

spec fn leftovers_of(lot: Int, totals: [Int], all: Int) -> Int {
  lot - totals.sum(total => down(lot, total, all))
}

// The most leftovers that any k of the lots have between them.
spec fn most(lots: [Int], totals: [Int], all: Int, k: Int) -> Int {
  claim result >= 0

  if k <= 0 or lots.size == 0 { return 0 }
  max(
    most(lots[1..], totals, all, k),
    leftovers_of(lots[0], totals, all) + most(lots[1..], totals, all, k - 1),
  )
}

spec fn capacity(unfilled: [Int], k: Int) -> Int { unfilled.sum(gap => min(gap, k)) }

spec fn can_fill(lots: [Int], totals: [Int], all: Int, unfilled: [Int]) -> Bool {
  every k in 0..=lots.size { most(lots, totals, all, k) <= capacity(unfilled, k) }
}

spec fn is_fair_row(row: [Int], lot: Int, totals: [Int], all: Int) -> Bool {
  row.size == totals.size
    and row.sum() == lot
    and every j, cases in row { cases >= 0 and (cases * all - lot * totals[j]).abs() <= all }
}

spec fn lost_by(lots: [Int], total: Int, all: Int) -> Int { lots.sum(lot => lost(lot, total, all)) }

// The fractions that rounding down loses are themselves a way to place the leftovers.
spec fn capacity_for_losses(lots: [Int], totals: [Int], all: Int, limit: Int) -> Int {
  totals.sum(total => min(lost_by(lots, total, all), limit))
}

proof fn losses_of_lot(lot: Int, totals: [Int], all: Int) {
  claim totals.sum(total => lost(lot, total, all))
    == lot * totals.sum() - totals.sum(total => down(lot, total, all)) * all
}

proof fn losses_of_taker(lots: [Int], total: Int, all: Int) {
  claim lost_by(lots, total, all)
    == lots.sum() * total - lots.sum(lot => down(lot, total, all)) * all
  claim if all > 0 and total >= 0 and lots.all(lot => lot >= 0) { lost_by(lots, total, all) >= 0 }
}

proof fn one_more_lot(lots: [Int], totals: [Int], all: Int, limit: Int) {
  require all > 0, lots.size > 0, lots[0] >= 0, totals.all(total => total >= 0)
  claim capacity_for_losses(lots[1..], totals, all, limit)
    <= capacity_for_losses(lots, totals, all, limit)
  claim totals.sum(total => lost(lots[0], total, all))
      + capacity_for_losses(lots[1..], totals, all, limit - all)
    <= capacity_for_losses(lots, totals, all, limit)

  if totals.size > 0 { one_more_lot(lots, totals[1..], all, limit) }
}

proof fn losses_hold_leftovers(lots: [Int], totals: [Int], all: Int, k: Int) {
  require all > 0, k >= 0, totals.sum() == all
  require lots.all(lot => lot >= 0), totals.all(total => total >= 0)
  claim most(lots, totals, all, k) * all <= capacity_for_losses(lots, totals, all, k * all)

  if k > 0 and lots.size > 0 {
    losses_hold_leftovers(lots[1..], totals, all, k)
    losses_hold_leftovers(lots[1..], totals, all, k - 1)
    one_more_lot(lots, totals, all, k * all)
    losses_of_lot(lots[0], totals, all)
  }
}

proof fn capacities_match(lots: [Int], totals: [Int], all: Int, unfilled: [Int], k: Int) {
  require all > 0, unfilled.size == totals.size
  require every j, total in totals { lost_by(lots, total, all) == unfilled[j] * all }
  claim capacity_for_losses(lots, totals, all, k * all) == capacity(unfilled, k) * all

  if totals.size > 0 { capacities_match(lots, totals[1..], all, unfilled[1..], k) }
}

proof fn can_fill_at_first(lots: [Int], totals: [Int], all: Int, unfilled: [Int]) {
  require all > 0, lots.sum() == all, totals.sum() == all, unfilled.size == totals.size
  require lots.all(lot => lot >= 0), totals.all(total => total >= 0)
  require every j, total in totals {
    unfilled[j] == total - lots.sum(lot => down(lot, total, all))
  }

  claim can_fill(lots, totals, all, unfilled)
  claim unfilled.sum() == lots.sum(lot => leftovers_of(lot, totals, all)) by {
    sum_by_rows_or_columns(
      lots,
      totals,
      (lot, total) => down(lot, total, all),
      lot => totals.sum(total => down(lot, total, all)),
      total => lots.sum(lot => down(lot, total, all)),
    )
  }

  prove every j, total in totals { lost_by(lots, total, all) == unfilled[j] * all } by {
    losses_of_taker(lots, total, all)
  }

  prove every k in 0..=lots.size { most(lots, totals, all, k) <= capacity(unfilled, k) } by {
    losses_hold_leftovers(lots, totals, all, k)
    capacities_match(lots, totals, all, unfilled, k)
  }
}

spec fn are_taken_from(unfilled: [Int], picks: [Int], after: [Int]) -> Bool {
  picks.size == unfilled.size
    and after.size == unfilled.size
    and every j, pick in picks { 0 <= pick <= 1 and after[j] == unfilled[j] - pick }
}

spec fn are_most_unfilled(picks: [Int], unfilled: [Int]) -> Bool {
  picks.size == unfilled.size and every i in 0..picks.size {
    every j in 0..picks.size {
      if picks[i] > picks[j] { unfilled[i] >= unfilled[j] }
    }
  }
}

proof fn picks_follow_unfilled(picks: [Int], priorities: [i128], unfilled: [Int], all: Int) {
  require all > 0, priorities.size == picks.size, unfilled.size == picks.size
  require every j, gap in unfilled { gap * all <= priorities[j] < gap * all + all }
  require every i in 0..picks.size {
    every j in 0..picks.size {
      if picks[i] > picks[j] { priorities[i] >= priorities[j] }
    }
  }

  claim are_most_unfilled(picks, unfilled)
}

proof fn capacity_after(unfilled: [Int], picks: [Int], after: [Int], k: Int) {
  require are_taken_from(unfilled, picks, after)
  claim if every j, pick in picks { pick == 0 or unfilled[j] > k } {
    capacity(after, k) == capacity(unfilled, k)
  }

  claim if every j, pick in picks { pick == 1 or unfilled[j] <= k } {
    capacity(after, k) == capacity(unfilled, k + 1) - picks.sum()
  }

  if picks.size > 0 { capacity_after(unfilled[1..], picks[1..], after[1..], k) }
}

proof fn can_still_fill(
  lots: [Int],
  totals: [Int],
  all: Int,
  unfilled: [Int],
  picks: [Int],
  after: [Int],
) {
  require lots.size > 0, can_fill(lots, totals, all, unfilled)
  require are_taken_from(unfilled, picks, after), are_most_unfilled(picks, unfilled)
  require picks.sum() == leftovers_of(lots[0], totals, all)
  claim can_fill(lots[1..], totals, all, after)

  prove every k in 0..lots.size { most(lots[1..], totals, all, k) <= capacity(after, k) } by {
    capacity_after(unfilled, picks, after, k)

    // Either the picks left the capacity for k lots as it was, or they came out of that for k + 1.
    prove most(lots[1..], totals, all, k) <= capacity(unfilled, k)
    prove picks.sum() + most(lots[1..], totals, all, k) <= capacity(unfilled, k + 1)
  }
}

proof fn row_is_fair(row: [Int], lot: Int, totals: [Int], all: Int) {
  require all > 0,
    lot >= 0,
    totals.all(total => total >= 0),
    row.size == totals.size,
    row.sum() == lot
  require every j, cases in row { 0 <= cases - down(lot, totals[j], all) <= 1 }
  claim is_fair_row(row, lot, totals, all)
}

proof fn all_are_filled(unfilled: [Int]) {
  require capacity(unfilled, 0) >= 0, unfilled.sum() == 0
  claim every gap in unfilled { gap == 0 }
}
