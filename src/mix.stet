// Decides which items make up each pantry's cases, once it's known how many cases each one gets.
import ./ranking
import ./rounding

part proofs/mix

// Deals out lots of `lots[i]` cases so that taker j gets `totals[j]` in all, of which
// `result[i][j]` are from lot i.
pub fn deal(lots: [Int], totals: [Int]) -> List<List<Int>> {
  proved require lots.all(lot => lot >= 0) and totals.all(total => total >= 0)
  proved require lots.sum() == totals.sum()
  claim result.size == lots.size
  claim every i, row in result { row.size == totals.size and row.sum() == lots[i] }
  claim every j, total in totals { result.sum(row => row.get(j) else 0) == total }

  // Each taker gets the same fraction of every lot, to within one case.
  claim every i, row in result {
    every j, cases in row {
      cases >= 0 and (cases * lots.sum() - lots[i] * totals[j]).abs() <= lots.sum()
    }
  }

  all = lots.sum()
  if all == 0 { return List.filled(lots.size, List.filled(totals.size, 0)) }

  // Each lot is first split with every part rounded down. Its leftovers then go, one each, to the
  // takers that are furthest from their totals, which always fills them all exactly.
  var unfilled = totals.map(total => total - lots.sum(lot => whole_part(lot, total, all)))
  var rows = List<List<Int>>()
  proof can_fill_at_first(lots, totals, all, unfilled)
  for at, lot in lots {
    invariant rows.size == at and unfilled.size == totals.size
    invariant can_fill(lots[at..], totals, all, unfilled)
    invariant unfilled.sum() == lots[at..].sum(later => leftovers_of(later, totals, all))
    invariant every i, row in rows { is_fair_row(row, lots[i], totals, all) }
    invariant every j, total in totals {
      rows.sum(row => row.get(j) else 0) + unfilled[j]
        == total - lots[at..].sum(later => down(later, total, all))
    }

    wholes = totals.map(total => whole_part(lot, total, all))
    priorities = List.filled_by(totals.size, j => priority(unfilled[j], lot, totals[j], all))
    picks = ranking.pick_highest(priorities, lot - wholes.sum())
    row = List.filled_by(totals.size, j => wholes[j] + picks[j])
    still_unfilled = List.filled_by(totals.size, j => unfilled[j] - picks[j])
    prove wholes.sum() == totals.sum(total => down(lot, total, all))
    proof rounding.sums_add(wholes, picks, row)
    proof rounding.sums_add(still_unfilled, picks, unfilled)
    proof row_is_fair(row, lot, totals, all)
    proof picks_follow_unfilled(picks, priorities, unfilled, all)
    proof can_still_fill(lots[at..], totals, all, unfilled, picks, still_unfilled)
    rows.push(row)
    unfilled = still_unfilled
  }

  proof all_are_filled(unfilled)
  rows
}

// A taker's part of a lot, rounded down.
fn whole_part(lot: Int, total: Int, all: Int) -> Int {
  claim if all > 0 { result == down(lot, total, all) }

  Int(i128(lot) * total / all)
}

// Between takers that are equally far from their totals, the one that lost more of this lot wins.
fn priority(unfilled: Int, lot: Int, total: Int, all: Int) -> i128 {
  i128(unfilled) * all + i128(lot) * total % all
}
