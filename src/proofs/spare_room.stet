// Why taking away room that no share would have used changes no share.
part of shares

// The amounts are what's due at one rate, and cases are only unplaced if every taker is full.
spec fn is_exact(exact: Exact, cases: Int, takers: [Taker]) -> Bool {
  exact.amounts.size == takers.size
    and exact.unit > 0
    and exact.unplaced >= 0
    and exact.rate.need == exact.unit
    and exact.amounts.sum() == (cases - exact.unplaced) * exact.unit
    and every i, taker in takers {
      exact.amounts[i] == due(taker, exact.rate)
        and if exact.unplaced > 0 and taker.need > 0 { exact.amounts[i] == taker.room * exact.unit }
    }
}

// How much more than this many millionths the amount is, in millionths multiplied by the unit.
spec fn gap(amount: Int, unit: Int, millionths: Int) -> Int {
  amount * one_case - millionths * unit
}

// The amounts with the largest remainders are rounded up, and in a tie the first.
spec fn is_rounding_of(millionths: [Int], exact: Exact) -> Bool {
  millionths.size == exact.amounts.size
    and millionths.sum() * exact.unit == exact.amounts.sum() * one_case
    and (every i in 0..millionths.size {
      gap(exact.amounts[i], exact.unit, millionths[i]).abs() < exact.unit
    })
    and every up in 0..millionths.size {
      every down in 0..millionths.size {
        up_gap = gap(exact.amounts[up], exact.unit, millionths[up])
        down_gap = gap(exact.amounts[down], exact.unit, millionths[down])
        if up_gap < 0 < down_gap {
          up_gap + exact.unit > down_gap or up_gap + exact.unit == down_gap and up < down
        }
      }
    }
}

// The same takers have no more room than before, but still enough for their exact shares.
pub spec fn still_fit(exact: Exact, takers: [Taker], smaller: [Taker]) -> Bool {
  smaller.size == takers.size and exact.amounts.size == takers.size and every i, taker in smaller {
    taker.need == takers[i].need
      and taker.room <= takers[i].room
      and exact.amounts[i] <= taker.room * exact.unit
  }
}

pub proof fn spare_room_changes_nothing(cases: Size, takers: [Taker], smaller: [Taker]) {
  claim if fair_shares(cases, takers) returns first {
    if fair_shares(cases, smaller) returns second {
      if still_fit(exact_shares(cases, takers), takers, smaller) {
        first.millionths == second.millionths
      }
    }
  }

  if fair_shares(cases, takers) returns first {
    if fair_shares(cases, smaller) returns second {
      spec one = exact_shares(cases, takers)
      spec other = exact_shares(cases, smaller)
      if still_fit(one, takers, smaller) {
        if one.rate.cases * other.unit <= other.rate.cases * one.unit {
          exact_shares_agree(one, other, cases, smaller)
        } else {
          exact_shares_agree(other, one, cases, smaller)
        }

        roundings_agree(first.millionths, one, second.millionths, other)
      }
    }
  }
}

// Nobody has more at the lower rate, and yet no fewer cases are placed.
proof fn exact_shares_agree(low: Exact, high: Exact, cases: Int, takers: [Taker]) {
  require is_exact(low, cases, takers), is_exact(high, cases, takers)
  require low.rate.cases * high.unit <= high.rate.cases * low.unit
  claim every i in 0..takers.size { low.amounts[i] * high.unit == high.amounts[i] * low.unit }

  prove every i in 0..takers.size { low.amounts[i] * high.unit <= high.amounts[i] * low.unit } by {
    due_grows(takers[i], low.rate, high.rate)
  }

  // If cases are unplaced, every taker is already full at the lower rate.
  if low.unplaced == 0 { scaled_sums(low.amounts, high.unit, high.amounts, low.unit) }
}

proof fn due_grows(taker: Taker, low: Rate, high: Rate) {
  require low.need > 0, high.need > 0, low.cases * high.need <= high.cases * low.need
  claim due(taker, low) * high.need <= due(taker, high) * low.need
  claim if taker.need == 0 or due(taker, low) == taker.room * low.need {
    due(taker, low) * high.need == due(taker, high) * low.need
  }

  prove taker.need * low.cases * high.need <= taker.need * high.cases * low.need
}

proof fn scaled_sums(xs: [i128], a: Int, ys: [i128], b: Int) {
  require xs.size == ys.size, every i in 0..xs.size { xs[i] * a <= ys[i] * b }
  claim xs.sum() * a <= ys.sum() * b
  claim (xs.sum() * a == ys.sum() * b) == every i in 0..xs.size { xs[i] * a == ys[i] * b }

  if xs.size > 0 { scaled_sums(xs[..xs.size - 1], a, ys[..ys.size - 1], b) }
}

// Two roundings with the same total could only differ if each favored a taker over the other's.
proof fn roundings_agree(first: [Int], one: Exact, second: [Int], other: Exact) {
  require one.unit > 0, other.unit > 0, one.amounts.size == other.amounts.size
  require is_rounding_of(first, one), is_rounding_of(second, other)
  require every i in 0..first.size { one.amounts[i] * other.unit == other.amounts[i] * one.unit }
  claim first == second

  scaled_sums(one.amounts, other.unit, other.amounts, one.unit)
  gaps_scale(one.amounts.sum(), one.unit, other.amounts.sum(), other.unit, first.sum())
  prove first.sum() == second.sum()
  prove every i in 0..first.size {
    every j in 0..first.size { not (first[i] > second[i] and first[j] < second[j]) }
  } by {
    if first[i] > second[i] { cannot_cross(first, one, second, other, i, j) }
  }
}

proof fn cannot_cross(first: [Int], one: Exact, second: [Int], other: Exact, i: Int, j: Int) {
  require one.unit > 0, other.unit > 0, one.amounts.size == other.amounts.size
  require is_rounding_of(first, one), is_rounding_of(second, other)
  require 0 <= i < first.size, 0 <= j < first.size, first[i] > second[i]
  require one.amounts[i] * other.unit == other.amounts[i] * one.unit
  require one.amounts[j] * other.unit == other.amounts[j] * one.unit
  claim first[j] >= second[j]

  if first[j] < second[j] {
    one_apart(one.amounts[i], one.unit, first[i], other.amounts[i], other.unit, second[i])
    one_apart(other.amounts[j], other.unit, second[j], one.amounts[j], one.unit, first[j])
  }
}

proof fn gaps_scale(a: Int, u: Int, b: Int, v: Int, millionths: Int) {
  require a * v == b * u
  claim gap(a, u, millionths) * v == gap(b, v, millionths) * u
}

// If equal fractions are rounded differently, one was rounded up and the other down.
proof fn one_apart(a: Int, u: Int, up: Int, b: Int, v: Int, down: Int) {
  require u > 0,
    v > 0,
    a * v == b * u,
    up > down,
    gap(a, u, up).abs() < u,
    gap(b, v, down).abs() < v
  claim gap(a, u, up) < 0 < gap(b, v, down) and (gap(a, u, up) + u) * v == gap(b, v, down) * u

  gaps_scale(a, u, b, v, down)
  prove gap(a, u, down) < u
}

proof fn remainder_is_gap(amount: Int, unit: Int, rounded: Int) {
  require amount >= 0, unit > 0, (amount - rounded * unit).abs() < unit

  spec left = amount - rounded * unit
  claim amount % unit == if left < 0 { left + unit } else { left }
}
