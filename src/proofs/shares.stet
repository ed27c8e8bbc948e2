// Why shares are in plain proportion to need when nobody is short of room, and why `settle` ends.
part of shares

pub proof fn in_proportion_given_room(millionths: [Int], takers: [Taker], cases: Int) {
  require follow_need(millionths, takers), takers.all(taker => taker.room == cases)

  spec all_need = takers.sum(taker => taker.need)
  spec is_all_placed = all_need > 0 and millionths.sum() == cases * one_case
  spec is_in_proportion = every i, taker in takers {
    (millionths[i] * all_need - cases * taker.need * one_case).abs() < all_need
  }

  claim if is_all_placed { is_in_proportion }

  prove every rate: Rate {
    if is_all_placed and are_at_rate(millionths, takers, rate) { is_in_proportion }
  } by {
    prove every i, taker in takers {
      (millionths[i] * all_need - cases * taker.need * one_case).abs() < all_need
    } by {
      due_in_proportion(takers, cases, rate, i)
      same_fraction(
        millionths[i],
        due(taker, rate) * one_case,
        rate.need,
        cases * taker.need * one_case,
        all_need,
      )
    }
  }
}

proof fn due_in_proportion(takers: [Taker], cases: Int, rate: Rate, i: Int) {
  require 0 <= i < takers.size,
    rate.need > 0,
    rate.cases >= 0,
    takers.all(taker => taker.room == cases)
  require takers.sum(taker => due(taker, rate)) == cases * rate.need

  spec all_need = takers.sum(taker => taker.need)
  claim due(takers[i], rate) * all_need == cases * takers[i].need * rate.need

  // A taker that's held back by its room has all of the cases, so nobody else has a need.
  if takers.find_where(taker => taker.need * rate.cases > cases * rate.need) is some(full) {
    sum_without(takers, full, taker => due(taker, rate))
    sum_without(takers, full, taker => taker.need)
    prove rate.cases > 0
    prove every taker in takers { due(taker, rate) >= 0 }
    prove every taker in takers.without(full) { due(taker, rate) == 0 }
    if cases > 0 {
      prove every taker in takers.without(full) { taker.need == 0 }
      prove all_need == takers[full].need
      prove i == full or takers[i].need == 0
    }
  } else {
    sum_scaled(takers, rate.cases, taker => taker.need, taker => due(taker, rate))
  }
}

// A number that's within 1 of a / b is within 1 of an equal fraction c / d.
proof fn same_fraction(number: Int, a: Int, b: Int, c: Int, d: Int) {
  require b > 0, d > 0, a * d == c * b, (number * b - a).abs() < b
  claim (number * d - c).abs() < d
}

// `left` is what remains to be shared after filling those that are full at `level`.
spec fn is_left_at(level: Level, left: Level, cases: Int, takers: [Taker]) -> Bool {
  left.cases == cases - takers.sum(taker => if taker.is_full(level) { taker.limit() } else { 0 })
    and left.need == takers.sum(taker => if taker.is_full(level) { 0 } else { taker.need })
}

// Those that have just filled up took no more than their part, so the others' parts don't shrink.
proof fn level_rises(previous: Level, level: Level, next: Level, cases: Int, takers: [Taker]) {
  require is_left_at(previous, level, cases, takers), is_left_at(level, next, cases, takers)
  require every taker in takers {
    if taker.is_full(previous) { taker.is_full(level) }
  }

  require level.cases >= 0, next != level
  claim 0 <= next.need < level.need and next.cases >= 0
  claim every taker in takers {
    if taker.is_full(level) { taker.is_full(next) }
  }

  newly_full_take_no_more(previous, level, takers)
}

proof fn newly_full_take_no_more(previous: Level, level: Level, takers: [Taker]) {
  require every taker in takers {
    if taker.is_full(previous) { taker.is_full(level) }
  }

  spec taken = takers.sum(taker => if taker.is_full(level) { taker.limit() } else { 0 })
    - takers.sum(taker => if taker.is_full(previous) { taker.limit() } else { 0 })
  spec met = takers.sum(taker => if taker.is_full(previous) { 0 } else { taker.need })
    - takers.sum(taker => if taker.is_full(level) { 0 } else { taker.need })
  claim met >= 0 and taken * level.need <= level.cases * met and if met == 0 { taken == 0 }

  if takers.size > 0 { newly_full_take_no_more(previous, level, takers[1..]) }
}
