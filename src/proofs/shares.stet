// Why shares are in plain proportion to need when nobody is short of room.
part of shares

pub proof fn in_proportion_given_room(millionths: [Int], takers: [Taker], cases: Int) {
  require follow_need(millionths, takers), takers.all(taker => taker.room == cases)

  spec all_need = takers.sum(taker => taker.need)
  spec is_all_placed = all_need > 0 and millionths.sum() == cases * one_case
  spec is_in_proportion = every i, taker in takers {
    (millionths[i] * all_need - cases * taker.need * one_case).abs() < all_need
  }

  claim if is_all_placed { is_in_proportion }

  prove every rate: Rate {
    if is_all_placed and are_at_rate(millionths, takers, rate) { is_in_proportion }
  } by {
    prove takers.sum(taker => due(taker, rate)) == cases * rate.need
    prove every i, taker in takers {
      (millionths[i] * all_need - cases * taker.need * one_case).abs() < all_need
    } by {
      due_in_proportion(takers, cases, rate, i)
      same_fraction(
        millionths[i],
        due(taker, rate) * one_case,
        rate.need,
        cases * taker.need * one_case,
        all_need,
      )
    }
  }
}

proof fn due_in_proportion(takers: [Taker], cases: Int, rate: Rate, i: Int) {
  require 0 <= i < takers.size,
    rate.need > 0,
    rate.cases >= 0,
    takers.all(taker => taker.room == cases)
  require takers.sum(taker => due(taker, rate)) == cases * rate.need

  spec all_need = takers.sum(taker => taker.need)
  claim due(takers[i], rate) * all_need == cases * takers[i].need * rate.need

  // A taker that's held back by its room has all of the cases, so nobody else has a need.
  if takers.find_where(taker => taker.need * rate.cases > cases * rate.need) is some(full) {
    sum_without(takers, full, taker => due(taker, rate))
    sum_without(takers, full, taker => taker.need)
    prove rate.cases > 0
    prove every taker in takers { due(taker, rate) >= 0 }
    prove every taker in takers.without(full) { due(taker, rate) == 0 }
    if cases > 0 {
      prove every taker in takers.without(full) { taker.need == 0 }
      prove all_need == takers[full].need
      prove i == full or takers[i].need == 0
    }
  } else {
    sum_scaled(takers, rate.cases, taker => taker.need, taker => due(taker, rate))
  }
}

// A number that's within 1 of a / b is within 1 of an equal fraction c / d.
proof fn same_fraction(number: Int, a: Int, b: Int, c: Int, d: Int) {
  require b > 0, d > 0, a * d == c * b, (number * b - a).abs() < b
  claim (number * d - c).abs() < d
}
