// Works out each pantry's fair share of some cases, before anything is rounded to whole cases.
import ./rounding

part proofs/shares, proofs/spare_room

// Shares and balances are counted in millionths of a case. Exact fractions would need a longer
// denominator every week.
pub const one_case = 1_000_000

// Only the ratios between needs matter.
pub type Weight = Int where it >= 0

// `room` is the most cases that the pantry can take.
pub data Taker { need: Weight, room: Size }

// So many `cases` for so much `need`.
pub spec data Rate { cases: Int, need: Int }

// A taker's need at that rate, or its room if that's less, multiplied by `rate.need`.
pub spec fn due(taker: Taker, rate: Rate) -> Int {
  min(taker.need * rate.cases, taker.room * rate.need)
}

// The rate gives out exactly as many cases as these shares do, and each share is less than a
// millionth of a case away from what's due.
pub spec fn are_at_rate(millionths: [Int], takers: [Taker], rate: Rate) -> Bool {
  rate.cases >= 0
    and rate.need > 0
    and millionths.size == takers.size
    and millionths.sum() * rate.need == takers.sum(taker => due(taker, rate)) * one_case
    and every i, taker in takers {
      (millionths[i] * rate.need - due(taker, rate) * one_case).abs() < rate.need
    }
}

// Every taker is served at one and the same rate, as far as its room allows.
pub spec fn follow_need(millionths: [Int], takers: [Taker]) -> Bool {
  any rate: Rate { are_at_rate(millionths, takers, rate) }
}

// Taker i's share is exactly `amounts[i] / unit` cases, which is what it's due at `rate`.
pub data Exact { amounts: List<i128>, unit: Int, unplaced: Int, rate: ProofOnly<Rate> }

// The takers that aren't full have `need` between them, and share `cases` in proportion to it.
// If `need` is 0 then everyone is full, and nobody can take those cases.
data Level { cases: Int, need: Int }

// A pantry that needs nothing takes nothing, so it counts as full from the start.
fn Taker.limit(self) -> Size {
  if @need == 0 { 0 } else { @room }
}

fn Taker.is_full(self, level: Level) -> Bool {
  i128(@limit()) * level.need <= i128(level.cases) * @need
}

// The taker's share, multiplied by `level.need`.
fn Taker.amount(self, level: Level) -> i128 {
  if @is_full(level) { i128(@limit()) * level.need } else { i128(level.cases) * @need }
}

// When a taker fills up, the others' shares grow, which may fill more of them. So this raises the
// level until it settles. A taker that's full stays full, which is why the loop ends.
fn settle(cases: Size, takers: [Taker]) -> Level {
  claim result.cases
    == cases - takers.sum(taker => if taker.is_full(result) { taker.limit() } else { 0 })
  claim result.need == takers.sum(taker => if taker.is_full(result) { 0 } else { taker.need })

  var level = Level { cases, need: takers.sum(taker => taker.need) }
  spec var previous = Level { cases: -1, need: 1 }  // Only those with no need are full at this one.
  loop {
    // `level` is what those full at `previous` left over, and they're still full at it.
    invariant is_left_at(previous, level, cases, takers) and every taker in takers {
      if taker.is_full(previous) { taker.is_full(level) }
    }

    decreases level.need

    next = Level {
      cases: cases - takers.sum(taker => if taker.is_full(level) { taker.limit() } else { 0 }),
      need: takers.sum(taker => if taker.is_full(level) { 0 } else { taker.need }),
    }

    if next == level { return level }
    proof level_rises(previous, level, next, cases, takers)
    spec previous = level
    level = next
  }
}

pub fn exact_shares(cases: Size, takers: [Taker]) -> Exact {
  claim result.amounts.size == takers.size and result.unit > 0 and result.unplaced >= 0
  claim result.amounts.sum() == (cases - result.unplaced) * result.unit
  claim every i, taker in takers {
    0 <= result.amounts[i] <= taker.room * result.unit
      and if taker.need == 0 { result.amounts[i] == 0 }
  }

  claim every i, taker in takers {
    if result.unplaced > 0 and taker.need > 0 { result.amounts[i] == taker.room * result.unit }
  }

  // Nobody gets more for their need than a taker that still has room does. So all those with room
  // get shares that are exactly in proportion to need.
  claim every i, taker in takers {
    every j, other in takers {
      if result.amounts[i] < taker.room * result.unit {
        result.amounts[j] * taker.need <= result.amounts[i] * other.need
      }
    }
  }

  claim result.rate.need == result.unit
  claim every i, taker in takers { result.amounts[i] == due(taker, result.rate) }

  level = settle(cases, takers)
  if level.need == 0 {
    return Exact {
      amounts: takers.map(taker => i128(taker.limit())),
      unit: 1,
      unplaced: level.cases,
      rate: proof_only(Rate { cases, need: 1 }),
    }
  }

  proof amounts_add_up(takers, level)
  prove level.cases >= 0
  Exact {
    amounts: takers.map(taker => taker.amount(level)),
    unit: level.need,
    unplaced: 0,
    rate: proof_only(Rate { cases: level.cases, need: level.need }),
  }
}

proof fn amounts_add_up(takers: [Taker], level: Level) {
  claim takers.sum(taker => taker.amount(level))
    == takers.sum(taker => if taker.is_full(level) { taker.limit() } else { 0 }) * level.need
      + takers.sum(taker => if taker.is_full(level) { 0 } else { taker.need }) * level.cases
}

pub data Shares { millionths: List<Int>, unplaced: Int }

// Shares the cases in proportion to need. What one taker has no room for is shared among the rest.
pub fn fair_shares(cases: Size, takers: [Taker]) -> Shares {
  claim result.millionths.size == takers.size and result.unplaced >= 0
  claim result.millionths.sum() == (cases - result.unplaced) * one_case
  claim every i, taker in takers {
    0 <= result.millionths[i] <= taker.room * one_case
      and if taker.need == 0 { result.millionths[i] == 0 }
  }

  claim every i, taker in takers {
    if result.unplaced > 0 and taker.need > 0 { result.millionths[i] == taker.room * one_case }
  }

  claim follow_need(result.millionths, takers)

  // Each is less than a millionth of a case away from the exact share.
  spec exact_share = exact_shares(cases, takers)
  claim every i in 0..takers.size {
    (result.millionths[i] * exact_share.unit - exact_share.amounts[i] * one_case).abs()
      < exact_share.unit
  }

  claim is_rounding_of(result.millionths, exact_share)

  exact = exact_shares(cases, takers)
  amounts = exact.amounts.map(amount => amount * one_case)
  millionths = rounding.round_all(amounts, exact.unit, List.filled(takers.size, 0))
  prove millionths.sum() * exact.unit == exact.amounts.sum() * one_case
  prove millionths.sum() == (cases - exact.unplaced) * one_case
  prove are_at_rate(millionths, takers, exact.rate)
  prove every i, amount in amounts {
    left = gap(exact.amounts[i], exact.unit, millionths[i])
    amount % exact.unit == if left < 0 { left + exact.unit } else { left }
  } by {
    remainder_is_gap(amount, exact.unit, millionths[i])
  }

  Shares { millionths, unplaced: exact.unplaced }
}
