// Divides the cases of one kind, chilled or dry, into whole cases for each pantry.
import ./mix
import ./rounding
import ./shares { Taker, one_case }

// One taker's part. `share` and `owed` are in millionths of a case, and `owed` is what the taker is
// owed afterwards.
pub data Portion { share: Int, cases: Int, owed: Int }

// Where one lot's cases go. `sent` has a number for each taker, and `parts` has what that was
// before rounding, in millionths of a case.
pub data Placement { sent: List<Int>, parts: List<Int>, unplaced: Int }

pub data Division { portions: List<Portion>, placements: List<Placement> }

// How many cases taker j is sent, out of all the lots.
pub spec fn sent_to(placements: [Placement], j: Int) -> Int {
  placements.sum(placement => placement.sent.get(j) else 0)
}

// Every case of every lot is either sent to one taker or unplaced.
pub spec fn accounts_for(placements: [Placement], lots: [Int], taker_count: Int) -> Bool {
  placements.size == lots.size and every i, placement in placements {
    placement.sent.size == taker_count
      and placement.sent.all(cases => cases >= 0)
      and placement.unplaced >= 0
      and placement.sent.sum() + placement.unplaced == lots[i]
  }
}

// Each taker's cases, and the unplaced ones, come from the lots in proportion to their sizes.
pub spec fn mixes_evenly(placements: [Placement], lots: [Int]) -> Bool {
  unplaced = placements.sum(placement => placement.unplaced)
  placements.size == lots.size and every i, placement in placements {
    mix.is_rounded(placement.unplaced, lots[i], unplaced, lots.sum())
      and every j, cases in placement.sent {
        mix.is_rounded(cases, lots[i], sent_to(placements, j), lots.sum())
      }
  }
}

// Each placement has every taker's part of its lot.
pub spec fn has_parts(placements: [Placement], lots: [Int], taker_count: Int) -> Bool {
  placements.size == lots.size and every i, placement in placements {
    placement.parts.size == taker_count and every j, part in placement.parts {
      part == mix.millionths(lots[i], sent_to(placements, j), lots.sum())
    }
  }
}

// No other way to meet the same totals puts the lots' leftovers where they're more owed. The
// unplaced cases are those of one more taker, which has no balances.
pub spec fn takes_turns(kind: Division, lots: [Int], owed_of_lots: [List<Int>]) -> Bool {
  rows = kind.placements.map(placement => placement.sent + [placement.unplaced])
  totals = kind.portions.map(portion => portion.cases)
    + [kind.placements.sum(placement => placement.unplaced)]
  mix.is_most_owed(rows, lots, totals, owed_of_lots)
}

// `owed` is what each taker is owed from earlier rounding, in millionths of a case, and
// `owed_of_lots` has such a list for each lot.
pub fn divide(lots: [Int], takers: [Taker], owed: [Int], owed_of_lots: [List<Int>]) -> Division {
  require owed.size == takers.size, owed_of_lots.size == lots.size
  require owed_of_lots.all(row => row.size == takers.size)
  proved require lots.all(lot => lot >= 0)
  claim result.portions.size == takers.size and accounts_for(result.placements, lots, takers.size)
  claim mixes_evenly(result.placements, lots) and has_parts(result.placements, lots, takers.size)
  claim takes_turns(result, lots, owed_of_lots)
  claim result.portions == apportion(lots, takers, owed)
  claim every j, portion in result.portions {
    sent_to(result.placements, j) == portion.cases
      and portion.cases <= takers[j].room
      and if takers[j].need == 0 { portion.cases == 0 }
  }

  // Nothing is unplaced until every taker with a need is full.
  claim every j, taker in takers {
    if taker.need > 0 and result.placements.any(placement => placement.unplaced > 0) {
      result.portions[j].cases == taker.room
    }
  }

  claim if takers.any(taker => taker.need > 0 and taker.room >= lots.sum()) {
    result.placements.all(placement => placement.unplaced == 0)
  }

  // The shares follow need, and add up to the cases that are placed.
  claim shares.follow_need(result.portions.map(portion => portion.share), takers)
  claim result.portions.sum(portion => portion.share)
    == (lots.sum() - result.placements.sum(placement => placement.unplaced)) * one_case

  // Each taker gets its fair share rounded up or down, and the difference is added to what it's
  // owed.
  claim every j, portion in result.portions {
    portion.share == shares.fair_shares(lots.sum(), takers).millionths[j]
      and (portion.share - portion.cases * one_case).abs() < one_case
      and portion.owed == owed[j] + portion.share - portion.cases * one_case
  }

  // Whoever got a leftover case was owed more, before getting it, than anyone who was rounded down,
  // or was owed the same and is listed first.
  claim every i, winner in result.portions {
    every j, loser in result.portions {
      if winner.cases * one_case > winner.share and loser.cases * one_case < loser.share {
        winner.owed + one_case > loser.owed or winner.owed + one_case == loser.owed and i < j
      }
    }
  }

  // One taker's gain is another's loss.
  claim result.portions.sum(portion => portion.owed) == owed.sum()

  portions = apportion(lots, takers, owed)
  cases = portions.map(portion => portion.cases)
  unplaced = lots.sum() - cases.sum()

  // The unplaced cases are dealt like one more taker's, so that no item is left out altogether
  // just because it's listed last. They have no balances, and come last in a tie.
  all = lots.sum()
  rows = mix.deal(lots, cases + [unplaced], owed_of_lots)
  placements = List.filled_by(lots.size, i => Placement {
    sent: rows[i][..takers.size],
    parts: cases.map(total => mix.part_of(lots[i], total, all)),
    unplaced: rows[i][takers.size],
  })

  prove placements.sum(placement => placement.unplaced) == unplaced
  prove every j, portion in portions { sent_to(placements, j) == portion.cases }
  prove placements.map(placement => placement.sent + [placement.unplaced]) == rows
  Division { portions, placements }
}

// Decides how many cases each taker gets, without knowing what it is owed of any item.
pub fn apportion(lots: [Int], takers: [Taker], owed: [Int]) -> List<Portion> {
  require owed.size == takers.size

  fair = shares.fair_shares(lots.sum(), takers)
  prove every share in fair.millionths { share <= fair.millionths.sum() }
  cases = rounding.round_all(fair.millionths.map(share => i128(share)), one_case, owed)
  List.filled_by(takers.size, j => {
    share = fair.millionths[j]
    Portion { share, cases: cases[j], owed: owed[j] + share - cases[j] * one_case }
  })
}
