// Divides the cases of one kind, chilled or dry, into whole cases for each pantry.
import ./mix
import ./rounding
import ./shares { Taker, one_case }

// One taker's part. `share` is in millionths of a case, and `cases` is that rounded up or down.
pub data Portion { share: Int, cases: Int }

// What rounding costs the taker, in millionths of a case. It's negative if the taker gains.
pub fn Portion.shortfall(self) -> Int { @share - @cases * one_case }

// Each taker's portion of each kind.
pub data Portions { chilled: List<Portion>, dry: List<Portion> }

// Where one lot's cases go. `sent` has a number for each taker, and `parts` has what that was
// before rounding, in millionths of a case.
pub data Placement { sent: List<Int>, parts: List<Int>, unplaced: Int }

pub data Division { portions: List<Portion>, placements: List<Placement> }

// How much less than its share taker j gets, in millionths of a case.
pub spec fn shortfall(portions: [Portion], j: Int) -> Int {
  portion = portions.get(j) else return 0
  portion.share - portion.cases * one_case
}

// Each taker gets its share rounded up or down, and one's gain is another's loss.
pub spec fn are_rounded(portions: [Portion]) -> Bool {
  portions.sum(portion => portion.share) == portions.sum(portion => portion.cases) * one_case
    and every portion in portions {
      portion.share >= 0 and (portion.share - portion.cases * one_case).abs() < one_case
    }
}

// Nobody gets more than it has room for, or anything without a need. And none of the cases is left
// until every taker with a need is full.
pub spec fn fill_room(portions: [Portion], cases: Int, takers: [Taker]) -> Bool {
  placed = portions.sum(portion => portion.cases)
  portions.size == takers.size and placed <= cases and every j, taker in takers {
    portions[j].share <= taker.room * one_case
      and (if taker.need == 0 { portions[j].share == 0 })
      and if taker.need > 0 and placed < cases { portions[j].share == taker.room * one_case }
  }
}

// Nobody is rounded down so that a leftover case can go to a taker that would be owed less without
// it, or would be owed the same and is listed later. `owed` has each one's balance beforehand.
pub spec fn serves_most_owed(portions: [Portion], owed: [Int]) -> Bool {
  every winner in 0..owed.size {
    every loser in 0..owed.size {
      if shortfall(portions, winner) < 0 and shortfall(portions, loser) > 0 {
        winner_owed = owed[winner] + shortfall(portions, winner) + one_case
        loser_owed = owed[loser] + shortfall(portions, loser)
        winner_owed > loser_owed or winner_owed == loser_owed and winner < loser
      }
    }
  }
}

// How many cases taker j is sent, out of all the lots.
pub spec fn sent_to(placements: [Placement], j: Int) -> Int {
  placements.sum(placement => placement.sent.get(j) else 0)
}

// Every case of every lot is either sent to one taker or unplaced.
pub spec fn accounts_for(placements: [Placement], lots: [Int], taker_count: Int) -> Bool {
  placements.size == lots.size and every i, placement in placements {
    placement.sent.size == taker_count
      and placement.sent.all(cases => cases >= 0)
      and placement.unplaced >= 0
      and placement.sent.sum() + placement.unplaced == lots[i]
  }
}

// Each taker's cases, and the unplaced ones, come from the lots in proportion to their sizes.
pub spec fn mixes_evenly(placements: [Placement], lots: [Int]) -> Bool {
  unplaced = placements.sum(placement => placement.unplaced)
  placements.size == lots.size and every i, placement in placements {
    mix.is_rounded(placement.unplaced, lots[i], unplaced, lots.sum())
      and every j, cases in placement.sent {
        mix.is_rounded(cases, lots[i], sent_to(placements, j), lots.sum())
      }
  }
}

// Each placement has every taker's part of its lot.
pub spec fn has_parts(placements: [Placement], lots: [Int], taker_count: Int) -> Bool {
  placements.size == lots.size and every i, placement in placements {
    placement.parts.size == taker_count and every j, part in placement.parts {
      part == mix.millionths(lots[i], sent_to(placements, j), lots.sum())
    }
  }
}

// No other way to meet the same totals puts the lots' leftovers where they're more owed. The
// unplaced cases are those of one more taker, which has no balances.
pub spec fn gives_items_to_most_owed(
  divided: Division,
  lots: [Int],
  owed_of_lots: [List<Int>],
) -> Bool {
  rows = divided.placements.map(placement => placement.sent + [placement.unplaced])
  totals = divided.portions.map(portion => portion.cases)
    + [divided.placements.sum(placement => placement.unplaced)]
  mix.is_most_owed(rows, lots, totals, owed_of_lots)
}

// Decides how many cases each taker gets. `owed` is what each is owed from earlier rounding, in
// millionths of a case.
pub fn apportion(cases: Size, takers: [Taker], owed: [Int]) -> List<Portion> {
  require owed.size == takers.size
  claim result.size == takers.size and are_rounded(result) and serves_most_owed(result, owed)
  claim shares.follow_need(result.map(portion => portion.share), takers)
  claim fill_room(result, cases, takers)
  claim if takers.any(taker => taker.need > 0 and taker.room >= cases) {
    result.sum(portion => portion.cases) == cases
  }

  // Room only has a say through the shares.
  claim shares.fair_shares(cases, takers) returns _
  claim result == round_to_cases(shares.fair_shares(cases, takers).millionths, owed)

  round_to_cases(shares.fair_shares(cases, takers).millionths, owed)
}

fn round_to_cases(millionths: [Int], owed: [Int]) -> List<Portion> {
  require owed.size == millionths.size
  proved require millionths.all(share => share >= 0) and millionths.sum() % one_case == 0

  cases = rounding.round_all(millionths.map(share => i128(share)), one_case, owed)
  List.filled_by(millionths.size, j => Portion { share: millionths[j], cases: cases[j] })
}

// Makes up each taker's portion from the lots. `owed_of_lots` has, for each lot, what each taker is
// owed of it, in millionths of a case.
pub fn divide(lots: [Int], portions: [Portion], owed_of_lots: [List<Int>]) -> Division {
  require owed_of_lots.size == lots.size, owed_of_lots.all(row => row.size == portions.size)
  proved require lots.all(lot => lot >= 0) and portions.all(portion => portion.cases >= 0)
  proved require portions.sum(portion => portion.cases) <= lots.sum()
  claim result.portions == portions and accounts_for(result.placements, lots, portions.size)
  claim mixes_evenly(result.placements, lots) and has_parts(result.placements, lots, portions.size)
  claim gives_items_to_most_owed(result, lots, owed_of_lots)
  claim every j, portion in portions { sent_to(result.placements, j) == portion.cases }
  claim result.placements.sum(placement => placement.unplaced)
    == lots.sum() - portions.sum(portion => portion.cases)
  claim result.placements.any(placement => placement.unplaced > 0)
    == (portions.sum(portion => portion.cases) < lots.sum())

  cases = portions.map(portion => portion.cases)
  unplaced = lots.sum() - cases.sum()

  // The unplaced cases are dealt like one more taker's, so that no item is left out altogether
  // just because it's listed last. They have no balances, and come last in a tie.
  all = lots.sum()
  rows = mix.deal(lots, cases + [unplaced], owed_of_lots)
  placements = List.filled_by(lots.size, i => Placement {
    sent: rows[i][..portions.size],
    parts: cases.map(total => mix.part_of(lots[i], total, all)),
    unplaced: rows[i][portions.size],
  })

  prove placements.sum(placement => placement.unplaced) == unplaced
  prove every j, portion in portions { sent_to(placements, j) == portion.cases }
  prove placements.map(placement => placement.sent + [placement.unplaced]) == rows
  Division { portions, placements }
}
