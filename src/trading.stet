// Lets pantries trade a leftover chilled case for a dry one, so that each gets its share of both.
import ./division { Portion, Portions, shortfall }
import ./ranking
import ./shares { one_case }

// Pantry j has one share rounded up and the other down.
pub spec fn is_trader(portions: Portions, j: Int) -> Bool {
  shortfall(portions.chilled, j) < 0 < shortfall(portions.dry, j)
    or shortfall(portions.dry, j) < 0 < shortfall(portions.chilled, j)
}

// Each pantry has the same shares and the same number of cases in all, and only traders have any
// change. As many cases of each kind are given out as before.
pub spec fn is_even_trade(before: Portions, after: Portions) -> Bool {
  before.dry.size == before.chilled.size
    and after.chilled.size == before.chilled.size
    and after.dry.size == before.chilled.size
    and after.chilled.sum(portion => portion.cases) == before.chilled.sum(portion => portion.cases)
    and after.dry.sum(portion => portion.cases) == before.dry.sum(portion => portion.cases)
    and every j in 0..before.chilled.size {
      after.chilled[j].share == before.chilled[j].share
        and after.dry[j].share == before.dry[j].share
        and after.chilled[j].cases + after.dry[j].cases
          == before.chilled[j].cases + before.dry[j].cases
        and (is_trader(before, j) or after.chilled[j].cases == before.chilled[j].cases)
    }
}

// No trader is left with the dry case so that the chilled one can go to a trader that would be owed
// less chilled without it, or would be owed the same and is listed later.
pub spec fn serves_most_owed_chilled(portions: Portions, owed_chilled: [Int]) -> Bool {
  every winner in 0..owed_chilled.size {
    every loser in 0..owed_chilled.size {
      if is_trader(portions, winner)
          and is_trader(portions, loser)
          and shortfall(portions.chilled, winner) < 0 < shortfall(portions.chilled, loser) {
        winner_owed = owed_chilled[winner] + shortfall(portions.chilled, winner) + one_case
        loser_owed = owed_chilled[loser] + shortfall(portions.chilled, loser)
        winner_owed > loser_owed or winner_owed == loser_owed and winner < loser
      }
    }
  }
}

// `owed_chilled` has each pantry's chilled balance before this week, in millionths of a case.
pub fn trade(rounded: Portions, owed_chilled: [Int]) -> Portions {
  require rounded.chilled.size == owed_chilled.size, rounded.dry.size == owed_chilled.size
  proved require division.are_rounded(rounded.chilled) and division.are_rounded(rounded.dry)
  claim is_even_trade(rounded, result) and serves_most_owed_chilled(result, owed_chilled)
  claim division.are_rounded(result.chilled) and division.are_rounded(result.dry)

  // The traders hand their chilled leftovers back, and those are then given out among them again.
  count = owed_chilled.size
  are_traders = List.filled_by(count, j => {
    (chilled, dry) = (rounded.chilled[j].shortfall(), rounded.dry[j].shortfall())
    chilled < 0 < dry or dry < 0 < chilled
  })

  handed_back = List.filled_by(count, j => {
    if are_traders[j] and rounded.chilled[j].shortfall() < 0 { 1 } else { 0 }
  })

  priorities = List.filled_by(count, j => {
    if are_traders[j] {
      i128(owed_chilled[j]) + rounded.chilled[j].shortfall() + handed_back[j] * one_case
    } else {
      i128.min_value()
    }
  })

  picks = ranking.pick_highest(priorities, handed_back.sum())
  Portions {
    chilled: List.filled_by(count, j => with_more(rounded.chilled[j], picks[j] - handed_back[j])),
    dry: List.filled_by(count, j => with_more(rounded.dry[j], handed_back[j] - picks[j])),
  }
}

fn with_more(portion: Portion, cases: Int) -> Portion {
  Portion { ..portion, cases: portion.cases + cases }
}
