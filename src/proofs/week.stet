// Why each half of a week's plan is a fair round, in the sense that the module drift needs.
part of week

proof fn shortfalls_cancel(kind: [Portion]) {
  claim range_list(0, kind.size).sum(j => shortfall(kind, j))
    == kind.sum(portion => portion.share) - kind.sum(portion => portion.cases) * one_case
}

spec fn balances(ledger: Ledger, roster: [Text]) -> [Int] { roster.map(key => ledger.owed(key)) }

spec fn after_round(before: [Int], roster: [Text], pantries: [Pantry], kind: [Portion]) -> [Int] {
  range_list(0, roster.size)
    .map(i => (before.get(i) else 0) + shortfall_of(roster[i], pantries, kind, pantries.size))
}

// The balances in this week's order are the same as those in the roster's order.
spec fn balances_agree(owed: [Int], pantries: [Pantry], by_roster: [Int], roster: [Text]) -> Bool {
  owed.size == pantries.size and by_roster.size == roster.size and every i, key in roster {
    every j, pantry in pantries {
      if pantry.name.key == key { owed[j] == by_roster[i] }
    }
  }
}

// A round that's fair among this week's pantries is fair among all of them.
proof fn round_is_fair(
  before: [Int],
  roster: [Text],
  pantries: [Pantry],
  kind: [Portion],
  owed: [Int],
) {
  require are_listed_once(pantries), is_on_roster(pantries, roster)
  require balances_agree(owed, pantries, before, roster), serves_most_owed(kind, owed)
  require range_list(0, pantries.size).sum(j => shortfall(kind, j)) == 0

  spec after = after_round(before, roster, pantries, kind)
  claim drift.is_fair_round(before, after)
  claim every j, pantry in pantries {
    shortfall_of(pantry.name.key, pantries, kind, pantries.size) == shortfall(kind, j)
  }

  shortfalls_add_up(roster, pantries, kind, pantries.size)
  prove after.sum() == before.sum() by {
    rounding.sums_add(
      before,
      roster.map(key => shortfall_of(key, pantries, kind, pantries.size)),
      after,
    )
  }

  prove every i, key in roster {
    after[i] == before[i] or any j in 0..pantries.size {
      before[i] == owed[j] and after[i] == owed[j] + shortfall(kind, j)
    }
  } by {
    shortfall_by_key(key, pantries, kind, pantries.size)
  }
}

proof fn shortfall_by_key(key: Str, pantries: [Pantry], kind: [Portion], count: Int) {
  require are_listed_once(pantries), 0 <= count <= pantries.size
  claim every j in 0..count {
    if pantries[j].name.key == key {
      shortfall_of(key, pantries, kind, count) == shortfall(kind, j)
    }
  }

  claim if every j in 0..count { pantries[j].name.key != key } {
    shortfall_of(key, pantries, kind, count) == 0
  }

  if count > 0 { shortfall_by_key(key, pantries, kind, count - 1) }
}

proof fn shortfalls_add_up(roster: [Text], pantries: [Pantry], kind: [Portion], count: Int) {
  require is_on_roster(pantries, roster), 0 <= count <= pantries.size
  claim roster.sum(key => shortfall_of(key, pantries, kind, count))
    == range_list(0, count).sum(j => shortfall(kind, j))

  if count > 0 {
    shortfalls_add_up(roster, pantries, kind, count - 1)
    one_more_pantry(roster, pantries, kind, count - 1)
  }
}

proof fn one_more_pantry(roster: [Text], pantries: [Pantry], kind: [Portion], j: Int) {
  require 0 <= j < pantries.size
  claim roster.sum(key => shortfall_of(key, pantries, kind, j + 1))
    == roster.sum(key => shortfall_of(key, pantries, kind, j))
      + roster.count(key => key == pantries[j].name.key) * shortfall(kind, j)

  if roster.size > 0 { one_more_pantry(roster[1..], pantries, kind, j) }
}

// A share fits in a whole number of cases, so it still fits if a trade rounds it up.
proof fn trade_keeps_room(before: Portions, after: Portions, cases: Int, takers: [Taker]) {
  require trading.is_even_trade(before, after), division.fill_room(before.chilled, cases, takers)
  require division.are_rounded(after.chilled)
  claim after.chilled.map(portion => portion.share) == before.chilled.map(portion => portion.share)
  claim every j, taker in takers {
    after.chilled[j].cases <= taker.room
      and (if taker.need == 0 { after.chilled[j].cases == 0 })
      and if taker.need > 0 and after.chilled.sum(portion => portion.cases) < cases {
        after.chilled[j].cases == taker.room
      }
  }
}
