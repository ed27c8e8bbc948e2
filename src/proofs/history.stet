// Why rounding the chilled shares, and then the dry ones, are each a fair round in the sense that
// the module drift needs.
part of week

spec fn balances(ledger: Ledger, roster: [Text]) -> [Int] { roster.map(key => ledger.owed(key)) }

spec fn after_round(
  before: [Int],
  roster: [Text],
  pantries: [Pantry],
  portions: [Portion],
) -> [Int] {
  range_list(0, roster.size)
    .map(i => (before.get(i) else 0) + shortfall_of(roster[i], pantries, portions, pantries.size))
}

// The balances in this week's order are the same as those in the roster's order.
spec fn balances_agree(owed: [Int], pantries: [Pantry], by_roster: [Int], roster: [Text]) -> Bool {
  owed.size == pantries.size and by_roster.size == roster.size and every i, key in roster {
    every j, pantry in pantries {
      if pantry.name.key == key { owed[j] == by_roster[i] }
    }
  }
}

// A round that's fair among this week's pantries is fair among all of them.
proof fn round_is_fair(
  before: [Int],
  roster: [Text],
  pantries: [Pantry],
  portions: [Portion],
  owed: [Int],
) {
  require are_listed_once(pantries), is_on_roster(pantries, roster)
  require balances_agree(owed, pantries, before, roster), serves_most_owed(portions, owed)
  require range_list(0, pantries.size).sum(j => shortfall(portions, j)) == 0

  spec after = after_round(before, roster, pantries, portions)
  claim drift.is_fair_round(before, after)
  claim every j, pantry in pantries {
    shortfall_of(pantry.name.key, pantries, portions, pantries.size) == shortfall(portions, j)
  }

  shortfalls_add_up(roster, pantries, portions, pantries.size)
  prove after.sum() == before.sum() by {
    rounding.sums_add(
      before,
      roster.map(key => shortfall_of(key, pantries, portions, pantries.size)),
      after,
    )
  }

  prove every i, key in roster {
    after[i] == before[i] or any j in 0..pantries.size {
      before[i] == owed[j] and after[i] == owed[j] + shortfall(portions, j)
    }
  } by {
    shortfall_by_key(key, pantries, portions, pantries.size)
  }
}

proof fn shortfall_by_key(key: Str, pantries: [Pantry], portions: [Portion], count: Int) {
  require are_listed_once(pantries), 0 <= count <= pantries.size
  claim every j in 0..count {
    if pantries[j].name.key == key {
      shortfall_of(key, pantries, portions, count) == shortfall(portions, j)
    }
  }

  claim if every j in 0..count { pantries[j].name.key != key } {
    shortfall_of(key, pantries, portions, count) == 0
  }

  if count > 0 { shortfall_by_key(key, pantries, portions, count - 1) }
}

proof fn shortfalls_add_up(roster: [Text], pantries: [Pantry], portions: [Portion], count: Int) {
  require is_on_roster(pantries, roster), 0 <= count <= pantries.size
  claim roster.sum(key => shortfall_of(key, pantries, portions, count))
    == range_list(0, count).sum(j => shortfall(portions, j))

  if count > 0 {
    shortfalls_add_up(roster, pantries, portions, count - 1)
    one_more_pantry(roster, pantries, portions, count - 1)
  }
}

proof fn one_more_pantry(roster: [Text], pantries: [Pantry], portions: [Portion], j: Int) {
  require 0 <= j < pantries.size
  claim roster.sum(key => shortfall_of(key, pantries, portions, j + 1))
    == roster.sum(key => shortfall_of(key, pantries, portions, j))
      + roster.count(key => key == pantries[j].name.key) * shortfall(portions, j)

  if roster.size > 0 { one_more_pantry(roster[1..], pantries, portions, j) }
}
