// Rules that compare two plans of a week, and the lemmas that the proof of `plan` needs.
part of week

// Item balances never change how many chilled or dry cases a pantry gets, or its overall balance.
pub proof fn item_balances_leave_totals_alone(
  stock: Stock,
  pantries: [Pantry],
  one: Ledger,
  other: Ledger,
) {
  require every key: Text { one.owed(key) == other.owed(key) }
  require every key: Text { one.owed_chilled(key) == other.owed_chilled(key) }
  claim if plan(stock, pantries, one) returns first {
    if plan(stock, pantries, other) returns second {
      first.chilled.portions == second.chilled.portions
        and first.dry.portions == second.dry.portions
        and every key: Text { first.next_ledger.owed(key) == second.next_ledger.owed(key) }
    }
  }

  if plan(stock, pantries, one) returns first {
    if plan(stock, pantries, other) returns second {
      prove first.deliveries == second.deliveries
      prove pantries.map(pantry => one.owed(pantry.name.key))
        == pantries.map(pantry => other.owed(pantry.name.key))
      prove pantries.map(pantry => one.owed_chilled(pantry.name.key))
        == pantries.map(pantry => other.owed_chilled(pantry.name.key))
    }
  }
}

// Two plans give out the shared cases in the same way, and leave the same balances.
spec fn share_alike(one: Plan, other: Plan) -> Bool {
  one.chilled == other.chilled
    and one.dry == other.dry
    and (every key: Text { one.next_ledger.owed(key) == other.next_ledger.owed(key) })
    and (every key: Text {
      one.next_ledger.owed_chilled(key) == other.next_ledger.owed_chilled(key)
    })
    and every item: Item, key: Text {
      one.next_ledger.owed_of(item, key) == other.next_ledger.owed_of(item, key)
    }
}

// If the reserved cases leave room for every usual share, before any rounding, the shared cases are
// divided as if there were none, and every balance is the same too.
pub proof fn gifts_that_fit_change_nothing(stock: Stock, pantries: [Pantry], ledger: Ledger) {
  spec cases = stock.chilled.sum(lot => lot.cases)
  spec all_space = pantries.map(pantry => Taker { need: pantry.need, room: pantry.fridge_space })
  claim if plan(Stock { ..stock, gifts: [] }, pantries, ledger) returns usual {
    if plan(stock, pantries, ledger) returns week {
      exact = shares.exact_shares(cases, all_space)
      if every j, pantry in pantries {
        exact.amounts[j] <= (pantry.fridge_space - chilled_to(week.deliveries, j)) * exact.unit
      } {
        share_alike(week, usual)
      }
    }
  }

  if plan(Stock { ..stock, gifts: [] }, pantries, ledger) returns usual {
    if plan(stock, pantries, ledger) returns week {
      spec space_left = room_left(pantries, week.deliveries)
      prove room_left(pantries, usual.deliveries) == all_space
      spec exact = shares.exact_shares(cases, all_space)
      if every j, pantry in pantries {
        exact.amounts[j] <= (pantry.fridge_space - chilled_to(week.deliveries, j)) * exact.unit
      } {
        prove every j in 0..pantries.size { chilled_to(week.deliveries, j) >= 0 }
        prove shares.still_fit(exact, all_space, space_left)
        shares.spare_room_changes_nothing(cases, all_space, space_left)
        spec owed = pantries.map(pantry => ledger.owed(pantry.name.key))
        prove division.apportion(cases, space_left, owed)
          == division.apportion(cases, all_space, owed)
        spec dry_cases = stock.dry.sum(lot => lot.cases)
        prove room_for(dry_cases, space_left) == room_for(dry_cases, all_space)
        prove round_shares(stock.chilled, stock.dry, space_left, owed).chilled
          == round_shares(stock.chilled, stock.dry, all_space, owed).chilled
        prove round_shares(stock.chilled, stock.dry, space_left, owed)
          == round_shares(stock.chilled, stock.dry, all_space, owed)
        prove week.chilled == usual.chilled and week.dry == usual.dry
        same_credits(stock, pantries, ledger, week, usual)
      }
    }
  }
}

// Shared cases are divided just as if each refrigerator were smaller by the gifts in it.
pub proof fn gifts_only_take_space(
  stock: Stock,
  pantries: [Pantry],
  smaller: [Pantry],
  ledger: Ledger,
) {
  require smaller.size == pantries.size
  require every j, pantry in pantries {
    smaller[j].name == pantry.name and smaller[j].need == pantry.need
  }

  claim if plan(stock, pantries, ledger) returns week {
    if plan(Stock { ..stock, gifts: [] }, smaller, ledger) returns without {
      if every j, pantry in pantries {
        smaller[j].fridge_space == pantry.fridge_space - chilled_to(week.deliveries, j)
      } {
        week.chilled == without.chilled and week.dry == without.dry
      }
    }
  }

  if plan(stock, pantries, ledger) returns week {
    if plan(Stock { ..stock, gifts: [] }, smaller, ledger) returns without {
      if every j, pantry in pantries {
        smaller[j].fridge_space == pantry.fridge_space - chilled_to(week.deliveries, j)
      } {
        same_room_left(pantries, week.deliveries, smaller, without.deliveries)
        same_balances(stock, pantries, smaller, ledger)
      }
    }
  }
}

// Two plans that divide the shared cases in the same way leave the same balances.
proof fn same_credits(stock: Stock, pantries: [Pantry], ledger: Ledger, one: Plan, other: Plan) {
  spec portions = Portions { chilled: one.chilled.portions, dry: one.dry.portions }

  require one.chilled == other.chilled, one.dry == other.dry
  require credits_overall(ledger, one.next_ledger, pantries, portions)
  require credits_overall(ledger, other.next_ledger, pantries, portions)
  require credits_chilled(ledger, one.next_ledger, pantries, portions)
  require credits_chilled(ledger, other.next_ledger, pantries, portions)
  require credits_each_item(ledger, one, stock, pantries)
  require credits_each_item(ledger, other, Stock { ..stock, gifts: [] }, pantries)

  claim share_alike(one, other)
}

// A refrigerator that's smaller by its gifts has the room that those gifts would leave.
proof fn same_room_left(
  pantries: [Pantry],
  sent: [Delivery],
  smaller: [Pantry],
  unsent: [Delivery],
) {
  require smaller.size == pantries.size, unsent.size == 0
  require every j, pantry in pantries {
    smaller[j].need == pantry.need
      and smaller[j].fridge_space == pantry.fridge_space - chilled_to(sent, j)
  }

  claim room_left(pantries, sent) == room_left(smaller, unsent)
}

// A pantry's balances depend on nothing but its name.
proof fn same_balances(stock: Stock, one: [Pantry], other: [Pantry], ledger: Ledger) {
  require other.size == one.size, every j, pantry in one { other[j].name == pantry.name }
  claim one.map(pantry => ledger.owed(pantry.name.key))
    == other.map(pantry => ledger.owed(pantry.name.key))
  claim one.map(pantry => ledger.owed_chilled(pantry.name.key))
    == other.map(pantry => ledger.owed_chilled(pantry.name.key))
  claim owed_of_lots(ledger, :chilled, stock.chilled, one)
    == owed_of_lots(ledger, :chilled, stock.chilled, other)
  claim owed_of_lots(ledger, :dry, stock.dry, one) == owed_of_lots(ledger, :dry, stock.dry, other)
}

// What rounding makes true of the space and the balances is still true after the trade.
proof fn trade_keeps_rules(
  stock: Stock,
  pantries: [Pantry],
  deliveries: [Delivery],
  takers: [Taker],
  before: Portions,
  after: Portions,
) {
  spec cases = stock.chilled.sum(lot => lot.cases)

  require takers == room_left(pantries, deliveries)
  require trading.is_even_trade(before, after), division.fill_room(before.chilled, cases, takers)
  require division.are_rounded(after.chilled), division.are_rounded(after.dry)

  claim takers.sum(taker => taker.need) == pantries.sum(pantry => pantry.need)
  claim if pantries.any(pantry => pantry.need > 0) { takers.sum(taker => taker.need) > 0 }

  // A share fits in a whole number of cases, so it still fits if a trade rounds it up.
  claim after.chilled.map(portion => portion.share) == before.chilled.map(portion => portion.share)
  claim every j, taker in takers {
    after.chilled[j].cases <= taker.room
      and (if taker.need == 0 { after.chilled[j].cases == 0 })
      and if taker.need > 0 and after.chilled.sum(portion => portion.cases) < cases {
        after.chilled[j].cases == taker.room
      }
  }

  claim every key: Text {
    shortfall_of(key, pantries, after.chilled, pantries.size)
        + shortfall_of(key, pantries, after.dry, pantries.size)
      == shortfall_of(key, pantries, before.chilled, pantries.size)
        + shortfall_of(key, pantries, before.dry, pantries.size)
  }

  claim range_list(0, pantries.size).sum(j => shortfall(after.chilled, j)) == 0
  claim range_list(0, pantries.size).sum(j => shortfall(after.dry, j)) == 0

  // A trade gives out as many cases of each kind as before, so gains and losses still cancel.
  shortfalls_cancel(after.chilled)
  shortfalls_cancel(after.dry)
}

proof fn shortfalls_cancel(portions: [Portion]) {
  claim range_list(0, portions.size).sum(j => shortfall(portions, j))
    == portions.sum(portion => portion.share) - portions.sum(portion => portion.cases) * one_case
}
