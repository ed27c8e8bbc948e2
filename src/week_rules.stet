// The rules that `plan` claims, by subject and in the same order. These are only for proofs, and
// are kept apart from the code so that one slip can't change both. The rules that compare two plans
// are in proofs/week.stet, and the one about many weeks is in history.stet.
part of week

// Where the cases go

// Every shared case is accounted for exactly once, and the totals for the report's table agree with
// the packing lists.
spec fn accounts_for_shared_cases(divided: Division, lots: [Lot], pantries: [Pantry]) -> Bool {
  division.accounts_for(divided.placements, lots.map(lot => lot.cases), pantries.size)
    and divided.portions.size == pantries.size
    and every j in 0..pantries.size { divided.portions[j].cases == sent_to(divided.placements, j) }
}

// No pantry is sent more chilled cases than it can keep cold.
spec fn fits_refrigerators(week: Plan, pantries: [Pantry]) -> Bool {
  every j, pantry in pantries {
    sent_to(week.chilled.placements, j) + chilled_to(week.deliveries, j) <= pantry.fridge_space
  }
}

// No shared chilled case is unplaced while a pantry that needs food has room for it.
spec fn wastes_no_chilled(week: Plan, pantries: [Pantry]) -> Bool {
  every j, pantry in pantries {
    if pantry.need > 0 and week.chilled.placements.any(placement => placement.unplaced > 0) {
      sent_to(week.chilled.placements, j) + chilled_to(week.deliveries, j) == pantry.fridge_space
    }
  }
}

// No shared dry case is unplaced while any pantry needs food.
spec fn wastes_no_dry(week: Plan, pantries: [Pantry]) -> Bool {
  if pantries.any(pantry => pantry.need > 0) {
    week.dry.placements.all(placement => placement.unplaced == 0)
  } else {
    true
  }
}

// Nothing is sent to a pantry whose need is 0.
spec fn skips_closed_pantries(week: Plan, pantries: [Pantry]) -> Bool {
  every j, pantry in pantries {
    if pantry.need == 0 {
      sent_to(week.chilled.placements, j) == 0 and sent_to(week.dry.placements, j) == 0
    }
  }
}

// Gifts

// A reserved case goes to the pantry that it was given for. It's only unplaced if it's chilled, and
// reserved cases alone fill that pantry's refrigerator.
spec fn honors_gifts(deliveries: [Delivery], given: [Gift], pantries: [Pantry]) -> Bool {
  deliveries.size == given.size
    and (every i, delivery in deliveries { gifts.is_delivery_of(delivery, given[i], pantries) })
    and every delivery in deliveries {
      if delivery.unplaced > 0 {
        delivery.gift.storage is :chilled
          and pantries.get(delivery.to)?.fridge_space == chilled_to(deliveries, delivery.to)
      }
    }
}

// Each pantry's need, and the refrigerator space that reserved cases leave it.
spec fn room_left(pantries: [Pantry], deliveries: [Delivery]) -> [Taker] {
  range_list(0, pantries.size).map(j => Taker {
    need: pantries[j].need,
    room: Size.of(pantries[j].fridge_space - chilled_to(deliveries, j)) else 0,
  })
}

// Each pantry has its own need, and exactly the space that its gifts don't take.
spec fn is_left_by_gifts(cold_room: [Taker], deliveries: [Delivery], pantries: [Pantry]) -> Bool {
  cold_room.size == pantries.size and every j, pantry in pantries {
    cold_room[j].need == pantry.need
      and cold_room[j].room == pantry.fridge_space - chilled_to(deliveries, j)
  }
}

// Shares

// The shares follow need as far as there's room, and add up to the cases that aren't unplaced.
spec fn is_shared_by_need(divided: Division, lots: [Lot], takers: [Taker]) -> Bool {
  placed = lots.sum(lot => lot.cases) - divided.placements.sum(placement => placement.unplaced)
  shares.follow_need(divided.portions.map(portion => portion.share), takers)
    and divided.portions.sum(portion => portion.share) == placed * one_case
}

// The shares are in plain proportion to need, to a millionth of a case.
spec fn is_in_proportion(portions: [Portion], lots: [Lot], pantries: [Pantry]) -> Bool {
  cases = lots.sum(lot => lot.cases)
  all_need = pantries.sum(pantry => pantry.need)
  portions.size == pantries.size and every j, pantry in pantries {
    if all_need > 0 {
      (portions[j].share * all_need - cases * pantry.need * one_case).abs() < all_need
    }
  }
}

// The same takers, each with room for all of the cases.
spec fn room_for(cases: Int, takers: [Taker]) -> [Taker] {
  takers.map(taker => Taker { need: taker.need, room: Size.of(cases) else 0 })
}

// Rounding

// What each pantry is owed, once the rounding of these portions counts.
spec fn owed_after(owed: [Int], portions: [Portion]) -> [Int] {
  range_list(0, owed.size).map(j => owed[j] + shortfall(portions, j))
}

// Rounding costs or gains a pantry less than a case, and one pantry's gain is another's loss.
spec fn only_rounds(portions: [Portion], pantries: [Pantry]) -> Bool {
  (every j in 0..pantries.size { shortfall(portions, j).abs() < one_case })
    and range_list(0, pantries.size).sum(j => shortfall(portions, j)) == 0
}

// Items

// Each pantry gets its part of each item, rounded up or down, and no other such plan puts the
// leftovers where they're more owed.
spec fn picks_items_fairly(
  divided: Division,
  ledger: Ledger,
  storage: Storage,
  lots: [Lot],
  pantries: [Pantry],
) -> Bool {
  opaque
  cases = lots.map(lot => lot.cases)
  owed = owed_of_lots(ledger, storage, lots, pantries)
  division.has_parts(divided.placements, cases, pantries.size)
    and division.mixes_evenly(divided.placements, cases)
    and division.gives_items_to_most_owed(divided, cases, owed)
}

// What each pantry is owed of each lot's item.
spec fn owed_of_lots(
  ledger: Ledger,
  storage: Storage,
  lots: [Lot],
  pantries: [Pantry],
) -> [List<Int>] {
  lots.map(
    lot => pantries.map(
      pantry => ledger.owed_of(Item { storage, key: lot.item.key }, pantry.name.key)
    )
  )
}

// Balances

// An overall balance changes by the pantry's shares less its cases, so it waits while it's away.
spec fn credits_overall(
  before: Ledger,
  after: Ledger,
  pantries: [Pantry],
  portions: Portions,
) -> Bool {
  every key: Text {
    after.owed(key)
      == before.owed(key)
        + shortfall_of(key, pantries, portions.chilled, pantries.size)
        + shortfall_of(key, pantries, portions.dry, pantries.size)
  }
}

// A chilled balance does the same, for the chilled share alone.
spec fn credits_chilled(
  before: Ledger,
  after: Ledger,
  pantries: [Pantry],
  portions: Portions,
) -> Bool {
  every key: Text {
    after.owed_chilled(key)
      == before.owed_chilled(key) + shortfall_of(key, pantries, portions.chilled, pantries.size)
  }
}

// An item balance changes by just the part less what's sent, so it waits while either is away.
spec fn credits_each_item(before: Ledger, week: Plan, stock: Stock, pantries: [Pantry]) -> Bool {
  every item: Item, key: Text {
    week.next_ledger.owed_of(item, key)
      == before.owed_of(item, key) + match item.storage {
        :chilled =>
          item_shortfall(item.key, key, stock.chilled, pantries, week.chilled, stock.chilled.size)
        :dry => item_shortfall(item.key, key, stock.dry, pantries, week.dry, stock.dry.size)
      }
  }
}

// The shortfall of the pantry with this key among the first `count`, or 0 if there's none.
spec fn shortfall_of(key: Str, pantries: [Pantry], portions: [Portion], count: Int) -> Int {
  range_list(0, count).sum(j => {
    if pantries.get(j) is some(pantry) and pantry.name.key == key {
      shortfall(portions, j)
    } else {
      0
    }
  })
}

// The part of one lot, less what's sent, for the pantry with this key among the first `count`.
spec fn lot_shortfall(key: Str, pantries: [Pantry], placement: Placement, count: Int) -> Int {
  range_list(0, count).sum(j => {
    if pantries.get(j) is some(pantry) and pantry.name.key == key {
      (placement.parts.get(j) else 0) - (placement.sent.get(j) else 0) * one_case
    } else {
      0
    }
  })
}

// The same for the item with this key among the first `count` lots, or 0 if there's none.
spec fn item_shortfall(
  item_key: Str,
  key: Str,
  lots: [Lot],
  pantries: [Pantry],
  divided: Division,
  count: Int,
) -> Int {
  range_list(0, count).sum(i => {
    if lots.get(i) is some(lot)
        and lot.item.key == item_key
        and divided.placements.get(i) is some(placement) {
      lot_shortfall(key, pantries, placement, pantries.size)
    } else {
      0
    }
  })
}
