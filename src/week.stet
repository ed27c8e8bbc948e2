// Plans a whole week: the chilled cases, then the dry ones, and the ledger for next week.
import ./division {
  Division, Placement, Portion, Portions, accounts_for, has_parts, mixes_evenly, sent_to,
  serves_most_owed, shortfall, gives_items_to_most_owed,
}
import ./drift
import ./gifts { Delivery, Gift, chilled_to }
import ./ledger { Item, Ledger, Storage }
import ./names { Name }
import ./pantry { Pantry, are_listed_once }
import ./rounding
import ./shares { Taker, one_case }
import ./trading

part credits, history, proofs/history, proofs/week

pub data Lot { item: Name, cases: Size }

// `chilled` and `dry` are the cases that are shared.
pub data Stock { chilled: List<Lot>, dry: List<Lot>, gifts: List<Gift> = [] }

pub data Plan { chilled: Division, dry: Division, deliveries: List<Delivery>, next_ledger: Ledger }

// The shortfall of the pantry with this key among the first `count`, or 0 if there's none.
spec fn shortfall_of(key: Str, pantries: [Pantry], portions: [Portion], count: Int) -> Int {
  range_list(0, count).sum(j => {
    if pantries.get(j) is some(pantry) and pantry.name.key == key {
      shortfall(portions, j)
    } else {
      0
    }
  })
}

// Each pantry's need, and the refrigerator space that reserved cases leave it.
spec fn room_left(pantries: [Pantry], deliveries: [Delivery]) -> [Taker] {
  range_list(0, pantries.size).map(j => Taker {
    need: pantries[j].need,
    room: Size.of(pantries[j].fridge_space - chilled_to(deliveries, j)) else 0,
  })
}

// The shares follow need as far as there's room, and add up to the cases that aren't unplaced.
spec fn is_shared_by_need(divided: Division, lots: [Lot], takers: [Taker]) -> Bool {
  placed = lots.sum(lot => lot.cases) - divided.placements.sum(placement => placement.unplaced)
  shares.follow_need(divided.portions.map(portion => portion.share), takers)
    and divided.portions.sum(portion => portion.share) == placed * one_case
}

// What each pantry is owed of each lot's item.
spec fn owed_of_lots(
  ledger: Ledger,
  storage: Storage,
  lots: [Lot],
  pantries: [Pantry],
) -> [List<Int>] {
  lots.map(
    lot => pantries.map(
      pantry => ledger.owed_of(Item { storage, key: lot.item.key }, pantry.name.key)
    )
  )
}

// The part of one lot, less what's sent, for the pantry with this key among the first `count`.
spec fn lot_shortfall(key: Str, pantries: [Pantry], placement: Placement, count: Int) -> Int {
  range_list(0, count).sum(j => {
    if pantries.get(j) is some(pantry) and pantry.name.key == key {
      (placement.parts.get(j) else 0) - (placement.sent.get(j) else 0) * one_case
    } else {
      0
    }
  })
}

// The same for the item with this key among the first `count` lots, or 0 if there's none.
spec fn item_shortfall(
  item_key: Str,
  key: Str,
  lots: [Lot],
  pantries: [Pantry],
  divided: Division,
  count: Int,
) -> Int {
  range_list(0, count).sum(i => {
    if lots.get(i) is some(lot)
        and lot.item.key == item_key
        and divided.placements.get(i) is some(placement) {
      lot_shortfall(key, pantries, placement, pantries.size)
    } else {
      0
    }
  })
}

pub fn plan(stock: Stock, pantries: [Pantry], ledger: Ledger) -> Plan {
  claim terminates

  // No pantry is sent more chilled cases than it can keep cold.
  claim every j, pantry in pantries {
    sent_to(result.chilled.placements, j) + chilled_to(result.deliveries, j) <= pantry.fridge_space
  }

  // Every case is accounted for exactly once.
  claim accounts_for(result.chilled.placements, stock.chilled.map(lot => lot.cases), pantries.size)
  claim accounts_for(result.dry.placements, stock.dry.map(lot => lot.cases), pantries.size)

  // A reserved case goes to the pantry that it was given for. It's only unplaced if it's chilled,
  // and reserved cases alone fill that pantry's refrigerator.
  claim result.deliveries == gifts.deliver(stock.gifts, pantries).0
  claim result.deliveries.size == stock.gifts.size
  claim every i, delivery in result.deliveries {
    gifts.is_delivery_of(delivery, stock.gifts[i], pantries)
  }

  claim every delivery in result.deliveries {
    if delivery.unplaced > 0 {
      delivery.gift.storage is :chilled
        and pantries.get(delivery.to)?.fridge_space == chilled_to(result.deliveries, delivery.to)
    }
  }

  // The totals for the report's table agree with the packing lists.
  claim result.chilled.portions.size == pantries.size and result.dry.portions.size == pantries.size
  claim every j in 0..pantries.size {
    result.chilled.portions[j].cases == sent_to(result.chilled.placements, j)
      and result.dry.portions[j].cases == sent_to(result.dry.placements, j)
  }

  // Each pantry gets its part of each item, rounded up or down.
  claim mixes_evenly(result.chilled.placements, stock.chilled.map(lot => lot.cases))
  claim mixes_evenly(result.dry.placements, stock.dry.map(lot => lot.cases))

  // No other such plan puts the items' leftovers where they're more owed.
  claim gives_items_to_most_owed(
    result.chilled,
    stock.chilled.map(lot => lot.cases),
    owed_of_lots(ledger, :chilled, stock.chilled, pantries),
  )
  claim gives_items_to_most_owed(
    result.dry,
    stock.dry.map(lot => lot.cases),
    owed_of_lots(ledger, :dry, stock.dry, pantries),
  )

  // An item balance changes by just the part less what's sent, so it waits while either is away.
  claim has_parts(result.chilled.placements, stock.chilled.map(lot => lot.cases), pantries.size)
  claim has_parts(result.dry.placements, stock.dry.map(lot => lot.cases), pantries.size)
  claim every item: Item, key: Text {
    result.next_ledger.owed_of(item, key)
      == ledger.owed_of(item, key) + match item.storage {
        :chilled =>
          item_shortfall(item.key, key, stock.chilled, pantries, result.chilled, stock.chilled.size)
        :dry => item_shortfall(item.key, key, stock.dry, pantries, result.dry, stock.dry.size)
      }
  }

  // No case is unplaced while a pantry that needs food could take it.
  claim every j, pantry in pantries {
    if pantry.need > 0 and result.chilled.placements.any(placement => placement.unplaced > 0) {
      sent_to(result.chilled.placements, j) + chilled_to(result.deliveries, j)
        == pantry.fridge_space
    }
  }

  claim if pantries.any(pantry => pantry.need > 0) {
    result.dry.placements.all(placement => placement.unplaced == 0)
  }

  // Shares follow need. Refrigerator space limits the chilled ones, and has no say in the dry ones.
  spec all_dry = stock.dry.sum(lot => lot.cases)
  spec all_need = pantries.sum(pantry => pantry.need)
  spec cold_room = room_left(pantries, result.deliveries)
  claim is_shared_by_need(result.chilled, stock.chilled, cold_room)

  claim every j, pantry in pantries {
    if all_need > 0 {
      (result.dry.portions[j].share * all_need - all_dry * pantry.need * one_case).abs() < all_need
    }
  }

  // The space for chilled shares is what the reserved cases leave.
  claim cold_room.size == pantries.size and every j, pantry in pantries {
    cold_room[j].need == pantry.need
      and cold_room[j].room == pantry.fridge_space - chilled_to(result.deliveries, j)
  }

  // Nothing is sent to a pantry that's closed.
  claim every j, pantry in pantries {
    if pantry.need == 0 {
      sent_to(result.chilled.placements, j) == 0 and sent_to(result.dry.placements, j) == 0
    }
  }

  // Leftovers go by the ledger, and for the dry ones, by this week's chilled rounding as well.
  spec balances_before = pantries.map(pantry => ledger.owed(pantry.name.key))
  spec rounded = round_shares(stock.chilled, stock.dry, cold_room, balances_before)
  claim round_shares(stock.chilled, stock.dry, cold_room, balances_before) returns _
  claim serves_most_owed(rounded.chilled, balances_before)
  claim serves_most_owed(rounded.dry, owed_after(balances_before, rounded.chilled))

  // Pantries then trade chilled leftovers for dry ones, which changes nobody's total.
  spec chilled_before = pantries.map(pantry => ledger.owed_chilled(pantry.name.key))
  spec traded = Portions { chilled: result.chilled.portions, dry: result.dry.portions }
  claim trading.is_even_trade(rounded, traded)
  claim trading.serves_most_owed_chilled(traded, chilled_before)
  claim every key: Text {
    result.next_ledger.owed(key)
      == ledger.owed(key)
        + shortfall_of(key, pantries, rounded.chilled, pantries.size)
        + shortfall_of(key, pantries, rounded.dry, pantries.size)
  }

  // How many cases each pantry gets is decided without looking at the items' balances, and nothing
  // else about the reserved cases has a say in the shared ones.
  claim traded == trading.trade(rounded, chilled_before)
  claim result.chilled == division.divide(
    stock.chilled.map(lot => lot.cases),
    result.chilled.portions,
    item_balances(ledger, :chilled, stock.chilled, pantries),
  )

  claim result.dry == division.divide(
    stock.dry.map(lot => lot.cases),
    result.dry.portions,
    item_balances(ledger, :dry, stock.dry, pantries),
  )

  // Rounding costs or gains a pantry less than a case of each kind.
  claim every j in 0..pantries.size {
    shortfall(result.chilled.portions, j).abs() < one_case
      and shortfall(result.dry.portions, j).abs() < one_case
  }

  // One pantry's gain is another's loss.
  claim range_list(0, pantries.size).sum(j => shortfall(result.chilled.portions, j)) == 0
  claim range_list(0, pantries.size).sum(j => shortfall(result.dry.portions, j)) == 0

  // Each balance changes by just its rounding, so a pantry that's away keeps its balance.
  claim every key: Text {
    result.next_ledger.owed(key)
      == ledger.owed(key)
        + shortfall_of(key, pantries, result.chilled.portions, pantries.size)
        + shortfall_of(key, pantries, result.dry.portions, pantries.size)
  }

  claim every key: Text {
    result.next_ledger.owed_chilled(key)
      == ledger.owed_chilled(key)
        + shortfall_of(key, pantries, result.chilled.portions, pantries.size)
  }

  // Send the reserved cases, which leaves less refrigerator space for the shared ones.
  (deliveries, space_left) = gifts.deliver(stock.gifts, pantries)
  takers = with_cold_room(pantries, space_left)

  // Round each pantry's shares to whole cases, and let pantries trade their leftovers.
  owed = pantries.map(pantry => ledger.owed(pantry.name.key))
  owed_chilled = pantries.map(pantry => ledger.owed_chilled(pantry.name.key))
  untraded = round_shares(stock.chilled, stock.dry, takers, owed)
  portions = trading.trade(untraded, owed_chilled)
  proof trade_keeps_rules(stock, pantries, deliveries, takers, untraded, portions)

  // Pick the items that make up each pantry's cases.
  chilled = pick_items(ledger, :chilled, stock.chilled, pantries, portions.chilled)
  dry = pick_items(ledger, :dry, stock.dry, pantries, portions.dry)

  // Record what each pantry gained or lost by all that rounding.
  var next_ledger = ledger
  credit_portions(edit next_ledger, pantries, portions)
  credit_items(edit next_ledger, :chilled, stock.chilled, pantries, chilled)
  credit_items(edit next_ledger, :dry, stock.dry, pantries, dry)
  Plan { chilled, dry, deliveries, next_ledger }
}

fn with_cold_room(pantries: [Pantry], space_left: [Size]) -> List<Taker> {
  require space_left.size == pantries.size

  List.filled_by(pantries.size, j => Taker { need: pantries[j].need, room: space_left[j] })
}

spec fn room_for(cases: Int, takers: [Taker]) -> [Taker] {
  takers.map(taker => Taker { need: taker.need, room: Size.of(cases) else 0 })
}

spec fn owed_after(owed: [Int], portions: [Portion]) -> [Int] {
  range_list(0, owed.size).map(j => owed[j] + shortfall(portions, j))
}

// Rounds the chilled shares and then the dry ones, by each pantry's overall balance.
fn round_shares(chilled_lots: [Lot], dry_lots: [Lot], cold_room: [Taker], owed: [Int]) -> Portions {
  require owed.size == cold_room.size
  spec dry_cases = dry_lots.sum(lot => lot.cases)
  spec all_need = cold_room.sum(taker => taker.need)
  claim result.chilled == division.apportion(chilled_lots.sum(lot => lot.cases), cold_room, owed)
  claim result.dry == division.apportion(
    dry_cases,
    room_for(dry_cases, cold_room),
    owed_after(owed, result.chilled),
  )

  claim division.apportion(chilled_lots.sum(lot => lot.cases), cold_room, owed) returns _
  claim division.are_rounded(result.chilled) and division.are_rounded(result.dry)
  claim division.fill_room(result.chilled, chilled_lots.sum(lot => lot.cases), cold_room)
  claim shares.follow_need(result.chilled.map(portion => portion.share), cold_room)
  claim result.dry.size == owed.size and result.dry.sum(portion => portion.cases) <= dry_cases
  claim every j, taker in cold_room {
    if taker.need == 0 { result.dry[j].share == 0 }
  }

  claim serves_most_owed(result.chilled, owed)
  claim serves_most_owed(result.dry, owed_after(owed, result.chilled))
  claim if all_need > 0 { result.dry.sum(portion => portion.cases) == dry_cases }
  claim every j, taker in cold_room {
    if all_need > 0 {
      (result.dry[j].share * all_need - dry_cases * taker.need * one_case).abs() < all_need
    }
  }

  chilled = division.apportion(chilled_lots.sum(lot => lot.cases), cold_room, owed)

  // Any pantry has room for all of the dry cases. This week's chilled rounding already counts.
  all_dry = dry_lots.sum(lot => lot.cases)
  dry_room = cold_room.map(taker => Taker { need: taker.need, room: all_dry })
  owed_between = List.filled_by(owed.size, j => owed[j] + chilled[j].shortfall())
  dry = division.apportion(all_dry, dry_room, owed_between)
  prove owed_between == owed_after(owed, chilled) and dry_room == room_for(all_dry, cold_room)
  prove dry_room.sum(taker => taker.need) == all_need
  prove if all_need > 0 {
    dry.map(portion => portion.share).sum() == all_dry * one_case
  }

  proof shares.in_proportion_given_room(dry.map(portion => portion.share), dry_room, all_dry)
  Portions { chilled, dry }
}

// Decides which of the lots, all of one storage, make up each pantry's portion.
fn pick_items(
  ledger: Ledger,
  storage: Storage,
  lots: [Lot],
  pantries: [Pantry],
  portions: [Portion],
) -> Division {
  proved require portions.all(portion => portion.cases >= 0)
  proved require portions.sum(portion => portion.cases) <= lots.sum(lot => lot.cases)

  owed = item_balances(ledger, storage, lots, pantries)
  division.divide(lots.map(lot => lot.cases), portions, owed)
}

fn item_balances(
  ledger: Ledger,
  storage: Storage,
  lots: [Lot],
  pantries: [Pantry],
) -> List<List<Int>> {
  claim result == owed_of_lots(ledger, storage, lots, pantries)

  lots.map(lot => {
    item = Item { storage, key: lot.item.key }
    pantries.map(pantry => ledger.owed_of(item, pantry.name.key))
  })
}
