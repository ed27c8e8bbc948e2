// Plans a whole week: the gifts, each pantry's chilled and dry cases, the items that make those up,
// and the ledger for next week. week_rules.stet spells out the rules that `plan` claims.
import ./division { Division, Placement, Portion, Portions, sent_to, serves_most_owed, shortfall }
import ./drift
import ./gifts { Delivery, Gift, chilled_to }
import ./ledger { Balance, Item, Ledger, Storage }
import ./names { Name }
import ./pantry { Pantry, are_listed_once }
import ./rounding
import ./shares { Taker, one_case }
import ./trading

part credits, history, proofs/history, proofs/week, week_rules

pub data Lot { item: Name, cases: Size }

// `chilled` and `dry` are the cases that are shared.
pub data Stock { chilled: List<Lot>, dry: List<Lot>, gifts: List<Gift> = [] }

pub data Plan { chilled: Division, dry: Division, deliveries: List<Delivery>, next_ledger: Ledger }

pub fn plan(stock: Stock, pantries: [Pantry], ledger: Ledger) -> Plan {
  claim terminates

  // Every case is accounted for, and is placed if anyone who needs it can keep it.
  claim accounts_for_shared_cases(result.chilled, stock.chilled, pantries)
  claim accounts_for_shared_cases(result.dry, stock.dry, pantries)
  claim fits_refrigerators(result, pantries)
  claim wastes_no_chilled(result, pantries)
  claim wastes_no_dry(result, pantries)
  claim skips_closed_pantries(result, pantries)

  // Gifts go to their pantries, and the space that they leave is the space for chilled shares.
  spec cold_room = room_left(pantries, result.deliveries)
  claim result.deliveries == gifts.deliver(stock.gifts, pantries).0
  claim honors_gifts(result.deliveries, stock.gifts, pantries)
  claim is_left_by_gifts(cold_room, result.deliveries, pantries)

  // Shares follow need. Refrigerator space limits the chilled ones, and has no say in the dry ones.
  claim is_shared_by_need(result.chilled, stock.chilled, cold_room)
  claim is_in_proportion(result.dry.portions, stock.dry, pantries)

  // Leftovers go by the ledger, and for the dry ones, by this week's chilled rounding as well.
  spec owed_before = pantries.map(pantry => ledger.owed(pantry.name.key))
  spec rounded = round_shares(stock.chilled, stock.dry, cold_room, owed_before)
  claim round_shares(stock.chilled, stock.dry, cold_room, owed_before) returns _
  claim serves_most_owed(rounded.chilled, owed_before)
  claim serves_most_owed(rounded.dry, owed_after(owed_before, rounded.chilled))
  claim only_rounds(result.chilled.portions, pantries)
  claim only_rounds(result.dry.portions, pantries)

  // Pantries then trade chilled leftovers for dry ones, which changes nobody's total. So how many
  // cases each gets is decided without looking at the items' balances.
  spec chilled_before = pantries.map(pantry => ledger.owed_chilled(pantry.name.key))
  spec traded = Portions { chilled: result.chilled.portions, dry: result.dry.portions }
  claim traded == trading.trade(rounded, chilled_before)
  claim trading.is_even_trade(rounded, traded)
  claim trading.serves_most_owed_chilled(traded, chilled_before)

  // Items are picked fairly, and by nothing but those portions and the items' balances.
  claim picks_items_fairly(result.chilled, ledger, :chilled, stock.chilled, pantries)
  claim picks_items_fairly(result.dry, ledger, :dry, stock.dry, pantries)
  claim result.chilled == division.divide(
    stock.chilled.map(lot => lot.cases),
    result.chilled.portions,
    item_balances(ledger, :chilled, stock.chilled, pantries),
  )

  claim result.dry == division.divide(
    stock.dry.map(lot => lot.cases),
    result.dry.portions,
    item_balances(ledger, :dry, stock.dry, pantries),
  )

  // Each balance changes by just its rounding, and the trade makes no difference to an overall one.
  claim credits_overall(ledger, result.next_ledger, pantries, traded)
  claim credits_overall(ledger, result.next_ledger, pantries, rounded)
  claim credits_chilled(ledger, result.next_ledger, pantries, traded)
  claim credits_each_item(ledger, result, stock, pantries)

  // Send the reserved cases, which leaves less refrigerator space for the shared ones.
  (deliveries, space_left) = gifts.deliver(stock.gifts, pantries)
  takers = with_cold_room(pantries, space_left)

  // Round each pantry's shares to whole cases, and let pantries trade their leftovers.
  owed = pantries.map(pantry => ledger.owed(pantry.name.key))
  owed_chilled = pantries.map(pantry => ledger.owed_chilled(pantry.name.key))
  untraded = round_shares(stock.chilled, stock.dry, takers, owed)
  portions = trading.trade(untraded, owed_chilled)
  proof trade_keeps_rules(stock, pantries, deliveries, takers, untraded, portions)

  // Pick the items that make up each pantry's cases.
  chilled = pick_items(ledger, :chilled, stock.chilled, pantries, portions.chilled)
  dry = pick_items(ledger, :dry, stock.dry, pantries, portions.dry)

  // Record what each pantry gained or lost by all that rounding.
  var next_ledger = ledger
  credit_portions(edit next_ledger, pantries, portions)
  credit_items(edit next_ledger, :chilled, stock.chilled, pantries, chilled)
  credit_items(edit next_ledger, :dry, stock.dry, pantries, dry)
  Plan { chilled, dry, deliveries, next_ledger }
}

fn with_cold_room(pantries: [Pantry], space_left: [Size]) -> List<Taker> {
  require space_left.size == pantries.size

  List.filled_by(pantries.size, j => Taker { need: pantries[j].need, room: space_left[j] })
}

// Rounds the chilled shares and then the dry ones, by each pantry's overall balance.
fn round_shares(chilled_lots: [Lot], dry_lots: [Lot], cold_room: [Taker], owed: [Int]) -> Portions {
  require owed.size == cold_room.size
  spec dry_cases = dry_lots.sum(lot => lot.cases)
  spec all_need = cold_room.sum(taker => taker.need)
  claim result.chilled == division.apportion(chilled_lots.sum(lot => lot.cases), cold_room, owed)
  claim result.dry == division.apportion(
    dry_cases,
    room_for(dry_cases, cold_room),
    owed_after(owed, result.chilled),
  )

  claim division.apportion(chilled_lots.sum(lot => lot.cases), cold_room, owed) returns _
  claim division.are_rounded(result.chilled) and division.are_rounded(result.dry)
  claim division.fill_room(result.chilled, chilled_lots.sum(lot => lot.cases), cold_room)
  claim shares.follow_need(result.chilled.map(portion => portion.share), cold_room)
  claim result.dry.size == owed.size and result.dry.sum(portion => portion.cases) <= dry_cases
  claim every j, taker in cold_room {
    if taker.need == 0 { result.dry[j].share == 0 }
  }

  claim serves_most_owed(result.chilled, owed)
  claim serves_most_owed(result.dry, owed_after(owed, result.chilled))
  claim if all_need > 0 { result.dry.sum(portion => portion.cases) == dry_cases }
  claim every j, taker in cold_room {
    if all_need > 0 {
      (result.dry[j].share * all_need - dry_cases * taker.need * one_case).abs() < all_need
    }
  }

  chilled = division.apportion(chilled_lots.sum(lot => lot.cases), cold_room, owed)

  // Any pantry has room for all of the dry cases. This week's chilled rounding already counts.
  all_dry = dry_lots.sum(lot => lot.cases)
  dry_room = cold_room.map(taker => Taker { need: taker.need, room: all_dry })
  owed_between = List.filled_by(owed.size, j => owed[j] + chilled[j].shortfall())
  dry = division.apportion(all_dry, dry_room, owed_between)
  prove owed_between == owed_after(owed, chilled) and dry_room == room_for(all_dry, cold_room)
  prove dry_room.sum(taker => taker.need) == all_need
  prove if all_need > 0 {
    dry.map(portion => portion.share).sum() == all_dry * one_case
  }

  proof shares.in_proportion_given_room(dry.map(portion => portion.share), dry_room, all_dry)
  Portions { chilled, dry }
}

// Decides which of the lots, all of one storage, make up each pantry's portion.
fn pick_items(
  ledger: Ledger,
  storage: Storage,
  lots: [Lot],
  pantries: [Pantry],
  portions: [Portion],
) -> Division {
  proved require portions.size == pantries.size and portions.all(portion => portion.cases >= 0)
  proved require portions.sum(portion => portion.cases) <= lots.sum(lot => lot.cases)

  owed = item_balances(ledger, storage, lots, pantries)
  division.divide(lots.map(lot => lot.cases), portions, owed)
}

fn item_balances(
  ledger: Ledger,
  storage: Storage,
  lots: [Lot],
  pantries: [Pantry],
) -> List<List<Int>> {
  claim result == owed_of_lots(ledger, storage, lots, pantries)

  lots.map(lot => {
    item = Item { storage, key: lot.item.key }
    pantries.map(pantry => ledger.owed_of(item, pantry.name.key))
  })
}
