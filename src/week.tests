// The helpers come first, and then the tests by subject. Those of overall balances over many weeks
// are in history.tests.

type Few = Int where 0 <= it <= 5
type Small = Int where 0 <= it <= 30

fn pantry(name: Str, need: Int, fridge_space: Int) -> Pantry {
  Pantry { name: Name(name), need, fridge_space }
}

fn stock_of(chilled: Int, dry: Int) -> Stock {
  Stock {
    chilled: [Lot { item: Name("Milk"), cases: chilled }],
    dry: [Lot { item: Name("Rice"), cases: dry }],
  }
}

fn lots_of(lots: [(Text, Size)]) -> List<Lot> {
  lots.map(((item, cases)) => Lot { item: Name(item), cases })
}

fn milk_for(name: Str, cases: Size) -> Gift {
  Gift { item: Name("Milk"), storage: :chilled, cases, pantry: Name(name), line: 2 }
}

fn ledger_owing(balances: [(Text, Int)]) -> Ledger {
  var ledger = Ledger()
  for (name, owed) in balances {
    ledger.open_account(Name(name))
    ledger.credit(:overall, Name(name), owed)
  }

  ledger
}

// Plans weeks in a row from an empty ledger. `week_of` gets each one's number, from 0, and the
// ledger that it starts with.
fn run_weeks(count: Int, week_of: fn(Int, Ledger) -> Week) -> List<Plan> {
  var ledger = Ledger(), plans = List<Plan>()
  for number in 0..count {
    week = week_of(number, ledger)
    planned = plan(week.stock, week.pantries, ledger)
    ledger = planned.next_ledger
    plans.push(planned)
  }

  plans
}

fn repeat_week(count: Int, stock: Stock, pantries: [Pantry]) -> List<Plan> {
  run_weeks(count, (_, _) => Week { stock, pantries })
}

// How many cases of the first chilled lot, or of the first dry one, pantry j is sent in all.
fn chilled_sent(plans: [Plan], j: Int) -> Int {
  plans.sum(week => week.chilled.placements[0].sent[j])
}

fn dry_sent(plans: [Plan], j: Int) -> Int { plans.sum(week => week.dry.placements[0].sent[j]) }

// Shares and refrigerator space

test "chilled cases that a pantry can't keep go elsewhere, and earn it nothing" {
  week = plan(stock_of(10, 10), [pantry("a", 1, 2), pantry("b", 1, 20)], Ledger())
  expect week.chilled.placements[0].sent == [2, 8]
  expect week.dry.placements[0].sent == [5, 5]
  expect week.next_ledger.owed("a") == 0
}

test "what a full refrigerator can't take is shared by need, and so are the dry cases" {
  pantries = [pantry("a", 4, 2), pantry("b", 3, 99), pantry("c", 1, 50), pantry("closed", 0, 99)]
  week = plan(stock_of(18, 16), pantries, Ledger())
  expect week.chilled.placements[0].sent == [2, 12, 4, 0]
  expect week.dry.placements[0].sent == [8, 6, 2, 0]
}

test "with no pantries, everything is unplaced" {
  week = plan(stock_of(2, 3), [], Ledger())
  expect week.chilled.placements[0].unplaced == 2 and week.dry.placements[0].unplaced == 3
}

// Rounding

test "whoever loses the chilled leftover wins the dry one" {
  week = plan(stock_of(1, 1), [pantry("a", 1, 9), pantry("b", 1, 9)], Ledger())
  expect week.chilled.placements[0].sent == [1, 0]
  expect week.dry.placements[0].sent == [0, 1]
}

test "a tie goes to the pantry listed first this week, whatever its name, need or ledger row" {
  ledger = ledger_owing([("a", -250_000), ("b", 250_000)])
  pantries = [pantry("a", 3, 9), pantry("b", 1, 9)]
  listed = if each(false, true) { pantries.reversed() } else { copy pantries[..] }
  expect plan(stock_of(1, 0), listed, ledger).chilled.placements[0].sent == [1, 0]
  expect plan(stock_of(0, 1), listed, ledger).dry.placements[0].sent == [1, 0]
}

test "a millionth of a case in the ledger breaks a tie" {
  ledger = ledger_owing([("b", 1)])
  pantries = [pantry("a", 1, 9), pantry("b", 1, 9)]
  expect plan(stock_of(1, 0), pantries, ledger).chilled.placements[0].sent == [0, 1]
  expect plan(stock_of(0, 1), pantries, ledger).dry.placements[0].sent == [0, 1]
}

test "a pantry that misses a week is still owed when it comes back" {
  both = [pantry("a", 1, 9), pantry("b", 1, 9)]
  first = plan(stock_of(0, 1), both, Ledger())
  second = plan(stock_of(3, 3), [pantry("a", 1, 9)], first.next_ledger)
  expect second.next_ledger.owed("b") == 500_000
  expect plan(stock_of(1, 0), both, second.next_ledger).chilled.placements[0].sent == [0, 1]
}

// Trading

test "a tiny pantry gets its milk as well as its rice" {
  plans = repeat_week(52, stock_of(10, 10), [pantry("oak", 95, 30), pantry("tiny", 5, 5)])
  expect (chilled_sent(plans, 1), dry_sent(plans, 1)) == (26, 26)
}

test "two pantries that come every week each stay within two cases of their shares of each kind" (
  chilled: Small,
  dry: Small,
  needs: [Small; 2],
) {
  pantries = List.filled_by(2, j => pantry("{j}", needs[j] + 1, chilled))
  all_need = pantries.sum(listed => listed.need)
  plans = repeat_week(52, stock_of(chilled, dry), pantries)
  for weeks in 1..=52 {
    (milk, rice) = (chilled_sent(plans[..weeks], 0), dry_sent(plans[..weeks], 0))
    expect (milk * all_need - weeks * chilled * pantries[0].need).abs() < 2 * all_need
    expect (rice * all_need - weeks * dry * pantries[0].need).abs() < 2 * all_need
  }
}

test "trading never changes a pantry's total or its overall balance, or overfills a refrigerator" (
  chilled: Small,
  dry: Small,
  drawn: [(Few, Small, Few, i32, i32); 4],
) {
  var stock = stock_of(chilled, dry), pantries = List<Pantry>()
  plain = ledger_owing(List.filled_by(4, j => ("{j}", Int(drawn[j].3))))
  var full = copy plain
  for j, (need, space, given, _, owed_chilled) in drawn {
    pantries.push(pantry("{j}", need + 1, space))
    stock.gifts.push(milk_for("{j}", given))
    full.credit(:chilled, Name("{j}"), owed_chilled)
  }

  (first, second) = (plan(stock, pantries, plain), plan(stock, pantries, full))
  for j, listed in pantries {
    milk = second.chilled.placements[0].sent[j]
    expect milk + second.dry.placements[0].sent[j]
      == first.chilled.placements[0].sent[j] + first.dry.placements[0].sent[j]
    expect second.next_ledger.owed("{j}") == first.next_ledger.owed("{j}")
    expect milk + second.deliveries[j].sent <= listed.fridge_space
  }
}

// Items

test "each pantry, and the unplaced list, has some of every item" {
  lots: List<Lot> = [Lot { item: Name("Milk"), cases: 12 }, Lot { item: Name("Juice"), cases: 6 }]
  week = plan(
    Stock { chilled: lots, dry: lots.reversed() },
    [pantry("a", 2, 9), pantry("b", 1, 3)],
    Ledger(),
  )
  expect week.chilled.placements.map(lot => lot.sent + [lot.unplaced]) == [[6, 2, 4], [3, 1, 2]]
  expect week.dry.placements.map(lot => lot.sent + [lot.unplaced]) == [[4, 2, 0], [8, 4, 0]]
}

test "a small pantry and a large one each get their part of a scarce item over a year" {
  stock = Stock { chilled: [], dry: lots_of([("Diapers", 1), ("Rice", 29)]) }
  plans = repeat_week(60, stock, [pantry("small", 9, 0), pantry("large", 261, 0)])
  expect dry_sent(plans, 0) == 2
}

test "an item's balance waits for the pantry and the item, and is only for that storage" {
  lots = lots_of([("Milk", 1), ("Rice", 1)])
  both = [pantry("a", 1, 9), pantry("b", 1, 9)]
  var ledger = plan(Stock { chilled: [], dry: lots }, both, Ledger()).next_ledger
  ledger = plan(Stock { chilled: [], dry: lots }, both[..1], ledger).next_ledger
  ledger = plan(Stock { chilled: [], dry: lots_of([("Tea", 2)]) }, both, ledger).next_ledger
  week = plan(Stock { chilled: lots, dry: lots_of([("MILK", 1), ("rice", 1)]) }, both, ledger)
  expect week.chilled.placements[0].sent == [1, 0] and week.dry.placements[0].sent == [0, 1]
}

test "item balances never change a pantry's cases or its overall balance" (
  cases: [Small; 3],
  drawn: [(Small, Small, i32, [i32; 6]); 3],
) {
  lots = lots_of(List.filled_by(3, i => ("item {i}", cases[i])))
  pantries = List.filled_by(3, j => pantry("{j}", drawn[j].0, drawn[j].1))
  plain = ledger_owing(List.filled_by(3, j => ("{j}", Int(drawn[j].2))))

  var full = copy plain
  for i in 0..6 {
    item = full.open_column(if i < 3 { :chilled } else { :dry }, lots[i % 3].item)
    for j, listed in pantries { full.credit(:item(item), listed.name, drawn[j].3[i]) }
  }

  stock = Stock { chilled: lots, dry: lots }
  (first, second) = (plan(stock, pantries, plain), plan(stock, pantries, full))
  expect first.chilled.portions == second.chilled.portions
    and first.dry.portions == second.dry.portions
  expect first.next_ledger.accounts == second.next_ledger.accounts
}

// Gifts

test "a share gives way to a chilled gift if there isn't room for both, and earns nothing" {
  stock = Stock { ..stock_of(6, 0), gifts: [milk_for("b", 2)] }
  week = plan(stock, [pantry("a", 1, 9), pantry("b", 1, 3)], Ledger())
  expect week.deliveries[0].sent == 2 and week.chilled.placements[0].sent == [5, 1]
  expect week.next_ledger.owed("b") == 0
}

test "a share stops at the space that a gift leaves, even if it would be rounded down to that" {
  stock = Stock { ..stock_of(4, 0), gifts: [milk_for("b", 1)] }
  week = plan(stock, [pantry("a", 2, 9), pantry("b", 1, 2)], Ledger())
  expect week.deliveries[0].sent == 1 and week.chilled.placements[0].sent == [3, 1]
  expect week.next_ledger.owed("b") == 0
}

test "a leftover that a gift leaves no room for goes to another pantry" {
  stock = Stock { ..stock_of(1, 0), gifts: [milk_for("a", 1)] }
  week = plan(stock, [pantry("a", 9, 1), pantry("b", 1, 1)], Ledger())
  expect week.deliveries[0].sent == 1 and week.chilled.placements[0].sent == [0, 1]
}

test "gifts never overfill a refrigerator, and change nothing else if they fit" (
  chilled: Small,
  dry: Small,
  drawn: [(Few, Small, i32); 3],
  given: List<(u8, Storage, Few)>,
) {
  pantries = List.filled_by(3, j => pantry("{j}", drawn[j].0 + 1, drawn[j].1))
  ledger = ledger_owing(List.filled_by(3, j => ("{j}", Int(drawn[j].2))))

  shared = stock_of(chilled, dry)
  reserved = given.map(((to, storage, cases)) => Gift { ..milk_for("{to % 3}", cases), storage })
  usual = plan(shared, pantries, ledger)
  week = plan(Stock { ..shared, gifts: reserved }, pantries, ledger)
  var all_fit = true
  for j, listed in pantries {
    own = week.deliveries.filter(one => one.to == j and one.gift.storage is :chilled)
    cold = week.chilled.placements[0].sent[j] + own.sum(one => one.sent)
    is_any_left = week.chilled.placements[0].unplaced > 0 or own.any(one => one.unplaced > 0)
    expect cold == listed.fridge_space or cold < listed.fridge_space and not is_any_left
    room = listed.fridge_space - own.sum(one => one.sent)
    if usual.chilled.portions[j].share > room * one_case { all_fit = false }
  }

  if all_fit { expect Plan { ..week, deliveries: [] } == usual }
}

test "a refrigerator that's full of gifts earns no more rice than none at all" {
  (space, given) = each((0, 0), (1, 1))
  stock = Stock { ..stock_of(1, 1), gifts: [milk_for("elm", given)] }
  plans = repeat_week(52, stock, [pantry("oak", 70, 9), pantry("elm", 30, space)])
  expect dry_sent(plans, 1) == 16
}

test "shared cases are divided just as if each refrigerator were smaller by the gifts in it" (
  chilled: Small,
  dry: Small,
  drawn: [(Few, Few, Few, i32); 3],
) {
  ledger = ledger_owing(List.filled_by(3, j => ("{j}", Int(drawn[j].3))))
  var pantries = List<Pantry>(), smaller = List<Pantry>(), given = List<Gift>()
  for j, (need, space, cases, _) in drawn {
    pantries.push(pantry("{j}", need + 1, space))
    smaller.push(pantry("{j}", need + 1, max(space - cases, 0)))
    given.push(milk_for("{j}", cases))
  }

  week = plan(Stock { ..stock_of(chilled, dry), gifts: given }, pantries, ledger)
  expect Plan { ..week, deliveries: [] } == plan(stock_of(chilled, dry), smaller, ledger)
}
