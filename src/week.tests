fn pantry(name: Str, need: Int, fridge_space: Int) -> Pantry {
  Pantry { name: Name(name), need, fridge_space }
}

fn stock_of(chilled: Int, dry: Int) -> Stock {
  Stock {
    chilled: [Lot { item: Name("Milk"), cases: chilled }],
    dry: [Lot { item: Name("Rice"), cases: dry }],
  }
}

test "chilled cases that a pantry can't keep go elsewhere, and earn it nothing" {
  week = plan(stock_of(10, 10), [pantry("a", 1, 2), pantry("b", 1, 20)], Ledger())
  expect week.chilled.placements[0].sent == [2, 8]
  expect week.dry.placements[0].sent == [5, 5]
  expect week.next_ledger.owed("a") == 0
}

test "what a full refrigerator can't take is shared by need, and so are the dry cases" {
  pantries = [pantry("a", 4, 2), pantry("b", 3, 99), pantry("c", 1, 50), pantry("closed", 0, 99)]
  week = plan(stock_of(18, 16), pantries, Ledger())
  expect week.chilled.placements[0].sent == [2, 12, 4, 0]
  expect week.dry.placements[0].sent == [8, 6, 2, 0]
}

test "whoever loses the chilled leftover wins the dry one" {
  week = plan(stock_of(1, 1), [pantry("a", 1, 9), pantry("b", 1, 9)], Ledger())
  expect week.chilled.placements[0].sent == [1, 0]
  expect week.dry.placements[0].sent == [0, 1]
}

test "a tie goes to the pantry listed first this week, whatever its name, need or ledger row" {
  var ledger = Ledger()
  ledger.credit(:overall, Name("a"), -250_000)
  ledger.credit(:overall, Name("b"), 250_000)
  pantries = [pantry("a", 3, 9), pantry("b", 1, 9)]
  listed = if each(false, true) { pantries.reversed() } else { copy pantries[..] }
  expect plan(stock_of(1, 0), listed, ledger).chilled.placements[0].sent == [1, 0]
  expect plan(stock_of(0, 1), listed, ledger).dry.placements[0].sent == [1, 0]
}

test "a millionth of a case in the ledger breaks a tie" {
  var ledger = Ledger()
  ledger.credit(:overall, Name("b"), 1)
  pantries = [pantry("a", 1, 9), pantry("b", 1, 9)]
  expect plan(stock_of(1, 0), pantries, ledger).chilled.placements[0].sent == [0, 1]
  expect plan(stock_of(0, 1), pantries, ledger).dry.placements[0].sent == [0, 1]
}

test "a pantry that misses a week is still owed when it comes back" {
  both = [pantry("a", 1, 9), pantry("b", 1, 9)]
  first = plan(stock_of(0, 1), both, Ledger())
  second = plan(stock_of(3, 3), [pantry("a", 1, 9)], first.next_ledger)
  expect second.next_ledger.owed("b") == 500_000
  expect plan(stock_of(1, 0), both, second.next_ledger).chilled.placements[0].sent == [0, 1]
}

test "a tiny pantry gets its turn, even beside a large one with no refrigerator" {
  pantries = [pantry("large", 600, 0), pantry("middle", 390, 50), pantry("tiny", 10, 0)]
  var ledger = Ledger(), received = 0
  for _ in 0..100 {
    week = plan(stock_of(30, 7), pantries, ledger)
    received += week.dry.placements[0].sent[2]
    ledger = week.next_ledger
  }

  expect received == 7
}

test "each pantry, and the unplaced list, has some of every item" {
  lots: List<Lot> = [Lot { item: Name("Milk"), cases: 12 }, Lot { item: Name("Juice"), cases: 6 }]
  week = plan(
    Stock { chilled: lots, dry: lots.reversed() },
    [pantry("a", 2, 9), pantry("b", 1, 3)],
    Ledger(),
  )
  expect week.chilled.placements.map(lot => lot.sent + [lot.unplaced]) == [[6, 2, 4], [3, 1, 2]]
  expect week.dry.placements.map(lot => lot.sent + [lot.unplaced]) == [[4, 2, 0], [8, 4, 0]]
}

test "with no pantries, everything is unplaced" {
  week = plan(stock_of(2, 3), [], Ledger())
  expect week.chilled.placements[0].unplaced == 2 and week.dry.placements[0].unplaced == 3
}

test "a tiny pantry that joins late and misses weeks gets its turn, as others come and go" {
  var ledger = Ledger(), visits = 0, received = 0
  for number in 0..630 {
    // The others always need 99 between them, so the tiny pantry's share is 0.05 of a case.
    var pantries: List<Pantry> = [pantry("regular", 62, 9), pantry("visitor {number % 7}", 37, 9)]
    is_here = number >= 30 and number % 3 == 0
    if is_here { pantries.push(pantry("tiny", 1, 0)) }
    week = plan(stock_of(3, 5), pantries, ledger)
    ledger = week.next_ledger
    if is_here {
      visits += 1
      received += week.dry.placements[0].sent[2]
    }

    expect ledger.owed("tiny") == visits * 50_000 - received * one_case
    expect ledger.owed("tiny").abs() < one_case
  }

  expect visits == 200 and received == 10
}

test "newcomers who never come back don't keep a tiny pantry from its turn" {
  var ledger = Ledger(), turns = List<Int>()
  for number in 1..=60 {
    week = plan(stock_of(0, 1), [pantry("new {number}", 19, 0), pantry("tiny", 1, 0)], ledger)
    ledger = week.next_ledger
    if week.dry.placements[0].sent[1] == 1 { turns.push(number) }
  }

  expect turns == [20, 40, 60]
}

// Two pantries come each week, with needs that make them tie, which leaves them a whole case apart.
test "the worst weeks take five pantries almost to the proved limit of two cases" {
  var ledger = Ledger()
  for number in 0..200 {
    (first, second) = ("{number % 4}", "{number % 4 + 1}")
    gap = ledger.owed(second) - ledger.owed(first)
    pantries = [pantry(first, one_case + gap, 0), pantry(second, one_case - gap, 0)]
    ledger = plan(stock_of(0, 1), pantries, ledger).next_ledger
  }

  expect 1_999_000 < ledger.owed("4") <= 2 * one_case
  expect 1_999_000 < -ledger.owed("0") <= 2 * one_case
}

type Who = oak | elm | ash | fir | yew
type Small = Int where 0 <= it <= 30
data Visit { who: Who, need: Small, fridge_space: Small }

test "balances add up to 0 and stay small, whoever comes and in whatever order" (
  weeks: List<(Small, Small, List<Visit>)>,
) {
  var ledger = Ledger(), ever_seen = Set<Who>()
  for (chilled, dry, visits) in weeks {
    var pantries = List<Pantry>(), here = Set<Who>()
    for visit in visits {
      if here.add(visit.who) {
        pantries.push(pantry(visit.who.name, visit.need, visit.fridge_space))
      }
    }

    ever_seen.add_all(here)
    ledger = plan(stock_of(chilled, dry), pantries, ledger).next_ledger
    owed = ledger.accounts.values().map(account => account.owed)
    expect owed.size == ever_seen.size and owed.sum() == 0
    expect owed.all(balance => 2 * balance.abs() <= (ever_seen.size - 1) * one_case)
  }
}

test "a run of weeks passes each ledger on" {
  both = Week { stock: stock_of(0, 1), pantries: [pantry("a", 1, 0), pantry("b", 1, 0)] }
  alone = Week { stock: stock_of(0, 1), pantries: [pantry("a", 1, 0)] }
  plans = plan_weeks([both, alone, both], ["a", "b"])
  expect plans.map(week => week.dry.placements[0].sent) == [[1, 0], [1], [0, 1]]
}

fn lots_of(lots: [(Text, Size)]) -> List<Lot> {
  lots.map(((item, cases)) => Lot { item: Name(item), cases })
}

test "a small pantry and a large one each get their part of a scarce item over a year" {
  stock = Stock { chilled: [], dry: lots_of([("Diapers", 1), ("Rice", 29)]) }
  pantries = [pantry("small", 9, 0), pantry("large", 261, 0)]
  var ledger = Ledger(), diapers = 0
  for _ in 0..60 {
    week = plan(stock, pantries, ledger)
    diapers += week.dry.placements[0].sent[0]
    ledger = week.next_ledger
  }

  expect diapers == 2
}

test "an item's balance waits for the pantry and the item, and is only for that storage" {
  lots = lots_of([("Milk", 1), ("Rice", 1)])
  both = [pantry("a", 1, 9), pantry("b", 1, 9)]
  var ledger = plan(Stock { chilled: [], dry: lots }, both, Ledger()).next_ledger
  ledger = plan(Stock { chilled: [], dry: lots }, both[..1], ledger).next_ledger
  ledger = plan(Stock { chilled: [], dry: lots_of([("Tea", 2)]) }, both, ledger).next_ledger
  week = plan(Stock { chilled: lots, dry: lots_of([("MILK", 1), ("rice", 1)]) }, both, ledger)
  expect week.chilled.placements[0].sent == [1, 0] and week.dry.placements[0].sent == [0, 1]
}

test "item balances never change a pantry's cases or its overall balance" (
  cases: [Small; 3],
  drawn: [(Small, Small, i32, [i32; 6]); 3],
) {
  lots = lots_of(List.filled_by(3, i => ("item {i}", cases[i])))
  pantries = List.filled_by(3, j => pantry("{j}", drawn[j].0, drawn[j].1))
  var plain = Ledger()
  for j, listed in pantries { plain.credit(:overall, listed.name, drawn[j].2) }

  var full = copy plain
  for i in 0..6 {
    item = full.open_column(if i < 3 { :chilled } else { :dry }, lots[i % 3].item)
    for j, listed in pantries { full.credit(:item(item), listed.name, drawn[j].3[i]) }
  }

  stock = Stock { chilled: lots, dry: lots }
  (first, second) = (plan(stock, pantries, plain), plan(stock, pantries, full))
  expect first.chilled.portions == second.chilled.portions
    and first.dry.portions == second.dry.portions
  expect first.next_ledger.accounts == second.next_ledger.accounts
}

fn milk_for(name: Str, cases: Size) -> Gift {
  Gift { item: Name("Milk"), storage: :chilled, cases, pantry: Name(name), line: 2 }
}

test "a share gives way to a chilled gift if there isn't room for both, and earns nothing" {
  stock = Stock { ..stock_of(6, 0), gifts: [milk_for("b", 2)] }
  week = plan(stock, [pantry("a", 1, 9), pantry("b", 1, 3)], Ledger())
  expect week.deliveries[0].sent == 2 and week.chilled.placements[0].sent == [5, 1]
  expect week.next_ledger.owed("b") == 0
}

test "a share stops at the space that a gift leaves, even if it would be rounded down to that" {
  stock = Stock { ..stock_of(4, 0), gifts: [milk_for("b", 1)] }
  week = plan(stock, [pantry("a", 2, 9), pantry("b", 1, 2)], Ledger())
  expect week.deliveries[0].sent == 1 and week.chilled.placements[0].sent == [3, 1]
  expect week.next_ledger.owed("b") == 0
}

test "a leftover that a gift leaves no room for goes to another pantry" {
  stock = Stock { ..stock_of(1, 0), gifts: [milk_for("a", 1)] }
  week = plan(stock, [pantry("a", 9, 1), pantry("b", 1, 1)], Ledger())
  expect week.deliveries[0].sent == 1 and week.chilled.placements[0].sent == [0, 1]
}

type Few = Int where 0 <= it <= 5

test "gifts never overfill a refrigerator, and change nothing else if they fit" (
  chilled: Small,
  dry: Small,
  drawn: [(Few, Small, i32); 3],
  given: List<(u8, Storage, Few)>,
) {
  pantries = List.filled_by(3, j => pantry("{j}", drawn[j].0 + 1, drawn[j].1))
  var ledger = Ledger()
  for j, listed in pantries { ledger.credit(:overall, listed.name, drawn[j].2) }

  shared = stock_of(chilled, dry)
  reserved = given.map(((to, storage, cases)) => Gift { ..milk_for("{to % 3}", cases), storage })
  usual = plan(shared, pantries, ledger)
  week = plan(Stock { ..shared, gifts: reserved }, pantries, ledger)
  var all_fit = true
  for j, listed in pantries {
    own = week.deliveries.filter(one => one.to == j and one.gift.storage is :chilled)
    cold = week.chilled.placements[0].sent[j] + own.sum(one => one.sent)
    is_any_left = week.chilled.placements[0].unplaced > 0 or own.any(one => one.unplaced > 0)
    expect cold == listed.fridge_space or cold < listed.fridge_space and not is_any_left
    room = listed.fridge_space - own.sum(one => one.sent)
    if usual.chilled.portions[j].share > room * one_case { all_fit = false }
  }

  if all_fit { expect Plan { ..week, deliveries: [] } == usual }
}

test "a refrigerator that's full of gifts earns no more rice than none at all" {
  (space, given) = each((0, 0), (1, 1))
  stock = Stock { ..stock_of(1, 1), gifts: [milk_for("elm", given)] }
  var ledger = Ledger(), rice = 0
  for _ in 0..52 {
    week = plan(stock, [pantry("oak", 70, 9), pantry("elm", 30, space)], ledger)
    rice += week.dry.placements[0].sent[1]
    ledger = week.next_ledger
  }

  expect rice == 16
}

test "shared cases are divided just as if each refrigerator were smaller by the gifts in it" (
  chilled: Small,
  dry: Small,
  drawn: [(Few, Few, Few, i32); 3],
) {
  var ledger = Ledger(), pantries = List<Pantry>(), smaller = List<Pantry>(), given = List<Gift>()
  for j, (need, space, cases, owed) in drawn {
    pantries.push(pantry("{j}", need + 1, space))
    smaller.push(pantry("{j}", need + 1, max(space - cases, 0)))
    given.push(milk_for("{j}", cases))
    ledger.credit(:overall, Name("{j}"), owed)
  }

  week = plan(Stock { ..stock_of(chilled, dry), gifts: given }, pantries, ledger)
  expect Plan { ..week, deliveries: [] } == plan(stock_of(chilled, dry), smaller, ledger)
}

test "a tiny pantry gets its milk as well as its rice" {
  var ledger = Ledger(), milk = 0, rice = 0
  for _ in 0..52 {
    week = plan(stock_of(10, 10), [pantry("oak", 95, 30), pantry("tiny", 5, 5)], ledger)
    milk += week.chilled.placements[0].sent[1]
    rice += week.dry.placements[0].sent[1]
    ledger = week.next_ledger
  }

  expect (milk, rice) == (26, 26)
}

test "two pantries that come every week each stay within two cases of their shares of each kind" (
  chilled: Small,
  dry: Small,
  needs: [Small; 2],
) {
  pantries = List.filled_by(2, j => pantry("{j}", needs[j] + 1, chilled))
  all_need = pantries.sum(listed => listed.need)
  var ledger = Ledger(), milk = 0, rice = 0
  for weeks in 1..=52 {
    week = plan(stock_of(chilled, dry), pantries, ledger)
    milk += week.chilled.placements[0].sent[0]
    rice += week.dry.placements[0].sent[0]
    ledger = week.next_ledger
    expect (milk * all_need - weeks * chilled * pantries[0].need).abs() < 2 * all_need
    expect (rice * all_need - weeks * dry * pantries[0].need).abs() < 2 * all_need
  }
}

test "trading never changes a pantry's total or its overall balance, or overfills a refrigerator" (
  chilled: Small,
  dry: Small,
  drawn: [(Few, Small, Few, i32, i32); 4],
) {
  var stock = stock_of(chilled, dry), pantries = List<Pantry>(), plain = Ledger(), full = Ledger()
  for j, (need, space, given, owed, owed_chilled) in drawn {
    pantries.push(pantry("{j}", need + 1, space))
    stock.gifts.push(milk_for("{j}", given))
    plain.credit(:overall, Name("{j}"), owed)
    full.credit(:overall, Name("{j}"), owed)
    full.credit(:chilled, Name("{j}"), owed_chilled)
  }

  (first, second) = (plan(stock, pantries, plain), plan(stock, pantries, full))
  for j, listed in pantries {
    milk = second.chilled.placements[0].sent[j]
    expect milk + second.dry.placements[0].sent[j]
      == first.chilled.placements[0].sent[j] + first.dry.placements[0].sent[j]
    expect second.next_ledger.owed("{j}") == first.next_ledger.owed("{j}")
    expect milk + second.deliveries[j].sent <= listed.fridge_space
  }
}
