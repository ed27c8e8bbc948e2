fn pantry(name: Str, need: Int, fridge_space: Int) -> Pantry {
  Pantry { name: Name(name), need, fridge_space }
}

fn stock_of(chilled: Int, dry: Int) -> Stock {
  Stock { chilled: [Lot { item: "Milk", cases: chilled }], dry: [Lot { item: "Rice", cases: dry }] }
}

test "chilled cases that a pantry can't keep go elsewhere, and earn it nothing" {
  week = plan(stock_of(10, 10), [pantry("a", 1, 2), pantry("b", 1, 20)], Ledger())
  expect week.chilled.placements[0].sent == [2, 8]
  expect week.dry.placements[0].sent == [5, 5]
  expect week.next_ledger.owed("a") == 0
}

test "what a full refrigerator can't take is shared by need, and so are the dry cases" {
  pantries = [pantry("a", 4, 2), pantry("b", 3, 99), pantry("c", 1, 50), pantry("closed", 0, 99)]
  week = plan(stock_of(18, 16), pantries, Ledger())
  expect week.chilled.placements[0].sent == [2, 12, 4, 0]
  expect week.dry.placements[0].sent == [8, 6, 2, 0]
}

test "whoever loses the chilled leftover wins the dry one" {
  week = plan(stock_of(1, 1), [pantry("a", 1, 9), pantry("b", 1, 9)], Ledger())
  expect week.chilled.placements[0].sent == [1, 0]
  expect week.dry.placements[0].sent == [0, 1]
}

test "a tie goes to the pantry listed first this week, whatever its name, need or ledger row" {
  var ledger = Ledger()
  ledger.credit(Name("a"), -250_000)
  ledger.credit(Name("b"), 250_000)
  pantries = [pantry("a", 3, 9), pantry("b", 1, 9)]
  listed = if each(false, true) { pantries.reversed() } else { copy pantries[..] }
  expect plan(stock_of(1, 0), listed, ledger).chilled.placements[0].sent == [1, 0]
  expect plan(stock_of(0, 1), listed, ledger).dry.placements[0].sent == [1, 0]
}

test "a millionth of a case in the ledger breaks a tie" {
  var ledger = Ledger()
  ledger.credit(Name("b"), 1)
  pantries = [pantry("a", 1, 9), pantry("b", 1, 9)]
  expect plan(stock_of(1, 0), pantries, ledger).chilled.placements[0].sent == [0, 1]
  expect plan(stock_of(0, 1), pantries, ledger).dry.placements[0].sent == [0, 1]
}

test "a pantry that misses a week is still owed when it comes back" {
  both = [pantry("a", 1, 9), pantry("b", 1, 9)]
  first = plan(stock_of(0, 1), both, Ledger())
  second = plan(stock_of(3, 3), [pantry("a", 1, 9)], first.next_ledger)
  expect second.next_ledger.owed("b") == 500_000
  expect plan(stock_of(1, 0), both, second.next_ledger).chilled.placements[0].sent == [0, 1]
}

test "a tiny pantry gets its turn, even beside a large one with no refrigerator" {
  pantries = [pantry("large", 600, 0), pantry("middle", 390, 50), pantry("tiny", 10, 0)]
  var ledger = Ledger(), received = 0
  for _ in 0..100 {
    week = plan(stock_of(30, 7), pantries, ledger)
    received += week.dry.placements[0].sent[2]
    ledger = week.next_ledger
  }

  expect received == 7
}

test "each pantry, and the unplaced list, has some of every item" {
  lots: List<Lot> = [Lot { item: "Milk", cases: 12 }, Lot { item: "Juice", cases: 6 }]
  week = plan(
    Stock { chilled: lots, dry: lots.reversed() },
    [pantry("a", 2, 9), pantry("b", 1, 3)],
    Ledger(),
  )
  expect week.chilled.placements.map(lot => lot.sent + [lot.unplaced]) == [[6, 2, 4], [3, 1, 2]]
  expect week.dry.placements.map(lot => lot.sent + [lot.unplaced]) == [[4, 2, 0], [8, 4, 0]]
}

test "with no pantries, everything is unplaced" {
  week = plan(stock_of(2, 3), [], Ledger())
  expect week.chilled.placements[0].unplaced == 2 and week.dry.placements[0].unplaced == 3
}
