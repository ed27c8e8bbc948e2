fn gift(cases: Size, storage: Storage, pantry: Str) -> Gift {
  Gift { item: Name("Milk"), storage, cases, pantry: Name(pantry), line: 2 }
}

// Returns each gift's pantry, sent cases and unplaced ones, and then the space that's left.
fn outcome(gifts: [Gift]) -> (List<(Int, Int, Int)>, List<Size>) {
  (deliveries, space_left) = deliver(gifts, [
    Pantry { name: Name("Oak"), need: 1, fridge_space: 9 },
    Pantry { name: Name("Elm"), need: 1, fridge_space: 3 },
  ])
  (deliveries.map(delivery => (delivery.to, delivery.sent, delivery.unplaced)), space_left)
}

test "a gift goes to its pantry, and only a chilled one takes space" {
  expect outcome([gift(20, :dry, " ELM"), gift(2, :chilled, "oak")])
    == ([(1, 20, 0), (0, 2, 0)], [7, 3])
}

test "what a pantry can't keep cold is unplaced, though another has room" {
  expect outcome([gift(2, :chilled, "Elm"), gift(4, :chilled, "Elm"), gift(1, :chilled, "Elm")])
    == ([(1, 2, 0), (1, 1, 3), (1, 0, 1)], [9, 0])
}
