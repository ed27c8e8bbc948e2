fn shares_of(cases: Size, needs_and_rooms: [(Size, Size)]) -> Shares {
  fair_shares(cases, needs_and_rooms.map(((need, room)) => Taker { need, room }))
}

test "shares follow need" {
  expect shares_of(10, [(30, 99), (10, 99)])
    == Shares { millionths: [7_500_000, 2_500_000], unplaced: 0 }
}

test "thirds still add up" {
  expect shares_of(1, [(5, 9), (5, 9), (5, 9)]).millionths == [333_334, 333_333, 333_333]
}

test "one taker's excess can fill another" {
  // The first's excess raises the second's share from 4 to 5.5, which is more than its room.
  expect shares_of(12, [(1, 1), (1, 5), (1, 99)]).millionths == [1_000_000, 5_000_000, 6_000_000]
}

test "what nobody has room for is unplaced" {
  expect shares_of(10, [(1, 3), (7, 0), (2, 4)])
    == Shares { millionths: [3_000_000, 0, 4_000_000], unplaced: 3 }
  expect shares_of(7, [(1, 3), (2, 4)]).unplaced == 0
  expect shares_of(5, []).unplaced == 5
}

test "a taker with no need gets nothing, though it has room" {
  expect shares_of(5, [(0, 9), (1, 2)]) == Shares { millionths: [0, 2_000_000], unplaced: 3 }
}

type Small = Int where 0 <= it <= 12

// The model pours the cases out a hundredth at a time, always to whoever has least for their need.
test "matches pouring the cases out" (cases: Small, drawn: [(Small, Small); 4]) {
  takers = drawn.map(((need, room)) => Taker { need, room })
  var poured = List.filled(takers.size, 0), spilled = 0
  for _ in 0..cases * 100 {
    var least: Int? = none
    for i, taker in takers {
      if taker.need == 0 or poured[i] == taker.room * 100 { continue }
      if least is some(j) and poured[j] * taker.need <= poured[i] * takers[j].need { continue }
      least = i
    }

    if least is some(i) { poured[i] += 1 } else { spilled += 1 }
  }

  shares = fair_shares(cases, takers)
  expect shares.unplaced * 100 == spilled

  // Each taker may be one hundredth ahead, which leaves another up to three behind.
  for i, hundredths in poured {
    expect -10_000 <= shares.millionths[i] - hundredths * 10_000 <= 30_000
  }
}
