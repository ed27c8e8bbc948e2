fn with_room_for_all(needs: [Int]) -> List<Taker> { needs.map(need => Taker { need, room: 999 }) }

// Divides that many cases, updates what's owed, and returns what each taker gets.
fn run_week(cases: Int, takers: [Taker], edit owed: List<Int>) -> List<Int> {
  portions = apportion(cases, takers, owed)
  for j, portion in portions { owed[j] += portion.shortfall() }
  portions.map(portion => portion.cases)
}

test "a past shortfall wins the leftover case" {
  takers = with_room_for_all([3, 1])
  portions = apportion(5, takers, [0, 0])
  expect portions
    == [Portion { share: 3_750_000, cases: 4 }, Portion { share: 1_250_000, cases: 1 }]
  expect portions.map(portion => portion.shortfall()) == [-250_000, 250_000]
  expect apportion(5, takers, [-300_000, 300_000]).map(portion => portion.cases) == [3, 2]
}

test "being owed a lot doesn't make a refrigerator larger" {
  takers = [Taker { need: 5, room: 1 }, Taker { need: 1, room: 9 }, Taker { need: 1, room: 9 }]
  var owed: List<Int> = [9_000_000, -9_000_000, 0]
  expect run_week(4, takers, edit owed) == [1, 1, 2]
  expect owed[0] == 9_000_000  // What it had no room for earns nothing.
}

test "the unplaced cases come from every lot" {
  portions = apportion(9, [Taker { need: 1, room: 6 }], [0])
  expect divide([6, 3], portions, [[0], [0]]).placements == [
    Placement { sent: [4], parts: [4_000_000], unplaced: 2 },
    Placement { sent: [2], parts: [2_000_000], unplaced: 1 },
  ]
}

test "equal takers take turns" {
  var owed: List<Int> = [0, 0, 0]
  for week in 0..30 {
    expect run_week(1, with_room_for_all([1, 1, 1]), edit owed).find(1) == week % 3
  }
}

test "a taker whose share is a hundredth of a case gets one in every hundred weeks" {
  var owed: List<Int> = [0, 0, 0]
  for _ in 0..5 {
    var received = 0
    for _ in 0..100 {
      received += run_week(10, with_room_for_all([612, 387, 1]), edit owed)[2]
    }

    expect received == 1
  }
}

type Small = Int where 0 <= it <= 30

// With n takers, everyone stays within (n - 1) / 2 cases. history.stet proves that of whole weeks.
test "nobody falls far behind, however the weeks differ" (
  weeks: List<(Small, [(Small, Small); 4])>,
) {
  var owed: List<Int> = [0, 0, 0, 0]
  for (cases, drawn) in weeks {
    takers = List.filled_by(4, j => Taker { need: drawn[j].0, room: drawn[j].1 })
    _ = run_week(cases, takers, edit owed)
    expect owed.all(millionths => millionths.abs() <= 1_500_000)
  }
}
