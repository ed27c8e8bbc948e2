// Each row has a pantry's chilled share, in tenths, and cases, and then its dry share and cases.
fn portions_of(rows: [[Int; 4]]) -> Portions {
  Portions {
    chilled: rows.map(row => Portion { share: row[0] * 100_000, cases: row[1] }),
    dry: rows.map(row => Portion { share: row[2] * 100_000, cases: row[3] }),
  }
}

test "the chilled leftover goes to whoever would be owed most chilled, and in a tie the first" {
  first = portions_of([[17, 2, 5, 0], [3, 0, 25, 3]])
  second = portions_of([[17, 1, 5, 1], [3, 1, 25, 2]])
  rounded = if each(true, false) { first } else { second }
  expect trade(rounded, [0, each(0, 400_000)]) == first
  expect trade(rounded, [0, 400_001]) == second
}

test "a pantry has nothing to trade if a share is whole, or both were rounded the same way" {
  rounded = portions_of([[5, 1, 5, 0], [5, 0, 5, 0], [5, 1, 5, 1], [20, 2, 5, 1], [5, 0, 10, 1]])
  expect trade(rounded, [-9_000_000, 9_000_000, -99_000_000, 9_000_000, 9_000_000]) == rounded
}

test "several leftovers change hands at once" {
  rounded = portions_of([[5, 1, 5, 0], [5, 1, 5, 0], [5, 0, 5, 1], [5, 0, 5, 1]])
  expect trade(rounded, [0, 0, 1, 1]) == Portions { chilled: rounded.dry, dry: rounded.chilled }
}
