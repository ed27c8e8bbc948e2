// Options of these worths, for each taker and each lot. The lots are the first nodes.
fn options_of(worths: [List<Int?>]) -> List<Option> {
  var options = List<Option>()
  for j, row in worths {
    for lot, cell in row {
      if cell is some(worth) { options.push(Option { lot, taker: row.size + j, worth }) }
    }
  }

  options
}

fn counts_of(options: [Option], is_taken: [Bool], node_count: Size) -> List<Int> {
  var counts = List.filled(node_count, 0)
  for at, option in options {
    if not is_taken[at] { continue }
    counts[option.lot] += 1
    counts[option.taker] += 1
  }

  counts
}

fn worth_of(options: [Option], is_taken: [Bool]) -> i128 {
  List.filled_by(options.size, at => if is_taken[at] { i128(options[at].worth) } else { 0 }).sum()
}

// Tries every choice, from those that take the earliest options down, and returns the first of the
// best that meet the quotas.
fn best_by_trial(options: [Option], quotas: [Int]) -> List<Bool>? {
  var best: List<Bool>? = none
  for bits in reverse 0..(1 << options.size) {
    is_taken = List.filled_by(options.size, at => (bits >> (options.size - 1 - at)) % 2 == 1)
    if counts_of(options, is_taken, quotas.size) != quotas { continue }
    if best is some(rival) and worth_of(options, rival) >= worth_of(options, is_taken) { continue }
    best = is_taken
  }

  best
}

test "the best option is passed over if that's better for the others" {
  expect choose(options_of([[6, 5], [5, -6]]), [1, 1, 1, 1]).is_taken == [false, true, true, false]
}

test "the quotas are met even if every option is a loss" {
  expect choose(options_of([[-9, none], [-1, -9]]), [1, 1, 1, 1]).is_taken == [true, false, true]
}

test "a tie goes to the earliest option, even if every later one has to change" {
  // The options form one ring, so there are just two ways to meet the quotas.
  ring = List.filled_by(9, j => List.filled_by(9, lot => if lot == j or lot == (j + 1) % 9 {
    7
  } else {
    none
  }))

  options = if each(false, true) { options_of(ring).reversed() } else { options_of(ring) }
  is_taken = choose(options, List.filled(18, 1)).is_taken
  expect is_taken[0] and counts_of(options, is_taken, 18) == List.filled(18, 1)
}

test "there may be nothing to choose" { expect choose([], [0, 0]).is_taken == [] }

type Slight = Int where -3 <= it <= 3

// The cells that are marked are one way to meet the quotas.
data Cell { worth: Slight, is_missing: Bool, is_marked: Bool }

test "the choice is the first of the best, and the prices show it" (grid: [[Cell; 3]; 4]) {
  unit = each(0, 1, 3_000_000_000_000_000_000)
  var options = List<Option>(), marks = List<Bool>()
  for j, row in grid {
    for lot, cell in row {
      if cell.is_missing and not cell.is_marked and cell.worth < 0 { continue }
      options.push(Option { lot, taker: 3 + j, worth: cell.worth * unit })
      marks.push(cell.is_marked)
    }
  }

  quotas = counts_of(options, marks, 7)
  choice = choose(options, quotas)
  expect counts_of(options, choice.is_taken, 7) == quotas
  expect choice.is_taken == best_by_trial(options, quotas)
  for at, option in options {
    rise = choice.prices[option.taker] - choice.prices[option.lot]
    expect if choice.is_taken[at] { option.worth >= rise } else { option.worth <= rise }
  }
}
