// Rounds a list of fractions to whole numbers without changing their total.
import ./ranking

// Rounds each `amounts[i] / unit` up or down. Those that are rounded up have the largest sums of
// what rounding down would cost them and their head start, which is in the amounts' scale.
pub fn round_all(amounts: [i128], unit: Int, head_starts: [Int]) -> List<Int> {
  require unit > 0, head_starts.size == amounts.size
  proved require every amount in amounts { amount >= 0 }
  proved require amounts.sum() % unit == 0
  claim result.size == amounts.size and result.sum() * unit == amounts.sum()
  claim every i in 0..result.size {
    result[i] >= 0 and -unit < amounts[i] - result[i] * unit < unit
  }

  // Nobody is rounded down so that someone with a weaker case can be rounded up.
  claim every up in 0..result.size {
    every down in 0..result.size {
      if result[up] * unit > amounts[up] and result[down] * unit < amounts[down] {
        head_starts[up] + amounts[up] % unit > head_starts[down] + amounts[down] % unit
          or head_starts[up] + amounts[up] % unit == head_starts[down] + amounts[down] % unit
            and up < down
      }
    }
  }

  wholes = amounts.map(amount => Int(amount / unit))
  remainders = amounts.map(amount => amount % unit)
  leftovers = Int(remainders.sum() / unit)
  proof parts_add_up(amounts, unit, wholes, remainders)
  prove leftovers * unit == remainders.sum()

  // An amount that's already whole is never rounded up, whatever its head start.
  priorities = List.filled_by(amounts.size, i => {
    if remainders[i] == 0 { i128.min_value() } else { remainders[i] + head_starts[i] }
  })

  proof enough_have_a_remainder(remainders, unit, priorities)
  prove leftovers <= priorities.count(other => other > i128.min_value())
  picks = ranking.pick_highest(priorities, leftovers)
  prove every i in 0..picks.size {
    if picks[i] == 1 { remainders[i] > 0 }
  }

  rounded = List.filled_by(amounts.size, i => wholes[i] + picks[i])
  proof sums_add(wholes, picks, rounded)
  rounded
}

proof fn parts_add_up(amounts: [i128], unit: Int, wholes: [Int], remainders: [i128]) {
  require wholes.size == amounts.size, remainders.size == amounts.size
  require every i in 0..amounts.size { amounts[i] == wholes[i] * unit + remainders[i] }
  claim amounts.sum() == wholes.sum() * unit + remainders.sum()
}

proof fn enough_have_a_remainder(remainders: [i128], unit: Int, priorities: [i128]) {
  require unit > 0, priorities.size == remainders.size
  require every i in 0..remainders.size {
    remainders[i] <= if priorities[i] > i128.min_value() { unit } else { 0 }
  }

  claim remainders.sum() <= priorities.count(other => other > i128.min_value()) * unit
}

pub proof fn sums_add(first: [Int], second: [Int], both: [Int]) {
  require first.size == both.size, second.size == both.size
  require every i in 0..both.size { both[i] == first[i] + second[i] }
  claim both.sum() == first.sum() + second.sum()
}

test "the largest remainders are rounded up" {
  expect round_all([14, 27, 9], 10, [0, 0, 0]) == [1, 3, 1]
}

test "a head start beats a larger remainder" {
  expect round_all([14, 27, 9], 10, [4, 0, 0]) == [2, 2, 1]
}

test "a tie goes to the first" { expect round_all([5, 5], 10, [0, 0]) == [1, 0] }

test "a whole amount stays as it is" {
  expect round_all([0, 20, 5, 5], 10, [99, 99, -99, -98]) == [0, 2, 0, 1]
}
