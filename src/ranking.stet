// Chooses who gets the leftovers, when there aren't enough for everyone.

// Returns a 1 for each of the `count` highest priorities, and a 0 for each of the others.
pub fn pick_highest(priorities: [i128], count: Int) -> List<Int> {
  require 0 <= count <= priorities.size
  claim result.size == priorities.size and result.sum() == count
  claim every pick in result { pick == 0 or pick == 1 }

  // Nobody is passed over for a lower priority, and a tie goes to the earlier one.
  claim every i in 0..result.size {
    every j in 0..result.size {
      if result[i] > result[j] {
        priorities[i] > priorities[j] or priorities[i] == priorities[j] and i < j
      }
    }
  }

  // Nobody is picked while there are enough higher priorities to take every pick.
  claim every i in 0..result.size {
    if result[i] == 1 { priorities.count(other => other > priorities[i]) < count }
  }

  if count == 0 { return List.filled(priorities.size, 0) }
  cutoff = nth_highest(priorities, count)
  var picks = List<Int>(), picks_at_cutoff = count - priorities.count(other => other > cutoff)
  for at, priority in priorities {
    invariant picks.size == at
    invariant 0 <= picks_at_cutoff <= priorities[at..].count(other => other == cutoff)
    invariant picks.sum() + picks_at_cutoff + priorities[at..].count(other => other > cutoff)
      == count
    invariant every i in 0..at {
      picks[i] == 1 and priorities[i] >= cutoff or picks[i] == 0 and priorities[i] <= cutoff
    }

    invariant every i in 0..at {
      if priorities[i] == cutoff and picks[i] == 0 {
        picks_at_cutoff == 0 and every j in i..at {
          if priorities[j] == cutoff { picks[j] == 0 }
        }
      }
    }

    if priority == cutoff and picks_at_cutoff > 0 {
      picks.push(1)
      picks_at_cutoff -= 1
    } else {
      picks.push(if priority > cutoff { 1 } else { 0 })
    }
  }

  picks
}

fn nth_highest(priorities: [i128], n: Int) -> i128 {
  require 1 <= n <= priorities.size
  claim priorities.count(other => other > result) < n
  claim priorities.count(other => other > result) + priorities.count(other => other == result) >= n

  rising = priorities.sorted()
  rising[rising.size - n]
}

expect pick_highest([3, 9, 5], 2) == [0, 1, 1]
expect pick_highest([4, 7, 4, 4], 3) == [1, 1, 1, 0]
expect pick_highest([4, 7], 0) == [0, 0]
expect pick_highest([], 0) == []
