// How far balances can drift from 0, when leftovers always go to whoever is owed most. This module
// is only for proofs.
import ./shares { one_case }

// Some of the pantries. `members[i]` says whether pantry i is one of them.
pub spec data Group { members: List<Bool> }

spec fn is_member(members: [Bool], i: Int) -> Bool { members.get(i) else false }

spec fn owed_to(members: [Bool], owed: [Int]) -> Int {
  range_list(0, owed.size).sum(i => if is_member(members, i) { owed.get(i) else 0 } else { 0 })
}

// The group is owed at most half a case for each pair of a member and an outsider.
spec fn is_within_limit(group: Group, owed: [Int]) -> Bool {
  size = group.members.count(member => member)
  2 * owed_to(group.members, owed) <= size * (owed.size - size) * one_case
}

// The balances add up to 0, and every group is within its limit. A limit on single balances
// wouldn't carry from week to week, since two pantries at that limit could compete for one case.
pub spec fn are_close(owed: [Int]) -> Bool {
  opaque
  owed.sum() == 0 and every group: Group {
    if group.members.size == owed.size { is_within_limit(group, owed) }
  }
}

pub proof fn zeros_are_close(owed: [Int]) {
  require every balance in owed { balance == 0 }
  claim are_close(owed)
}

// With n pantries, nobody is more than (n - 1) / 2 cases behind or ahead.
pub proof fn close_is_small(owed: [Int], i: Int) {
  require are_close(owed), 0 <= i < owed.size
  claim 2 * owed[i].abs() <= (owed.size - 1) * one_case

  spec nobody = owed.map(_ => false)
  spec everybody = owed.map(_ => true)
  move_one(nobody, owed, i)
  move_one(everybody, owed, i)
  prove owed_to(nobody, owed) == 0 and nobody.count(member => member) == 0
  prove owed_to(everybody, owed) == owed.sum() and everybody.count(member => member) == owed.size

  // It can't be far behind, since it's a group of one.
  prove is_within_limit(Group { members: moved(nobody, i) }, owed)

  // It can't be far ahead, since the group of all the others would be as far behind.
  prove is_within_limit(Group { members: moved(everybody, i) }, owed)
}

// What one round of leftovers does to the balances. A balance falls if its pantry wins a leftover,
// rises if it loses one, and stays as it is if the pantry is away, closed or has a whole share.
pub spec fn is_fair_round(before: [Int], after: [Int]) -> Bool {
  after.size == before.size and after.sum() == before.sum() and every winner in 0..after.size {
    every loser in 0..after.size {
      if after[winner] < before[winner] and after[loser] > before[loser] {
        after[loser] <= after[winner] + one_case
      }
    }
  }
}

pub proof fn stay_close(before: [Int], after: [Int]) {
  require are_close(before), is_fair_round(before, after)
  claim are_close(after)

  prove every group: Group {
    if group.members.size == after.size { is_within_limit(group, after) }
  } by {
    stays_within_limit(group, before, after, 0, 0)
  }
}

// A group can only come to be owed more if it has a loser and leaves out a winner. It's then owed
// at most half a case more than the average of two other groups, the one without that loser and the
// one with that winner, and its limit is just half a case more than the average of theirs.
proof fn stays_within_limit(group: Group, before: [Int], after: [Int], loser: Int, winner: Int) {
  require are_close(before), is_fair_round(before, after), group.members.size == after.size
  require 0 <= loser <= after.size, 0 <= winner <= after.size

  // The search for each of the two has got this far.
  require every i in 0..loser { not group.members[i] or after[i] <= before[i] }
  require every i in 0..winner { group.members[i] or after[i] >= before[i] }
  decreases 2 * after.size - loser - winner
  claim is_within_limit(group, after)

  if loser == after.size or winner == after.size {
    owed_no_more(group.members, before, after)
  } else if not group.members[loser] or after[loser] <= before[loser] {
    stays_within_limit(group, before, after, loser + 1, winner)
  } else if group.members[winner] or after[winner] >= before[winner] {
    stays_within_limit(group, before, after, loser, winner + 1)
  } else {
    stays_within_limit(
      Group { members: moved(group.members, loser) },
      before,
      after,
      loser + 1,
      winner,
    )
    stays_within_limit(
      Group { members: moved(group.members, winner) },
      before,
      after,
      loser,
      winner + 1,
    )
    move_one(group.members, after, loser)
    move_one(group.members, after, winner)
  }
}

proof fn owed_no_more(members: [Bool], before: [Int], after: [Int]) {
  require members.size == after.size, before.size == after.size, after.sum() == before.sum()
  require (every i in 0..after.size { not members[i] or after[i] <= before[i] })
    or (every i in 0..after.size { members[i] or after[i] >= before[i] })
  claim owed_to(members, after) <= owed_to(members, before)

  spec outsiders = members.map(member => not member)
  prove owed_to(members, before) + owed_to(outsiders, before) == before.sum()
  prove owed_to(members, after) + owed_to(outsiders, after) == after.sum()
  if every i in 0..after.size { members[i] or after[i] >= before[i] } {
    prove owed_to(outsiders, after) >= owed_to(outsiders, before)
  }
}

// The group after pantry i has joined or left it.
spec fn moved(members: [Bool], i: Int) -> [Bool] {
  if members.get(i) is some(member) { members.with_item_at(i, not member) } else { members }
}

proof fn move_one(members: [Bool], owed: [Int], i: Int) {
  require members.size == owed.size, 0 <= i < owed.size
  claim moved(members, i).count(member => member)
    == members.count(member => member) + if members[i] { -1 } else { 1 }
  claim owed_to(moved(members, i), owed)
    == owed_to(members, owed) + if members[i] { -owed[i] } else { owed[i] }
}
