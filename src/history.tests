// Overall balances over many weeks. The helpers are in week.tests.

type Who = oak | elm | ash | fir | yew
data Visit { who: Who, need: Small, fridge_space: Small }

// A pantry that's drawn twice for one week only comes once.
fn pantries_of(visits: [Visit]) -> List<Pantry> {
  var pantries = List<Pantry>(), here = Set<Who>()
  for visit in visits {
    if here.add(visit.who) {
      pantries.push(pantry(visit.who.name, visit.need, visit.fridge_space))
    }
  }

  pantries
}

test "a run of weeks passes each ledger on" {
  both = Week { stock: stock_of(0, 1), pantries: [pantry("a", 1, 0), pantry("b", 1, 0)] }
  alone = Week { stock: stock_of(0, 1), pantries: [pantry("a", 1, 0)] }
  plans = plan_weeks([both, alone, both], ["a", "b"])
  expect plans.map(week => week.dry.placements[0].sent) == [[1, 0], [1], [0, 1]]
}

test "a tiny pantry gets its turn, even beside a large one with no refrigerator" {
  pantries = [pantry("large", 600, 0), pantry("middle", 390, 50), pantry("tiny", 10, 0)]
  expect dry_sent(repeat_week(100, stock_of(30, 7), pantries), 2) == 7
}

test "a tiny pantry that joins late and misses weeks gets its turn, as others come and go" {
  plans = run_weeks(630, (number, _) => {
    // The others always need 99 between them, so the tiny pantry's share is 0.05 of a case.
    var pantries: List<Pantry> = [pantry("regular", 62, 9), pantry("visitor {number % 7}", 37, 9)]
    if number >= 30 and number % 3 == 0 { pantries.push(pantry("tiny", 1, 0)) }
    Week { stock: stock_of(3, 5), pantries }
  })

  var visits = 0, received = 0
  for week in plans {
    if week.dry.placements[0].sent is [_, _, to_tiny] {
      visits += 1
      received += to_tiny
    }

    expect week.next_ledger.owed("tiny") == visits * 50_000 - received * one_case
    expect week.next_ledger.owed("tiny").abs() < one_case
  }

  expect visits == 200 and received == 10
}

test "newcomers who never come back don't keep a tiny pantry from its turn" {
  plans = run_weeks(60, (number, _) => Week {
    stock: stock_of(0, 1),
    pantries: [pantry("new {number}", 19, 0), pantry("tiny", 1, 0)],
  })

  turns =
    List.filled_by(60, at => at + 1).filter(nth => plans[nth - 1].dry.placements[0].sent[1] == 1)
  expect turns == [20, 40, 60]
}

// Two pantries come each week, with needs that make them tie, which leaves them a whole case apart.
test "the worst weeks take five pantries almost to the proved limit of two cases" {
  plans = run_weeks(200, (number, ledger) => {
    (first, second) = ("{number % 4}", "{number % 4 + 1}")
    gap = ledger.owed(second) - ledger.owed(first)
    pantries: List<Pantry> = [pantry(first, one_case + gap, 0), pantry(second, one_case - gap, 0)]
    Week { stock: stock_of(0, 1), pantries }
  })

  last = plans[199].next_ledger
  expect 1_999_000 < last.owed("4") <= 2 * one_case
  expect 1_999_000 < -last.owed("0") <= 2 * one_case
}

test "balances add up to 0 and stay small, whoever comes and in whatever order" (
  weeks: List<(Small, Small, List<Visit>)>,
) {
  plans = run_weeks(weeks.size, (number, _) => {
    (chilled, dry, visits) = weeks[number]
    Week { stock: stock_of(chilled, dry), pantries: pantries_of(visits) }
  })

  var ever_seen = Set<Who>()
  for number, (_, _, visits) in weeks {
    ever_seen.extend(visits.map(visit => visit.who))
    owed = plans[number].next_ledger.accounts.values().map(account => account.owed)
    expect owed.size == ever_seen.size and owed.sum() == 0
    expect owed.all(balance => 2 * balance.abs() <= (ever_seen.size - 1) * one_case)
  }
}
