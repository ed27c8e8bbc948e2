// What holds over any number of weeks, as pantries join, miss weeks and come back. The command
// plans one week at a time, so only proofs and tests use this.
part of week

pub data Week { stock: Stock, pantries: List<Pantry> }

// Every pantry that ever comes is on the roster, once.
spec fn is_on_roster(pantries: [Pantry], roster: [Text]) -> Bool {
  every pantry in pantries { roster.count(key => key == pantry.name.key) == 1 }
}

// A pantry's shares in the weeks that have been planned, less all that it was sent in them.
spec fn total_shortfall(key: Str, weeks: [Week], plans: [Plan]) -> Int {
  last = plans.last() else return 0
  week = weeks.get(plans.size - 1) else return 0
  total_shortfall(key, weeks, plans[..plans.size - 1])
    + shortfall_of(key, week.pantries, last.chilled.portions, week.pantries.size)
    + shortfall_of(key, week.pantries, last.dry.portions, week.pantries.size)
}

// Plans the weeks from the first one on, each with the ledger that the one before it left.
pub fn plan_weeks(weeks: [Week], roster: [Text]) -> List<Plan> {
  proved require every week in weeks {
    are_listed_once(week.pantries) and is_on_roster(week.pantries, roster)
  }

  claim result.size == weeks.size

  // With n pantries in all, what each has been sent is within (n - 1) / 2 cases of its shares. So
  // however tiny a pantry is, it has had a case by the time that its shares add up to more.
  claim every key in roster {
    2 * total_shortfall(key, weeks, result).abs() <= (roster.size - 1) * one_case
  }

  var ledger = Ledger(), plans = List<Plan>()
  proof drift.zeros_are_close(balances(ledger, roster))
  for at, week in weeks {
    invariant plans.size == at and drift.are_close(balances(ledger, roster))
    invariant every key: Text { ledger.owed(key) == total_shortfall(key, weeks, plans) }

    planned = plan(week.stock, week.pantries, ledger)
    spec before = balances(ledger, roster)
    spec owed = week.pantries.map(pantry => ledger.owed(pantry.name.key))

    // Trading changes no overall balance, so it's enough to follow the two rounds before it.
    spec rounded = round_shares(
      week.stock.chilled,
      week.stock.dry,
      room_left(week.pantries, planned.deliveries),
      owed,
    )

    spec between = after_round(before, roster, week.pantries, rounded.chilled)
    spec after = after_round(between, roster, week.pantries, rounded.dry)
    proof shortfalls_cancel(rounded.chilled)
    proof shortfalls_cancel(rounded.dry)
    proof round_is_fair(before, roster, week.pantries, rounded.chilled, owed)
    proof drift.stay_close(before, between)
    proof round_is_fair(
      between,
      roster,
      week.pantries,
      rounded.dry,
      owed_after(owed, rounded.chilled),
    )
    proof drift.stay_close(between, after)

    ledger = planned.next_ledger
    plans.push(planned)
  }

  prove every i, key in roster { 2 * ledger.owed(key).abs() <= (roster.size - 1) * one_case } by {
    drift.close_is_small(balances(ledger, roster), i)
  }

  plans
}
