#!/usr/bin/env python3
"""Runs the built program for many weeks, and checks what it prints and saves against the rules.

Every check here is of the program. program.py runs it, and model.py has the rules.
"""
import random
from collections import Counter
from fractions import Fraction

import model
import program
from model import CHILLED, DRY, STORAGES, UNPLACED, Gift, Ledger, Lot, Pantry, Week, two_places


def check_week(week, ledger=None):
    """Runs one week on the last one's ledger, or none in the first week, and returns the new one."""
    before = ledger or Ledger()
    reserved, space_left = model.deliver(week)
    division = model.divide(week, space_left, before)
    model.check_itself(division, before)

    report, after = program.run(week, is_first=ledger is None)
    assert report.reserved == reserved
    check_totals(week, report)
    check_cases(week, division, report)
    check_table(week, division, before, report)
    check_balances(division, after)
    check_items(week, before, report, after)
    return after


def check_totals(week, report):
    """Every case is on one list, and the lists' headings and the line of totals count them."""
    for name, cases in report.headings.items():
        assert sum(report.shared[name].values()) + sum(count for count, _ in report.reserved[name]) == cases
    for lot in week.lots:
        assert sum(items[lot.item] for items in report.shared.values()) == lot.cases

    donated, unplaced = sum(row.cases for row in week.lots + week.gifts), report.headings[UNPLACED]
    assert report.totals.endswith(f" donated: {donated - unplaced} sent, {unplaced} unplaced.")


def check_cases(week, division, report):
    """Each pantry is sent as many cases of each storage as the model says."""
    for storage in STORAGES:
        stock = week.stock(storage)
        donated = sum(stock.values())
        for name, share in division.exact[storage].items():
            items = report.shared[name]
            sent = sum(items[item] for item in stock)
            assert sent == division.sent[storage][name], (name, week)

            # These hold even if the model's rounding is wrong.
            assert sent <= division.rooms[storage][name] and abs(sent - share) < 1
            assert all(abs(items[item] * donated - cases * sent) <= donated for item, cases in stock.items())


def check_table(week, division, before, report):
    assert list(report.table) == [pantry.name for pantry in week.pantries]
    for name, need, space in week.pantries:
        row = [need, space]
        for storage in STORAGES:
            row += [division.shares[storage][name], division.sent[storage][name]]
        row += [before.owed.get(name, 0), division.owed[name]]
        assert len(report.table[name]) == len(row)
        assert all(abs(shown - number) <= Fraction(1, 200) for shown, number in zip(report.table[name], row))


def check_balances(division, after):
    assert after.owed == division.owed and sum(after.owed.values()) == 0
    assert are_equal(after.chilled, division.owed_chilled)


def are_equal(one, other):
    """Compares two columns of balances, in which a missing pantry counts as 0."""
    return all(one[name] == other[name] for name in {*one, *other})


def check_items(week, before, report, after):
    """Checks the choice of items, their sections of the report and their columns of the ledger."""
    owed = {heading: Counter(column) for heading, column in before.items.items()}
    sections = [section for storage in STORAGES for section in check_parts(week, storage, report, owed)]
    assert report.by_item == sections
    assert list(after.items) == [heading for heading, column in owed.items() if any(column.values())]
    assert all(are_equal(column, owed[heading]) for heading, column in after.items.items())


def check_parts(week, storage, report, owed):
    """Checks each part of one storage's items, and the choice of leftovers. It adds their rounding to
    the columns in `owed`, and returns the sections that the report should have."""
    stock = {item: cases for item, cases in week.stock(storage).items() if cases}
    donated = sum(stock.values())
    rows, cells = {item: [] for item in stock}, []
    for name in [pantry.name for pantry in week.pantries] + [UNPLACED]:
        total = sum(report.shared[name][item] for item in stock)
        for item, cases in stock.items():
            sent, (down, rest) = report.shared[name][item], divmod(cases * total, donated)
            assert sent == down or sent == down + 1 and rest
            owed_if_down = 0
            if name != UNPLACED:
                part = model.part_in_millionths(cases, total, donated)
                column = owed.setdefault(f"{storage}: {item}", Counter())
                was, owed_if_down = column[name], column[name] + part - down * 10**6
                column[name] += part - sent * 10**6
                rows[item].append([name, two_places(part), str(sent), two_places(was), two_places(column[name])])
            if rest:
                cells.append((item, name, owed_if_down, sent > down))

    if len(cells) < 2000:  # It's too slow for the largest weeks.
        assert model.is_best_way(cells), cells

    sections = []
    for item, cases in stock.items():
        label = f"{item} (chilled)" if storage == CHILLED else item
        unplaced = report.shared[UNPLACED][item]
        left = f", {unplaced} unplaced" if unplaced else ""
        sections.append((f"{label}: {cases} case{'s' * (cases != 1)}{left}", rows[item]))
    return sections


def check_balances_are_small(ledger):
    assert all(abs(owed) <= Fraction(len(ledger.owed) - 1, 2) for owed in ledger.owed.values())


# The runs of weeks


def random_lots(count, most):
    return [Lot(f"item{i}", rng.randint(0, most), rng.choice(STORAGES)) for i in range(count)]


rng = random.Random(1)

# Four years in which pantries come and go, and change their order, needs and space.
ledger = None
for _ in range(208):
    names = rng.sample("ABCDEFG", rng.randint(0, 7))
    pantries = [Pantry(name, rng.choice([0, 1, 7, 7, 40, 300]), rng.randint(0, 12)) for name in names]
    ledger = check_week(Week(random_lots(rng.randint(0, 6), 15), pantries), ledger)
    check_balances_are_small(ledger)

# A very large food bank.
pantries = [Pantry(f"p{j}", rng.randint(1, 5000), rng.randint(0, 900)) for j in range(1000)]
check_week(Week(random_lots(500, 3000), pantries))

# Two years that are full of ties: equal needs, shares in halves or quarters, and a changing order.
ledger = None
for _ in range(104):
    pantries = [Pantry(name, 5, 99) for name in rng.sample("ABCDE", rng.choice([2, 4]))]
    ledger = check_week(Week(random_lots(3, 5), pantries), ledger)
    check_balances_are_small(ledger)

# Larger weeks, some full of ties, with too little refrigerator space for the chilled cases.
for needs, most in [([5], 3), ([5], 40), ([1, 2, 4], 8), (range(1, 300), 30)]:
    ledger, lots = None, random_lots(30, most)
    for _ in range(6):
        pantries = [Pantry(f"p{j}", rng.choice(needs), most // 4) for j in rng.sample(range(30), 24)]
        ledger = check_week(Week(rng.sample(lots, 26), pantries), ledger)

# A tiny pantry joins late and comes every other week, for a twentieth of a case each time, while
# the others are replaced one by one. It's never a whole case behind or ahead.
ledger, visits, turns = None, 0, 0
for number in range(170):
    pantries = [Pantry(f"p{number // 20 + j}", need, 9) for j, need in enumerate([50, 30, 19])]
    if number >= 10 and number % 2 == 0:
        pantries.append(Pantry("tiny", 1, 0))
        visits += 1
    ledger = check_week(Week([Lot("milk", 7, CHILLED), Lot("rice", 5, DRY)], pantries), ledger)
    turns = Fraction(visits, 20) - ledger.owed.get("tiny", 0)
    assert abs(ledger.owed.get("tiny", 0)) < 1
assert (visits, turns) == (80, 4)

# Six years with gifts, often of an item that's also shared, and often more than can be kept cold.
ledger = None
for _ in range(312):
    names = rng.sample("ABCDE", rng.randint(1, 5))
    pantries = [Pantry(name, rng.choice([1, 2, 7]), rng.randint(0, 9)) for name in names] + [Pantry("F", 0, 9)]
    gifts = [Gift(*rng.choice(random_lots(3, 3)), rng.choice(names)) for _ in range(rng.randint(1, 8))]
    ledger = check_week(Week(random_lots(rng.randint(0, 4), 7), pantries, gifts), ledger)
    check_balances_are_small(ledger)

# The largest numbers that are accepted.
trillion = 10**12
most = f"{trillion}.000000"
for storage in STORAGES:
    pantries = [Pantry("A", trillion - 4, trillion), Pantry("B", 3, trillion), Pantry("C", 1, 0)]
    week = Week([Lot("most", trillion - 7, storage), Lot("few", 7, storage)], pantries)
    check_week(week, program.edit_ledger("pantry,owed", [["A", trillion], ["B", -trillion]]))

    # The same, with the largest item balances.
    rows = [["A", trillion, most, f"-{most}"], ["B", -trillion, f"-{most}", most]]
    check_week(week, program.edit_ledger(f"pantry,owed,{storage}: most,{storage}: few", rows))

    # The same, with most of the cases reserved, for pantries that have room and one that hasn't.
    gifts = [Gift("most", trillion // 4, storage, name) for name in "ABC"]
    check_week(Week([Lot("most", trillion // 4, storage)], pantries, gifts))

# The largest chilled balances, which decide a trade.
lots = [Lot("milk", trillion // 2 - 1, CHILLED), Lot("rice", trillion // 2 - 1, DRY)]
week = Week(lots, [Pantry("A", 1, trillion), Pantry("B", 1, trillion)])
check_week(week, program.edit_ledger("pantry,owed,owed_chilled", [["A", 0, f"-{most}"], ["B", 0, most]]))
