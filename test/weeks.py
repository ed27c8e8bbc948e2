#!/usr/bin/env python3
"""Runs the built program, $PROGRAM, and checks what it prints and saves against the rules.

The shares here are exact fractions, worked out from the words of the spec.
"""
import csv
import os
import random
import subprocess
from collections import Counter
from fractions import Fraction

MILLIONTH = Fraction(1, 10**6)


def write_csv(path, header, rows):
    with open(path, "w", newline="") as file:
        csv.writer(file).writerows([header.split(",")] + rows)


def read_item_balances(path):
    """Returns {heading: {pantry: millionths}}, in the order of the columns."""
    with open(path) as file:
        headings, *rows = csv.reader(file)
    assert headings[:2] == ["pantry", "owed"]
    return {
        heading: Counter({row[0]: int(row[at].lstrip("'").replace(".", "")) for row in rows})
        for at, heading in enumerate(headings)
        if at >= 2 and (at, heading) != (2, "owed_chilled")
    }


def read_chilled_balances(path):
    with open(path) as file:
        rows = list(csv.DictReader(file))
    column = {row["pantry"]: Fraction(row["owed_chilled"].lstrip("'")) for row in rows if "owed_chilled" in row}
    assert not column or any(column.values())
    return Counter(column)


def run(lots, gifts, pantries, is_first):
    """Returns each printed list's shared cases as {item: cases}, the reserved lines that end it, the
    numbers in each row of the table, the lines of the items' sections, and the new ledger, which it
    keeps for next time."""
    if gifts:
        write_csv("cases.csv", "item,cases,chilled,reserved_for", gifts + [[*lot, ""] for lot in lots])
    else:
        write_csv("cases.csv", "item,cases,chilled", lots)
    write_csv("pantries.csv", "pantry,need,fridge_space", pantries)
    start = ["--first-week"] if is_first else ["--ledger", "last.csv"]
    command = [os.environ["PROGRAM"], "cases.csv", "pantries.csv", *start, "--out", "next.csv"]
    report = subprocess.run([*command, "--by-item"], check=True, stdout=subprocess.PIPE, text=True).stdout
    os.replace("next.csv", "last.csv")

    lists, table, by_item = {"UNPLACED": Counter()}, {}, []
    reserved, is_past_totals = {"UNPLACED": []}, False
    for section in report.split("\n\n"):
        heading, *lines = section.splitlines()
        if is_past_totals:
            by_item += [] if heading.startswith("Note:") else [[heading, *lines]]
        elif " donated: " in heading:
            is_past_totals = True
        elif heading.endswith((" case", " cases")):
            name, shared = heading.split()[0].rstrip(":"), sum("reserved" not in line for line in lines)
            lists[name] = Counter({line.split()[1]: int(line.split()[0]) for line in lines[:shared]})
            reserved[name] = [(int(line.split()[0]), line.split(maxsplit=1)[1]) for line in lines[shared:]]
            assert sum(lists[name].values()) + sum(cases for cases, _ in reserved[name]) == int(heading.split()[-2])
        elif heading.split()[0] == "Fridge":
            table = {name: list(map(Fraction, cells)) for name, *cells in map(str.split, lines[1:])}

    donated = sum(row[1] for row in lots + gifts)
    unplaced = sum(lists["UNPLACED"].values()) + sum(cases for cases, _ in reserved["UNPLACED"])
    assert f" donated: {donated - unplaced} sent, {unplaced} unplaced.\n" in report
    with open("last.csv") as file:
        ledger = {row["pantry"]: Fraction(row["owed"]) for row in csv.DictReader(file)}
    return lists, reserved, table, by_item, ledger


def exact_shares(cases, needs, rooms):
    """Shares by need. Whoever that overfills is filled, and the rest is shared again."""
    shares = dict.fromkeys(needs, 0)
    waiting = [name for name in needs if needs[name] > 0]
    while waiting:
        total_need = sum(needs[name] for name in waiting)
        shares.update({name: Fraction(cases * needs[name], total_need) for name in waiting})
        overfull = {name for name in waiting if shares[name] > rooms[name]}
        if not overfull:
            break
        shares.update({name: rooms[name] for name in overfull})
        cases -= sum(rooms[name] for name in overfull)
        waiting = [name for name in waiting if name not in overfull]
    return shares


def rounded(amounts, owed):
    """Rounds down, and hands out the leftovers one at a time, each to whoever would be owed most."""
    wholes = {name: amount // 1 for name, amount in amounts.items()}
    waiting = {name: owed.get(name, 0) + amount % 1 for name, amount in amounts.items() if amount % 1}
    for _ in range(int(sum(amounts.values())) - sum(wholes.values())):
        winner = max(waiting, key=waiting.get)  # Of several that tie, max returns the first.
        wholes[winner] += 1
        del waiting[winner]
    return wholes


def to_millionths(shares):
    millionths = rounded({name: share / MILLIONTH for name, share in shares.items()}, {})
    return {name: count * MILLIONTH for name, count in millionths.items()}


def check_gifts(gifts, pantries, reserved):
    """Checks the reserved lines, and returns the refrigerator space that each pantry has left."""
    merged = Counter()
    for item, cases, chilled, name in gifts:
        merged[item, chilled, name] += cases
    left = {name: space for name, _, space in pantries}
    lines = {name: [] for name in [*left, "UNPLACED"]}
    for (item, chilled, name), cases in merged.items():
        if chilled == "yes":
            kept = min(cases, left[name])
            left[name] -= kept
            lines[name].append((kept, f"{item} (chilled, reserved)"))
            lines["UNPLACED"].append((cases - kept, f"{item} (chilled, reserved for {name})"))
    for (item, chilled, name), cases in merged.items():
        if chilled == "no":
            lines[name].append((cases, f"{item} (reserved)"))

    assert reserved == {name: [line for line in lines[name] if line[0]] for name in lines}
    return left


def traded(shares, sent, owed_chilled):
    """Shares the leftovers out again among those that had one share rounded up and the other down."""
    gains = {kind: {name: sent[kind][name] - shares[kind][name] for name in sent[kind]} for kind in sent}
    traders = [name for name in gains["yes"] if gains["yes"][name] * gains["no"][name] < 0]
    held = sum(gains["yes"][name] > 0 for name in traders)
    result = {kind: dict(sent[kind]) for kind in sent}
    # The sort keeps those that tie in their order.
    for place, name in enumerate(sorted(traders, key=lambda name: -owed_chilled[name] - shares["yes"][name] % 1)):
        result["yes"][name] = shares["yes"][name] // 1 + (place < held)
        result["no"][name] = shares["no"][name] // 1 + (place >= held)
    return result


def check_exactly(lots, pantries, spaces, before, chilled_before, lists, table, after):
    """Keeps shares to a millionth, as NOTES.md says, which leaves one right answer even in a tie.
    Returns each kind's cases for each pantry as they were before any trade."""
    owed = dict(before or {})
    needs = {name: need for name, need, _ in pantries}
    stocks, shares, untraded = {}, {}, {}
    for kind in ["yes", "no"]:
        stocks[kind] = {item: cases for item, cases, chilled in lots if chilled == kind}
        total = sum(stocks[kind].values())
        rooms = spaces if kind == "yes" else dict.fromkeys(needs, total)
        shares[kind] = to_millionths(exact_shares(total, needs, rooms))
        untraded[kind] = rounded(shares[kind], owed)
        for name, sent in untraded[kind].items():
            owed[name] = owed.get(name, 0) + shares[kind][name] - sent

    rows = {name: [need, space] for name, need, space in pantries}
    owed_chilled = Counter(chilled_before)
    for kind, cases in traded(shares, untraded, chilled_before).items():
        for name, sent in cases.items():
            assert sum(lists[name][item] for item in stocks[kind]) == sent, (name, lots, pantries, before)
            rows[name] += [shares[kind][name], sent]
            if kind == "yes":
                owed_chilled[name] += shares[kind][name] - sent

    saved = read_chilled_balances("last.csv")
    assert all(saved[name] == owed_chilled[name] for name in {*saved, *owed_chilled})
    assert after == owed and list(table) == list(rows)
    for name, row in rows.items():
        row += [(before or {}).get(name, 0), owed[name]]
        assert len(table[name]) == len(row)
        assert all(abs(shown - number) <= Fraction(1, 200) for shown, number in zip(table[name], row))
    return untraded


def check_no_better_way(cells):
    """`cells` has (item, taker, owed, is_up) for each part with a fraction, in the order for ties.
    Any other way differs by rings of parts that go up and down in turn, so no ring may gain."""
    moves = []
    for at, (item, taker, owed, is_up) in enumerate(cells):
        # A cell counts for more than all the later ones together, but for less than a millionth.
        worth = (owed << len(cells)) + (1 << (len(cells) - 1 - at))
        moves.append((taker, item, -worth) if is_up else (item, taker, worth))
    gains = {node: 0 for move in moves for node in move[:2]}
    for _ in range(len(gains) + 1):
        before = dict(gains)
        for source, target, gain in moves:
            gains[target] = max(gains[target], gains[source] + gain)
        if gains == before:
            return
    assert False, cells


def two_places(millionths):
    hundredths = (abs(millionths) + 5000) // 10000
    return f"{'-' if millionths < 0 < hundredths else ''}{hundredths // 100}.{hundredths % 100:02}"


def check_items(lots, pantries, before, lists, by_item, after):
    """Checks each part, the choice of leftovers, the items' sections and the ledger's columns."""
    names = [name for name, _, _ in pantries]
    owed = {heading: Counter(column) for heading, column in before.items()}
    sections = []
    for kind, storage, suffix in [("yes", "chilled", " (chilled)"), ("no", "dry", "")]:
        stock = {item: cases for item, cases, chilled in lots if chilled == kind and cases}
        donated = sum(stock.values())
        rows, cells = {item: [] for item in stock}, []
        for name in names + ["UNPLACED"]:
            total = sum(lists[name][item] for item in stock)
            for item, cases in stock.items():
                sent, (down, rest) = lists[name][item], divmod(cases * total, donated)
                assert sent == down or sent == down + 1 and rest
                owed_if_down = 0
                if name != "UNPLACED":
                    part, rest_of_part = divmod(cases * total * 10**6, donated)
                    part += 2 * rest_of_part >= donated
                    column = owed.setdefault(f"{storage}: {item}", Counter())
                    was, owed_if_down = column[name], column[name] + part - down * 10**6
                    column[name] += part - sent * 10**6
                    rows[item].append([name, two_places(part), str(sent), *map(two_places, [was, column[name]])])
                if rest:
                    cells.append((item, name, owed_if_down, sent > down))

        if len(cells) < 2000:  # It's too slow for the largest weeks.
            check_no_better_way(cells)
        for item, cases in stock.items():
            left = f", {lists['UNPLACED'][item]} unplaced" if lists["UNPLACED"][item] else ""
            sections.append((f"{item}{suffix}: {cases} case{'s' * (cases != 1)}{left}", rows[item]))

    assert [(heading, list(map(str.split, lines[1:]))) for heading, *lines in by_item] == sections
    assert list(after) == [heading for heading, column in owed.items() if any(column.values())]
    for heading, column in after.items():
        assert all(column[name] == owed[heading][name] for name in {*column, *owed[heading]})


def check_week(lots, pantries, before, gifts=[]):
    """Runs one week on the ledger `before`, or none in the first week, and returns the new one."""
    items_before = {} if before is None else read_item_balances("last.csv")
    chilled_before = Counter() if before is None else read_chilled_balances("last.csv")
    lists, reserved, table, by_item, after = run(lots, gifts, pantries, before is None)
    spaces = check_gifts(gifts, pantries, reserved)
    check_items(lots, pantries, items_before, lists, by_item, read_item_balances("last.csv"))
    untraded = check_exactly(lots, pantries, spaces, before, chilled_before, lists, table, after)
    owed = dict(before or {})
    needs = {name: need for name, need, _ in pantries}
    for item, cases, _ in lots:
        assert sum(items[item] for items in lists.values()) == cases

    for kind in ["yes", "no"]:
        stock = {item: cases for item, cases, chilled in lots if chilled == kind}
        total = sum(stock.values())
        rooms = spaces if kind == "yes" else dict.fromkeys(needs, total)
        winners, losers = [], []
        for name, share in exact_shares(total, needs, rooms).items():
            sent = sum(lists[name][item] for item in stock)
            assert sent <= rooms[name] and abs(sent - share) < 1
            assert all(abs(lists[name][item] * total - stock[item] * sent) <= total for item in stock)
            gain = untraded[kind][name] - share
            owed[name] = owed.get(name, 0) - gain
            if gain >= MILLIONTH:
                winners.append(owed[name] + 1)
            if gain <= -MILLIONTH:
                losers.append(owed[name])

        # A week has two shares for each pantry, and each is kept to a millionth.
        assert not winners or not losers or min(winners) > max(losers) - 4 * MILLIONTH

    assert after.keys() == owed.keys() and sum(after.values()) == 0
    assert all(abs(after[name] - owed[name]) < 2 * MILLIONTH for name in owed)
    return after


def check_balances_are_small(ledger):
    assert all(abs(owed) <= Fraction(len(ledger) - 1, 2) for owed in ledger.values())


def random_lots(count, most):
    return [[f"item{i}", rng.randint(0, most), rng.choice(["yes", "no"])] for i in range(count)]


rng = random.Random(1)

# Four years in which pantries come and go, and change their order, needs and space.
ledger = None
for _ in range(208):
    names = rng.sample("ABCDEFG", rng.randint(0, 7))
    pantries = [[name, rng.choice([0, 1, 7, 7, 40, 300]), rng.randint(0, 12)] for name in names]
    ledger = check_week(random_lots(rng.randint(0, 6), 15), pantries, ledger)
    check_balances_are_small(ledger)

# A very large food bank.
pantries = [[f"p{j}", rng.randint(1, 5000), rng.randint(0, 900)] for j in range(1000)]
check_week(random_lots(500, 3000), pantries, None)

# Two years that are full of ties: equal needs, shares in halves or quarters, and a changing order.
ledger = None
for _ in range(104):
    pantries = [[name, 5, 99] for name in rng.sample("ABCDE", rng.choice([2, 4]))]
    ledger = check_week(random_lots(3, 5), pantries, ledger)
    check_balances_are_small(ledger)

# Larger weeks, some full of ties, with too little refrigerator space for the chilled cases.
for needs, most in [([5], 3), ([5], 40), ([1, 2, 4], 8), (range(1, 300), 30)]:
    ledger, lots = None, random_lots(30, most)
    for _ in range(6):
        pantries = [[f"p{j}", rng.choice(needs), most // 4] for j in rng.sample(range(30), 24)]
        ledger = check_week(rng.sample(lots, 26), pantries, ledger)

# A tiny pantry joins late and comes every other week, for a twentieth of a case each time, while
# the others are replaced one by one. It's never a whole case behind or ahead.
ledger, visits, turns = None, 0, 0
for week in range(170):
    pantries = [[f"p{week // 20 + j}", need, 9] for j, need in enumerate([50, 30, 19])]
    if week >= 10 and week % 2 == 0:
        pantries.append(["tiny", 1, 0])
        visits += 1
    ledger = check_week([["milk", 7, "yes"], ["rice", 5, "no"]], pantries, ledger)
    turns = Fraction(visits, 20) - ledger.get("tiny", 0)
    assert abs(ledger.get("tiny", 0)) < 1
assert (visits, turns) == (80, 4)

# Six years with gifts, often of an item that's also shared, and often more than can be kept cold.
ledger = None
for _ in range(312):
    names = rng.sample("ABCDE", rng.randint(1, 5))
    pantries = [[name, rng.choice([1, 2, 7]), rng.randint(0, 9)] for name in names] + [["F", 0, 9]]
    gifts = [[*rng.choice(random_lots(3, 3)), rng.choice(names)] for _ in range(rng.randint(1, 8))]
    ledger = check_week(random_lots(rng.randint(0, 4), 7), pantries, ledger, gifts)
    check_balances_are_small(ledger)

# The largest numbers that are accepted.
trillion = 10**12
for kind in ["yes", "no"]:
    lots = [["most", trillion - 7, kind], ["few", 7, kind]]
    pantries = [["A", trillion - 4, trillion], ["B", 3, trillion], ["C", 1, 0]]
    ledger = {"A": trillion, "B": -trillion}
    write_csv("last.csv", "pantry,owed", [list(entry) for entry in ledger.items()])
    check_week(lots, pantries, ledger)

    # The same, with the largest item balances.
    storage, most = "chilled" if kind == "yes" else "dry", f"{trillion}.000000"
    rows = [["A", trillion, most, f"-{most}"], ["B", -trillion, f"-{most}", most]]
    write_csv("last.csv", f"pantry,owed,{storage}: most,{storage}: few", rows)
    check_week(lots, pantries, ledger)

    # The same, with most of the cases reserved, for pantries that have room and one that hasn't.
    gifts = [["most", trillion // 4, kind, name] for name in "ABC"]
    check_week([["most", trillion // 4, kind]], pantries, None, gifts)

# The largest chilled balances, which decide a trade.
most = f"{trillion}.000000"
write_csv("last.csv", "pantry,owed,owed_chilled", [["A", 0, f"-{most}"], ["B", 0, most]])
lots = [["milk", trillion // 2 - 1, "yes"], ["rice", trillion // 2 - 1, "no"]]
check_week(lots, [["A", 1, trillion], ["B", 1, trillion]], {"A": 0, "B": 0})
