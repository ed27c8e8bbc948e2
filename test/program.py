"""Runs the built program, $PROGRAM, for one week, and reads back what it prints and saves."""
import csv
import os
import re
import subprocess
from collections import Counter
from dataclasses import dataclass, field
from fractions import Fraction

from model import CHILLED, MILLIONTH, UNPLACED, Ledger


@dataclass
class Report:
    headings: dict = field(default_factory=dict)  # The count that heads each packing list.
    shared: dict = field(default_factory=dict)  # Each list's shared cases, as {item: cases}.
    reserved: dict = field(default_factory=dict)  # The lines that end each list, as (cases, label).
    table: dict = field(default_factory=dict)  # The numbers in each pantry's row.
    totals: str = ""
    by_item: list = field(default_factory=list)  # Each item's heading, and the cells of its rows.


def run(week, is_first):
    """Returns the report and the new ledger, which it keeps as last.csv for the next week."""
    write_week(week)
    start = ["--first-week"] if is_first else ["--ledger", "last.csv"]
    command = [os.environ["PROGRAM"], "cases.csv", "pantries.csv", *start, "--out", "next.csv"]
    printed = subprocess.run([*command, "--by-item"], check=True, stdout=subprocess.PIPE, text=True)
    os.replace("next.csv", "last.csv")
    return read_report(printed.stdout), read_ledger("last.csv")


def write_csv(path, header, rows):
    with open(path, "w", newline="") as file:
        csv.writer(file).writerows([header.split(",")] + rows)


def write_week(week):
    def cells(lot):
        return [lot.item, lot.cases, "yes" if lot.storage == CHILLED else "no"]

    if week.gifts:
        rows = [[*cells(gift), gift.pantry] for gift in week.gifts] + [[*cells(lot), ""] for lot in week.lots]
        write_csv("cases.csv", "item,cases,chilled,reserved_for", rows)
    else:
        write_csv("cases.csv", "item,cases,chilled", [cells(lot) for lot in week.lots])
    write_csv("pantries.csv", "pantry,need,fridge_space", week.pantries)


def edit_ledger(header, rows):
    """Gives the next week a ledger that was written by hand, and returns it."""
    write_csv("last.csv", header, rows)
    return read_ledger("last.csv")


def read_ledger(path):
    with open(path) as file:
        headings, *rows = csv.reader(file)
    assert headings[:2] == ["pantry", "owed"]
    ledger = Ledger(owed={row[0]: Fraction(row[1]) for row in rows})
    for at, heading in enumerate(headings[2:], start=2):
        column = Counter({row[0]: read_millionths(row[at]) for row in rows})
        if (at, heading) == (2, "owed_chilled"):
            assert any(column.values())
            ledger.chilled = Counter({name: count * MILLIONTH for name, count in column.items()})
        else:
            ledger.items[heading] = column
    return ledger


def read_millionths(cell):
    """A number that a spreadsheet would round is saved after a '."""
    whole, places = re.fullmatch(r"'?(-?\d+)\.(\d{6})", cell).groups()
    return int(whole + places)


def read_report(text):
    # The unplaced list isn't printed if it's empty.
    report = Report(headings={UNPLACED: 0}, shared={UNPLACED: Counter()}, reserved={UNPLACED: []})
    for section in text.split("\n\n"):
        heading, *lines = section.splitlines()
        if report.totals:
            if not heading.startswith("Note:"):
                report.by_item.append((heading, [line.split() for line in lines[1:]]))
        elif " donated: " in heading:
            report.totals = heading
        elif heading.endswith((" case", " cases")):
            read_packing_list(report, heading, lines)
        elif heading.split()[0] == "Fridge":
            report.table = {name: list(map(Fraction, cells)) for name, *cells in map(str.split, lines[1:])}
    return report


def read_packing_list(report, heading, lines):
    name = heading.split()[0].rstrip(":")
    entries = [(int(cases), label) for cases, label in (line.split(maxsplit=1) for line in lines)]
    shared = sum("reserved" not in label for _, label in entries)
    report.headings[name] = int(heading.split()[-2])
    report.shared[name] = Counter({label.split()[0]: cases for cases, label in entries[:shared]})
    report.reserved[name] = entries[shared:]
