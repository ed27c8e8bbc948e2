#!/usr/bin/env python3
"""Checks that $PROGRAM plans a week of 400 pantries and 200 items in under five seconds."""
import os
import random
import resource
import subprocess


def write(path, header, rows):
    with open(path, "w") as file:
        file.write("".join(",".join(map(str, row)) + "\n" for row in [header, *rows]))


def seconds_used():
    """This counts processor time, so that a busy machine doesn't fail the test."""
    usage = resource.getrusage(resource.RUSAGE_CHILDREN)
    return usage.ru_utime + usage.ru_stime


def run(name, *start):
    command = [os.environ["PROGRAM"], "cases.csv", "pantries.csv", *start, "--out", "next.csv"]
    before = seconds_used()
    subprocess.run([*command, "--by-item"], check=True, stdout=subprocess.DEVNULL)
    seconds = seconds_used() - before
    os.replace("next.csv", "last.csv")
    print(f"{name}: {seconds:.2f} s")
    assert seconds < 5, name


rng = random.Random(1)

# The items are all dry, since one large choice takes longer than two that are half the size.
for name, cases, need in [
    ("everything ties", lambda: 200, lambda: 1),
    ("equal needs", lambda: rng.randint(1, 3000), lambda: 1),
    ("plenty", lambda: rng.randint(1, 3000), lambda: rng.randint(1, 500)),
    ("scarce", lambda: rng.randint(1, 30), lambda: rng.randint(1, 500)),
]:
    write("cases.csv", ["item,cases,chilled"], [[f"item{i}", cases(), "no"] for i in range(200)])
    write("pantries.csv", ["pantry,need,fridge_space"], [[f"p{j}", need(), 0] for j in range(400)])
    run(f"{name}, first week", "--first-week")
    run(f"{name}, second week", "--ledger", "last.csv")

# Every pantry is owed most of the same items, which is the slowest ledger that we've found.
headings = ["pantry,owed", *(f"dry: item{i}" for i in range(200))]
write("last.csv", headings, [[f"p{j}", 0, *(i * j / 1000 for i in range(200))] for j in range(400)])
run("rivals", "--ledger", "last.csv")

# Every pantry has a gift of every item too, and the chilled ones leave too little room for its share.
write("pantries.csv", ["pantry,need,fridge_space"], [[f"p{j}", j + 1, 150] for j in range(400)])
names = ["", *(f"p{j}" for j in range(400))]
rows = [[f"item{i}", 1 if name else 300, i % 2 == 0, name] for i in range(200) for name in names]
write("cases.csv", ["item,cases,chilled,reserved_for"], rows)
run("gifts", "--first-week")
