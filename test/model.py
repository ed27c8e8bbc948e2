"""A slow model of a week, worked out from the words of the spec. It never looks at the program.

Shares, and overall and chilled balances, are exact fractions of a case. Parts and item balances are
whole millionths, since fractions would be too slow for the largest weeks.
"""
from collections import Counter, namedtuple
from dataclasses import dataclass, field
from fractions import Fraction

MILLIONTH = Fraction(1, 10**6)
CHILLED, DRY = STORAGES = ["chilled", "dry"]
UNPLACED = "UNPLACED"

Lot = namedtuple("Lot", "item cases storage")
Gift = namedtuple("Gift", "item cases storage pantry")
Pantry = namedtuple("Pantry", "name need space")


@dataclass
class Week:
    lots: list
    pantries: list
    gifts: list = field(default_factory=list)

    def stock(self, storage):
        """Returns the shared cases of one storage, as {item: cases}."""
        return {lot.item: lot.cases for lot in self.lots if lot.storage == storage}


@dataclass
class Ledger:
    owed: dict = field(default_factory=dict)
    chilled: Counter = field(default_factory=Counter)
    items: dict = field(default_factory=dict)  # {heading: {pantry: millionths}}, in the columns' order


@dataclass
class Division:
    """How the shared cases are divided. The first five are each {storage: {pantry: cases}}."""

    rooms: dict
    exact: dict
    shares: dict  # Kept to a millionth, which leaves one right answer even in a tie.
    untraded: dict
    sent: dict
    owed: dict  # The overall balances afterward.
    owed_chilled: Counter


def deliver(week):
    """Returns the reserved lines of each list, and the refrigerator space that each pantry has left."""
    merged = Counter()
    for gift in week.gifts:
        merged[gift.item, gift.storage, gift.pantry] += gift.cases
    left = {pantry.name: pantry.space for pantry in week.pantries}
    lines = {name: [] for name in [*left, UNPLACED]}
    for (item, storage, name), cases in merged.items():
        if storage == CHILLED:
            kept = min(cases, left[name])
            left[name] -= kept
            lines[name].append((kept, f"{item} (chilled, reserved)"))
            lines[UNPLACED].append((cases - kept, f"{item} (chilled, reserved for {name})"))
    for (item, storage, name), cases in merged.items():
        if storage == DRY:
            lines[name].append((cases, f"{item} (reserved)"))
    return {name: [line for line in lines[name] if line[0]] for name in lines}, left


def divide(week, space_left, before):
    """Shares out and rounds the chilled cases and then the dry ones, and lets the pantries trade."""
    needs = {pantry.name: pantry.need for pantry in week.pantries}
    owed = dict(before.owed)
    rooms, exact, shares, untraded = {}, {}, {}, {}
    for storage in STORAGES:
        total = sum(week.stock(storage).values())
        rooms[storage] = space_left if storage == CHILLED else dict.fromkeys(needs, total)
        exact[storage] = exact_shares(total, needs, rooms[storage])
        shares[storage] = to_millionths(exact[storage])
        untraded[storage] = rounded(shares[storage], owed)
        for name, cases in untraded[storage].items():
            owed[name] = owed.get(name, 0) + shares[storage][name] - cases

    sent = traded(shares, untraded, before.chilled)
    owed_chilled = Counter(before.chilled)
    for name, cases in sent[CHILLED].items():
        owed_chilled[name] += shares[CHILLED][name] - cases
    return Division(rooms, exact, shares, untraded, sent, owed, owed_chilled)


def exact_shares(cases, needs, rooms):
    """Shares by need. Whoever that overfills is filled, and the rest is shared again."""
    shares = dict.fromkeys(needs, 0)
    waiting = [name for name in needs if needs[name] > 0]
    while waiting:
        total_need = sum(needs[name] for name in waiting)
        shares.update({name: Fraction(cases * needs[name], total_need) for name in waiting})
        overfull = {name for name in waiting if shares[name] > rooms[name]}
        if not overfull:
            break
        shares.update({name: rooms[name] for name in overfull})
        cases -= sum(rooms[name] for name in overfull)
        waiting = [name for name in waiting if name not in overfull]
    return shares


def rounded(amounts, owed):
    """Rounds down, and hands out the leftovers one at a time, each to whoever would be owed most."""
    wholes = {name: amount // 1 for name, amount in amounts.items()}
    waiting = {name: owed.get(name, 0) + amount % 1 for name, amount in amounts.items() if amount % 1}
    for _ in range(int(sum(amounts.values())) - sum(wholes.values())):
        winner = max(waiting, key=waiting.get)  # Of several that tie, max returns the first.
        wholes[winner] += 1
        del waiting[winner]
    return wholes


def to_millionths(shares):
    millionths = rounded({name: share / MILLIONTH for name, share in shares.items()}, {})
    return {name: count * MILLIONTH for name, count in millionths.items()}


def traded(shares, sent, owed_chilled):
    """Shares the leftovers out again among those that had one share rounded up and the other down."""
    gains = {
        storage: {name: cases - shares[storage][name] for name, cases in sent[storage].items()}
        for storage in STORAGES
    }
    traders = [name for name in gains[CHILLED] if gains[CHILLED][name] * gains[DRY][name] < 0]
    held = sum(gains[CHILLED][name] > 0 for name in traders)
    result = {storage: dict(sent[storage]) for storage in STORAGES}
    # The sort keeps those that tie in their order.
    traders.sort(key=lambda name: -owed_chilled[name] - shares[CHILLED][name] % 1)
    for place, name in enumerate(traders):
        result[CHILLED][name] = shares[CHILLED][name] // 1 + (place < held)
        result[DRY][name] = shares[DRY][name] // 1 + (place >= held)
    return result


def part_in_millionths(cases, sent, donated):
    """A pantry's part of an item's cases, if it's sent so many of all that were donated."""
    part, rest = divmod(cases * sent * 10**6, donated)
    return part + (2 * rest >= donated)


def is_best_way(cells):
    """`cells` has (item, taker, owed, is_up) for each part with a fraction, in the order for ties.
    Any other way differs by rings of parts that go up and down in turn, so no ring may gain."""
    moves = []
    for at, (item, taker, owed, is_up) in enumerate(cells):
        # A cell counts for more than all the later ones together, but for less than a millionth.
        worth = (owed << len(cells)) + (1 << (len(cells) - 1 - at))
        moves.append((taker, item, -worth) if is_up else (item, taker, worth))
    gains = {node: 0 for move in moves for node in move[:2]}
    for _ in range(len(gains) + 1):
        before = dict(gains)
        for source, target, gain in moves:
            gains[target] = max(gains[target], gains[source] + gain)
        if gains == before:
            return True
    return False


def two_places(millionths):
    hundredths = (abs(millionths) + 5000) // 10000
    return f"{'-' if millionths < 0 < hundredths else ''}{hundredths // 100}.{hundredths % 100:02}"


def check_itself(division, before):
    """Checks that keeping shares to a millionth leaves the model close to what exact shares give."""
    owed = dict(before.owed)
    for storage in STORAGES:
        winners, losers = [], []
        for name, share in division.exact[storage].items():
            gain = division.untraded[storage][name] - share
            owed[name] = owed.get(name, 0) - gain
            if gain >= MILLIONTH:
                winners.append(owed[name] + 1)
            if gain <= -MILLIONTH:
                losers.append(owed[name])

        # A week has two shares for each pantry, and each is kept to a millionth.
        assert not winners or not losers or min(winners) > max(losers) - 4 * MILLIONTH

    assert division.owed.keys() == owed.keys()
    assert all(abs(division.owed[name] - owed[name]) < 2 * MILLIONTH for name in owed)
