# Fair Share Case Allocator

Divides a week's donated cases of food among pantries by need, within their refrigerator space. It
prints who gets what, and writes a ledger of what each pantry gained or lost by rounding, so that
later weeks make up for it.

## Running it
Build it with `stet release -o out/fair-share`. Then, each week:

    out/fair-share example/cases.csv example/pantries.csv --first-week --out week1.csv
    out/fair-share example/cases.csv example/pantries.csv --ledger week1.csv --out week2.csv

It prints a packing list for each pantry, any unplaced cases, and a table of shares and balances.
In this example the Corner Shelf's share is 0.29 of a case, so it gets nothing in the first week,
and a case of rice in the second.

To redo a week after correcting a file, run the same command with `--replace`. Without that, `--out`
won't overwrite a file that holds anything else, and it can never be one of the inputs.

The exit code is 0 if there's a plan, even one with unplaced cases, 1 for a mistake inside a file,
2 for a wrong command line or a file that can't be read, and 3 if the ledger couldn't be saved or
the plan couldn't be printed.

## The files
All three are CSV in UTF-8, separated by commas, with headings. Other columns are ignored.

| File | Columns | |
|-|-|-|
| Cases | `item,cases,chilled` | `chilled` is yes or no |
| Pantries | `pantry,need,fridge_space` | `need` is any measure, such as households. `fridge_space` is in cases |
| Ledger | `pantry,owed` | `owed` is in cases, and is negative if the pantry has had more than its share |

## How it divides
The chilled cases are divided first, and then the dry ones.

1. Each pantry's share is in proportion to its need. What one can't keep cold is shared among the
   others in the same way, and is unplaced if they're all full. Missing it earns no credit.
2. Shares are rounded down. The leftover cases go, one each, to the pantries that would then be owed
   most, counting the ledger. A tie goes to the one that's listed first. A share that's already a
   whole number is never rounded up.
3. Each pantry's cases are made up of the items in the proportions in which they were donated.

## What's proved
For every plan that the program works out:

- No pantry is sent more chilled cases than it has space for.
- Each item's cases add up exactly to those that are sent and those that are unplaced.
- A chilled case is only unplaced if every pantry with a need is full, and a dry one only if no
  pantry has a need.
- Each balance changes by exactly the pantry's shares less what it's sent, which is under one case
  of each kind. A pantry that's away keeps its balance.

For the steps that make the plan, given their numbers:

- Shares are in proportion to need among the pantries with room to spare, to a millionth of a case,
  and no pantry's share is larger for its need than theirs.
- Nobody is rounded down so that a leftover case can go to a pantry that's owed less.
- A pantry's part of each item is within one case of its proportional part.

It's also proved that a plan is only printed after its ledger has been saved.

## What's only tested
- Reading the files, passing the right needs and balances to those steps, and printing and saving
  the result. test/weeks.py checks all of that against exact fractions.
- That a tiny pantry does get its turn over many weeks, and that balances stay small.
- That inputs are never overwritten, and that a crash leaves a whole ledger or none.
- That a run finishes, and that its arithmetic fits at the largest numbers allowed. Overflow is
  also checked at run time, and would stop the run rather than give a wrong plan.
