# Fair Share Case Allocator

Divides a week's donated cases of food among pantries by need, within their refrigerator space. It
prints who gets what, and writes a ledger of what each pantry gained or lost by rounding, overall,
in chilled cases and of each item, so that later weeks make up for it.

## Running it
Build it with `stet release -o out/fair-share`. Then, each week:

    out/fair-share example/cases.csv example/pantries.csv --first-week --out week1.csv
    out/fair-share example/cases.csv example/pantries.csv --ledger week1.csv --out week2.csv

It prints a packing list for each pantry, any unplaced cases, and a table of shares and balances.
In this example the Corner Shelf's share is 0.29 of a case, so it gets nothing in the first week,
and a case of rice in the second.

For picking stock, or to see why a pantry got none of something, add `--by-item`. The report then
ends with a section for each item that has shared cases:

    Milk (chilled): 4 cases, 2 unplaced
    Pantry  Part  Sent  Owed before  Owed now
    Oak     1.60     2         0.40      0.00
    Elm     0.80     0        -0.40      0.40

To redo a week after correcting a file, run the same command with `--replace`. Without that, `--out`
won't overwrite a file that holds anything else, and it can never be one of the inputs.

The exit code is 0 if there's a plan, even one with unplaced cases, 1 for a mistake inside a file,
2 for a wrong command line or a file that can't be read, and 3 if the ledger couldn't be saved or
the plan couldn't be printed.

## The files
All three are CSV in UTF-8, separated by commas, with headings. Other columns are ignored.

| File | Columns | |
|-|-|-|
| Cases | `item,cases,chilled` | `chilled` is yes or no. There may also be a column `reserved_for` |
| Pantries | `pantry,need,fridge_space` | `need` is any measure, such as households. `fridge_space` is in cases |
| Ledger | `pantry,owed` | `owed` is in cases, and is negative if the pantry has had more than its share |

**Reserved cases.** If a donor gave cases for one pantry, put its name in `reserved_for`. They go to
it on top of its share, and end its packing list. A row whose cell is blank is shared. A name that
isn't among this week's pantries, or whose need is 0, is refused.

    Elm: 7 cases
         2  Rice
         1  Milk (chilled, reserved)
         4  Rice (reserved)

They count in the heading and the line of totals. The table of shares, `--by-item` and the ledger
cover the shared cases alone. Reserved chilled cases need refrigerator space like any others, so
don't subtract them from `fridge_space`. They get that space first, and any that don't fit are listed
as unplaced, with the pantry's name.

If the cases have no `reserved_for` column, any heading that begins with `reserv`, such as `Reserved`
or `reserved-for`, is refused as a likely slip. The limit is that a heading such as `Earmarked` is
still ignored, so its rows are shared with no warning.

**Chilled balances.** If anyone's chilled balance isn't 0, the ledger has a column `owed_chilled`,
straight after `owed`. It's like `owed`, but for chilled cases alone. A blank cell or a missing column
means 0, so an older ledger starts there. A bad number or a repeated column is refused.

**Item balances.** After those, the ledger has a column for each item in which anyone's balance isn't
0, headed like `dry: Rice` or `chilled: Milk`. A blank cell or a missing column means 0, so deleting a
column forgets that item. A bad number or a repeated column is refused.

**Apostrophes.** In the names of pantries and items, ', ‘ and ’ are the same character. Names are shown
as typed, and all other punctuation tells them apart.

**Totals rows.** A pantry or an item whose whole name is Total, Totals, Subtotal or Grand total is
refused, with or without a colon at the end. Longer names, such as Total Care, are fine. A ledger
that has such a name keeps its balance.

**Ditto marks.** A pantry or an item is refused if its name, spaces and invisible characters aside, has
only these marks: " “ ” ' ‘ ’ 〃. A name such as `12" pizza` is fine, and so is a mark that a spreadsheet
saved in an unused column. A ledger that has such a name keeps its balance.

Typed straight into CSV, two ditto marks (") are the ends of one cell, which swallows the rows between
them. So in the cases and the pantries, a quoted cell that spans lines is refused if its text begins,
spaces aside, with a comma or a line break. That holds in any column, used or not. Other cells that
span lines, such as addresses, are accepted. The limit is that a mark with more after it in its cell,
as in `" same`, looks just like the start of an address, and can still swallow rows unnoticed. And a
real note that begins with a comma or a line break, and spans lines, has to be retyped.

## How it divides
This is about the shared cases. The chilled ones are divided first, and then the dry ones. Each
pantry's refrigerator space counts as what its reserved cases leave, and they have no other say.

1. Each pantry's share is in proportion to its need. What one can't keep cold is shared among the
   others in the same way, and is unplaced if they're all full. Missing it earns no credit.
2. Shares are rounded down. The leftover cases go, one each, to the pantries that would then be owed
   most, counting the ledger. A tie goes to the one that's listed first. A share that's already a
   whole number is never rounded up.
3. Pantries that had one share rounded up and the other down then trade. The chilled leftovers that
   they hold go to those of them that would otherwise be owed most chilled, in a tie the first listed,
   and the rest of them get the dry ones. Each week adds a pantry's chilled share to its chilled
   balance, and subtracts the chilled cases that it's sent.
4. A pantry's *part* of an item is the item's cases, times the cases of that storage that the pantry
   is sent, divided by all that were donated of that storage. The unplaced cases have parts too.
5. Parts are rounded down. Of all the ways to place the remaining cases that meet every total, it
   takes the one where they're most owed, adding up what each pantry would otherwise be owed of that
   item. An unplaced case counts 0, and a whole part is never rounded up. In a tie, the first-listed
   pantry gets as much as it can of the first-listed item, then of the next, and so on down the
   pantries.

Items that come in different weeks don't take turns with each other. If rice and diapers come in
alternate weeks, a small pantry's turn can fall on the diapers every time.

A week of 400 pantries and 200 items takes about a second or less. Far larger ones are slower,
especially if many pantries tie: 50,000 with equal needs took about half a minute.

## What's proved
**Of every week's plan** (src/week.stet), for any cases, pantries and ledger:

- No pantry is sent more chilled cases than it has space for, shared and reserved together, and one
  with a need of 0 gets nothing.
- Each reserved case goes to the pantry that it was given for, or is unplaced. It's only unplaced if
  it's chilled, and reserved cases alone fill that pantry's refrigerator.
- The shared cases are divided just as if each refrigerator were smaller by the reserved cases in it.
  If those leave room for every usual share, before rounding, they change no share or balance.
- Working out the plan never goes on forever.

**Of the shared cases** in that plan:

- Each item's cases add up exactly to those that are sent and those that are unplaced.
- A chilled case is only unplaced if every pantry with a need is full, and a dry one only if no
  pantry has a need. Reserved cases count toward being full.
- Shares are in proportion to need, to a millionth of a case, except that a chilled share stops at
  the pantry's space. A pantry is sent its chilled share and its dry share, each rounded up or down.
- Of the pantries whose share has a fraction, the leftover cases first go to those that would otherwise
  be owed most, and in a tie to the first listed. That counts the ledger, and for a dry case, this
  week's chilled rounding too.
- Only those with one share rounded up and the other down then trade. Their chilled leftovers end up
  with those of them that would otherwise be owed most chilled, and in a tie the first listed. Trading
  never changes a pantry's total cases or its overall balance.
- Each chilled balance changes by exactly the pantry's chilled share less the chilled cases that it's
  sent, so it stays as it is while the pantry is away.
- Each pantry is sent its part of each item, rounded up or down, and a whole part exactly. The same
  goes for the unplaced cases. No other such plan puts the leftovers where they're more owed.
- Item balances never change how many chilled or dry cases a pantry gets, or its overall balance.
- Each item balance changes by exactly the part, to the nearest millionth, less what's sent. So it
  stays as it is while the pantry or the item is away.
- Each overall balance changes by exactly the pantry's shares less what it's sent, which is under
  one case of each kind. Those changes add up to 0, and a pantry that's away keeps its balance.

The search that picks the items isn't itself proved. Its answer is checked on every run, and what's
proved is that an answer that passes meets each item's and each pantry's total, rounds each part up
or down, and is as good as any other. What's said above about the items sent rests on that check.

**Over any number of weeks** (src/history.stet), however pantries join, miss weeks, come back or
change their needs:

- If n pantries have taken part, the shared cases that one has been sent are within (n - 1) / 2 cases
  of the total of its shares. So among five pantries, a tiny one has had a case by the time that its
  shares add up to more than two.

That's the worst case. It starts from `--first-week`, and supposes that each week gets the last
one's ledger unchanged. It doesn't cover a ledger whose balances were edited, or that lost a row.

The limit is on a pantry's chilled and dry cases added together. None is proved for either kind
alone, or for a single item. A pantry can only trade in a week when it has just one leftover, and
another pantry has just the other kind.

**Of the command** (src/main.stet):

- It makes at most one plan, from the cases, pantries and ledger as they were read from the files
  that you named, and a list of pantries that's been read has no name twice. The report and the new
  ledger's text come from that plan.
- It makes no plan if cases are reserved for a pantry that isn't listed, or whose need is 0.
- It saves nothing but `--out`, once, after finding that this isn't one of the inputs.
- A plan is only printed after saving `--out` has succeeded.

## What's only tested
- The proofs stop at the text. Reading the files, deciding that two spellings are one name, laying
  out the report, and writing a ledger that reads back the same are tested. test/weeks.py checks the
  built program's lists, table and ledger against exact fractions, ties included.
- That the search for the items always finds an answer that passes its check, and that ties between
  such answers fall as described. It's compared with trying every choice, and in test/weeks.py with
  the rule itself, along with the ledger's item columns and the sections of `--by-item`.
- Which rows are reserved, how they're added together and listed, and which of a pantry's chilled
  gifts are the unplaced ones if they don't all fit. test/weeks.py checks those too.
- That a heading that looks like a slip for `reserved_for` is refused.
- That totals rows and ditto marks are refused, that the style of an apostrophe makes no difference,
  that older ledgers still open, and that the report notes who's new to the ledger.
- That valid files are accepted, and that the command then does put the new ledger's text in
  `--out`, and print the plan.
- That in some ordinary runs of weeks, with pantries coming and going, a tiny pantry does better
  than the proved limit, and is never a whole case behind.
- That two pantries with the same needs and cases every week, and room to spare, stay within two cases
  of their shares of each kind over a year.
- That an input is recognized under another name, such as a link, that any other file is only
  overwritten with `--replace`, and that running a week again changes nothing.
- That a crash leaves a whole ledger or none, and that two runs at once don't interfere.
- That a run is quick (test/speed.py), and that its arithmetic fits at the largest numbers allowed.

## What's checked at run time
A wrong choice of items, an overflow or an index that's out of range would stop the run rather than
give a wrong plan, and the proofs don't rule out such a stop.
