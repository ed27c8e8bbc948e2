# Fair Share Case Allocator

This command helps a food bank's coordinator to split each week's donated cases of food among
neighborhood pantries. It divides them by need, never sends a pantry more chilled cases than it can
keep cold, and prints a packing list for each one.

Cases can't be cut, so each week some pantries get a little more than their share and some a little
less. The command saves those differences in a ledger, and makes up for them in later weeks. That way
even a tiny pantry gets its turn.

## A first week
Build the command once, from the top of this project:

    stet release -o out/fair-share

It reads two CSV files. The first lists the donated cases, as example/cases.csv does:

    item,cases,chilled
    Milk,9,yes
    Yogurt,5,yes
    Rice,12,no
    Canned beans,7,no

The second lists the pantries, as example/pantries.csv does. A need can be any measure, such as the
households served, and `fridge_space` is how many chilled cases the pantry has room for.

    pantry,need,fridge_space
    Eastside,240,4
    St. Anne's,150,8
    Corner Shelf,6,0

This plans the first week, and saves its ledger as week1.csv:

    out/fair-share example/cases.csv example/pantries.csv --first-week --out week1.csv

It prints this plan:

    Eastside: 16 cases
         3  Milk (chilled)
         1  Yogurt (chilled)
         8  Rice
         4  Canned beans

    St. Anne's: 15 cases
         5  Milk (chilled)
         3  Yogurt (chilled)
         4  Rice
         3  Canned beans

    Corner Shelf: 0 cases

    UNPLACED (no refrigerator space): 2 cases
         1  Milk (chilled)
         1  Yogurt (chilled)

                        Fridge  Chilled  Chilled    Dry   Dry    Owed   Owed
    Pantry        Need   space    share     sent  share  sent  before    now
    Eastside       240       4     4.00        4  11.52    12    0.00  -0.48
    St. Anne's     150       8     8.00        8   7.20     7    0.00   0.20
    Corner Shelf     6       0     0.00        0   0.29     0    0.00   0.29

    33 cases donated: 31 sent, 2 unplaced.

The refrigerators hold only 12 of the 14 chilled cases, so two are unplaced. The table shows each
pantry's shares beside what it's sent, and what it's owed overall. A negative number means that it has
had more than its share. The Corner Shelf's share is 0.29 of a case, so it gets nothing yet, and is
owed that much.

## Each week after that
Bring the two files up to date. Then pass last week's ledger, and give a new name for this week's:

    out/fair-share example/cases.csv example/pantries.csv --ledger week1.csv --out week2.csv

Even with the same two files, the Corner Shelf now gets a case of rice.

**To redo a week** after correcting a file, run the same command with `--replace`. Without that,
`--out` won't overwrite a file that holds anything else, and it can never be one of the inputs.

**To pick stock,** or to see why a pantry got none of something, add `--by-item`. The report then ends
with a section for each item that has shared cases. This is the one for the second week's rice, where
`Part` is what each pantry would get if cases could be cut:

    Rice: 12 cases
    Pantry        Part  Sent  Owed before  Owed now
    Eastside      6.95     6        -0.42      0.53
    St. Anne's    4.42     5         0.42     -0.16
    Corner Shelf  0.63     1         0.00     -0.37

**If a donor gave cases for one pantry,** add a column `reserved_for` to the cases, and put the pantry's
name in it. A row whose cell is blank is shared as usual. The reserved cases go to that pantry on top
of its share, and end its packing list. With the row `Soup,2,no,Corner Shelf`, the first week has:

    Corner Shelf: 2 cases
         2  Soup (reserved)

They count in the list's heading and the line of totals. The table of shares, `--by-item` and the
ledger cover the shared cases alone. Reserved chilled cases need refrigerator space like any others, so
don't subtract them from `fridge_space`. They get that space first, and any that don't fit are listed
as unplaced, with the pantry's name.

**If something is wrong,** the command says what, and for a mistake inside a file, on which line. The
exit code is 0 if there's a plan, even one with unplaced cases. It's 1 for a mistake inside a file, 2
for a wrong command line or a file that can't be read, and 3 if the ledger couldn't be saved or the
plan couldn't be printed.

**If runs get slow,** look at the ledger. A week of 400 pantries and 200 items takes about a second or
less, but the ledger keeps a column for every item in which anyone has a balance, however long ago it
came. With 400 pantries and 10,400 item columns, a run took over two seconds and about 690 MB of
memory. Deleting old items' columns cures that, at the cost of their balances. Far larger weeks are
slower too, especially if many pantries tie: 50,000 with equal needs took about half a minute.

## How it divides
This is about the shared cases. The chilled ones are divided first, and then the dry ones. Each
pantry's refrigerator space counts as what its reserved cases leave, and they have no other say.

1. Each pantry's share is in proportion to its need. What one can't keep cold is shared among the
   others in the same way, and is unplaced if they're all full. Missing it earns no credit.
2. Shares are rounded down. The leftover cases go, one each, to the pantries that would then be owed
   most, counting the ledger. A tie goes to the one that's listed first. A share that's already a
   whole number is never rounded up.
3. Pantries that had one share rounded up and the other down then trade. The chilled leftovers that
   they hold go to those of them that would otherwise be owed most chilled, in a tie the first listed,
   and the rest of them get the dry ones. Each week adds a pantry's chilled share to its chilled
   balance, and subtracts the chilled cases that it's sent.
4. A pantry's *part* of an item is the item's cases, times the cases of that storage that the pantry
   is sent, divided by all that were donated of that storage. The unplaced cases have parts too.
5. Parts are rounded down. Of all the ways to place the remaining cases that meet every total, it
   takes the one where they're most owed, adding up what each pantry would otherwise be owed of that
   item. An unplaced case counts 0, and a whole part is never rounded up. In a tie, the first-listed
   pantry gets as much as it can of the first-listed item, then of the next, and so on down the
   pantries.

Being short of one item earns a pantry none of another. So if rice and diapers come in alternate
weeks, a small pantry's turn can fall on the diapers every time.

## The files in detail
All three files are CSV in UTF-8, separated by commas, with headings. Other columns are ignored.

| File | Columns that it needs | Columns that it may have |
|-|-|-|
| Cases | `item`, `cases`, and `chilled`, which is yes or no | `reserved_for` |
| Pantries | `pantry`, `need` and `fridge_space` | |
| Ledger | `pantry` and `owed` | `owed_chilled`, and one for each item |

### The ledger
Each balance is in cases, and is negative if the pantry has had more than its share. `owed` is the
overall balance. `owed_chilled` comes straight after it, and is for chilled cases alone. Then come the
items' balances, under headings such as `dry: Rice` and `chilled: Milk`.

The chilled column, or an item's, is only saved if someone's balance in it isn't 0. In those columns a
blank cell means 0, and so does a missing column. So an older ledger starts from 0 there, and deleting
a column forgets its balances. A bad number or a repeated column is refused.

`owed` is stricter than the other balances. It can't be blank, and it only takes an exponent that has
a minus sign. So every balance can be `1E-06`, but only the others can be `1e3` or `0.00E+00`. If a
spreadsheet saves `owed` in that way, give the column a plain number format.

### Names and common slips
**Apostrophes.** In the names of pantries and items, ', ‘ and ’ are the same character. Names are shown
as typed, and all other punctuation tells them apart.

**Reserved cases.** A name in `reserved_for` is refused if it isn't among this week's pantries, or if
that pantry's need is 0. If the cases have no such column, any heading that begins with `reserv`, such
as `Reserved` or `reserved-for`, is refused as a likely slip. A heading such as `Earmarked` is ignored
like any other, so its rows are shared with no warning.

**Totals rows.** A pantry or an item whose whole name is Total, Totals, Subtotal or Grand total is
refused, with or without a colon at the end. Longer names, such as Total Care, are fine. A ledger
that has such a name keeps its balance.

**Ditto marks.** A pantry or an item is refused if its name, spaces and invisible characters aside, has
only these marks: " “ ” ' ‘ ’ 〃. A name such as `12" pizza` is fine, and so is a mark that a spreadsheet
saved in an unused column. A ledger that has such a name keeps its balance.

Typed straight into CSV, two ditto marks (") are the ends of one cell, which swallows the rows between
them. So in the cases and the pantries, a quoted cell that spans lines is refused if its text begins,
spaces aside, with a comma or a line break. That holds in any column, used or not. Other cells that
span lines, such as addresses, are accepted. But a mark with more after it in its cell, as in `" same`,
looks just like the start of an address, and can still swallow rows unnoticed. And a real note that
begins with a comma or a line break, and spans lines, has to be retyped.

## What's proved
A rule that's proved holds for every input, and `stet prove --thorough` checks the proofs. In short,
no refrigerator is overfilled, every case is accounted for, shares follow need, and no pantry falls
far behind over the weeks. Reading the files and laying out the report are only tested.

**These hold of every week's plan,** for any cases, pantries and ledger (src/week.stet):

- No pantry is sent more chilled cases than it has space for, shared and reserved together, and one
  with a need of 0 gets nothing.
- Each reserved case goes to the pantry that it was given for, or is unplaced. It's only unplaced if
  it's chilled, and reserved cases alone fill that pantry's refrigerator.
- The shared cases are divided just as if each refrigerator were smaller by the reserved cases in it.
  If those leave room for every usual share, before rounding, they change no share or balance.
- Working out the plan never goes on forever.

**These hold of the shared cases** in that plan:

- Each item's cases add up exactly to those that are sent and those that are unplaced.
- A chilled case is only unplaced if every pantry with a need is full, and a dry one only if no
  pantry has a need. Reserved cases count toward being full.
- Shares are in proportion to need, to a millionth of a case, except that a chilled share stops at
  the pantry's space. A pantry is sent its chilled share and its dry share, each rounded up or down.
- Of the pantries whose share has a fraction, the leftover cases first go to those that would otherwise
  be owed most, and in a tie to the first listed. That counts the ledger, and for a dry case, this
  week's chilled rounding too.
- Only those with one share rounded up and the other down then trade. Their chilled leftovers end up
  with those of them that would otherwise be owed most chilled, and in a tie the first listed. Trading
  never changes a pantry's total cases or its overall balance.
- Each chilled balance changes by exactly the pantry's chilled share less the chilled cases that it's
  sent, so it stays as it is while the pantry is away.
- Each pantry is sent its part of each item, rounded up or down, and a whole part exactly. The same
  goes for the unplaced cases. No other such plan puts the leftovers where they're more owed.
- Item balances never change how many chilled or dry cases a pantry gets, or its overall balance.
- Each item balance changes by exactly the part, to the nearest millionth, less what's sent. So it
  stays as it is while the pantry or the item is away.
- Each overall balance changes by exactly the pantry's shares less what it's sent, which is under
  one case of each kind. Those changes add up to 0, and a pantry that's away keeps its balance.

The search that picks the items isn't itself proved. Its answer is checked on every run, and what's
proved is that an answer that passes meets each item's and each pantry's total, rounds each part up
or down, and is as good as any other. What's said above about the items sent rests on that check.

**This holds over any number of weeks,** however pantries join, miss weeks, come back or change their
needs (src/history.stet):

- If n pantries have taken part, the shared cases that one has been sent are within (n - 1) / 2 cases
  of the total of its shares. So among five pantries, a tiny one has had a case by the time that its
  shares add up to more than two.

That's the worst case. It starts from `--first-week`, and supposes that each week gets the last
one's ledger unchanged. It doesn't cover a ledger whose balances were edited, or that lost a row.

The limit is on a pantry's chilled and dry cases added together. None is proved for either kind
alone, or for a single item. A pantry can only trade in a week when it has just one leftover, and
another pantry has just the other kind.

**These hold of the command itself** (src/main.stet):

- It makes at most one plan, from the cases, pantries and ledger as they were read from the files
  that you named, and a list of pantries that's been read has no name twice. The report and the new
  ledger's text come from that plan.
- It makes no plan if cases are reserved for a pantry that isn't listed, or whose need is 0.
- It saves nothing but `--out`, once, after finding that this isn't one of the inputs.
- A plan is only printed after saving `--out` has succeeded.

## What's only tested
`stet test --thorough --scripts` runs the tests. They check these things, which aren't proved:

- Files are read correctly, two spellings of a name count as one, the report is laid out as shown, and
  a saved ledger reads back the same. test/weeks.py checks the built program's lists, table and ledger
  against exact fractions, ties included.
- The search for the items always finds an answer that passes its check, and ties between such answers
  fall as described. It's compared with trying every choice, and in test/weeks.py with the rule itself,
  along with the ledger's item columns and the sections of `--by-item`.
- The right rows are reserved, added together and listed, and if a pantry's chilled gifts don't all
  fit, the right ones are unplaced. test/weeks.py checks those too.
- Totals rows, ditto marks and slips for the heading `reserved_for` are refused, and the style of an
  apostrophe makes no difference.
- Older ledgers still open, each balance accepts the numbers described above, and the report notes
  who's new to the ledger.
- Valid files are accepted, and the command then does put the new ledger's text in `--out`, and print
  the plan.
- In some ordinary runs of weeks, with pantries coming and going, a tiny pantry does better than the
  proved limit, and is never a whole case behind.
- Two pantries with the same needs and cases every week, and room to spare, stay within two cases of
  their shares of each kind over a year.
- An input is recognized under another name, such as a link. Any other file is only overwritten with
  `--replace`, and running a week again changes nothing.
- A crash leaves a whole ledger or none, and two runs at once don't interfere.
- A week of 400 pantries and 200 items is quick (test/speed.py), and the arithmetic fits at the largest
  numbers allowed.

## What's checked at run time
A wrong choice of items, an overflow or an index that's out of range would stop the run rather than
give a wrong plan, and the proofs don't rule out such a stop.

## Finding your way in the code
src/main.stet is the command, and the only module that touches files. It reads them with inputs.stet
and ledger_file.stet, plans with week.stet, and lays out the plan with report.stet. Start at `plan` in
week.stet, which lists the week's rules and then its steps. A module's tests are beside it, those of
the whole command are in src/command/, and the scripts in test/ run the built program. NOTES.md has
the rules that must always hold, and the fine points that this page leaves out.
