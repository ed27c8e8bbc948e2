# Notes

## Open questions
None.

## Rules that must always hold
1. No pantry is sent more chilled cases than it can keep cold, shared and reserved together.
2. Every case is accounted for exactly once: it goes to one pantry, or is reported as unplaced.
3. No case is unplaced while a pantry that needs food could take it. Only its own pantry can take a
   reserved case, which is never sent to another.
4. A pantry gets its share by need, rounded up or down to a whole case, of the shared chilled cases
   and of the dry ones. What a full refrigerator can't take is shared among the others, also by need.
5. Shared cases are divided just as if each refrigerator were smaller by the gifts in it.
6. A leftover case goes to the pantry that is owed most overall, of those whose share has a fraction,
   so a tiny pantry still gets its turn. A tie goes to the one that's listed first that week. Those
   that had one share rounded up and the other down then trade, so that their chilled leftovers go to
   those of them that would otherwise be owed most chilled. A trade changes no pantry's total cases or
   overall balance.
7. Items are picked once each pantry's chilled and dry cases are settled, and have no say in those. It
   gets its part of each shared item, rounded up or down, and no other such plan puts the leftovers
   where they're more owed. README.md says how unplaced cases count, and how ties fall.
8. A balance changes only by rounding: by the pantry's shares, its chilled share or its part of the
   item (to the nearest millionth), less the shared cases of those that it's sent. No reserved case
   counts, and no balance is forgotten, however long the pantry or the item is away.
9. Unless the ledger has been edited, no overall balance is more than (n - 1) / 2 cases from 0,
   where n is the number of pantries that have ever taken part.
10. A run never damages the files that it reads, and running it twice doesn't count a week twice.
11. In the cases and the pantries, a ditto mark that's alone in its cell never swallows a row or
    becomes a name. README.md gives the two rules that refuse one.
12. No pantry gets two shares, or loses its balance, through the style of an apostrophe.
13. Every ledger that an earlier version could open still opens, with no balance lost, unless it has
    a column headed `owed_chilled`, or like an item's, that's repeated or holds a bad number.

## Other rules
Neither SPEC.md nor README.md gives these.

### Dividing
- A need of 0 means closed. Such a pantry gets nothing, even if chilled cases are then unplaced.
- Unplaced cases aren't carried to next week.
- A pantry catches up only by having its share rounded up, so by less than a case of each kind in a
  week, however much it's owed.
- A share that's a whole number is rounded neither up nor down, so its pantry doesn't trade that week.
- Shares and balances are kept to a millionth of a case, so thirds can leave a balance of 0.000001,
  and a share of less than a millionth may count as nothing. A millionth is enough to break a tie,
  though the report rounds to hundredths.

### Reading the files
- Headings may be in any order, with a space for the underscore. Only those that are used have to be
  unique. Blank rows are skipped, even above the headings, and any other has a cell for each heading.
- Names and headings match whatever their case, the spaces around them, the kind and number of
  spaces between their words, and any invisible characters. A cell that shows nothing is blank,
  except that a name in the ledger may be all invisible characters, which matches no listed pantry.
- A blank cell is refused in any column that a file needs. `chilled` also takes y, n, true and false.
- A need or a balance has at most 6 decimal places. Every number, the total of the needs and the total
  of the cases, shared and reserved, may be up to a trillion, which keeps the arithmetic exact.
- Shared rows for the same item and storage are added together. A pantry that's listed twice is refused.
- A totals row's name may have a space before its colon. If the row has too few or too many cells,
  that's the mistake that's reported.

### Reserved cases
- A slip for the heading `reserved_for` is refused even if its column is blank or there are no rows.
  It's reported after a column that's missing, and otherwise before one that's repeated.
- A name that's unlisted or closed is a mistake in the cases even on a row of 0 cases. It's reported
  once the cases and the pantries have no other mistake. A ditto mark that a spreadsheet saved in
  `reserved_for` is refused as an unlisted name.
- Rows with the same item, storage and pantry are added together, with the first one's place and
  spelling, even if that one has 0 cases. They have no say in the order or spelling of shared items.
- On a packing list they're chilled and then dry, each in the order of their rows. The chilled ones take
  refrigerator space in that order. Any that don't fit end the unplaced list, as in
  `Milk (chilled, reserved for Elm)`.

### The ledger
- A run needs `--ledger` or `--first-week`, so that forgetting the ledger doesn't erase the balances.
- A new pantry starts at 0. To rename a pantry, rename it in the ledger too. To drop one, delete its
  row. A ledger whose balances then don't add up to 0 is used as it is.
- A pantry that's listed twice is refused. But rows whose names differ only in their inner spaces,
  invisible characters or apostrophes have all of their balances added together. A row that would take
  `owed` past nine trillion is kept apart, like a pantry that isn't listed. If it would only do that to
  another balance, just that is kept apart.
- A balance that was edited to almost a trillion can grow past it, by rounding or as rows are added
  together. It's then saved, but refused the next week.
- A heading is an item's if it's `chilled` or `dry`, a colon and a name, with or without spaces around
  the colon. The name matches as in the cases, so there an underscore isn't a space. It's saved as the
  cases last spelled it. Any other column, even a bare `dry:`, is ignored.
- Items' columns keep their order, and new ones follow in packing-list order.
- An item's balances needn't add up to 0, since the unplaced cases have none and each part is rounded
  to a millionth.
- A name that a spreadsheet would run or convert is written after a ', which is dropped when it's read.
  Only a straight ' is that mark, so a ‘ or ’ there is part of the name.

### The report
- The table has the cases as they're sent, after any trade, and its balances are the overall ones. Its
  `Fridge space` is the number in the pantries' file, before any gifts.
- With `--ledger`, even one that has no rows, the report notes each pantry that's new to it. It also
  notes each that has an overall balance but isn't listed, since a misspelled name looks like both, and
  says if the overall balances don't add up to 0.
- The sections of `--by-item` come after any notes. They show each part as the ledger counts it, to a
  millionth, and then rounded to hundredths.
- If the printed plan is redirected onto the `--out` file, with `--replace`, the ledger is saved, the
  plan is lost and the exit code is 0. Running the command again prints the plan.
