# Notes

## Open questions
- **Should the rule for ditto marks be wider?** A mark with more after it in its cell, as in
  `" same`, can't be told from the start of an address, so it can still swallow rows, against rule 9.
  The program follows the owner's simple rule. The alternative is to also refuse a cell whose later
  lines have as many commas as a row, which would refuse some real addresses.

## Rules that must always hold
1. No pantry is sent more chilled cases than it can keep cold.
2. Every case is accounted for exactly once: it goes to one pantry, or is reported as unplaced.
3. No case is unplaced while a pantry that needs food could take it.
4. A pantry gets its share by need, rounded up or down to a whole case, of the chilled cases and of
   the dry ones. What a full refrigerator can't take is shared among the others, also by need.
5. A leftover case goes to the pantry that is owed most, of those whose share has a fraction, so a
   tiny pantry still gets its turn. A tie goes to the one that's listed first that week.
6. The ledger records what each pantry gained or lost by rounding, and nothing else. No balance is
   forgotten, even in a week that its pantry misses.
7. A run never damages the files that it reads, and running it twice doesn't count a week twice.
8. Unless the ledger has been edited, no balance is more than (n - 1) / 2 cases from 0, where n is
   the number of pantries that have ever taken part.
9. A ditto mark in the cases or the pantries never silently drops a row, or gives one row another's
   numbers. README.md says what counts as one.
10. No pantry gets two shares, or loses its balance, through the style of an apostrophe.
11. Every ledger that an earlier version could open still opens, with no balance lost.

## Other rules
- A need of 0 means closed. Such a pantry gets nothing, even if chilled cases are then unplaced.
- Food that's missed for lack of refrigerator space earns no credit, in dry cases or in later weeks.
- A pantry catches up only by having its share rounded up, so by less than a case of each kind in a
  week, however much it's owed.
- A pantry has one balance, counted in cases, and nothing remembers which items it got. So a scarce
  item can go to the same pantry every week. The owner wants those to take turns, in a later ticket.
- Names and headings match whatever their case, the spaces around them, the kind and number of
  spaces between their words, and any invisible characters. A cell that shows nothing is blank.
- A pantry that's listed twice, in the pantries or in the ledger, is refused. But ledger rows whose
  names differ only in their inner spaces, invisible characters or apostrophes are added together.
  A row that would take that sum past nine trillion is kept apart, like a pantry that isn't listed.
- A totals row's name may have a space before its colon. If the row has too few or too many cells,
  that's the mistake that's reported.
- Rows for the same item and the same storage are added together.
- Headings may be in any order, with a space for the underscore. Only those that are used have to be
  unique. Blank rows are skipped, even above the headings, and any other has a cell for each heading.
- `chilled` also takes y, n, true and false. A blank cell in any of the named columns is refused.
- A need or a balance has at most 6 decimal places. Every number, the total of the cases and the
  total of the needs may be up to a trillion, which keeps the arithmetic exact. A balance that was
  edited to almost a trillion can grow past it, by rounding or as rows are added together. It's then
  saved, but refused the next week.
- Shares and balances are kept to a millionth of a case, so thirds can leave a balance of 0.000001,
  and a share of less than a millionth may count as nothing. A millionth is enough to break a tie,
  though the report rounds to hundredths.
- Unplaced cases are taken from all the items in proportion, and aren't carried to next week.
- A run needs `--ledger` or `--first-week`, so that forgetting the ledger doesn't erase the balances.
- If the printed plan is redirected onto the `--out` file, with `--replace`, the ledger is saved, the
  plan is lost and the exit code is 0. Running the command again prints the plan.
- A new pantry starts at 0. With `--ledger`, even one that has no rows, the report notes that. It
  also notes each pantry that has a balance but isn't listed, since a misspelled name looks like both.
- To rename a pantry, rename it in the ledger too. To drop one, delete its row. A ledger whose
  balances then don't add up to 0 is used as it is, with a note in the report.
- In the ledger, a name that a spreadsheet would run or convert is written after a ', which is
  dropped when it's read. Only a straight ' is that mark, so a ‘ or ’ there is part of the name.
