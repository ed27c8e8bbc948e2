# Notes

## Open questions
None.

## Rules that must always hold
1. No pantry is sent more chilled cases than it can keep cold, shared and reserved together.
2. Every case is accounted for exactly once: it goes to one pantry, or is reported as unplaced.
3. No case is unplaced while a pantry that needs food could take it. Only its own pantry can take a
   reserved case.
4. A pantry gets its share by need, rounded up or down to a whole case, of the shared chilled cases
   and of the dry ones. What a full refrigerator can't take is shared among the others, also by need.
5. A leftover case goes to the pantry that is owed most overall, of those whose share has a fraction,
   so a tiny pantry still gets its turn. A tie goes to the one that's listed first that week. Those
   that had one share rounded up and the other down then trade, so that their chilled leftovers go to
   those of them that would otherwise be owed most chilled, and the rest get the dry ones.
6. The ledger records what each pantry gained or lost by rounding, and nothing else. No balance is
   forgotten, even in a week that its pantry misses.
7. A run never damages the files that it reads, and running it twice doesn't count a week twice.
8. Unless the ledger has been edited, no overall balance is more than (n - 1) / 2 cases from 0,
   where n is the number of pantries that have ever taken part.
9. In the cases and the pantries, a quoted cell that spans lines is refused if its text begins,
   spaces aside, with a comma or a line break. That catches a ditto mark that's alone in its cell,
   but not one with more after it, as in `" same`. A pantry or an item whose name has only ditto
   marks is refused too.
10. No pantry gets two shares, or loses its balance, through the style of an apostrophe.
11. Every ledger that an earlier version could open still opens, with no balance lost, unless it has
    a column headed `owed_chilled`, or like an item's, that's repeated or holds a bad number.
12. Taking turns at items never changes how many chilled or dry cases a pantry gets, or its overall
    or chilled balance.
13. Each pantry gets its part of each shared item, rounded up or down, and no other such plan puts the
    leftovers where they're more owed. The unplaced cases have parts too, and count as owed 0. Of
    plans that tie, the first-listed pantry gets the most of the first-listed item, then of the next
    item, and so on down the pantries.
14. An item balance changes only by the part, to the nearest millionth, less what's sent. None is
    forgotten, however long the pantry or the item is away.
15. A reserved case is never sent to another pantry.
16. No reserved case is counted in a balance, whether overall, chilled or of an item.
17. Shared cases are divided just as if each refrigerator were smaller by the gifts in it. So gifts
    that leave room for every usual share change no share or balance.
18. Trading chilled for dry never changes a pantry's total cases or its overall balance, and never
    overfills a refrigerator.
19. A chilled balance changes only by the chilled share, less the shared chilled cases that are sent.
    None is forgotten, however long the pantry is away.

## Reserved cases
- A row of the cases whose `reserved_for` names a pantry goes to it, on top of its share. With a blank
  cell, or no such column, the row is shared. The limit of a trillion cases counts all rows.
- A slip for the heading `reserved_for` is refused even if its column is blank or there are no rows.
  If a column that's needed is missing too, that's the mistake that's reported.
- A name that isn't among this week's pantries, or whose need is 0, is a mistake in the cases, even on
  a row of 0 cases. It's reported once the cases and the pantries have no other mistake. A ditto mark
  that a spreadsheet saved in `reserved_for` is refused as such a name.
- Rows with the same item, storage and pantry are added together, with the first one's place and
  spelling, even if that one has 0 cases. They have no say in the order or spelling of shared items.
- They end the pantry's packing list, chilled and then dry, each in the order of their rows. They count
  in its heading and the line of totals, but not in the table of shares or in `--by-item`.
- Reserved chilled cases take refrigerator space first, in the order of their lines. Any that don't
  fit end the unplaced list, as in `Milk (chilled, reserved for Elm)`.
- The table's `Fridge space` is always the number in the pantries' file, though chilled shares are
  worked out within the space that gifts leave.

## Other rules
- A need of 0 means closed. Such a pantry gets nothing, even if chilled cases are then unplaced.
- Food that's missed for lack of refrigerator space earns no credit, in dry cases or in later weeks.
- A pantry catches up only by having its share rounded up, so by less than a case of each kind in a
  week, however much it's owed.
- A share that's a whole number is rounded neither up nor down, so its pantry doesn't trade that week.
- The report doesn't show chilled balances, or that there was a trade. Its table has the cases as
  they're sent. Like any heading, `owed_chilled` is read wherever it is, and as `Owed Chilled` too.
- The ledger has a column for each item in which anyone's balance isn't 0. Columns keep their order,
  and new ones follow in packing-list order. A blank cell or a missing column means 0.
- A ledger heading is an item's if it's `chilled` or `dry`, a colon and a name, with or without
  spaces around the colon. The name matches as in the cases, so there an underscore isn't a space.
  It's saved as the cases last spelled it. Any other column, even a bare `dry:`, is ignored.
- An item's balances needn't add up to 0, since the unplaced cases have none and each part is rounded
  to a millionth. The report's notes concern `owed` alone.
- `--by-item` ends the report, after any notes, with a section for each item that has shared cases. It
  shows each part as the ledger counts it, to a millionth, and then rounded to hundredths.
- Names and headings match whatever their case, the spaces around them, the kind and number of
  spaces between their words, and any invisible characters. A cell that shows nothing is blank,
  except that a name in the ledger may be all invisible characters, which matches no listed pantry.
- A pantry that's listed twice, in the pantries or in the ledger, is refused. But ledger rows whose
  names differ only in their inner spaces, invisible characters or apostrophes are added together.
  So are their chilled and item balances. A row that would take `owed` past nine trillion is kept apart,
  like a pantry that isn't listed. If it would only do that to another balance, just that is kept apart.
- A totals row's name may have a space before its colon. If the row has too few or too many cells,
  that's the mistake that's reported.
- Shared rows for the same item and the same storage are added together.
- Headings may be in any order, with a space for the underscore. Only those that are used have to be
  unique. Blank rows are skipped, even above the headings, and any other has a cell for each heading.
- `chilled` also takes y, n, true and false. A blank cell in any of the named columns is refused,
  except in `reserved_for` and `owed_chilled`.
- A need or a balance has at most 6 decimal places. Every number, the total of the cases and the
  total of the needs may be up to a trillion, which keeps the arithmetic exact. A balance that was
  edited to almost a trillion can grow past it, by rounding or as rows are added together. It's then
  saved, but refused the next week.
- Shares and balances are kept to a millionth of a case, so thirds can leave a balance of 0.000001,
  and a share of less than a millionth may count as nothing. A millionth is enough to break a tie,
  though the report rounds to hundredths.
- Unplaced cases aren't carried to next week.
- A run needs `--ledger` or `--first-week`, so that forgetting the ledger doesn't erase the balances.
- If the printed plan is redirected onto the `--out` file, with `--replace`, the ledger is saved, the
  plan is lost and the exit code is 0. Running the command again prints the plan.
- A new pantry starts at 0. With `--ledger`, even one that has no rows, the report notes that. It
  also notes each pantry that has a balance but isn't listed, since a misspelled name looks like both.
- To rename a pantry, rename it in the ledger too. To drop one, delete its row. A ledger whose
  balances then don't add up to 0 is used as it is, with a note in the report.
- In the ledger, a name that a spreadsheet would run or convert is written after a ', which is
  dropped when it's read. Only a straight ' is that mark, so a ‘ or ’ there is part of the name.
