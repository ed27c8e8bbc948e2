# Notes

## Open questions
SPEC.md leaves these open. Each has the answer that the program follows until the owner gives
another.

- **Should a pantry with a need of 0 take chilled cases that nobody else has room for?** No. A need
  of 0 is read as "closed this week", so those cases are reported as unplaced.
- **Does food missed for lack of refrigerator space earn credit?** No, neither in dry cases nor in
  later weeks. A pantry with no refrigerator would build up credit without end and win every
  leftover case, and the tiny pantries would never get their turn.
- **Is a case of one food as good as a case of another?** Yes. A pantry has one balance, counted in
  cases. Each week it gets a proportional mix of the items, but nothing remembers which items.

## Rules that must always hold
1. No pantry is sent more chilled cases than it can keep cold.
2. Every case is accounted for exactly once: it goes to one pantry, or is reported as unplaced.
3. No case is unplaced while a pantry that needs food could take it.
4. A pantry gets its share by need, rounded up or down to a whole case, of the chilled cases and of
   the dry ones. What a full refrigerator can't take is shared among the others, also by need.
5. A leftover case goes to the pantry that is owed most, so a tiny pantry still gets its turn.
6. The ledger records what each pantry gained or lost by rounding, and nothing else. No balance is
   forgotten, even in a week that its pantry misses.
7. A run never damages the files that it reads, and running it twice doesn't count a week twice.
