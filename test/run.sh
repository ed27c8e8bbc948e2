#!/bin/sh
# Runs the built program, $PROGRAM, for some weeks on real files. It starts in an empty folder.
set -eu

printf 'item,cases,chilled\nMilk,9,yes\nRice,2,no\n' > cases.csv
printf 'pantry,need,fridge_space\nLarge,9,6\nTiny,1,0\n' > pantries.csv

# Tiny's share is a fifth of a case, so in five weeks it gets one, and then nobody is owed anything.
"$PROGRAM" cases.csv pantries.csv --first-week --out 1.csv > plans
for week in 2 3 4 5; do
  "$PROGRAM" cases.csv pantries.csv --ledger $((week - 1)).csv --out $week.csv >> plans
done
test "$(grep -c '^Tiny: 1 case$' plans)" = 1
test "$(grep -c '^11 cases donated: 8 sent, 3 unplaced.$' plans)" = 5
printf 'pantry,owed\nLarge,0.000000\nTiny,0.000000\n' | diff - 5.csv

# A link doesn't disguise an input as the output.
ln -s 1.csv link.csv
cp 1.csv before.csv
code=0
"$PROGRAM" cases.csv pantries.csv --ledger 1.csv --out link.csv --replace 2> err || code=$?
test $code = 2
grep -q 'is one of the inputs' err
cmp 1.csv before.csv
