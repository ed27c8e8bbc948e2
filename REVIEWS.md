# Reviews

## 2027-01-06, of db7edbf
**No bug found.** There are five things for the owner to decide, below.

### What was tried
- Files: `--out` as a hard or soft link to an input, a dangling link, a folder and a pipe; inputs from
  pipes; a full or closed output; swapped files; the plan given as a ledger; six runs at once. No input
  was damaged. A plan that couldn't be saved or printed was reported.
- Text: CR line ends, UTF-16, inch marks, ditto marks, a file pasted twice, files cut short, a ledger
  saved by a spreadsheet, and numbers at and past the limits. In 3,247 random weeks with awkward names
  (quotes, formulas, line breaks, invisible characters), the ledger read back and was saved unchanged.
- Dividing: test/weeks.py with two new seeds, and 16 runs of 520 weeks, with absences, full
  refrigerators and gifts. In years 1, 5 and 10, no overall balance was past 0.75 and no item's past 1.15.
- Speed: 60 shapes of week, many full of ties, from 400 pantries by 200 items to 3 by 20,000. None took
  over 1.1 s. But the ledger keeps every item, so README.md's "about a second" doesn't last: with 400
  pantries and 100 new items a week, a run took 1.7 s after a year, and 4 s and 680 MB after two.

### For the owner to decide
Each follows the rules as they're written, and exits with 0. The worst is first.

1. **A pantry can get only dry food, or only chilled, for ever.** Each week has `Milk,10,yes` and
   `Rice,10,no`, and the pantries are `Oak,95,30` and `Tiny,5,5`. In 52 weeks, Tiny's shares come to 26
   of each. It's sent 52 cases of rice and no milk, though it has room, and the ledger ends at 0 with no
   item columns. With needs of 99 and 1, it gets 10 of rice and no milk. Two equal pantries sharing one
   case of each get 52 of milk and 52 of rice respectively. Totals are fair, and taking turns works only
   within a storage, as its ticket asked. But this is that ticket's complaint again ("52 cases of
   diapers and no rice"). Should pantries take turns at chilled and dry too?
2. **A near miss in the heading `reserved_for` shares the gifts out, with no warning.** Under the
   headings `item,cases,chilled,Reserved` (or `reserved-for`), the row `Rice,6,no,Elm` sends 4 cases to
   Oak (need 2) and 2 to Elm (need 1). A slip in any other heading of the cases is refused. Should this
   one be refused, or noted?
3. **A chilled gift can replace a pantry's share.** This is NOTES.md's open question. With `Oak,1,9`
   and `Elm,1,3`, 6 shared cases of milk go 3 and 3. Reserve 3 of eggs for Elm, and Oak gets all the
   milk. Elm earns no credit, and the report doesn't say why its share is 0.00 beside a space of 3. It
   can move dry cases too: with `Oak,1,1` and `Elm,1,1`, and one case each of milk and rice, a chilled
   gift for Oak moves the rice from Elm to Oak, and leaves Elm owed 0.5 where it would be owed 0.
4. **Some slips still give a wrong plan.** The owner has set both of these rules, so this is only what
   they let through. Under `pantry,day,need,fridge_space`, the rows `Elm," same,10,0` and `Ash,",50,9`
   lose Ash, and Elm, which has no refrigerator, is sent 4 cases of milk. An item `Sub-total` is handed
   out, and a pantry `Total need` is sent half of the food.
5. **A file that's cut short in its last cell is used as it is.** A ledger ending `Elm,-0.4,-0.25`, cut
   after the second comma, loses Elm's item balance with no note. `Rice,6,no,Elm`, cut before the name,
   is shared. The program never leaves such a ledger itself, so it takes a bad copy or edit.

## 2027-01-06, of 4a39c02
The same code again, looking where the review above didn't. **One small bug**, which is unlikely to
touch anyone, and three more things for the owner to decide, which matter more.

### The bug
**An early ledger no longer opens if a name in it is invisible.** Give the first version (62780c8) the
case `Rice,1,no` and the pantries `Oak,1,0` and `<ZWSP>,1,0`, where `<ZWSP>` is U+200B. It saves this,
after a byte-order mark, and opens it the next week:

    pantry,owed
    "Oak","-0.500000"
    "<ZWSP>","0.500000"

- Right answer: as `--ledger`, it opens with both balances kept. NOTES.md's rule 11 promises that of
  every ledger that an earlier version could open.
- The program exits with 1: `line 3: pantry must be a name, not blank`. Nothing is damaged.

### What was tried
- Earlier versions: about 2,000 ledgers with awkward names, saved by builds of 62780c8, aa6e959 and
  4da9782. Only those with an invisible name failed to open. In 520 pairs of weeks with no reserved
  rows, the plan and ledger matched 4da9782's byte for byte (rule 17).
- Edited ledgers: 5,802 small weeks with tied balances, or balances, cases and needs near the limits.
  None stopped, and the items always matched the best of every choice, ties included.
- 300 runs with `--replace` were sent a signal, which stopped 35. Each left the old ledger or the whole
  new one, and running again worked.
- 34 ways to write a number, names that look like headings or labels, repeated options and odd `--out`
  paths. One quirk: `owed` takes `1.00E-06` but refuses `0.00E+00` and `1e3`, though an item's balance
  takes `1e3`.
- Speed, over six weeks running: 2,000 pantries by 200 items took up to 5 s a week, 400 by 2,000 took
  6 s, and 1,000 by 1,000, all tied, took 16 s.

### For the owner to decide
These go on from the five above. Each follows the rules as they're written, and exits with 0.

6. **A pantry can miss an item for ever if items come in different weeks.** The pantries are `Oak,95,9`
   and `Tiny,5,0`, and the weeks alternate between `Rice,10,no` and `Diapers,10,no`, rice first. In 52
   weeks, Tiny gets 26 cases of diapers and no rice, and the ledger ends at 0 with no item columns. If
   the same cases come together, it gets 13 of each. A pantry that's sent nothing has a part of 0, so
   it's never owed that week's items. This is the "diapers and no rice" complaint with dry cases alone,
   so settling 1 wouldn't cure it. Should a part follow the share, rather than what's sent?
7. **A ditto mark that's typed in a spreadsheet becomes a name.** CSV saves a cell holding `"` as
   `""""`. The rows `Rice,6,no`, `"""",4,no`, `Beans,3,no` and `"""",5,no` mean 10 of rice and 8 of
   beans. The plan has 6 of rice, 3 of beans and 9 of one item called `"`. A curly `”` does the same.
   Under `Oak,2,1`, the pantry row `"""",2,1` gets a second share, and a second case of milk for a
   refrigerator that holds one. The mark does show on the lists, but rule 9 says that one "alone in its
   cell" is caught. Should a name that's only a quotation mark be refused?
8. **A refrigerator that's full of gifts can earn dry food.** The pantries are `Oak,70,9` and
   `Elm,30,1`. Each week has one shared case each of milk and rice, and one of chilled eggs reserved for
   Elm, so Elm never has room for milk. Yet whenever its milk share rounds down anyway, it's owed that
   share, and is paid in rice. In 52 weeks it gets 26 cases of rice, as many as Oak. With no refrigerator
   and no gift it gets 16, since missed refrigeration earns no credit. Should that hold here too? This
   belongs with NOTES.md's open question.
