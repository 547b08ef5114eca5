# Reviews

## 2027-01-09, at 362afbf
**No bug found.**

### What I tried, on the built program
- 4,000 drawn claims, against a separate model in Python. They had all four placements, partly
  replaced rows, ties, zeros, and amounts paid within a cent of the totals. The payments, old
  estimates, useful receipts and ITEMS all agreed, and the shortcuts added up. The 24 given cases
  pass too.
- About 60 command lines with `--paid`: odd spellings, the largest amount, repeats and positions.
- About 100 odd policies and inventories: repeated fields, rows and headers, byte-order marks, other
  encodings, stray quotes, control characters, similar category names and the largest amounts.
- The policy cut short at every byte, links, a pipe, the report as an inventory, a full disk, and
  another contents.py in the working folder.
- In a copy, an old module that prints, raises, exits or gives impossible values. None of that got
  into a report, and a changed settlement got its own line.
- Size: 100,000 rows in 200 categories took 1.5 s. A million rows of one, with 999,900 more things
  in rows of several, took 13 s and 540 MB.

### For the owner to decide
These follow README.md and NOTES.md, so they aren't bugs. But each gives a family a wrong figure,
with no warning and exit code 0. All use sample/policy.json, and the usual six columns come first.

1. **A count under another name is ignored.** `Chairs,Furniture,200,2,,,6` pays 508.00 now and
   700.00 after replacement if the last column is `quantity`. If it's `count`, `Quantity lost` or
   `Qty:`, it pays 0.00 and 0.00. Should the report name the columns that it ignored?
2. **So is a misspelled `receipt_covers`.** `Chairs,Furniture,200,2,380,no,6,2` has two useful
   receipts, for 128.00 and 44.00. If the last column is `receipt covers`, with a space, the family
   is told that its receipt adds nothing, and the payment after replacement drops from 680.00 to
   508.00. The same cure would do.
3. **A row that's there twice is paid twice.** Two of `Sofa,Furniture,1800,5,,` pay 1,660.00 now,
   where one pays 580.00. That's right for two sofas, and wrong for a list that was pasted in twice.
   Should the report point out identical rows?
4. **A thousands comma gets through if the row is also a cell short.** `Sofa,Furniture,1,800,5,` is
   read as a sofa that costs 1.00 and is 800 years old, and pays 0.00 in place of 580.00. Should
   the report point out such a great age?
5. **An inventory that's cut short can still be valid.** If `Books,Furniture,20,2,,,120` loses its
   last digit, it's 12 books, and pays 0.00 in place of 1,516.00. Only a missing final line ending
   hints at it, and good files can lack that too.

### Noticed, and harmless
- Without main.foreign beside it, the program says so and exits with 2, the code for a wrong command
  line. If the old module exits or returns a float, the program panics, with 101.
- `--paid=1 200 POLICY INVENTORY` exits with 2, but its message is "too many arguments" and doesn't
  name `--paid`, as the one for `--paid 1 200` does.
