# Reviews
The owner has since settled questions 1 to 9 below. README.md says what the program does about each,
or that it can't tell.

## 2027-01-09, at 362afbf
**No bug found.**

### What I tried, on the built program
- 4,000 drawn claims, against a separate model in Python. They had all four placements, partly
  replaced rows, ties, zeros, and amounts paid within a cent of the totals. The payments, old
  estimates, useful receipts and ITEMS all agreed, and the shortcuts added up. The 24 given cases
  pass too.
- About 60 command lines with `--paid`: odd spellings, the largest amount, repeats and positions.
- About 100 odd policies and inventories: repeated fields, rows and headers, byte-order marks, other
  encodings, stray quotes, control characters, similar category names and the largest amounts.
- The policy cut short at every byte, links, a pipe, the report as an inventory, a full disk, and
  another contents.py in the working folder.
- In a copy, an old module that prints, raises, exits or gives impossible values. None of that got
  into a report, and a changed settlement got its own line.
- Size: 100,000 rows in 200 categories took 1.5 s. A million rows of one, with 999,900 more things
  in rows of several, took 13 s and 540 MB.

### For the owner to decide
These follow README.md and NOTES.md, so they aren't bugs. But each gives a family a wrong figure,
with no warning and exit code 0. All use sample/policy.json, and the usual six columns come first.

1. **A count under another name is ignored.** `Chairs,Furniture,200,2,,,6` pays 508.00 now and
   700.00 after replacement if the last column is `quantity`. If it's `count`, `Quantity lost` or
   `Qty:`, it pays 0.00 and 0.00. Should the report name the columns that it ignored?
2. **So is a misspelled `receipt_covers`.** `Chairs,Furniture,200,2,380,no,6,2` has two useful
   receipts, for 128.00 and 44.00. If the last column is `receipt covers`, with a space, the family
   is told that its receipt adds nothing, and the payment after replacement drops from 680.00 to
   508.00. The same cure would do.
3. **A row that's there twice is paid twice.** Two of `Sofa,Furniture,1800,5,,` pay 1,660.00 now,
   where one pays 580.00. That's right for two sofas, and wrong for a list that was pasted in twice.
   Should the report point out identical rows?
4. **A thousands comma gets through if the row is also a cell short.** `Sofa,Furniture,1,800,5,` is
   read as a sofa that costs 1.00 and is 800 years old, and pays 0.00 in place of 580.00. Should
   the report point out such a great age?
5. **An inventory that's cut short can still be valid.** If `Books,Furniture,20,2,,,120` loses its
   last digit, it's 12 books, and pays 0.00 in place of 1,516.00. Only a missing final line ending
   hints at it, and good files can lack that too.

### Noticed, and harmless
- Without main.foreign beside it, the program says so and exits with 2, the code for a wrong command
  line. If the old module exits or returns a float, the program panics, with 101.
- `--paid=1 200 POLICY INVENTORY` exits with 2, but its message is "too many arguments" and doesn't
  name `--paid`, as the one for `--paid 1 200` does.

## 2027-01-09, second review, at b8ddebf
**No bug found.** The five questions above are still open.

### What I tried, on the built program
- Following the report's advice to the end, for 1,200 drawn claims (5,064 runs), with costs from
  cents to 14 digits of dollars. I submitted one receipt at a time, split rows as README.md says,
  and shuffled the rows and columns each time. Each receipt released just what was shown, and each
  claim ended at its first figure for after replacement. The old module's own `estimate` was always
  in the first report, under drawn policies too.
- Policies with the wrong kind of value in a field, escaped names and digits, no categories, and one
  policy inside or after another. Inventories with total rows, inch marks, and names in other
  scripts or like the report's own words.
- An empty or hostile environment (PYTHONPATH, the locale, HOME), closed standard streams, a link to
  the program, a moved copy, a slow pipe, file names that aren't UTF-8, and 40 runs at once.
- During a long run: pausing Python, killing it, interrupting the program, and replacing both files.
  Each gave the whole report or none, and left nothing running.
- In a copy, building again after a change to the old module that kept its size and date, and an old
  program beside a new main.foreign. The first took the change, and the second was refused.
- Other shapes of large input: 500,000 partly replaced pairs took 6 s, and 300,000 tied receipts
  took 3 s. Sheets of 16,384 columns, or with a million blank rows, took 0.1 s.

### For the owner to decide
These follow README.md and NOTES.md too, and exit with 0. They use sample/policy.json, and the
columns are in the order of sample/several.csv.

6. **A receipt of 0 counts as a replacement that cost nothing.** A spreadsheet may well have 0 for
   "not bought yet". `Sofa,Furniture,1800,5,0,no` pays 580.00 after replacement, where a blank
   receipt gives 1,300.00. The family is told that the receipt adds nothing, and never hears of the
   720.00 that buying a sofa would release. Should 0 be refused, or mean blank?
7. **Wear that's written as a fraction is read as a tiny percentage.** With Furniture's
   `"wear_per_year": 0.08` for 8%, `Sofa,Furniture,1800,5,,` pays 1,292.80 now in place of 580.00,
   and its receipt releases 7.20 in place of 720.00. The report never shows the rates. Should it?
8. **`cost_new` is for one thing, but `receipt` is for all of them,** and a mix-up gets no warning.
   With each chair's price as the receipt, `Chairs,Furniture,200,2,200,yes,6,` pays 508.00 in place
   of 700.00. With the set's price as the cost, `Chairs,Furniture,1200,2,,,6,` pays 5,548.00 now in
   place of 508.00. The only hint is that ITEMS gives a cost new of 7,200.00. Should the report
   point out a receipt that's far below its things' worn value, and show the cost of one?
9. **Rows with the same name can't be told apart among the receipts.** `Lamp,Furniture,900,5,,` and
   `Lamp,Furniture,900,1,,` are both listed as "Lamp", "if bought for 900.00". One releases 360.00
   and the other 72.00, and the list doesn't say which. Should it give the row's line?

### Noticed, and harmless
- If the old module is changed so that it gives a fraction of a cent, the run is refused, but for a
  reason that isn't true: "its estimate is negative" for 7,950.0005, and "isn't between zero and the
  cost new" for a worn value of 893.608936. The committed module always gives whole cents.
- A second byte-order mark, or one after a blank line, hides a `qty` column that comes first. That's
  question 1 again.
- Time grows with the categories times the rows: 5,000 of each took 1 s, and 20,000 took 19 s. No
  real policy has so many.
