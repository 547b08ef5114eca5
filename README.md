# Fire claim

After a house fire, this command estimates what a family's contents policy will pay for their lost
belongings, both now and after they're replaced. It also shows which receipts would release more
money.

The family's adviser used to make that estimate with an older Python module, adviser/contents.py.
The command still uses that module to value each thing for its age, but applies the policy's limits
and deductible itself. It then shows which of the old module's shortcuts made the two differ.

## A first run
To build it, you need Stet, Python 3.11 or later and a C compiler. From the top of this project,
build the command, and give it a policy and an inventory of what was lost:

    stet build
    tmp/main sample/policy.json sample/inventory.csv

The report begins with what the family will be paid:

    PAYMENT                        Now  After replacement
    Value of the belongings  12,150.00          19,320.00
    Over item limits         -2,460.00          -7,100.00
    Over category limits       -310.00          -1,450.00
    Over the overall limit        0.00               0.00
    Deductible                 -190.00               0.00
    Expected payment          9,190.00          10,770.00

This family can expect 9,190.00 now, counting the receipt that they've already submitted. That will
have grown to 10,770.00 once they've replaced everything and submitted all the receipts.

Next, the report shows how the old module's estimate was different. Its last line here is the first
figure that the family was given:

    OLD SHORTCUTS                                    Now  After replacement
    Old estimate                                7,950.00          10,220.00
    Took the deductible from first items only    -120.00               0.00
    Took a deductible in every category        +1,360.00          +1,500.00
    Gave each item the whole category limit      -310.00          -1,450.00
    Ignored where the deductible applies         +310.00            +500.00
    Expected payment                            9,190.00          10,770.00

    Each amount is the change from undoing that shortcut, after those above it.
    Before any receipt was submitted, the old estimate was 7,652.00.

Then it lists the receipts that would raise the payment, beginning with these:

    USEFUL RECEIPTS  Releases  Receipt
    Sofa               720.00  if bought for 1,800.00
    Television         500.00  if bought for 1,200.00

A receipt is for a replacement, and releases the wear that was held back. It isn't proof that the
family owned what was lost. One that only helps along with others isn't marked useful, but the
report says what all the receipts would release together. The rest of the report says why each other
receipt would add nothing, and gives the amounts for each category and each row of the inventory.

The command exits with 1 if a file can't be read or has a mistake, and with 2 for a wrong command
line. If you move it, keep tmp/main.foreign beside it. That has a copy of the adviser's module, so
build again after changing the module.

## The two files
Numbers in both files are plain, with at most two decimal places, as in `1200.50`. So `1,200`,
`1.200` and `1.2e3` are refused.

### The policy
The policy is a JSON file with these fields, as in sample/policy.json.

| Field | Meaning |
|-|-|
| `overall_limit` | The most that the claim pays |
| `deductible` | The part of the loss that the family bears |
| `deductible_applies` | `before_item_limits`, `before_category_limits`, `before_overall_limit` or `after_limits` |
| `item_limit` | Optional: the most for any one thing |
| `categories` | Each has a `name` and a `wear_per_year`, and may have a `limit`, an `item_limit` and a `max_wear` |

Wear is a percentage of the cost new for each year of age, up to `max_wear`, or else 100.

Amounts over the limits that follow the deductible count toward it. With a loss of 1,200, a limit of
1,000 and a deductible of 500, the policy pays 700 if the deductible comes first, and 500 if it
comes last. So a receipt can be useful even for something that's at its limit, as the sample's watch
is.

### The inventory
The inventory is a CSV file with these columns, as in sample/inventory.csv. Each row stands for one
thing that was lost, or for several that are alike. Any other column is ignored.

| Column | Meaning |
|-|-|
| `item` | The row's name |
| `category` | One of the policy's categories. Any other is refused |
| `cost_new` | What a like replacement for one thing costs today |
| `age_years` | Its age at the fire. 1000 or more is refused, since that's a year and not an age |
| `receipt` | The total spent on replacements, or blank or 0 if none is bought yet |
| `submitted` | `yes` once the insurer has that receipt, and otherwise `no` or blank |
| `quantity`, `qty` or `qty.` | Optional: how many things the row stands for. Blank means 1 |
| `receipt_covers` | Optional: how many of them the receipt bought. Blank means all of them |

A row is one line. A cell that holds a line feed or a carriage return is refused wherever it is,
even a real note of two lines in a column that's ignored. A file can't show whether a quote is
stray, and a stray one would hide the rows below it.

A thing counts for its worn value until its receipt is submitted. Then it counts for what was spent,
but no more than its cost new and no less than its worn value. A thing that isn't bought yet is
expected to be replaced at its cost new.

A receipt of 0 means the same as a blank one, so it's refused with `yes` or a `receipt_covers`. Any
other is refused if it's less than a cent for each thing that it covers.

### Several things on a row
In sample/several.csv, two of six chairs have been replaced, for 380.00 in all:

    item,category,cost_new,age_years,receipt,submitted,quantity,receipt_covers
    Table,Furniture,900,2,,,1,
    Chairs,Furniture,200,2,380,no,6,2

Run it with:

    tmp/main sample/policy.json sample/several.csv

The chairs have one line for the receipt in hand, and one for the four that aren't bought yet:

    USEFUL RECEIPTS  Releases  Receipt
    Table              144.00  if bought for 900.00
    Chairs (4 of 6)    128.00  if bought for 800.00
    Chairs (2 of 6)     44.00  in hand

Further down, they have one line for all six:

    ITEMS       Category   Cost new  Worn value       Now   After replacement
    Table       Furniture    900.00      756.00    756.00              900.00
    Chairs (6)  Furniture  1,200.00    1,008.00  1,008.00            1,180.00

- A quantity is a whole number from 1 to 9999, in digits only. If there are several such columns, a
  row's cells that aren't blank must agree.
- A count under any other column name, such as `count` or `number`, is ignored, so that row is one
  thing. The report names that column under PLEASE CHECK.
- Rows of two or more may hold 1,000,000 things in all. Rows of one don't count toward that.
- Each thing's worn value is rounded by itself, and each has its own item limit.
- `receipt_covers` is written like a quantity. It can't be more than the row's, must be blank if
  there's no receipt, and can only have one column. `submitted` is about those things alone.
- A receipt is shared evenly among its things, and any cents left over go one each to the first. So
  550.00 for three is 183.34, 183.33 and 183.33.
- A row holds one receipt. Split a row with several receipts into a row for each. If the other four
  chairs are bought later, write one row of 2 and one of 4.

## What's already been paid
`--paid AMOUNT`, before or after the two files, is all that the insurer has paid on this claim so
far. It's written like an amount in the files, can't be negative, and can only be given once.

    tmp/main sample/policy.json sample/inventory.csv --paid 5000

It comes off last. What the policy's limits and deductible give is the *total* for the claim, and
the *payment* is what's still to come of that. So the PAYMENT table ends like this:

    Deductible                 -190.00               0.00
    Total for the claim       9,190.00          10,770.00
    Already paid             -5,000.00          -5,000.00
    Expected payment          4,190.00           5,770.00

A payment is never below zero, so a column takes off no more than its total. If more was paid than
the total for Now, the report says how much more. A receipt has to make that up before it releases
anything, and so do all the receipts together:

    tmp/main sample/policy.json sample/inventory.csv --paid 9600

That's 410.00 more than is due now, so the sofa releases 310.00 in place of 720.00:

    USEFUL RECEIPTS  Releases  Receipt
    Sofa               310.00  if bought for 1,800.00
    Television          90.00  if bought for 1,200.00
    Camera              10.00  if bought for 1,400.00

The old estimates, shortcuts, categories and rows are always for the whole claim. An amount of 0 is
the same as leaving the option out.

## Reading the report

### Rows with the same name
Two rows with the same name both count. Where rows have exactly the same trimmed name, in the same
case, each has its line after its name and count, in both lists of receipts and under ITEMS. Lines
are numbered as in a refusal: from 1, counting the header and empty lines. Among the receipts that
would add nothing, the name of every one that's in hand ends with ", in hand":

    Lamp, line 2
    Rings (2 of 4), line 5, in hand

This has a limit: names that differ but are shown alike get no lines. That happens with a row of one
named `Chairs (6)` beside six `Chairs`, and with names that differ only in an invisible character or
in how an accent was typed.

### Please check
Some entries in the files may be mistakes, or may be meant. The figures take them as written, and
the report opens by saying how it read them, under the heading PLEASE CHECK. With none, there's no
heading. The exit code is still 0.

- Each ignored column that has a cell that isn't blank is listed, left to right, counting from 1.
  One with a blank name has only its number.
- Next comes each `wear_per_year` and `max_wear` that's above 0 and at most 1, since `0.08` is 0.08%
  and not 8%. They go category by category in the policy's order, whether or not a row uses it.
- Last, in the inventory's order, comes each receipt that may be the price of just one of its
  things. That's one, submitted or not, that covers two or more things and is nearer to the cost new
  of one than to that of them all. Exactly halfway isn't listed.

sample/unclear.csv has two ignored columns, and one chair's price as the receipt for six:

    item,category,cost_new,age_years,receipt,submitted,quantity,Room,
    Chairs,Furniture,200,2,200,yes,6,kitchen,
    Sofa,Furniture,1800,5,0,no,,den,grey

Run it with:

    tmp/main sample/policy.json sample/unclear.csv

The report begins:

    PLEASE CHECK
    Column 8, "Room", was ignored.
    Column 9 was ignored.
    Line 2: the receipt of 200.00 is read as the total for 6 things, which cost 1,200.00 new.

If Furniture's `wear_per_year` were 0.08, this would come before the last line:

    Furniture: wear_per_year is read as 0.08%, not as 8%.

### What it can't tell
Each of these mistakes leaves a valid inventory, so the program can't tell, and the report is wrong
with no warning. Check the lines under ITEMS against what was lost.

- A row that was pasted twice counts twice, as two sofas would.
- A file that was cut short is read as far as it goes, if it still ends in a valid row. A quantity
  of 120 that loses its last digit is 12.
- A thousands comma gets through in a row that's a cell short. `Sofa,Furniture,1,800,5,` is a sofa
  that costs 1.00 and is 800 years old.
- A set's price given as one thing's cost counts for each of them. Six chairs with a `cost_new` of
  1200 cost 7,200.00.

## What's proved
The proofs are about the sums, and about handing their results to the report. They hold for every
policy, inventory and amount paid, and whatever worn values Python gives. A rule that compares two
runs supposes that Python gives a thing the same worn value in both. They say what a run gives if it
succeeds, and not that it does.

**Payments**
- A thing counts for the amount that's described above, for each kind of receipt. That's never less
  than its worn value or more than its cost new.
- A receipt is shared as described above, and its shares add up to just what was spent.
- A row of several counts just as its things would if they were written out one to a row. The
  totals, old estimates, shortcuts and category amounts are worked out from the same list of values.
- The total is exactly what the policy's limits and deductible give.
- When what's been paid is subtracted from a total, the amount taken off and the payment add up to
  that total. No more is taken off than was paid, and no payment is below zero. If there's any
  payment, all that was paid was taken off.
- No thing counts for more than its item limits, and no category for more than its limit or its
  things. The total is no more than the categories allow, or than the overall limit.
- The deductible is taken once: it never costs the family more than its amount, and a family whose
  total isn't zero bears at least that much of the loss.
- Reordering the rows changes neither the total now nor the one after replacement.
- The total and the payment after replacement are never lower than those now.

**Receipts**
- A row's receipt in hand is judged, and so is one for all its things that aren't bought yet. Each
  is marked useful exactly when submitting it alone, for all its things, would raise the payment.
- Marking one receipt as submitted raises the payment now by just the amount given, or by nothing if
  it wasn't marked useful. Marking them all gives the total after replacement. Both suppose that
  nothing more has been paid, that each thing keeps its share of a receipt in hand, and that
  anything not yet bought is bought at its cost new, or left as it is if that's 0.
- The reason given for a receipt that adds nothing is true of it. If the receipt would raise the
  total but not the payment, the reason is always "what's already been paid covers it".

**The four shortcuts, as src/old_terms.stet describes them**
- Each shortcut's change is what undoing it adds to the total, after those above it.
- The old estimate and the changes add up to the total, counting any remainder that the report
  shows as "Something else in the old module".
- Undoing the extra deductibles never lowers the total. Undoing the first-item deductible or the
  category limit for each item never raises it. Moving the deductible is worth at most its amount.
- A shortcut changes nothing if the policy gave it nothing to get wrong: no deductible, one
  category, no category limits, or the old module's own placement, `before_overall_limit`.

**From the files to the report**
- An inventory that's accepted gives just as many rows as it has lines that aren't empty, apart
  from the header. A line is empty if all its cells are blank.
- Its rows of two or more hold at most 1,000,000 things, and the costs of all its things add up to
  at most 2^63 - 1 cents.
- No thing's share of a receipt is 0.
- No two rows are given the same line number.
- The report is given every row that was read, in order. For each column, it's given the right
  total, amounts for each category and thing, and changes for each shortcut. It's also given the
  right verdict on each receipt, and the ignored columns that were found.
- Each worn value is Python's answer for that row's cost and age and its category's rates. Each old
  estimate is Python's answer for that column's values and the policy's limits and deductible.
  The first figure is its answer with every thing at its worn value.
- Apart from help, all that goes to standard output is one report of those figures, for the two
  files that were named and the amount that was read from `--paid`.
- Given two files and no wrong option, it exits with 0 if that report was written, and otherwise
  with 1. A crash isn't covered, and nor is a missing main.foreign, which exits with 2.

## What's checked as it runs
The command stops if Python values a thing below zero or above its cost new, or gives a negative
estimate. If the old settlement does anything that the four known shortcuts don't explain, the
report gives that its own line. A sum that overflowed would stop the command too, though an
inventory whose costs are too large to add up is refused first.

## What's only tested
- **Reading the files.** Tests check that valid files are accepted, that mistakes are refused, and
  that each row is what its own line says and has that line's number. They also check that a receipt
  of 0 is read as a blank one. They draw the inventory's layout, each number's spelling, ages,
  quantities and stray quotes, put a line break in every cell, and try `receipt_covers` with each
  kind of receipt.
- **Reading `--paid`.** Tests check its spelling, and that a wrong amount or a second one is
  refused.
- **The Python.** Tests check the wear, that the old module really takes just the four shortcuts
  that are described, and that the first figure is the one that its own `estimate` gives.
- **Please check.** Tests check all that's listed there, including finding the ignored columns. One
  puts nonsense in a drawn cell, and it has to be refused or shown, or its column named.
- **Names.** Tests check that rows with the same name can be told apart in each list, and that a
  row's two receipts can too.
- **Reasons.** Tests check which reason is given for a receipt when several are true.
- **The printed report.** Tests check its words, order and stars, that each figure is in its cell,
  and that each receipt is in the right list, with the right count and price. They check that the
  "Already paid" and "Expected payment" lines use the right total and amount, and when the first
  figure gets its line. They also check what's worked out for the report: what each kind of limit
  cut, how much was overpaid, what the receipts release together, and each row's amounts under
  ITEMS.

src/model.tests is a plain model of the whole command. For drawn policies, inventories and amounts
paid, in cents, it writes the two files, and every cell and sentence of the report has to match its
own. Its rows are also written out one thing to a row, which has to give the same figures. The
settlement is compared with a model that tries every way to take the deductible. The built program
is run on 100,000 rows of one, on 1,000,000 things in rows of several, and on 100,000 rows that have
one name and a receipt to check. Each takes a few seconds at most.

## Changing it
A change has to pass `stet prove --thorough` and `stet test --thorough --scripts`. NOTES.md has the
rules that must always hold, and the smaller ones that this page leaves out.

- src/main.stet reads the two files with policy.stet and inventory_csv.stet. Then estimate.stet
  works out all that the report shows, and report.stet words it and lays it out.
- The rules that are proved are stated in terms.stet, old_terms.stet, receipt_terms.stet and
  guarantees.stet. Those files and the slow models in the tests repeat the code on purpose, so keep
  them independent of it.
- The tests of the whole command are in src/command/, with a file for each topic. Whole reports are
  kept in test/reports/, where record.sh writes them again after a change of wording.
