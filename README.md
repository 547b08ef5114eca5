# Fire claim

Estimates what a household contents policy will pay for a family's lost belongings, now and after
they're replaced. It shows which receipts would release more money, and which shortcuts in the
adviser's older Python module made its estimate different.

That module, adviser/contents.py, still values each item for its age. The command replaces only its
settlement, and runs the old one to compare.

## Running it
Building needs Python 3.11 or later and a C compiler. Keep tmp/main.foreign beside the program.

    stet build
    tmp/main sample/policy.json sample/inventory.csv

Here's part of what that prints:

    OLD SHORTCUTS                                    Now  After replacement
    Old estimate                                7,950.00          10,220.00
    Took the deductible from first items only    -120.00               0.00
    Took a deductible in every category        +1,360.00          +1,500.00
    Gave each item the whole category limit      -310.00          -1,450.00
    Ignored where the deductible applies         +310.00            +500.00
    Expected payment                            9,190.00          10,770.00

    USEFUL RECEIPTS  Releases  Receipt
    Sofa               720.00  not bought yet
    Television         500.00  not bought yet

It exits with 1 if a file can't be read or has a mistake, and with 2 for a wrong command line.
Numbers in both files are plain, with at most two decimal places, as in `1200.50`.

### The policy, in JSON
| Field | Meaning |
|-|-|
| `overall_limit` | The most that the claim pays |
| `deductible` | The part of the loss that the family bears |
| `deductible_applies` | `before_item_limits`, `before_category_limits`, `before_overall_limit` or `after_limits` |
| `item_limit` | Optional: the most for any one item |
| `categories` | Each has a `name` and a `wear_per_year`, and may have a `limit`, an `item_limit` and a `max_wear` |

Wear is a percentage of the cost new for each year of age, up to `max_wear`, or else 100.

Amounts over the limits that follow the deductible count toward it. With a loss of 1,200, a limit of
1,000 and a deductible of 500, the payment is 700 if the deductible comes first, and 500 if it comes
last. So a receipt can be useful even for something that's at its limit, as the sample's watch is.

### The inventory, in CSV
| Column | Meaning |
|-|-|
| `item` | Its name. Each row is one item, with one item limit |
| `category` | One of the policy's categories |
| `cost_new` | What a like replacement costs today |
| `age_years` | Its age at the fire |
| `receipt` | What was spent to replace it, or blank if it isn't bought yet |
| `submitted` | `yes` once the insurer has that receipt, and otherwise `no` or blank |

An item counts for its worn value until its receipt is submitted. Then it counts for what was spent,
but no more than its cost new and no less than its worn value. An item that isn't bought yet is
expected to be replaced at its cost new.

## What's proved
These hold of the settlement, for every policy and every list of valued belongings.
- The payment is exactly what the policy's limits and deductible give, as src/terms.stet states them.
- No item counts for more than its item limits, and no category for more than its limit or its
  items. The payment is no more than the categories allow, or than the overall limit.
- The deductible is taken once: it never costs the family more than its amount, and a family that's
  paid anything bears at least that much of the loss.
- Reordering the belongings changes neither the payment now nor the one after replacement.
- Replacing them never lowers the payment.
- An outstanding receipt is marked useful exactly when submitting it alone would raise the payment,
  and the amount given is that rise.
- The old estimate and the changes that are put down to shortcuts add up to the new payment.

## What's checked as it runs
Nothing is proved of the Python. The command stops if it values an item below zero or above its cost
new, or gives a negative estimate. If the old settlement does anything that the four known shortcuts
don't explain, the report gives that its own line.

## What's only tested
Reading the files, the wear, what an item counts for with and without its receipt, the reason given
for a receipt that adds nothing, each shortcut's share of the gap, and putting the results into the
report. The settlement is also compared with a model that tries every way to take the deductible.
The built program is run on 100,000 items, which takes about a second.
