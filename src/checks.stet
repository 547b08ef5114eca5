// Finds what the files may not have meant. The figures take it all as written, and the report lists
// it under PLEASE CHECK.
import ./inventory { IgnoredColumn, Inventory, Row }
import ./policy { Category, Money, Percent, Policy }

// A wear rate such as 0.08, which may have been meant as 8%.
pub data Fraction { category: Text, field: Text, rate: Percent, meant: Int }

// A receipt for several things, which may be the price of each and not what they all cost.
pub data PriceOfOne { line: Size, spent: Money, covers: Size, cost_of_all: Money }

pub data Checks {
  ignored: List<IgnoredColumn>,
  fractions: List<Fraction>,
  prices_of_one: List<PriceOfOne>,
}

fn as_fraction(category: Category, field: Str, rate: Percent) -> Fraction? {
  if not (0 < rate <= 1) { return none }

  // A rate has two decimal places, so its units are hundredths, and a hundredth of the whole is 1%.
  Fraction { category: category.name, field, rate, meant: rate.units }
}

fn fractions_in(category: Category) -> List<Fraction> {
  rates = [("wear_per_year", category.wear_per_year), ("max_wear", category.max_wear)]
  rates.filter_map(((field, rate)) => as_fraction(category, field, rate))
}

// A receipt is in doubt if it's nearer to the cost of one thing than of all that it covers.
fn as_price_of_one(row: Row) -> PriceOfOne? {
  receipt = try row.receipt
  if receipt.covers < 2 { return none }

  spent = receipt.spent
  cost_of_all = row.cost_new * receipt.covers
  if (spent - row.cost_new).abs() >= (spent - cost_of_all).abs() { return none }
  PriceOfOne { line: row.line, spent, covers: receipt.covers, cost_of_all }
}

pub fn Checks.new(policy: Policy, listed: Inventory) -> Checks {
  Checks {
    ignored: listed.ignored,
    fractions: policy.categories.flat_map(category => fractions_in(category)),
    prices_of_one: listed.rows.filter_map(row => as_price_of_one(row)),
  }
}
