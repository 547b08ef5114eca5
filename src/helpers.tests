// Small policies and claims for generated tests. The amounts are few, so that they often tie.
import ./inventory { Age, Row, Quantity, Receipt }
import ./policy { Category, Money, Placement, Policy, Usd }
import ./settlement { Loss }
import ./valuation { Appraisal }

pub type Coins = Int where 0 <= it <= 8
pub type OneOfThree = Int where 0 <= it <= 2

// Every amount in a drawn case is a number of one kind of coin.
pub table Coin | worth: Usd {
  dollar       | 1
  cent         | 0.01
  odd          | 0.37
  large        | 123_456.79
}

pub fn Coin.times(self, count: Coins?) -> Money? { @worth * (try count) }

pub data SmallLimits { row: Coins?, total: Coins? }

pub data SmallPolicy {
  coin: Coin,
  overall_limit: Coins,
  deductible: Coins,
  placement: Placement,
  item_limit: Coins?,
  categories: [SmallLimits; 3],
}

pub fn SmallPolicy.policy(self) -> Policy {
  Policy {
    overall_limit: @coin.worth * @overall_limit * 3,
    deductible: @coin.worth * @deductible,
    deductible_applies: @placement,
    item_limit: @coin.times(@item_limit),
    categories: List.filled_by(3, at => Category {
      name: "category {at}",
      item_limit: @coin.times(@categories[at].row),
      limit: @coin.times(@categories[at].total),
      wear_per_year: 10,
    }),
  }
}

pub fn SmallPolicy.losses(self, lines: [(OneOfThree, Coins)]) -> List<Loss> {
  lines.map(((category, coins)) => Loss { category, amount: @coin.worth * coins })
}

pub data SmallRow {
  category: OneOfThree,
  worn: Coins,
  wear: Coins,
  spent: Coins?,
  is_submitted: Bool,
  more_bought: OneOfThree,  // besides the row's first thing
  more_lost: OneOfThree,    // that aren't bought
}

pub fn SmallRow.appraisal(self, coin: Coin) -> Appraisal {
  cost_new = coin.worth * (@worn + @wear)
  spent = coin.times(@spent)
  covers = 1 + @more_bought
  receipt: Receipt? = if @is_submitted {
    submitted(spent else cost_new, covers)
  } else {
    spent.map(amount => in_hand(amount, covers))
  }

  appraisal(@category, coin.worth * @worn, cost_new, receipt, covers + @more_lost)
}

pub const furniture = 0
pub const jewelry = 1

pub fn household(deductible_applies: Placement = :after_limits) -> Policy {
  Policy {
    overall_limit: 10_000,
    deductible: 500,
    deductible_applies,
    item_limit: 4000,
    categories: [
      Category {
        name: "Furniture",
        item_limit: none,
        limit: none,
        wear_per_year: 10,
        max_wear: 80,
      },
      Category { name: "Jewelry", item_limit: 1000, limit: 1500, wear_per_year: 5, max_wear: 50 },
    ],
  }
}

pub fn loss(category: Size, amount: Money) -> Loss { Loss { category, amount } }

pub fn in_hand(spent: Money, covers: Quantity = 1) -> Receipt {
  Receipt { spent, covers, is_submitted: false }
}

pub fn submitted(spent: Money, covers: Quantity = 1) -> Receipt {
  Receipt { spent, covers, is_submitted: true }
}

// Tests that need another row change a copy of this one.
pub fn sofa(age: Age, receipt: Receipt? = none) -> Row {
  Row { line: 2, name: "Sofa", category: furniture, cost_new: 1000, age, receipt }
}

pub fn appraisal(
  category: Size,
  worn_value: Money,
  cost_new: Money,
  receipt: Receipt? = none,
  quantity: Quantity = 1,
) -> Appraisal {
  Appraisal.of(Row { ..sofa(1), category, cost_new, quantity, receipt }, worn_value)
}

// A way to write a number below 100, which would suit any field of either file.
pub type Whole = Int where 0 <= it <= 99
pub type Digit = Int where 0 <= it <= 9
pub type Zeros = Int where 0 <= it <= 4
pub type Digits = List<Digit> where it.size <= 3

pub table Exponent | text: Str {
  small_e          | "e0"
  capital_e        | "E0"
}

pub data Spelling { whole: Whole, digits: Digits, zeros: Zeros, exponent: Exponent? }

fn Spelling.places(self) -> Text {
  @digits.map(digit => "{digit}").join("") + "0".repeat(@zeros)
}

pub fn Spelling.text(self) -> Text {
  point = if @places() == "" { "" } else { "." }
  "{@whole}{point}{@places()}{@exponent?.text else ""}"
}

// Returns none if README.md doesn't allow this spelling.
pub fn Spelling.hundredths(self) -> Int? {
  if @exponent is not none or @places().size > 2 { return none }
  @whole * 100 + (@digits.get(0) else 0) * 10 + (@digits.get(1) else 0)
}
