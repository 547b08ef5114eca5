// Small policies and claims for generated tests. The amounts are few, so that they often tie.
import ./inventory { Item, Receipt }
import ./policy { Category, Money, Placement, Policy, Usd }
import ./settlement { Loss }
import ./valuation { Belonging }

pub type Dollars = Int where 0 <= it <= 8
pub type OneOfThree = Int where 0 <= it <= 2

pub data SmallLimits { item: Dollars?, total: Dollars? }

pub data SmallPolicy {
  overall_limit: Dollars,
  deductible: Dollars,
  placement: Placement,
  item_limit: Dollars?,
  categories: [SmallLimits; 3],
}

pub fn money(dollars: Dollars?) -> Money? { Usd(try dollars) }

pub fn SmallPolicy.policy(self) -> Policy {
  Policy {
    overall_limit: Usd(@overall_limit * 3),
    deductible: Usd(@deductible),
    deductible_applies: @placement,
    item_limit: money(@item_limit),
    categories: List.filled_by(3, at => Category {
      name: "category {at}",
      item_limit: money(@categories[at].item),
      limit: money(@categories[at].total),
      wear_per_year: 10,
    }),
  }
}

pub fn small_losses(lines: [(OneOfThree, Dollars)]) -> List<Loss> {
  lines.map(((category, dollars)) => Loss { category, amount: Usd(dollars) })
}

pub data SmallItem {
  category: OneOfThree,
  worn: Dollars,
  wear: Dollars,
  spent: Dollars?,
  is_submitted: Bool,
}

pub fn SmallItem.belonging(self) -> Belonging {
  cost_new = Usd(@worn + @wear)
  receipt: Receipt = if @is_submitted {
    :submitted(money(@spent) else cost_new)
  } else if money(@spent) is some(spent) {
    :in_hand(spent)
  } else {
    :not_bought
  }

  Belonging.of(Item { name: "item", category: @category, cost_new, age: 1, receipt }, Usd(@worn))
}

pub const furniture = 0
pub const jewelry = 1

pub fn household(deductible_applies: Placement = :after_limits) -> Policy {
  Policy {
    overall_limit: 10_000,
    deductible: 500,
    deductible_applies,
    item_limit: 4000,
    categories: [
      Category {
        name: "Furniture",
        item_limit: none,
        limit: none,
        wear_per_year: 10,
        max_wear: 80,
      },
      Category { name: "Jewelry", item_limit: 1000, limit: 1500, wear_per_year: 5, max_wear: 50 },
    ],
  }
}

pub fn loss(category: Size, amount: Money) -> Loss { Loss { category, amount } }

pub fn belonging(
  category: Size,
  worn_value: Money,
  cost_new: Money,
  receipt: Receipt = :not_bought,
) -> Belonging {
  Belonging.of(Item { name: "item", category, cost_new, age: 1, receipt }, worn_value)
}
