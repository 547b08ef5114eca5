// What each item counts for, now and once its receipt is in. The wear comes from Python.
import ./adviser { Adviser }
import ./inventory { Item }
import ./policy { Money, Policy, Usd }
import ./settlement { Loss }
import ./terms

pub type Belonging { pub readonly item: Item, pub readonly worn_value: Money }
  claim @worn_value <= @item.cost_new

pub data ImpossibleValue { name: Text }

ImpossibleValue is Shown {
  fn text(self) -> LogLine { "its value for {@name} isn't between zero and the cost new" }
}

pub fn Belonging.of(take item: Item, worn_value: Usd) -> Belonging {
  claim succeeds == (0 <= worn_value <= (old item).cost_new)

  if not (0 <= worn_value <= item.cost_new) { fail ImpossibleValue { name: item.name } }
  Belonging { item, worn_value }
}

pub fn appraise(policy: Policy, item: Item) -> Belonging {
  category = policy.categories[item.category]
  worn_value =
    Adviser.worn_value(item.cost_new, item.age, category.wear_per_year, category.max_wear)
  Belonging.of(item, worn_value)
}

// A replacement counts for what was spent, but an upgrade isn't covered, and a bargain doesn't take
// back the worn value.
pub fn Belonging.replaced_value(self) -> Money {
  claim result == terms.value_replaced(self)
  claim @worn_value <= result <= @item.cost_new

  match @item.receipt {
    :not_bought => @item.cost_new
    :in_hand(spent) | :submitted(spent) => max(min(spent, @item.cost_new), @worn_value)
  }
}

pub fn Belonging.is_submitted(self) -> Bool { @item.receipt is :submitted(_) }

pub fn Belonging.loss_now(self) -> Loss {
  claim result == terms.loss_now(self)
  claim @worn_value <= result.amount <= @item.cost_new

  amount = if @is_submitted() { @replaced_value() } else { @worn_value }
  Loss { category: @item.category, amount }
}

pub fn Belonging.loss_replaced(self) -> Loss {
  claim result == terms.loss_replaced(self)

  Loss { category: @item.category, amount: @replaced_value() }
}

pub fn losses_now(belongings: [Belonging]) -> List<Loss> {
  claim result == terms.claimed_now(belongings)

  belongings.map(belonging => belonging.loss_now())
}

pub fn losses_replaced(belongings: [Belonging]) -> List<Loss> {
  claim result == terms.claimed_replaced(belongings)

  belongings.map(belonging => belonging.loss_replaced())
}
