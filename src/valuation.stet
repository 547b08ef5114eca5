// What each thing counts for, now and once its receipt is in. The wear comes from Python.
import ./adviser { Adviser }
import ./inventory { Row, Share }
import ./policy { Money, Policy, Usd }
import ./settlement { Loss }
import ./terms

// A row of the inventory, with the worn value of each of its things.
pub type Appraisal { pub readonly row: Row, pub readonly worn_value: Money }
  claim @worn_value <= @row.cost_new

pub data ImpossibleValue { name: Text }

ImpossibleValue is Shown {
  fn text(self) -> LogLine { "its value for {@name} isn't between zero and the cost new" }
}

pub fn Appraisal.of(take row: Row, worn_value: Usd) -> Appraisal {
  claim succeeds == (0 <= worn_value <= (old row).cost_new)
  claim if succeeds { result.row == old row and result.worn_value == worn_value }

  if not (0 <= worn_value <= row.cost_new) { fail ImpossibleValue { name: row.name } }
  Appraisal { row, worn_value }
}

// The worn value is Python's answer for this row's cost and age, at its own category's rates.
pub spec fn was_appraised(appraisal: Appraisal, policy: Policy) -> Bool {
  row = appraisal.row
  category = policy.categories.get(row.category)
  any Adviser.worn_value(cost_new, age, wear_per_year, max_wear) returned answer {
    cost_new == row.cost_new
      and age == row.age
      and wear_per_year == category?.wear_per_year
      and max_wear == category?.max_wear
      and answer == appraisal.worn_value
  }
}

pub fn appraise(policy: Policy, row: Row) -> Appraisal {
  claim if succeeds { result.row == row and was_appraised(result, policy) }

  category = policy.categories[row.category]
  worn_value = Adviser.worn_value(row.cost_new, row.age, category.wear_per_year, category.max_wear)
  Appraisal.of(row, worn_value)
}

// One of a row's things, with its share of the receipt. It has its own item limit.
pub data Thing { category: Size, cost_new: Money, worn_value: Money, share: Share }
  where worn_value <= cost_new

pub fn Appraisal.things(self) -> List<Thing> {
  claim result == terms.things_in(self)

  List.filled_by(@row.quantity, at => Thing {
    category: @row.category,
    cost_new: @row.cost_new,
    worn_value: @worn_value,
    share: @row.share_of(at),
  })
}

// A replacement counts for what was spent, but an upgrade isn't covered, and a bargain doesn't take
// back the worn value.
pub fn Thing.replaced_value(self) -> Money {
  claim result == terms.value_replaced(self)
  claim @worn_value <= result <= @cost_new

  match @share {
    :not_bought => @cost_new
    :in_hand(spent) | :submitted(spent) => max(min(spent, @cost_new), @worn_value)
  }
}

pub fn Thing.loss_now(self) -> Loss {
  claim result == terms.loss_now(self)
  claim @worn_value <= result.amount <= @cost_new

  amount = if @share is :submitted(_) { @replaced_value() } else { @worn_value }
  Loss { category: @category, amount }
}

pub fn Thing.loss_replaced(self) -> Loss {
  claim result == terms.loss_replaced(self)

  Loss { category: @category, amount: @replaced_value() }
}

fn all_things(appraisals: [Appraisal]) -> List<Thing> {
  claim result == terms.all_things(appraisals)

  appraisals.flat_map(appraisal => appraisal.things())
}

// The losses as they stood before any receipt was submitted.
pub fn losses_worn(appraisals: [Appraisal]) -> List<Loss> {
  claim result == terms.claimed_worn(appraisals)

  all_things(appraisals).map(thing => Loss { category: thing.category, amount: thing.worn_value })
}

pub fn losses_now(appraisals: [Appraisal]) -> List<Loss> {
  claim result == terms.claimed_now(appraisals)

  all_things(appraisals).map(thing => thing.loss_now())
}

pub fn losses_replaced(appraisals: [Appraisal]) -> List<Loss> {
  claim result == terms.claimed_replaced(appraisals)

  all_things(appraisals).map(thing => thing.loss_replaced())
}
