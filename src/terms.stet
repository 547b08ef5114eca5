// What a policy owes, in cents, as the claims state it. None of this runs, and it shares no
// arithmetic with the code that it judges.
import ./policy { Money, Policy }
import ./settlement { Loss, Settlement, Totals }
import ./valuation { Belonging }

// A receipt counts for what was spent, unless that's outside the item's worn value and cost new.
spec fn receipt_value(belonging: Belonging, spent: Money) -> Money {
  if spent < belonging.worn_value { return belonging.worn_value }
  if spent > belonging.item.cost_new { return belonging.item.cost_new }
  spent
}

pub spec fn value_now(belonging: Belonging) -> Money {
  match belonging.item.receipt {
    :not_bought | :in_hand(_) => belonging.worn_value
    :submitted(spent) => receipt_value(belonging, spent)
  }
}

pub spec fn value_replaced(belonging: Belonging) -> Money {
  match belonging.item.receipt {
    :not_bought => belonging.item.cost_new
    :in_hand(spent) | :submitted(spent) => receipt_value(belonging, spent)
  }
}

pub spec fn loss_now(belonging: Belonging) -> Loss {
  Loss { category: belonging.item.category, amount: value_now(belonging) }
}

pub spec fn loss_replaced(belonging: Belonging) -> Loss {
  Loss { category: belonging.item.category, amount: value_replaced(belonging) }
}

pub spec fn claimed_worn(belongings: [Belonging]) -> [Loss] {
  belongings.map(belonging => Loss {
    category: belonging.item.category,
    amount: belonging.worn_value,
  })
}

pub spec fn claimed_now(belongings: [Belonging]) -> [Loss] {
  belongings.map(belonging => loss_now(belonging))
}

pub spec fn claimed_replaced(belongings: [Belonging]) -> [Loss] {
  belongings.map(belonging => loss_replaced(belonging))
}

pub spec fn reaches(cents: Int, limit: Money?) -> Bool {
  limit is some(most) and cents >= most.units
}

pub spec fn up_to(cents: Int, limit: Money?) -> Int {
  if limit is some(most) and cents > most.units { most.units } else { cents }
}

pub spec fn item_allowance(policy: Policy, loss: Loss) -> Int {
  category = policy.categories.get(loss.category) else return 0
  up_to(up_to(loss.amount.units, category.item_limit), policy.item_limit)
}

pub spec fn category_claim(policy: Policy, losses: [Loss], category: Int) -> Int {
  claim result >= 0

  losses.sum(loss => if loss.category == category { item_allowance(policy, loss) } else { 0 })
}

pub spec fn category_allowance(policy: Policy, losses: [Loss], category: Int) -> Int {
  up_to(category_claim(policy, losses, category), policy.categories.get(category)?.limit)
}

pub spec fn value(losses: [Loss]) -> Int { losses.sum(loss => loss.amount.units) }

pub spec fn after_item_limits(policy: Policy, losses: [Loss]) -> Int {
  range_list(0, policy.categories.size).sum(at => category_claim(policy, losses, at))
}

pub spec fn after_category_limits(policy: Policy, losses: [Loss]) -> Int {
  claim result >= 0

  range_list(0, policy.categories.size).sum(at => category_allowance(policy, losses, at))
}

pub spec fn payment(policy: Policy, losses: [Loss]) -> Int {
  deductible = policy.deductible.units
  overall = policy.overall_limit.units
  allowed = after_category_limits(policy, losses)
  owed = match policy.deductible_applies {
    :before_item_limits => min(min(value(losses) - deductible, allowed), overall)
    :before_category_limits =>
      min(min(after_item_limits(policy, losses) - deductible, allowed), overall)
    :before_overall_limit => min(allowed - deductible, overall)
    :after_limits => min(allowed, overall) - deductible
  }

  max(owed, 0)
}

pub spec fn are_totals_of(totals: Totals, policy: Policy, losses: [Loss]) -> Bool {
  totals.value.units == value(losses)
    and totals.within_item_limits.units == after_item_limits(policy, losses)
    and totals.within_category_limits.units == after_category_limits(policy, losses)
}

pub spec fn is_settlement_of(settled: Settlement, policy: Policy, losses: [Loss]) -> Bool {
  settled.payment.units == payment(policy, losses)
    and are_totals_of(settled.totals, policy, losses)
    and settled.items.size == losses.size
    and every at, counted in settled.items { counted.units == item_allowance(policy, losses[at]) }
    and settled.categories.size == policy.categories.size
    and every at, subtotal in settled.categories {
      subtotal.within_item_limits.units == category_claim(policy, losses, at)
        and subtotal.allowed.units == category_allowance(policy, losses, at)
    }
}
