// Settles a list of losses under a policy's nested limits and its one deductible.
import ./policy { Money, Policy, Usd }
import ./terms

// `category` is a position in the policy's list.
pub data Loss { category: Size, amount: Money }

// The whole claim at each stage, before any deductible.
pub data Stages { value: Usd, within_item_limits: Usd, within_category_limits: Usd }

pub data Subtotal { within_item_limits: Usd, allowed: Usd }

pub data Settlement {
  things: List<Money>,         // what each one counts for, after its item limit
  categories: List<Subtotal>,  // in the policy's order
  stages: Stages,
  total: Money,  // for the claim, whatever has been paid of it
}

pub fn cap(amount: Usd, limit: Money?) -> Usd { min(amount, limit else amount) }

pub fn within_item_limit(policy: Policy, loss: Loss) -> Money {
  cap(loss.amount, policy.item_limit_in(policy.categories[loss.category]))
}

pub fn Stages.within_all_limits(self, policy: Policy) -> Usd {
  min(@within_category_limits, policy.overall_limit)
}

// The deductible comes off the claim as it stands at the policy's chosen stage. The limits after
// that stage still hold, so whatever they cut counts toward the deductible.
pub fn Stages.total(self, policy: Policy) -> Money {
  covered = @within_all_limits(policy)
  at_deductible = match policy.deductible_applies {
    :before_item_limits => @value
    :before_category_limits => @within_item_limits
    :before_overall_limit => @within_category_limits
    :after_limits => covered
  }

  max(min(at_deductible - policy.deductible, covered), 0)
}

// What the insurer has already paid comes off last, as far as there's anything to take it from.
pub fn taken_off(total: Money, paid: Money) -> Money { min(paid, total) }

// The payment is what's still to come of the total.
pub fn payment(total: Money, paid: Money) -> Money { total - taken_off(total, paid) }

fn subtotal(policy: Policy, losses: [Loss], category: Size) -> Subtotal {
  require category < policy.categories.size
  claim result.within_item_limits.units == terms.category_claim(policy, losses, category)
  claim result.allowed.units == terms.category_allowance(policy, losses, category)

  within_item_limits = losses.sum(loss => {
    if loss.category == category { within_item_limit(policy, loss) } else { Usd(0) }
  })

  Subtotal {
    within_item_limits,
    allowed: cap(within_item_limits, policy.categories[category].limit),
  }
}

pub fn settle(policy: Policy, losses: [Loss]) -> Settlement {
  require losses.all(loss => loss.category < policy.categories.size)
  claim terms.is_settlement_of(result, policy, losses)

  categories = List.filled_by(policy.categories.size, at => subtotal(policy, losses, at))
  stages = Stages {
    value: losses.sum(loss => loss.amount),
    within_item_limits: categories.sum(category => category.within_item_limits),
    within_category_limits: categories.sum(category => category.allowed),
  }

  Settlement {
    things: losses.map(loss => within_item_limit(policy, loss)),
    categories,
    stages: stages,
    total: stages.total(policy),
  }
}
