// What a policy owes, in cents, as the claims state it. None of this runs, and it shares no
// arithmetic with the code that it judges.
import ./inventory { Row, Quantity, Share }
import ./policy { Money, Policy, Usd }
import ./settlement { Loss, Settlement, Stages }
import ./valuation { Appraisal, Thing }

// What the thing at this position gets, if the cents are dealt out in turn from the first.
spec fn dealt(spent: Money, among: Quantity, at: Int) -> Money {
  if not (0 <= at < among) { return 0 }
  Usd.units((spent.units + among - 1 - at) / among)
}

pub spec fn share_of(row: Row, at: Int) -> Share {
  match row.receipt {
    some(receipt) if at < receipt.covers => {
      spent = dealt(receipt.spent, receipt.covers, at)
      if receipt.is_submitted { :submitted(spent) } else { :in_hand(spent) }
    }
    else => :not_bought
  }
}

pub spec fn things_in(appraisal: Appraisal) -> List<Thing> {
  range_list(0, appraisal.row.quantity).map(at => Thing {
    category: appraisal.row.category,
    cost_new: appraisal.row.cost_new,
    worn_value: appraisal.worn_value,
    share: share_of(appraisal.row, at),
  })
}

pub spec fn all_things(appraisals: [Appraisal]) -> [Thing] {
  appraisals.flat_map(appraisal => things_in(appraisal))
}

// A receipt counts for what was spent, unless that's outside the thing's worn value and cost new.
spec fn receipt_value(thing: Thing, spent: Money) -> Money {
  if spent < thing.worn_value { return thing.worn_value }
  if spent > thing.cost_new { return thing.cost_new }
  spent
}

pub spec fn value_now(thing: Thing) -> Money {
  match thing.share {
    :not_bought | :in_hand(_) => thing.worn_value
    :submitted(spent) => receipt_value(thing, spent)
  }
}

pub spec fn value_replaced(thing: Thing) -> Money {
  match thing.share {
    :not_bought => thing.cost_new
    :in_hand(spent) | :submitted(spent) => receipt_value(thing, spent)
  }
}

pub spec fn loss_now(thing: Thing) -> Loss {
  Loss { category: thing.category, amount: value_now(thing) }
}

pub spec fn loss_replaced(thing: Thing) -> Loss {
  Loss { category: thing.category, amount: value_replaced(thing) }
}

pub spec fn claimed_worn(appraisals: [Appraisal]) -> [Loss] {
  all_things(appraisals).map(thing => Loss { category: thing.category, amount: thing.worn_value })
}

pub spec fn claimed_now(appraisals: [Appraisal]) -> [Loss] {
  all_things(appraisals).map(thing => loss_now(thing))
}

pub spec fn claimed_replaced(appraisals: [Appraisal]) -> [Loss] {
  all_things(appraisals).map(thing => loss_replaced(thing))
}

pub proof fn rows_join(above: [Appraisal], middle: [Appraisal], below: [Appraisal]) {
  claim claimed_now(above + middle + below)
    == claimed_now(above) + claimed_now(middle) + claimed_now(below)
}

pub spec fn reaches(cents: Int, limit: Money?) -> Bool {
  limit is some(most) and cents >= most.units
}

pub spec fn up_to(cents: Int, limit: Money?) -> Int {
  if limit is some(most) and cents > most.units { most.units } else { cents }
}

pub spec fn item_allowance(policy: Policy, loss: Loss) -> Int {
  category = policy.categories.get(loss.category) else return 0
  up_to(up_to(loss.amount.units, category.item_limit), policy.item_limit)
}

pub spec fn category_claim(policy: Policy, losses: [Loss], category: Int) -> Int {
  claim result >= 0

  losses.sum(loss => if loss.category == category { item_allowance(policy, loss) } else { 0 })
}

pub spec fn category_allowance(policy: Policy, losses: [Loss], category: Int) -> Int {
  up_to(category_claim(policy, losses, category), policy.categories.get(category)?.limit)
}

pub spec fn value(losses: [Loss]) -> Int { losses.sum(loss => loss.amount.units) }

pub spec fn after_item_limits(policy: Policy, losses: [Loss]) -> Int {
  range_list(0, policy.categories.size).sum(at => category_claim(policy, losses, at))
}

pub spec fn after_category_limits(policy: Policy, losses: [Loss]) -> Int {
  claim result >= 0

  range_list(0, policy.categories.size).sum(at => category_allowance(policy, losses, at))
}

pub spec fn total(policy: Policy, losses: [Loss]) -> Int {
  deductible = policy.deductible.units
  overall = policy.overall_limit.units
  allowed = after_category_limits(policy, losses)
  owed = match policy.deductible_applies {
    :before_item_limits => min(min(value(losses) - deductible, allowed), overall)
    :before_category_limits =>
      min(min(after_item_limits(policy, losses) - deductible, allowed), overall)
    :before_overall_limit => min(allowed - deductible, overall)
    :after_limits => min(allowed, overall) - deductible
  }

  max(owed, 0)
}

pub spec fn payment(policy: Policy, losses: [Loss], paid: Money) -> Int {
  max(total(policy, losses) - paid.units, 0)
}

pub spec fn are_stages_of(stages: Stages, policy: Policy, losses: [Loss]) -> Bool {
  stages.value.units == value(losses)
    and stages.within_item_limits.units == after_item_limits(policy, losses)
    and stages.within_category_limits.units == after_category_limits(policy, losses)
}

pub spec fn is_settlement_of(settled: Settlement, policy: Policy, losses: [Loss]) -> Bool {
  settled.total.units == total(policy, losses)
    and are_stages_of(settled.stages, policy, losses)
    and settled.things.size == losses.size
    and every at, counted in settled.things { counted.units == item_allowance(policy, losses[at]) }
    and settled.categories.size == policy.categories.size
    and every at, subtotal in settled.categories {
      subtotal.within_item_limits.units == category_claim(policy, losses, at)
        and subtotal.allowed.units == category_allowance(policy, losses, at)
    }
}
