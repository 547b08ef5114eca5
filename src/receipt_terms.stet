// What makes a verdict on a receipt right, as the claims state it. As in terms.stet, none of this
// runs.
import ./policy { Money, Policy }
import ./receipts { Batch, Obstacle, Verdict, Verdicts }
import ./settlement { Loss }
import ./terms
import ./valuation { Appraisal, Thing }

pub spec fn are_verdicts_on(
  given: [Verdicts],
  policy: Policy,
  appraisals: [Appraisal],
  paid: Money,
) -> Bool {
  given.size == appraisals.size and every at, judged in given {
    is_verdict_on(policy, appraisals, paid, at, :in_hand, judged.in_hand)
      and is_verdict_on(policy, appraisals, paid, at, :not_bought, judged.not_bought)
  }
}

pub spec fn is_in(thing: Thing, batch: Batch) -> Bool {
  match batch {
    :in_hand => thing.share is :in_hand(_)
    :not_bought => thing.share is :not_bought
  }
}

pub spec fn with_receipt(things: [Thing], batch: Batch) -> [Loss] {
  things.map(thing => {
    if is_in(thing, batch) { terms.loss_replaced(thing) } else { terms.loss_now(thing) }
  })
}

// The whole claim, with one receipt in for all of its things.
pub spec fn claimed_with_receipt(appraisals: [Appraisal], at: Int, batch: Batch) -> [Loss] {
  appraisal = appraisals.get(at) else return []
  terms.claimed_now(appraisals[..at])
    + with_receipt(terms.things_in(appraisal), batch)
    + terms.claimed_now(appraisals[at + 1..])
}

// A verdict is right if it agrees with settling the whole claim again, with that one receipt in.
pub spec fn is_verdict_on(
  policy: Policy,
  appraisals: [Appraisal],
  paid: Money,
  at: Int,
  batch: Batch,
  verdict: Verdict?,
) -> Bool {
  appraisal = appraisals.get(at) else return false
  is_outstanding = terms.things_in(appraisal).any(thing => is_in(thing, batch))
  before = terms.claimed_now(appraisals)
  after = claimed_with_receipt(appraisals, at, batch)
  rise = terms.payment(policy, after, paid) - terms.payment(policy, before, paid)
  match verdict {
    none => not is_outstanding
    some(:useful(gain)) => is_outstanding and rise > 0 and rise == gain.units
    some(:no_gain(reason)) => is_outstanding
      and rise == 0
      and is_true_reason(reason, policy, paid, appraisal, batch, before, after)
  }
}

// Whether a reason's words are true of the claim, `before` and `after` the receipt is in.
spec fn is_true_reason(
  reason: Obstacle,
  policy: Policy,
  paid: Money,
  appraisal: Appraisal,
  batch: Batch,
  before: [Loss],
  after: [Loss],
) -> Bool {
  // Nothing in the policy stops a receipt that raises the total.
  if terms.total(policy, after) > terms.total(policy, before) and reason is not :already_paid {
    return false
  }

  row = appraisal.row
  category = policy.categories.get(row.category) else return false
  match reason {
    :already_paid => terms.total(policy, before) < terms.total(policy, after) <= paid.units
    :nothing_held_back => appraisal.worn_value == row.cost_new
    :spent_too_little => is_for_too_little(appraisal, batch)
    :deductible => terms.total(policy, after) == 0
      and terms.after_category_limits(policy, after) > 0
      and policy.overall_limit > 0
    :item_limit => is_at_item_limit(policy, appraisal)
    :category_limit =>
      terms.reaches(terms.category_claim(policy, before, row.category), category.limit)
    :overall_limit => terms.after_category_limits(policy, before) >= policy.overall_limit.units
  }
}

// Each of the batch's things has a share in hand that's no more than its worn value.
pub spec fn is_for_too_little(appraisal: Appraisal, batch: Batch) -> Bool {
  every thing in terms.things_in(appraisal) {
    if is_in(thing, batch) { thing.share is :in_hand(spent) and spent <= thing.worn_value }
  }
}

pub spec fn is_at_item_limit(policy: Policy, appraisal: Appraisal) -> Bool {
  category = policy.categories.get(appraisal.row.category) else return false
  terms.reaches(appraisal.worn_value.units, policy.item_limit)
    or terms.reaches(appraisal.worn_value.units, category.item_limit)
}
