// Works out what each outstanding receipt would add to today's payment.
import ./policy { Policy, Usd }
import ./settlement { Loss, Settlement, Totals, cap, within_item_limit }
import ./terms
import ./valuation { Belonging, losses_now }

pub type Verdict = useful(Usd) | no_gain(Obstacle)

pub table Obstacle  | wording: Str {
  nothing_held_back | "no wear was held back"
  spent_too_little  | "it's for no more than the worn value"
  deductible        | "the deductible would still take the whole claim"
  item_limit        | "the item is at its limit"
  category_limit    | "its category is at its limit"
  overall_limit     | "the claim is at the overall limit"
}

// Only one row and one category change, so today's totals are adjusted instead of settling the
// whole claim again for every receipt.
fn totals_with_receipt(policy: Policy, now: Settlement, belonging: Belonging) -> Totals {
  things = belonging.things()
  value_rise = things.sum(thing => thing.loss_replaced().amount - thing.loss_now().amount)
  item_rise = things.sum(thing => {
    within_item_limit(policy, thing.loss_replaced()) - within_item_limit(policy, thing.loss_now())
  })

  category = belonging.item.category
  subtotal = now.categories[category]
  allowed = cap(subtotal.within_item_limits + item_rise, policy.categories[category].limit)
  Totals {
    value: now.totals.value + value_rise,
    within_item_limits: now.totals.within_item_limits + item_rise,
    within_category_limits: now.totals.within_category_limits + (allowed - subtotal.allowed),
  }
}

// Says why a receipt that gains nothing gains nothing. The deductible comes before the limits,
// since while it takes everything, even an amount over a limit may help to absorb it.
fn obstacle(policy: Policy, belonging: Belonging, before: Totals, after: Totals) -> Obstacle {
  if belonging.worn_value == belonging.item.cost_new { return :nothing_held_back }
  if after.value == before.value { return :spent_too_little }
  if after.payment(policy) == 0 and after.within_all_limits(policy) > 0 { return :deductible }
  if after.within_item_limits == before.within_item_limits { return :item_limit }
  if after.within_category_limits == before.within_category_limits { return :category_limit }
  :overall_limit
}

fn judge(policy: Policy, belongings: [Belonging], now: Settlement, at: Size) -> Verdict? {
  proved require at < belongings.size and belongings[at].item.category < policy.categories.size
  proved require terms.is_settlement_of(now, policy, terms.claimed_now(belongings))
  claim is_right(policy, belongings, at, result)

  belonging = belongings[at]
  if belonging.item.receipt is :submitted(_) { return none }

  proof one_category_changes(
    policy,
    terms.claimed_now(belongings),
    claimed_with_receipt(belongings, at),
    belonging.item.category,
  )
  totals = totals_with_receipt(policy, now, belonging)
  gain = totals.payment(policy) - now.payment
  if gain > 0 { :useful(gain) } else { :no_gain(obstacle(policy, belonging, now.totals, totals)) }
}

// Returns a verdict on each belonging's receipt by itself, or none if it's already submitted.
pub fn verdicts(policy: Policy, belongings: [Belonging]) -> List<Verdict?> {
  require belongings.all(belonging => belonging.item.category < policy.categories.size)
  claim are_verdicts_on(result, policy, belongings)

  now = settlement.settle(policy, losses_now(belongings))
  List.filled_by(belongings.size, at => judge(policy, belongings, now, at))
}

pub spec fn are_verdicts_on(given: [Verdict?], policy: Policy, belongings: [Belonging]) -> Bool {
  given.size == belongings.size
    and every at, verdict in given { is_right(policy, belongings, at, verdict) }
}

// The whole claim, with one row's receipt in.
pub spec fn claimed_with_receipt(belongings: [Belonging], at: Int) -> [Loss] {
  belonging = belongings.get(at) else return []
  terms.claimed_now(belongings[..at])
    + terms.claimed_replaced([belonging])
    + terms.claimed_now(belongings[at + 1..])
}

// A verdict is right if it agrees with settling the whole claim again, with that one receipt in.
spec fn is_right(policy: Policy, belongings: [Belonging], at: Int, verdict: Verdict?) -> Bool {
  belonging = belongings.get(at) else return false
  is_outstanding = belonging.item.receipt is not :submitted(_)
  before = terms.claimed_now(belongings)
  after = claimed_with_receipt(belongings, at)
  rise = terms.payment(policy, after) - terms.payment(policy, before)
  match verdict {
    none => not is_outstanding
    some(:useful(gain)) => is_outstanding and rise > 0 and rise == gain.units
    some(:no_gain(reason)) =>
      is_outstanding and rise == 0 and is_true(reason, policy, belonging, before, after)
  }
}

// Whether a reason's words are true of the claim, `before` and `after` the receipt is in.
spec fn is_true(
  reason: Obstacle,
  policy: Policy,
  belonging: Belonging,
  before: [Loss],
  after: [Loss],
) -> Bool {
  item = belonging.item
  category = policy.categories.get(item.category) else return false
  match reason {
    :nothing_held_back => belonging.worn_value == item.cost_new
    :spent_too_little => every thing in terms.things_in(belonging) {
      thing.receipt is :in_hand(spent) and spent <= belonging.worn_value
    }
    :deductible => terms.payment(policy, after) == 0
      and terms.after_category_limits(policy, after) > 0
      and policy.overall_limit > 0
    :item_limit => terms.reaches(belonging.worn_value.units, policy.item_limit)
      or terms.reaches(belonging.worn_value.units, category.item_limit)
    :category_limit =>
      terms.reaches(terms.category_claim(policy, before, item.category), category.limit)
    :overall_limit => terms.after_category_limits(policy, before) >= policy.overall_limit.units
  }
}

// Changing the losses in one category moves each total by the change in that category.
proof fn one_category_changes(policy: Policy, losses: [Loss], changed: [Loss], category: Size) {
  require category < policy.categories.size
  require every other in 0..policy.categories.size {
    other == category
      or terms.category_claim(policy, changed, other) == terms.category_claim(policy, losses, other)
  }

  claim terms.after_item_limits(policy, changed) - terms.after_item_limits(policy, losses)
    == terms.category_claim(policy, changed, category)
      - terms.category_claim(policy, losses, category)
  claim terms.after_category_limits(policy, changed) - terms.after_category_limits(policy, losses)
    == terms.category_allowance(policy, changed, category)
      - terms.category_allowance(policy, losses, category)

  sum_differs_at(
    range_list(0, policy.categories.size),
    category,
    other => terms.category_claim(policy, changed, other),
    other => terms.category_claim(policy, losses, other),
  )
}
