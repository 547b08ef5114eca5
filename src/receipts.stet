// Works out what each outstanding receipt would add to the payment that's still to come today.
import ./inventory { Row }
import ./policy { Money, Policy, Usd }
import ./settlement { Loss, Settlement, Stages, cap, payment, within_item_limit }
import ./terms
import ./valuation { Appraisal, Thing, losses_now }

// A row has up to two outstanding receipts, each for a batch of its things. They're listed in this
// order.
pub type Batch = in_hand | not_bought

pub fn Batch.count_in(self, row: Row) -> Size {
  match self {
    :in_hand => if row.receipt is some(receipt) and not receipt.is_submitted {
      receipt.covers
    } else {
      0
    }
    :not_bought => row.quantity - row.bought()
  }
}

fn Batch.has(self, thing: Thing) -> Bool {
  (self, thing.share) is (:in_hand, :in_hand(_)) | (:not_bought, :not_bought)
}

pub type Verdict = useful(Usd) | no_gain(Obstacle)

// A batch with no things has no verdict.
pub data Verdicts { in_hand: Verdict? = none, not_bought: Verdict? = none }

pub fn Verdicts.on(self, batch: Batch) -> Verdict? {
  match batch {
    :in_hand => @in_hand
    :not_bought => @not_bought
  }
}

pub table Obstacle  | wording: Str {
  nothing_held_back | "no wear was held back"
  spent_too_little  | "it's for no more than the worn value"
  deductible        | "the deductible would still take the whole claim"
  item_limit        | "the item is at its limit"
  category_limit    | "its category is at its limit"
  overall_limit     | "the claim is at the overall limit"
  already_paid      | "what's already been paid covers it"
}

// Only one row and one category change, so today's stages are adjusted instead of settling the
// whole claim again for every receipt.
fn stages_with_receipt(
  policy: Policy,
  now: Settlement,
  appraisal: Appraisal,
  batch: Batch,
) -> Stages {
  claim result.value.units == now.stages.value.units + value_rise(terms.things_in(appraisal), batch)
  claim result.within_item_limits.units
    == now.stages.within_item_limits.units + item_rise(policy, terms.things_in(appraisal), batch)

  things = appraisal.things().filter(thing => batch.has(thing))
  more_value = things.sum(thing => thing.loss_replaced().amount - thing.loss_now().amount)
  more_counted = things.sum(thing => {
    within_item_limit(policy, thing.loss_replaced()) - within_item_limit(policy, thing.loss_now())
  })

  category = appraisal.row.category
  subtotal = now.categories[category]
  allowed = cap(subtotal.within_item_limits + more_counted, policy.categories[category].limit)
  Stages {
    value: now.stages.value + more_value,
    within_item_limits: now.stages.within_item_limits + more_counted,
    within_category_limits: now.stages.within_category_limits + (allowed - subtotal.allowed),
  }
}

// Says why a receipt that gains nothing gains nothing. The deductible comes before the limits,
// since while it takes everything, even an amount over a limit may help to absorb it. For the
// same reason, no limit is blamed if the receipt raises the total.
fn obstacle(policy: Policy, appraisal: Appraisal, before: Stages, after: Stages) -> Obstacle {
  if after.total(policy) > before.total(policy) { return :already_paid }
  if appraisal.worn_value == appraisal.row.cost_new { return :nothing_held_back }
  if after.value == before.value { return :spent_too_little }
  if after.total(policy) == 0 and after.within_all_limits(policy) > 0 { return :deductible }
  if after.within_item_limits == before.within_item_limits { return :item_limit }
  if after.within_category_limits == before.within_category_limits { return :category_limit }
  :overall_limit
}

fn judge(
  policy: Policy,
  appraisals: [Appraisal],
  paid: Money,
  now: Settlement,
  at: Size,
  batch: Batch,
) -> Verdict? {
  proved require at < appraisals.size and appraisals[at].row.category < policy.categories.size
  proved require terms.is_settlement_of(now, policy, terms.claimed_now(appraisals))
  claim is_right(policy, appraisals, paid, at, batch, result)

  appraisal = appraisals[at]
  proof batch_is_counted(appraisal, batch)
  if batch.count_in(appraisal.row) == 0 { return none }

  proof one_batch_changes(policy, appraisals, at, batch)
  proof why_nothing_rises(policy, appraisal, batch)
  stages = stages_with_receipt(policy, now, appraisal, batch)
  gain = payment(stages.total(policy), paid) - payment(now.total, paid)
  if gain > 0 { :useful(gain) } else { :no_gain(obstacle(policy, appraisal, now.stages, stages)) }
}

// Returns the verdicts on each row's outstanding receipts, each by itself.
pub fn verdicts(policy: Policy, appraisals: [Appraisal], paid: Money) -> List<Verdicts> {
  require appraisals.all(appraisal => appraisal.row.category < policy.categories.size)
  claim are_verdicts_on(result, policy, appraisals, paid)

  now = settlement.settle(policy, losses_now(appraisals))
  List.filled_by(appraisals.size, at => Verdicts {
    in_hand: judge(policy, appraisals, paid, now, at, :in_hand),
    not_bought: judge(policy, appraisals, paid, now, at, :not_bought),
  })
}

// The receipt for one batch of the row at this position.
pub data Outstanding { at: Size, batch: Batch }

pub data ReceiptLists { useful: List<(Outstanding, Usd)>, no_gain: List<(Outstanding, Obstacle)> }

// The largest gain comes first. Ties, and receipts with no gain, keep the inventory's order.
pub fn ReceiptLists.new(given: [Verdicts]) -> ReceiptLists {
  var lists = ReceiptLists { useful: [], no_gain: [] }
  for at, judged in given {
    for batch in Batch.all {
      verdict = judged.on(batch) else continue
      match verdict {
        :useful(gain) => lists.useful.push((Outstanding { at, batch }, gain))
        :no_gain(reason) => lists.no_gain.push((Outstanding { at, batch }, reason))
      }
    }
  }

  lists.useful.sort_by(((_, gain)) => -gain)
  lists
}

pub spec fn are_verdicts_on(
  given: [Verdicts],
  policy: Policy,
  appraisals: [Appraisal],
  paid: Money,
) -> Bool {
  given.size == appraisals.size and every at, judged in given {
    is_right(policy, appraisals, paid, at, :in_hand, judged.in_hand)
      and is_right(policy, appraisals, paid, at, :not_bought, judged.not_bought)
  }
}

pub spec fn is_in(thing: Thing, batch: Batch) -> Bool {
  match batch {
    :in_hand => thing.share is :in_hand(_)
    :not_bought => thing.share is :not_bought
  }
}

pub spec fn with_receipt(things: [Thing], batch: Batch) -> [Loss] {
  things.map(thing => {
    if is_in(thing, batch) { terms.loss_replaced(thing) } else { terms.loss_now(thing) }
  })
}

// The whole claim, with one receipt in for all of its things.
pub spec fn claimed_with_receipt(appraisals: [Appraisal], at: Int, batch: Batch) -> [Loss] {
  appraisal = appraisals.get(at) else return []
  terms.claimed_now(appraisals[..at])
    + with_receipt(terms.things_in(appraisal), batch)
    + terms.claimed_now(appraisals[at + 1..])
}

// A verdict is right if it agrees with settling the whole claim again, with that one receipt in.
spec fn is_right(
  policy: Policy,
  appraisals: [Appraisal],
  paid: Money,
  at: Int,
  batch: Batch,
  verdict: Verdict?,
) -> Bool {
  appraisal = appraisals.get(at) else return false
  is_outstanding = terms.things_in(appraisal).any(thing => is_in(thing, batch))
  before = terms.claimed_now(appraisals)
  after = claimed_with_receipt(appraisals, at, batch)
  rise = terms.payment(policy, after, paid) - terms.payment(policy, before, paid)
  match verdict {
    none => not is_outstanding
    some(:useful(gain)) => is_outstanding and rise > 0 and rise == gain.units
    some(:no_gain(reason)) => is_outstanding
      and rise == 0
      and is_true(reason, policy, paid, appraisal, batch, before, after)
  }
}

// Whether a reason's words are true of the claim, `before` and `after` the receipt is in.
spec fn is_true(
  reason: Obstacle,
  policy: Policy,
  paid: Money,
  appraisal: Appraisal,
  batch: Batch,
  before: [Loss],
  after: [Loss],
) -> Bool {
  // Nothing in the policy stops a receipt that raises the total.
  if terms.total(policy, after) > terms.total(policy, before) and reason is not :already_paid {
    return false
  }

  row = appraisal.row
  category = policy.categories.get(row.category) else return false
  match reason {
    :nothing_held_back => appraisal.worn_value == row.cost_new
    :spent_too_little => every thing in terms.things_in(appraisal) {
      if is_in(thing, batch) { thing.share is :in_hand(spent) and spent <= thing.worn_value }
    }
    :deductible => terms.total(policy, after) == 0
      and terms.after_category_limits(policy, after) > 0
      and policy.overall_limit > 0
    :item_limit => terms.reaches(appraisal.worn_value.units, policy.item_limit)
      or terms.reaches(appraisal.worn_value.units, category.item_limit)
    :category_limit =>
      terms.reaches(terms.category_claim(policy, before, row.category), category.limit)
    :overall_limit => terms.after_category_limits(policy, before) >= policy.overall_limit.units
    :already_paid => terms.total(policy, before) < terms.total(policy, after) <= paid.units
  }
}

spec fn value_rise(things: [Thing], batch: Batch) -> Int {
  things.sum(thing => {
    if is_in(thing, batch) {
      terms.value_replaced(thing).units - terms.value_now(thing).units
    } else {
      0
    }
  })
}

spec fn item_rise(policy: Policy, things: [Thing], batch: Batch) -> Int {
  things.sum(thing => {
    if is_in(thing, batch) {
      terms.item_allowance(policy, terms.loss_replaced(thing))
        - terms.item_allowance(policy, terms.loss_now(thing))
    } else {
      0
    }
  })
}

proof fn batch_is_counted(appraisal: Appraisal, batch: Batch) {
  spec things = terms.things_in(appraisal)
  claim (batch.count_in(appraisal.row) > 0) == things.any(thing => is_in(thing, batch))

  prove if batch.count_in(appraisal.row) > 0 {
    is_in(things[0], batch) or is_in(things[things.size - 1], batch)
  }
}

// A receipt moves each stage by the change in its things, or in their category.
proof fn one_batch_changes(policy: Policy, appraisals: [Appraisal], at: Size, batch: Batch) {
  require at < appraisals.size, appraisals[at].row.category < policy.categories.size

  spec appraisal = appraisals[at]
  spec category = appraisal.row.category
  spec losses = terms.claimed_now(appraisals)
  spec changed = claimed_with_receipt(appraisals, at, batch)
  spec rise = item_rise(policy, terms.things_in(appraisal), batch)
  claim terms.value(changed) == terms.value(losses) + value_rise(terms.things_in(appraisal), batch)
  claim terms.category_claim(policy, changed, category)
    == terms.category_claim(policy, losses, category) + rise
  claim terms.after_item_limits(policy, changed) == terms.after_item_limits(policy, losses) + rise
  claim terms.after_category_limits(policy, changed) - terms.after_category_limits(policy, losses)
    == terms.category_allowance(policy, changed, category)
      - terms.category_allowance(policy, losses, category)

  terms.rows_join(appraisals[..at], [appraisal], appraisals[at + 1..])
  prove losses
    == terms.claimed_now(appraisals[..at])
      + terms.things_in(appraisal).map(thing => terms.loss_now(thing))
      + terms.claimed_now(appraisals[at + 1..])
  spec things = terms.things_in(appraisal)
  batch_rises(policy, things, batch, category, category)
  prove every other in 0..policy.categories.size {
    terms.category_claim(policy, changed, other)
      == terms.category_claim(policy, losses, other) + if other == category { rise } else { 0 }
  } by {
    batch_rises(policy, things, batch, category, other)
  }

  one_category_changes(policy, losses, changed, category)
}

// Things that are all in one category change no other's claim.
proof fn batch_rises(policy: Policy, things: [Thing], batch: Batch, category: Int, other: Int) {
  require every thing in things { thing.category == category }

  spec losses = things.map(thing => terms.loss_now(thing))
  spec changed = with_receipt(things, batch)
  spec rise = if other == category { item_rise(policy, things, batch) } else { 0 }
  claim terms.value(changed) == terms.value(losses) + value_rise(things, batch)
  claim terms.category_claim(policy, changed, other)
    == terms.category_claim(policy, losses, other) + rise

  if not things.is_empty() {
    batch_rises(policy, things[..things.size - 1], batch, category, other)
  }
}

// If a receipt raises no value, or none within the item limits, that's so for each of its things.
proof fn why_nothing_rises(policy: Policy, appraisal: Appraisal, batch: Batch) {
  require appraisal.row.category < policy.categories.size

  spec things = terms.things_in(appraisal)
  spec value = value_rise(things, batch)
  spec counted = item_rise(policy, things, batch)
  claim 0 <= counted <= value
  claim if value == 0 and appraisal.worn_value != appraisal.row.cost_new {
    is_true(:spent_too_little, policy, 0, appraisal, batch, [], [])
  }

  claim if value > 0 and counted == 0 { is_true(:item_limit, policy, 0, appraisal, batch, [], []) }
}

// Changing the losses in one category moves each stage by the change in that category.
proof fn one_category_changes(policy: Policy, losses: [Loss], changed: [Loss], category: Size) {
  require category < policy.categories.size
  require every other in 0..policy.categories.size {
    other == category
      or terms.category_claim(policy, changed, other) == terms.category_claim(policy, losses, other)
  }

  claim terms.after_item_limits(policy, changed) - terms.after_item_limits(policy, losses)
    == terms.category_claim(policy, changed, category)
      - terms.category_claim(policy, losses, category)
  claim terms.after_category_limits(policy, changed) - terms.after_category_limits(policy, losses)
    == terms.category_allowance(policy, changed, category)
      - terms.category_allowance(policy, losses, category)

  sum_differs_at(
    range_list(0, policy.categories.size),
    category,
    other => terms.category_claim(policy, changed, other),
    other => terms.category_claim(policy, losses, other),
  )
}
