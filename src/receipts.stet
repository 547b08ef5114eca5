// Works out what each outstanding receipt would add to the payment that's still to come today.
// receipt_terms.stet states the rules, and receipt_lemmas.stet has the steps that prove them.
import ./inventory { Row }
import ./policy { Money, Policy, Usd }
import ./receipt_lemmas { item_rise, value_rise }
import ./receipt_terms
import ./settlement { Settlement, Stages, cap, payment, within_item_limit }
import ./terms
import ./valuation { Appraisal, Thing, losses_now }

// A row has up to two outstanding receipts, each for a batch of its things. They're listed in this
// order.
pub type Batch = in_hand | not_bought

pub fn Batch.count_in(self, row: Row) -> Size {
  match self {
    :in_hand => if row.receipt is some(receipt) and not receipt.is_submitted {
      receipt.covers
    } else {
      0
    }
    :not_bought => row.quantity - row.bought()
  }
}

fn Batch.has(self, thing: Thing) -> Bool {
  (self, thing.share) is (:in_hand, :in_hand(_)) | (:not_bought, :not_bought)
}

pub type Verdict = useful(Usd) | no_gain(Obstacle)

// A batch with no things has no verdict.
pub data Verdicts { in_hand: Verdict? = none, not_bought: Verdict? = none }

pub fn Verdicts.on(self, batch: Batch) -> Verdict? {
  match batch {
    :in_hand => @in_hand
    :not_bought => @not_bought
  }
}

// Why a receipt gains nothing. These are in the order that `obstacle` tries them.
pub table Obstacle  | wording: Str {
  already_paid      | "what's already been paid covers it"
  nothing_held_back | "no wear was held back"
  spent_too_little  | "it's for no more than the worn value"
  deductible        | "the deductible would still take the whole claim"
  item_limit        | "the item is at its limit"
  category_limit    | "its category is at its limit"
  overall_limit     | "the claim is at the overall limit"
}

// Only one row and one category change, so today's stages are adjusted instead of settling the
// whole claim again for every receipt.
fn stages_with_receipt(
  policy: Policy,
  now: Settlement,
  appraisal: Appraisal,
  batch: Batch,
) -> Stages {
  claim result.value.units == now.stages.value.units + value_rise(terms.things_in(appraisal), batch)
  claim result.within_item_limits.units
    == now.stages.within_item_limits.units + item_rise(policy, terms.things_in(appraisal), batch)

  things = appraisal.things().filter(thing => batch.has(thing))
  more_value = things.sum(thing => thing.loss_replaced().amount - thing.loss_now().amount)
  more_counted = things.sum(thing => {
    within_item_limit(policy, thing.loss_replaced()) - within_item_limit(policy, thing.loss_now())
  })

  category = appraisal.row.category
  subtotal = now.categories[category]
  allowed = cap(subtotal.within_item_limits + more_counted, policy.categories[category].limit)
  Stages {
    value: now.stages.value + more_value,
    within_item_limits: now.stages.within_item_limits + more_counted,
    within_category_limits: now.stages.within_category_limits + (allowed - subtotal.allowed),
  }
}

// Says why a receipt that gains nothing gains nothing. The deductible comes before the limits,
// since while it takes everything, even an amount over a limit may help to absorb it. For the
// same reason, no limit is blamed if the receipt raises the total.
fn obstacle(policy: Policy, appraisal: Appraisal, before: Stages, after: Stages) -> Obstacle {
  if after.total(policy) > before.total(policy) { return :already_paid }
  if appraisal.worn_value == appraisal.row.cost_new { return :nothing_held_back }
  if after.value == before.value { return :spent_too_little }
  if after.total(policy) == 0 and after.within_all_limits(policy) > 0 { return :deductible }
  if after.within_item_limits == before.within_item_limits { return :item_limit }
  if after.within_category_limits == before.within_category_limits { return :category_limit }
  :overall_limit
}

fn judge(
  policy: Policy,
  appraisals: [Appraisal],
  paid: Money,
  now: Settlement,
  at: Size,
  batch: Batch,
) -> Verdict? {
  proved require at < appraisals.size and appraisals[at].row.category < policy.categories.size
  proved require terms.is_settlement_of(now, policy, terms.claimed_now(appraisals))
  claim receipt_terms.is_verdict_on(policy, appraisals, paid, at, batch, result)

  appraisal = appraisals[at]
  proof receipt_lemmas.batch_is_counted(appraisal, batch)
  if batch.count_in(appraisal.row) == 0 { return none }

  proof receipt_lemmas.one_batch_changes(policy, appraisals, at, batch)
  proof receipt_lemmas.why_nothing_rises(policy, appraisal, batch)
  stages = stages_with_receipt(policy, now, appraisal, batch)
  gain = payment(stages.total(policy), paid) - payment(now.total, paid)
  if gain > 0 { :useful(gain) } else { :no_gain(obstacle(policy, appraisal, now.stages, stages)) }
}

// Returns the verdicts on each row's outstanding receipts, each by itself.
pub fn verdicts(policy: Policy, appraisals: [Appraisal], paid: Money) -> List<Verdicts> {
  require appraisals.all(appraisal => appraisal.row.category < policy.categories.size)
  claim receipt_terms.are_verdicts_on(result, policy, appraisals, paid)

  now = settlement.settle(policy, losses_now(appraisals))
  List.filled_by(appraisals.size, at => Verdicts {
    in_hand: judge(policy, appraisals, paid, now, at, :in_hand),
    not_bought: judge(policy, appraisals, paid, now, at, :not_bought),
  })
}

// The receipt for one batch of the row at this position.
pub data Outstanding { at: Size, batch: Batch }

pub data ReceiptLists { useful: List<(Outstanding, Usd)>, no_gain: List<(Outstanding, Obstacle)> }

// The largest gain comes first. Ties, and receipts with no gain, keep the inventory's order.
pub fn ReceiptLists.new(given: [Verdicts]) -> ReceiptLists {
  var lists = ReceiptLists { useful: [], no_gain: [] }
  for at, judged in given {
    for batch in Batch.all {
      verdict = judged.on(batch) else continue
      match verdict {
        :useful(gain) => lists.useful.push((Outstanding { at, batch }, gain))
        :no_gain(reason) => lists.no_gain.push((Outstanding { at, batch }, reason))
      }
    }
  }

  lists.useful.sort_by(((_, gain)) => -gain)
  lists
}
