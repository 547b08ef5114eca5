// The steps that prove receipts.stet right, though it doesn't settle the whole claim again for each
// receipt. None of this runs.
import ./policy { Policy }
import ./receipt_terms {
  claimed_with_receipt, is_at_item_limit, is_for_too_little, is_in, with_receipt,
}
import ./receipts { Batch }
import ./settlement { Loss }
import ./terms
import ./valuation { Appraisal, Thing }

// What a batch's receipt adds to the value of its things, before any limit.
pub spec fn value_rise(things: [Thing], batch: Batch) -> Int {
  things.sum(thing => {
    if is_in(thing, batch) {
      terms.value_replaced(thing).units - terms.value_now(thing).units
    } else {
      0
    }
  })
}

// The same, after their item limits.
pub spec fn item_rise(policy: Policy, things: [Thing], batch: Batch) -> Int {
  things.sum(thing => {
    if is_in(thing, batch) {
      terms.item_allowance(policy, terms.loss_replaced(thing))
        - terms.item_allowance(policy, terms.loss_now(thing))
    } else {
      0
    }
  })
}

pub proof fn batch_is_counted(appraisal: Appraisal, batch: Batch) {
  spec things = terms.things_in(appraisal)
  claim (batch.count_in(appraisal.row) > 0) == things.any(thing => is_in(thing, batch))

  // A receipt's things come first in the row, and those that aren't bought yet come last.
  prove if batch.count_in(appraisal.row) > 0 {
    is_in(things[0], batch) or is_in(things[things.size - 1], batch)
  }
}

// A receipt moves each stage by the change in its things, or in their category.
pub proof fn one_batch_changes(policy: Policy, appraisals: [Appraisal], at: Size, batch: Batch) {
  require at < appraisals.size, appraisals[at].row.category < policy.categories.size

  spec appraisal = appraisals[at]
  spec category = appraisal.row.category
  spec losses = terms.claimed_now(appraisals)
  spec changed = claimed_with_receipt(appraisals, at, batch)
  spec rise = item_rise(policy, terms.things_in(appraisal), batch)
  claim terms.value(changed) == terms.value(losses) + value_rise(terms.things_in(appraisal), batch)
  claim terms.category_claim(policy, changed, category)
    == terms.category_claim(policy, losses, category) + rise
  claim terms.after_item_limits(policy, changed) == terms.after_item_limits(policy, losses) + rise
  claim terms.after_category_limits(policy, changed) - terms.after_category_limits(policy, losses)
    == terms.category_allowance(policy, changed, category)
      - terms.category_allowance(policy, losses, category)

  terms.rows_join(appraisals[..at], [appraisal], appraisals[at + 1..])
  prove losses
    == terms.claimed_now(appraisals[..at])
      + terms.things_in(appraisal).map(thing => terms.loss_now(thing))
      + terms.claimed_now(appraisals[at + 1..])
  spec things = terms.things_in(appraisal)
  batch_rises(policy, things, batch, category, category)
  prove every other in 0..policy.categories.size {
    terms.category_claim(policy, changed, other)
      == terms.category_claim(policy, losses, other) + if other == category { rise } else { 0 }
  } by {
    batch_rises(policy, things, batch, category, other)
  }

  one_category_changes(policy, losses, changed, category)
}

// Things that are all in one category change no other's claim.
proof fn batch_rises(policy: Policy, things: [Thing], batch: Batch, category: Int, other: Int) {
  require every thing in things { thing.category == category }

  spec losses = things.map(thing => terms.loss_now(thing))
  spec changed = with_receipt(things, batch)
  spec rise = if other == category { item_rise(policy, things, batch) } else { 0 }
  claim terms.value(changed) == terms.value(losses) + value_rise(things, batch)
  claim terms.category_claim(policy, changed, other)
    == terms.category_claim(policy, losses, other) + rise

  if not things.is_empty() {
    batch_rises(policy, things[..things.size - 1], batch, category, other)
  }
}

// `obstacle` picks these two reasons from sums over a batch, but their words are about each thing.
// No thing's value falls, so a sum only stays the same if each of its things does.
pub proof fn why_nothing_rises(policy: Policy, appraisal: Appraisal, batch: Batch) {
  require appraisal.row.category < policy.categories.size

  spec things = terms.things_in(appraisal)
  spec value = value_rise(things, batch)
  spec counted = item_rise(policy, things, batch)
  claim 0 <= counted <= value
  claim if value == 0 and appraisal.worn_value != appraisal.row.cost_new {
    is_for_too_little(appraisal, batch)
  }

  claim if value > 0 and counted == 0 { is_at_item_limit(policy, appraisal) }
}

// Changing the losses in one category moves each stage by the change in that category.
proof fn one_category_changes(policy: Policy, losses: [Loss], changed: [Loss], category: Size) {
  require category < policy.categories.size
  require every other in 0..policy.categories.size {
    other == category
      or terms.category_claim(policy, changed, other) == terms.category_claim(policy, losses, other)
  }

  claim terms.after_item_limits(policy, changed) - terms.after_item_limits(policy, losses)
    == terms.category_claim(policy, changed, category)
      - terms.category_claim(policy, losses, category)
  claim terms.after_category_limits(policy, changed) - terms.after_category_limits(policy, losses)
    == terms.category_allowance(policy, changed, category)
      - terms.category_allowance(policy, losses, category)

  sum_differs_at(
    range_list(0, policy.categories.size),
    category,
    other => terms.category_claim(policy, changed, other),
    other => terms.category_claim(policy, losses, other),
  )
}
