// Everything that the report shows, worked out for one family.
import ./checks { Checks }
import ./inventory { Inventory }
import ./names { RepeatedNames }
import ./old_terms
import ./policy { Money, Policy, Usd }
import ./receipt_terms
import ./receipts { Verdicts }
import ./settlement { Settlement, payment, settle }
import ./shortcuts { Comparison }
import ./terms
import ./valuation { Appraisal }

pub data Estimate {
  appraisals: List<Appraisal>,
  checks: Checks,
  repeated_names: RepeatedNames,
  paid: Money,  // by the insurer so far. The settlements and old estimates are for the whole claim.
  now: Settlement,
  replaced: Settlement,
  verdicts: List<Verdicts>,
  old_now: Comparison,
  old_replaced: Comparison,
  first_figure: Money,  // what the family was first given, with every thing at its worn value
}

// What all the outstanding receipts release together, which needn't be the sum of their own gains.
pub fn Estimate.gain_from_all_receipts(self) -> Usd {
  payment(@replaced.total, @paid) - payment(@now.total, @paid)
}

// Every row is there, in order, and each column has the figures for its own losses.
pub spec fn is_estimate_of(
  estimate: Estimate,
  policy: Policy,
  listed: Inventory,
  paid: Money,
) -> Bool {
  now = terms.claimed_now(estimate.appraisals)
  replaced = terms.claimed_replaced(estimate.appraisals)
  estimate.appraisals.map(appraisal => appraisal.row) == listed.rows
    and estimate.checks.ignored == listed.ignored
    and estimate.paid == paid
    and listed.rows.all(row => row.category < policy.categories.size)
    and terms.is_settlement_of(estimate.now, policy, now)
    and terms.is_settlement_of(estimate.replaced, policy, replaced)
    and receipt_terms.are_verdicts_on(estimate.verdicts, policy, estimate.appraisals, paid)
    and old_terms.is_comparison_of(estimate.old_now, policy, now)
    and old_terms.is_comparison_of(estimate.old_replaced, policy, replaced)
}

// Each of Python's answers is kept with the row, or in the column, that it was asked about.
pub spec fn has_advisers_answers(estimate: Estimate, policy: Policy) -> Bool {
  now = terms.claimed_now(estimate.appraisals)
  replaced = terms.claimed_replaced(estimate.appraisals)
  every appraisal in estimate.appraisals { valuation.was_appraised(appraisal, policy) }
    and shortcuts.was_estimated(estimate.old_now.old_estimate, policy, now)
    and shortcuts.was_estimated(estimate.old_replaced.old_estimate, policy, replaced)
    and shortcuts.was_estimated(
      estimate.first_figure,
      policy,
      terms.claimed_worn(estimate.appraisals),
    )
}

pub fn Estimate.new(policy: Policy, listed: Inventory, paid: Money) -> Estimate {
  claim if succeeds { is_estimate_of(result, policy, listed, paid) }
  claim if succeeds { has_advisers_answers(result, policy) }

  appraisals = listed.rows.map(row => valuation.appraise(policy, row))
  prove appraisals.map(appraisal => appraisal.row) == listed.rows

  losses_now = valuation.losses_now(appraisals)
  losses_replaced = valuation.losses_replaced(appraisals)
  verdicts = receipts.verdicts(policy, appraisals, paid)
  old_now = shortcuts.compare(policy, losses_now)
  old_replaced = shortcuts.compare(policy, losses_replaced)

  // Python isn't asked the same question twice, since that's slow for a long list.
  losses_worn = valuation.losses_worn(appraisals)
  first_figure = if losses_worn == losses_now {
    old_now.old_estimate
  } else {
    shortcuts.ask_old_module(policy, losses_worn)
  }

  Estimate {
    appraisals,
    checks: Checks(policy, listed),
    repeated_names: RepeatedNames(listed.rows),
    paid,
    now: settle(policy, losses_now),
    replaced: settle(policy, losses_replaced),
    verdicts,
    old_now,
    old_replaced,
    first_figure,
  }
}
