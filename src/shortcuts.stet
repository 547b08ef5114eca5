// Explains the gap between the old module's estimate and the total, by undoing its shortcuts one
// at a time. They interact, so another order would split the gap differently.
import ./adviser { Adviser, CategoryLimits }
import ./old_terms
import ./policy { Money, Policy, Usd }
import ./settlement { Loss, cap, settle, within_item_limit }

// These are in the order that they're undone.
pub table Shortcut        | wording: Str {
  first_item_only         | "Took the deductible from first items only"
  deductible_per_category | "Took a deductible in every category"
  category_limit_per_item | "Gave each item the whole category limit"
  fixed_placement         | "Ignored where the deductible applies"
}

// The steps from the old estimate to the total. `unexplained` comes first, and undoes whatever the
// shortcuts don't account for, which is nothing unless someone changes the old module.
pub data Comparison {
  old_estimate: Money,
  unexplained: Usd,
  changes: List<Usd>,  // from undoing each Shortcut
}

pub fn Comparison.change(self, shortcut: Shortcut) -> Usd { @changes[Int(shortcut)] }

// One category as the old module saw it, with both limits applied to each thing by itself.
data Worksheet { first: Usd? = none, total: Usd = 0 }

spec fn are_worksheets_of(sheets: [Worksheet], policy: Policy, losses: [Loss]) -> Bool {
  sheets.size == policy.categories.size and every at, sheet in sheets {
    sheet.total.units == old_terms.sheet_total(policy, losses, at)
      and sheet.first?.units == old_terms.first_line(policy, losses, at)
  }
}

fn worksheets(policy: Policy, losses: [Loss]) -> List<Worksheet> {
  claim are_worksheets_of(result, policy, losses)

  var sheets = List.filled(policy.categories.size, Worksheet {})
  for loss in losses {
    amount = cap(within_item_limit(policy, loss), policy.categories[loss.category].limit)
    edit sheet = sheets[loss.category]
    if sheet.first is none { sheet.first = amount }
    sheet.total += amount
  }

  sheets
}

fn explain(policy: Policy, losses: [Loss], old_estimate: Money) -> Comparison {
  claim result.old_estimate == old_estimate
  claim old_terms.is_comparison_of(result, policy, losses)

  sheets = worksheets(policy, losses)
  deductible = policy.deductible
  from_first_items = sheets.sum(sheet => sheet.total - min(sheet.first else 0, deductible))
  from_each_category = sheets.sum(sheet => max(sheet.total - deductible, 0))
  taken_once = max(sheets.sum(sheet => sheet.total) - deductible, 0)

  stages = settle(policy, losses).stages

  // The total with all the shortcuts, and then after undoing each.
  totals = [
    min(from_first_items, policy.overall_limit),
    min(from_each_category, policy.overall_limit),
    min(taken_once, policy.overall_limit),
    stages.total(Policy { ..policy, deductible_applies: :before_overall_limit }),
    stages.total(policy),
  ]

  // The prover needs the three totals that come from the worksheets to be named.
  prove totals[0].units == old_terms.total_with_all_shortcuts(policy, losses)
  prove totals[1].units == old_terms.total_after_undoing(:first_item_only, policy, losses)
  prove totals[2].units == old_terms.total_after_undoing(:deductible_per_category, policy, losses)

  Comparison {
    old_estimate,
    unexplained: totals[0] - old_estimate,
    changes: List.filled_by(Shortcut.all.size, at => totals[at + 1] - totals[at]),
  }
}

pub data NegativeEstimate {}

NegativeEstimate is Shown {
  fn text(self) -> LogLine { "its estimate is negative" }
}

// The old estimate is Python's answer for these losses, under this policy's limits and deductible.
pub spec fn was_estimated(old_estimate: Money, policy: Policy, losses: [Loss]) -> Bool {
  any Adviser.settle(lines, categories, deductible, overall_limit) returned answer {
    lines == losses
      and categories.size == policy.categories.size
      and every at, category in policy.categories {
        categories[at].limit == category.limit
          and categories[at].item_limit == policy.item_limit_in(category)
      }
      and deductible == policy.deductible
      and overall_limit == policy.overall_limit
      and answer == old_estimate
  }
}

pub fn ask_old_module(policy: Policy, losses: [Loss]) -> Money {
  claim if succeeds { was_estimated(result, policy, losses) }

  categories = policy.categories.map(category => CategoryLimits {
    item_limit: policy.item_limit_in(category),
    limit: category.limit,
  })

  old_estimate = Adviser.settle(losses, categories, policy.deductible, policy.overall_limit)
  if old_estimate < 0 { fail NegativeEstimate {} }
  old_estimate
}

pub fn compare(policy: Policy, losses: [Loss]) -> Comparison {
  claim if succeeds { old_terms.is_comparison_of(result, policy, losses) }
  claim if succeeds { was_estimated(result.old_estimate, policy, losses) }

  explain(policy, losses, ask_old_module(policy, losses))
}
