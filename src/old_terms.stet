// The old module's total, in cents, as its shortcuts are undone one by one. As in terms.stet,
// none of this runs.
import ./policy { Policy }
import ./settlement { Loss }
import ./shortcuts { Comparison, Shortcut }
import ./terms

// The old module cuts each thing to its category's limit, as though it were the only one there.
pub spec fn line_amount(policy: Policy, loss: Loss) -> Int {
  terms.up_to(terms.item_allowance(policy, loss), policy.categories.get(loss.category)?.limit)
}

pub spec fn sheet_total(policy: Policy, losses: [Loss], category: Int) -> Int {
  losses.sum(loss => if loss.category == category { line_amount(policy, loss) } else { 0 })
}

pub spec fn first_line(policy: Policy, losses: [Loss], category: Int) -> Int? {
  line_amount(policy, losses[try losses.find_where(loss => loss.category == category)])
}

pub spec fn total_with_all_shortcuts(policy: Policy, losses: [Loss]) -> Int {
  deductible = policy.deductible.units
  owed = range_list(0, policy.categories.size).sum(at => {
    sheet_total(policy, losses, at) - min(first_line(policy, losses, at) else 0, deductible)
  })

  min(owed, policy.overall_limit.units)
}

// The total once this shortcut, and those before it, are undone.
pub spec fn total_after_undoing(shortcut: Shortcut, policy: Policy, losses: [Loss]) -> Int {
  deductible = policy.deductible.units
  categories = range_list(0, policy.categories.size)
  owed = match shortcut {
    :first_item_only => categories.sum(at => max(sheet_total(policy, losses, at) - deductible, 0))
    :deductible_per_category =>
      max(categories.sum(at => sheet_total(policy, losses, at)) - deductible, 0)
    :category_limit_per_item => max(terms.after_category_limits(policy, losses) - deductible, 0)
    :fixed_placement => return terms.total(policy, losses)
  }

  min(owed, policy.overall_limit.units)
}

// A shortcut's change is what undoing it adds to the total before.
spec fn change(shortcut: Shortcut, policy: Policy, losses: [Loss]) -> Int {
  before = match shortcut {
    :first_item_only => total_with_all_shortcuts(policy, losses)
    :deductible_per_category => total_after_undoing(:first_item_only, policy, losses)
    :category_limit_per_item => total_after_undoing(:deductible_per_category, policy, losses)
    :fixed_placement => total_after_undoing(:category_limit_per_item, policy, losses)
  }

  total_after_undoing(shortcut, policy, losses) - before
}

pub spec fn is_comparison_of(comparison: Comparison, policy: Policy, losses: [Loss]) -> Bool {
  start = comparison.old_estimate.units + comparison.unexplained.units
  comparison.changes.size == Shortcut.all.size
    and start == total_with_all_shortcuts(policy, losses)
    and start + comparison.changes.sum().units == terms.total(policy, losses)
    and every shortcut: Shortcut {
      comparison.change(shortcut).units == change(shortcut, policy, losses)
    }
}
