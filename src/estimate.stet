// Everything that the report shows, worked out for one family.
import ./inventory { Item }
import ./policy { Policy }
import ./receipts { Verdict }
import ./settlement { Settlement, settle }
import ./shortcuts { Comparison }
import ./valuation { Belonging }

pub data Estimate {
  belongings: List<Belonging>,
  now: Settlement,
  replaced: Settlement,
  verdicts: List<Verdict?>,
  old_now: Comparison,
  old_replaced: Comparison,
}

pub fn Estimate.new(policy: Policy, items: [Item]) -> Estimate {
  belongings = items.map(item => valuation.appraise(policy, item))
  losses_now = valuation.losses_now(belongings)
  losses_replaced = valuation.losses_replaced(belongings)
  verdicts = receipts.verdicts(policy, belongings)
  Estimate {
    belongings,
    now: settle(policy, losses_now),
    replaced: settle(policy, losses_replaced),
    verdicts,
    old_now: shortcuts.compare(policy, losses_now),
    old_replaced: shortcuts.compare(policy, losses_replaced),
  }
}
