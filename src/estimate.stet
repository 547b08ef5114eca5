// Everything that the report shows, worked out for one family.
import ./inventory { Item }
import ./policy { Policy }
import ./receipts { Verdict }
import ./settlement { Settlement, settle }
import ./valuation { Belonging }

pub data Estimate {
  belongings: List<Belonging>,
  now: Settlement,
  replaced: Settlement,
  verdicts: List<Verdict?>,
}

pub fn Estimate.new(policy: Policy, items: [Item]) -> Estimate {
  belongings = items.map(item => valuation.appraise(policy, item))
  now = settle(policy, valuation.losses_now(belongings))
  replaced = settle(policy, valuation.losses_replaced(belongings))
  verdicts = receipts.verdicts(policy, belongings)
  Estimate { belongings, now, replaced, verdicts }
}
