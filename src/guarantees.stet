// What a family can rely on, whatever the policy and whatever was lost.
import ./inventory { Receipt, Share }
import ./old_terms
import ./policy { Money, Policy }
import ./receipt_terms
import ./receipts { Batch }
import ./settlement { Loss, payment, settle, taken_off }
import ./shortcuts { Comparison }
import ./terms
import ./valuation { Appraisal, Thing, losses_now, losses_replaced, losses_worn }

// Each level counts for no more than its own limit, and no more than the level inside it allows.
pub proof fn no_limit_is_exceeded(policy: Policy, losses: [Loss]) {
  require losses.all(loss => loss.category < policy.categories.size)

  spec settled = settle(policy, losses)

  claim settled.things.size == losses.size and settled.categories.size == policy.categories.size
  claim every at, counted in settled.things {
    counted.units == terms.item_allowance(policy, losses[at])
      and counted <= losses[at].amount
      and counted <= (policy.item_limit else counted)
      and counted <= (policy.categories[losses[at].category].item_limit else counted)
  }

  claim every at, subtotal in settled.categories {
    subtotal.allowed.units <= terms.category_claim(policy, losses, at)
      and subtotal.allowed <= (policy.categories[at].limit else subtotal.allowed)
  }

  claim settled.total <= settled.categories.sum(subtotal => subtotal.allowed)
  claim settled.total <= policy.overall_limit
}

pub proof fn the_deductible_is_taken_once(policy: Policy, losses: [Loss]) {
  require losses.all(loss => loss.category < policy.categories.size)

  spec total = settle(policy, losses).total.units
  spec total_without = settle(Policy { ..policy, deductible: 0 }, losses).total.units

  // It never costs the family more than its amount.
  claim 0 <= total_without - total <= policy.deductible.units

  // And they always bear that much of the loss, unless the total is zero.
  claim total == 0 or total <= terms.value(losses) - policy.deductible.units

  limits_only_cut(policy, losses, policy.categories.size)
}

// The first `count` categories claim no more than the value of what's in them.
proof fn limits_only_cut(policy: Policy, losses: [Loss], count: Size) {
  claim range_list(0, count).sum(at => terms.category_claim(policy, losses, at))
    <= losses.sum(loss => if loss.category < count { loss.amount.units } else { 0 })

  if count > 0 { limits_only_cut(policy, losses, count - 1) }
}

// A family isn't promised money that they've had, or docked money that they haven't.
pub proof fn what_was_paid_comes_off_last(policy: Policy, losses: [Loss], paid: Money) {
  require losses.all(loss => loss.category < policy.categories.size)

  spec total = settle(policy, losses).total
  spec taken = taken_off(total, paid).units
  spec expected = payment(total, paid).units
  claim taken + expected == terms.total(policy, losses)
  claim 0 <= taken <= paid.units and expected >= 0

  // They only have something to come once all that they've had is taken off.
  claim expected == 0 or taken == paid.units
}

pub proof fn order_never_matters(policy: Policy, listed: [Appraisal], reordered: [Appraisal]) {
  require listed.all(appraisal => appraisal.row.category < policy.categories.size)
  require is_permutation(listed, reordered)
  claim settle(policy, losses_now(listed)).total == settle(policy, losses_now(reordered)).total
  claim settle(policy, losses_replaced(listed)).total
    == settle(policy, losses_replaced(reordered)).total

  things_keep_their_categories(policy, listed)
  things_keep_their_categories(policy, reordered)
  things_are_reordered(listed, reordered)
}

proof fn things_keep_their_categories(policy: Policy, appraisals: [Appraisal]) {
  require appraisals.all(appraisal => appraisal.row.category < policy.categories.size)
  claim terms.all_things(appraisals).all(thing => thing.category < policy.categories.size)
}

proof fn things_are_reordered(listed: [Appraisal], reordered: [Appraisal]) {
  require is_permutation(listed, reordered)
  claim is_permutation(terms.all_things(listed), terms.all_things(reordered))

  prove every thing: Thing {
    terms.all_things(listed).count_of(thing) == terms.all_things(reordered).count_of(thing)
  } by {
    // Both counts are sums over the same rows.
    things_are_counted_by_row(listed, thing)
    things_are_counted_by_row(reordered, thing)
  }
}

proof fn things_are_counted_by_row(appraisals: [Appraisal], thing: Thing) {
  claim terms.all_things(appraisals).count_of(thing)
    == appraisals.sum(appraisal => terms.things_in(appraisal).count_of(thing))

  if not appraisals.is_empty() {
    things_are_counted_by_row(appraisals[..appraisals.size - 1], thing)
  }
}

pub proof fn replacing_never_lowers_the_payment(
  policy: Policy,
  appraisals: [Appraisal],
  paid: Money,
) {
  require appraisals.all(appraisal => appraisal.row.category < policy.categories.size)
  claim settle(policy, losses_now(appraisals)).total
    <= settle(policy, losses_replaced(appraisals)).total
  claim payment(settle(policy, losses_now(appraisals)).total, paid)
    <= payment(settle(policy, losses_replaced(appraisals)).total, paid)

  spec now = losses_now(appraisals)
  spec replaced = losses_replaced(appraisals)
  prove every at in 0..policy.categories.size {
    terms.category_claim(policy, now, at) <= terms.category_claim(policy, replaced, at)
  }

  prove terms.value(now) <= terms.value(replaced)
  prove terms.after_item_limits(policy, now) <= terms.after_item_limits(policy, replaced)
  prove terms.after_category_limits(policy, now) <= terms.after_category_limits(policy, replaced)
}

// Every payment, old estimate, shortcut and category amount comes from these three lists of losses,
// and they're the same if each thing is written on its own row.
pub proof fn a_row_counts_as_its_things(grouped: [Appraisal], singles: [Appraisal]) {
  require singles.size == terms.all_things(grouped).size
  require every at, thing in terms.all_things(grouped) { is_row_for(singles[at], thing) }
  claim losses_worn(grouped) == losses_worn(singles)
  claim losses_now(grouped) == losses_now(singles)
  claim losses_replaced(grouped) == losses_replaced(singles)

  one_thing_to_a_row(singles, terms.all_things(grouped))
}

spec fn own_receipt(share: Share) -> Receipt? {
  match share {
    :not_bought => none
    :in_hand(spent) => Receipt { spent, covers: 1, is_submitted: false }
    :submitted(spent) => Receipt { spent, covers: 1, is_submitted: true }
  }
}

spec fn is_row_for(single: Appraisal, thing: Thing) -> Bool {
  single.row.quantity == 1
    and single.row.category == thing.category
    and single.row.cost_new == thing.cost_new
    and single.worn_value == thing.worn_value
    and single.row.receipt == own_receipt(thing.share)
}

proof fn one_thing_to_a_row(singles: [Appraisal], things: [Thing]) {
  require singles.size == things.size, every at, thing in things { is_row_for(singles[at], thing) }
  claim terms.all_things(singles) == things

  if not singles.is_empty() {
    spec last = singles.size - 1
    one_thing_to_a_row(singles[..last], things[..last])
    prove terms.things_in(singles[last]) == [things[last]]
  }
}

spec fn cents_spent(share: Share) -> Int {
  match share {
    :not_bought => 0
    :in_hand(spent) | :submitted(spent) => spent.units
  }
}

// Sharing a receipt neither loses a cent nor makes one up.
pub proof fn shares_add_up_to_the_receipt(appraisal: Appraisal) {
  spec things = appraisal.things()
  claim things.size == appraisal.row.quantity
  claim things.sum(thing => cents_spent(thing.share)) == (appraisal.row.receipt?.spent.units else 0)

  first_shares_add_up(appraisal, appraisal.row.quantity)
}

proof fn first_shares_add_up(appraisal: Appraisal, count: Size) {
  require count <= appraisal.row.quantity

  spec spent = appraisal.row.receipt?.spent.units else 0
  spec among = appraisal.row.receipt?.covers else appraisal.row.quantity
  claim terms.things_in(appraisal)[..count].sum(thing => cents_spent(thing.share))
    == min(count, among) * (spent / among) + min(count, spent % among)

  if count > 0 { first_shares_add_up(appraisal, count - 1) }
}

// `after` is `before` once the family has handed in its receipt. Something that wasn't bought yet
// is bought at its cost new. If that's 0, it can be left as it is, since a receipt of 0 can't be
// submitted. This says nothing of what either of them counts for.
spec fn has_receipt_submitted(before: Thing, after: Thing) -> Bool {
  price = match before.share {
    :not_bought => before.cost_new
    :in_hand(spent) | :submitted(spent) => spent
  }

  after == Thing { ..before, share: :submitted(price) } or (price == 0 and after == before)
}

// A family that submits one receipt, and runs the command again, gets just what it was promised.
// They may write the row's things again in any rows that they like.
pub proof fn a_receipt_releases_what_was_promised(
  policy: Policy,
  appraisals: [Appraisal],
  paid: Money,
  at: Size,
  batch: Batch,
  rewritten: [Appraisal],
  later: [Appraisal],
) {
  require appraisals.all(appraisal => appraisal.row.category < policy.categories.size)
  require at < appraisals.size, terms.all_things(rewritten).size == appraisals[at].row.quantity
  require every position, thing in terms.things_in(appraisals[at]) {
    if receipt_terms.is_in(thing, batch) {
      has_receipt_submitted(thing, terms.all_things(rewritten)[position])
    } else {
      thing == terms.all_things(rewritten)[position]
    }
  }

  require later == appraisals[..at] + rewritten + appraisals[at + 1..]

  spec verdict = receipts.verdicts(policy, appraisals, paid)[at].on(batch)
  spec promised = if verdict is some(:useful(gain)) { gain.units } else { 0 }
  claim payment(settle(policy, losses_now(later)).total, paid).units
    == payment(settle(policy, losses_now(appraisals)).total, paid).units + promised

  things_keep_their_categories(policy, appraisals)
  terms.rows_join(appraisals[..at], rewritten, appraisals[at + 1..])
  terms.rows_join(appraisals[..at], [appraisals[at]], appraisals[at + 1..])
  prove appraisals == appraisals[..at] + [appraisals[at]] + appraisals[at + 1..]
  prove terms.claimed_now(rewritten)
    == receipt_terms.with_receipt(terms.things_in(appraisals[at]), batch)
  prove terms.claimed_now(later) == receipt_terms.claimed_with_receipt(appraisals, at, batch)
}

// And one that submits them all gets the total that was shown for after replacement.
pub proof fn all_receipts_release_the_rest(
  policy: Policy,
  appraisals: [Appraisal],
  later: [Appraisal],
) {
  require appraisals.all(appraisal => appraisal.row.category < policy.categories.size)
  require terms.all_things(later).size == terms.all_things(appraisals).size
  require every at, thing in terms.all_things(appraisals) {
    has_receipt_submitted(thing, terms.all_things(later)[at])
  }

  claim settle(policy, losses_now(later)).total == settle(policy, losses_replaced(appraisals)).total

  things_keep_their_categories(policy, appraisals)
  prove terms.claimed_now(later) == terms.claimed_replaced(appraisals)
}

// A family is never told that a shortcut worked in a direction that it can't.
pub proof fn changes_point_the_right_way(policy: Policy, losses: [Loss], shown: Comparison) {
  require old_terms.is_comparison_of(shown, policy, losses)

  // Forgetting part of a deductible, or letting a category pass its limit, can only overpay.
  claim shown.change(:first_item_only) <= 0
  claim shown.change(:category_limit_per_item) <= 0

  // Extra deductibles can only underpay.
  claim shown.change(:deductible_per_category) >= 0

  // Moving the deductible is worth no more than the deductible.
  claim -policy.deductible <= shown.change(:fixed_placement) <= policy.deductible

  limits_are_nested(policy, losses)
  prove every at in 0..policy.categories.size { is_sound_sheet(policy, losses, at) } by {
    sheet_is_sound(policy, losses, at)
  }

  one_deductible_costs_least(policy, losses, policy.categories.size)
  prove terms.after_category_limits(policy, losses)
    <= range_list(0, policy.categories.size).sum(at => old_terms.sheet_total(policy, losses, at))
}

// Nor is a shortcut blamed under a policy that gave it nothing to get wrong.
pub proof fn idle_shortcuts_change_nothing(policy: Policy, losses: [Loss], shown: Comparison) {
  require old_terms.is_comparison_of(shown, policy, losses)

  claim if policy.deductible == 0 {
    shown.change(:first_item_only) == 0
      and shown.change(:deductible_per_category) == 0
      and shown.change(:fixed_placement) == 0
  }

  claim if policy.categories.size == 1 { shown.change(:deductible_per_category) == 0 }
  claim if policy.categories.all(category => category.limit is none) {
    shown.change(:category_limit_per_item) == 0
  }

  claim if policy.deductible_applies is :before_overall_limit {
    shown.change(:fixed_placement) == 0
  }

  limits_are_nested(policy, losses)
  prove every at in 0..policy.categories.size { is_sound_sheet(policy, losses, at) } by {
    sheet_is_sound(policy, losses, at)
  }
}

proof fn limits_are_nested(policy: Policy, losses: [Loss]) {
  claim terms.after_category_limits(policy, losses) <= terms.after_item_limits(policy, losses)
  claim terms.after_item_limits(policy, losses) <= terms.value(losses)

  limits_only_cut(policy, losses, policy.categories.size)
}

// A worksheet's total covers its first line and what the category is allowed, and passes that only
// under a limit.
spec fn is_sound_sheet(policy: Policy, losses: [Loss], category: Int) -> Bool {
  total = old_terms.sheet_total(policy, losses, category)
  allowed = terms.category_allowance(policy, losses, category)
  0 <= (old_terms.first_line(policy, losses, category) else 0) <= total
    and allowed <= total
    and (allowed == total or policy.categories.get(category)?.limit is not none)
}

proof fn sheet_is_sound(policy: Policy, losses: [Loss], category: Int) {
  claim is_sound_sheet(policy, losses, category)

  if not losses.is_empty() { sheet_is_sound(policy, losses[..losses.size - 1], category) }
}

// Of the first `count` categories, taking a deductible from each leaves no more than taking one.
proof fn one_deductible_costs_least(policy: Policy, losses: [Loss], count: Size) {
  spec categories = range_list(0, count)
  spec deductible = policy.deductible.units
  spec total = categories.sum(at => old_terms.sheet_total(policy, losses, at))
  claim total >= 0
  claim categories.sum(at => max(old_terms.sheet_total(policy, losses, at) - deductible, 0))
    <= max(total - deductible, 0)

  if count > 0 {
    sheet_is_sound(policy, losses, count - 1)
    one_deductible_costs_least(policy, losses, count - 1)
  }
}
