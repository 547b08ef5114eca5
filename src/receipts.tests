import ./helpers {
  Coins, SmallRow, SmallPolicy, appraisal, furniture, household, in_hand, jewelry, submitted,
}
import ./inventory { Receipt }

// For rows that have at most one outstanding receipt.
fn only_verdicts(policy: Policy, appraisals: [Appraisal], paid: Money = 0) -> List<Verdict?> {
  verdicts(policy, appraisals, paid).map(judged => {
    expect judged.in_hand is none or judged.not_bought is none
    judged.in_hand else judged.not_bought
  })
}

test "a receipt releases the wear, as far as the limits leave room" {
  appraisals = [
    appraisal(furniture, 600, 1000),
    appraisal(furniture, 3900, 5000),
    appraisal(jewelry, 700, 1000),
    appraisal(jewelry, 750, 1000),
    appraisal(furniture, 600, 1000, submitted(1000)),
  ]

  expect only_verdicts(household(), appraisals)
    == [:useful(400), :useful(100), :useful(50), :useful(50), none]
}

test "a receipt that gains nothing says why" {
  appraisals = [
    appraisal(furniture, 600, 600),
    appraisal(furniture, 600, 1000, in_hand(600)),
    appraisal(furniture, 4000, 5000),
    appraisal(jewelry, 800, 1000),
    appraisal(jewelry, 700, 1000, submitted(700)),
    appraisal(furniture, 3300, 4000),
  ]

  expect only_verdicts(household(), appraisals) == [
    :no_gain(:nothing_held_back),
    :no_gain(:spent_too_little),
    :no_gain(:item_limit),
    :no_gain(:category_limit),
    none,
    :no_gain(:overall_limit),
  ]

  expect only_verdicts(household(), [appraisal(furniture, 100, 500)]) == [:no_gain(:deductible)]
}

test "a receipt for a thing at its limit helps if its excess absorbs the deductible" {
  ring = [appraisal(jewelry, 1100, 2000)]
  expect only_verdicts(household(:before_item_limits), ring) == [:useful(400)]
  expect only_verdicts(household(:before_category_limits), ring) == [:no_gain(:item_limit)]
}

test "a row's things are submitted together, each under its own item limit" {
  // One chair wouldn't pass the deductible.
  expect only_verdicts(household(), [appraisal(furniture, 100, 200, quantity: 3)]) == [:useful(100)]
  expect only_verdicts(household(), [appraisal(furniture, 3900, 5000, quantity: 2)])
    == [:useful(200)]
}

test "a receipt is useful if just one of its shares is above the worn value" {
  expect only_verdicts(household(), [
    appraisal(furniture, 600, 1000, in_hand(1800.01, covers: 3), quantity: 3),
  ]) == [:useful(0.01)]
  expect only_verdicts(household(), [
    appraisal(furniture, 600, 1000, in_hand(1800, covers: 3), quantity: 3),
  ]) == [:no_gain(:spent_too_little)]
}

test "a row's two receipts are each judged alone" {
  chairs = [appraisal(furniture, 168, 200, in_hand(380, covers: 2), quantity: 6)]
  expect verdicts(household(), chairs, paid: 0)
    == [Verdicts { in_hand: :useful(44), not_bought: :useful(128) }]

  // Either would fill the category.
  rings = [appraisal(jewelry, 700, 1000, in_hand(1000, covers: 1), quantity: 2)]
  expect verdicts(household(), rings, paid: 0)
    == [Verdicts { in_hand: :useful(100), not_bought: :useful(100) }]

  sent = [appraisal(furniture, 168, 200, submitted(380, covers: 2), quantity: 6)]
  expect verdicts(household(), sent, paid: 0) == [Verdicts { not_bought: :useful(128) }]
}

test "a receipt has to make up an overpayment before it releases anything" {
  // The total is 1,100 now, and 1,500 with the first receipt.
  appraisals = [appraisal(furniture, 600, 1000), appraisal(jewelry, 1000, 1200)]
  (paid, verdict) = each(
    (Usd(1100), Verdict.useful(400)),
    (1100.01, :useful(399.99)),
    (1499.99, :useful(0.01)),
    (1500, :no_gain(:already_paid)),
    (9000, :no_gain(:already_paid)),
  )

  expect only_verdicts(household(), appraisals, paid) == [verdict, :no_gain(:item_limit)]
}

test "a limit isn't blamed for a receipt that only an overpayment stops" {
  // Each raises the total through what's over a limit, which absorbs the deductible.
  ring = [appraisal(jewelry, 1100, 2000)]
  expect only_verdicts(household(:before_item_limits), ring, 1000) == [:no_gain(:already_paid)]

  watches = [appraisal(jewelry, 800, 900, quantity: 2)]
  expect only_verdicts(household(:before_category_limits), watches, 1300)
    == [:no_gain(:already_paid)]
}

// The rows that a family writes once they've submitted one of this row's receipts.
fn with_receipt_submitted(before: Appraisal, batch: Batch) -> List<Appraisal> {
  row = before.row
  bought = row.receipt?.covers else 0
  rest = row.quantity - bought
  var rows = List<Row>()
  if batch is :in_hand {
    receipt = row.receipt else panic("there's no receipt in hand")
    expect not receipt.is_submitted
    rows.push(Row { ..row, receipt: Receipt { ..receipt, is_submitted: true } })
  } else {
    if bought > 0 { rows.push(Row { ..row, quantity: bought }) }
    rows.push(Row { ..row, quantity: rest, receipt: submitted(row.cost_new * rest, covers: rest) })
  }

  rows.map(written => Appraisal.of(written, before.worn_value))
}

test "each verdict is borne out by submitting the receipt" (
  small: SmallPolicy,
  drawn_rows: [SmallRow],
  near_total: Coins?,
) {
  policy = small.policy()
  appraisals = drawn_rows.map(drawn => drawn.appraisal(small.coin))
  before = settlement.settle(policy, losses_now(appraisals))

  // Either nothing has been paid, or a few coins more or less than the total.
  paid = near_total.map(coins => max(before.total + small.coin.worth * (coins - 2), 0)) else 0
  payment_before = max(before.total - paid, 0)
  for at, judged in verdicts(policy, appraisals, paid) {
    drawn = drawn_rows[at]
    expect (judged.in_hand is none) == (drawn.is_submitted or drawn.spent is none)
    expect (judged.not_bought is none)
      == (drawn.more_lost == 0 and (drawn.is_submitted or drawn.spent is not none))

    first_thing = appraisals[..at].sum(above => Int(above.row.quantity))
    for batch in Batch.all {
      verdict = judged.on(batch) else continue
      later =
        appraisals[..at] + with_receipt_submitted(appraisals[at], batch) + appraisals[at + 1..]
      after = settlement.settle(policy, losses_now(later))
      payment_after = max(after.total - paid, 0)
      match verdict {
        :useful(gain) => expect gain > 0 and payment_after == payment_before + gain
        :no_gain(reason) => {
          expect payment_after == payment_before
          expect (after.total == before.total) == (reason is not :already_paid)
          category = policy.categories[drawn.category]
          expect match reason {
            :nothing_held_back => drawn.wear == 0
            :spent_too_little => batch is :in_hand
              and drawn.spent is some(spent)
              and spent <= drawn.worn * (1 + drawn.more_bought)
            :deductible => after.total == 0 and policy.deductible > 0
            :item_limit => before.things[first_thing] == policy.item_limit_in(category)
            :category_limit => before.categories[drawn.category].allowed == category.limit
            :overall_limit => before.stages.within_category_limits >= policy.overall_limit
            :already_paid => after.total <= paid
          }
        }
      }
    }
  }
}
