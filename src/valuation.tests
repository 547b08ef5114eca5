import ./helpers { furniture, household, jewelry }
import ./inventory { Age, Receipt }
import ./policy { Usd }

fn sofa(age: Age, receipt: Receipt = :not_bought) -> Item {
  Item { name: "Sofa", category: furniture, cost_new: 1000, age, receipt }
}

test "the adviser's module takes off each category's wear" {
  expect appraise(household(), sofa(0)).worn_value == 1000
  expect appraise(household(), sofa(2.5)).worn_value == 750
  expect appraise(household(), sofa(300)).worn_value == 200
  expect appraise(household(), Item { ..sofa(2.5), category: jewelry }).worn_value == 875
}

test "the adviser's module values any item, to the nearest cent" (cost_new: Money, age: Age) {
  // These are in hundredths of a percent.
  wear = min(i128(age.units) * 10, 8000)
  cents = (i128(cost_new.units) * (10_000 - wear) + 5000) / 10_000
  expect appraise(household(), Item { ..sofa(age), cost_new }).worn_value.units == cents
}

test "an impossible value from Python is refused" {
  Adviser.worn_value.answer_next(each(Usd(-0.01), Usd(1000.01)))
  expect appraise(household(), sofa(1)) fails ImpossibleValue { name: "Sofa" }
}

fn now_and_replaced(receipt: Receipt) -> (Usd, Usd) {
  belonging = appraise(household(), sofa(4, receipt))
  (belonging.loss_now().amount, belonging.loss_replaced().amount)
}

test "a receipt counts once it's submitted, between the worn value and the cost new" {
  expect now_and_replaced(:not_bought) == (600, 1000)
  expect now_and_replaced(:in_hand(900)) == (600, 900)
  expect now_and_replaced(:submitted(900)) == (900, 900)
  expect now_and_replaced(:submitted(1500)) == (1000, 1000)
  expect now_and_replaced(:submitted(100)) == (600, 600)
}
