import ./helpers { furniture, household, in_hand, jewelry, sofa, submitted }
import ./inventory { Age, Receipt }
import ./policy { Usd }

test "the adviser's module takes off each category's wear" {
  expect appraise(household(), sofa(0)).worn_value == 1000
  expect appraise(household(), sofa(2.5)).worn_value == 750
  expect appraise(household(), sofa(300)).worn_value == 200
  expect appraise(household(), Row { ..sofa(2.5), category: jewelry }).worn_value == 875
}

test "the adviser's module values any thing, to the nearest cent" (cost_new: Money, age: Age) {
  // These are in hundredths of a percent.
  wear = min(i128(age.units) * 10, 8000)
  cents = (i128(cost_new.units) * (10_000 - wear) + 5000) / 10_000
  expect appraise(household(), Row { ..sofa(age), cost_new }).worn_value.units == cents
}

test "an impossible value from Python is refused" {
  Adviser.worn_value.answer_next(each(Usd(-0.01), Usd(1000.01)))
  expect appraise(household(), sofa(1)) fails ImpossibleValue { name: "Sofa" }
}

fn now_and_replaced(receipt: Receipt?) -> (Usd, Usd) {
  [thing] = appraise(household(), sofa(4, receipt)).things() else panic("it's one sofa")
  (thing.loss_now().amount, thing.loss_replaced().amount)
}

test "a receipt counts once it's submitted, between the worn value and the cost new" {
  expect now_and_replaced(none) == (600, 1000)
  expect now_and_replaced(in_hand(900)) == (600, 900)
  expect now_and_replaced(submitted(900)) == (900, 900)
  expect now_and_replaced(submitted(1500)) == (1000, 1000)
  expect now_and_replaced(submitted(100)) == (600, 600)
}

test "a receipt is shared evenly, and the cents left over go to the first things" {
  things =
    appraise(household(), Row { ..sofa(4), quantity: 3, receipt: in_hand(550, covers: 3) }).things()
  expect things.map(thing => thing.share) == [:in_hand(183.34), :in_hand(183.33), :in_hand(183.33)]
}

test "each share counts between one thing's worn value and its cost new" {
  (spent, first, second) = each(
    (Usd(1200.01), Usd(600.01), Usd(600)),
    (Usd(1199.99), Usd(600), Usd(600)),
    (Usd(2000.01), Usd(1000), Usd(1000)),
  )

  sofas =
    appraise(household(), Row { ..sofa(4), quantity: 2, receipt: submitted(spent, covers: 2) })
  expect losses_now([sofas]).map(loss => loss.amount) == [first, second]
}

test "Python values a row once, however many things it has" {
  sofas = appraise(household(), Row { ..sofa(4), quantity: 9999 })
  expect losses_worn([sofas]) == List.filled(9999, Loss { category: furniture, amount: 600 })
  expect Adviser.worn_value.calls.size == 1
}

test "the receipt's things come first, and the rest aren't bought yet" {
  row = Row { ..sofa(4), quantity: 3, receipt: submitted(1800.01, covers: 2) }
  expect appraise(household(), row).things().map(thing => thing.share)
    == [:submitted(900.01), :submitted(900), :not_bought]
}
