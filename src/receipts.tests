import ./helpers { SmallItem, SmallPolicy, belonging, furniture, household, jewelry }

test "a receipt releases the wear, as far as the limits leave room" {
  belongings = [
    belonging(furniture, 600, 1000),
    belonging(furniture, 3900, 5000),
    belonging(jewelry, 700, 1000),
    belonging(jewelry, 750, 1000),
    belonging(furniture, 600, 1000, :submitted(1000)),
  ]

  expect verdicts(household(), belongings)
    == [:useful(400), :useful(100), :useful(50), :useful(50), none]
}

test "a receipt that gains nothing says why" {
  belongings = [
    belonging(furniture, 600, 600),
    belonging(furniture, 600, 1000, :in_hand(600)),
    belonging(furniture, 4000, 5000),
    belonging(jewelry, 800, 1000),
    belonging(jewelry, 700, 1000, :submitted(700)),
    belonging(furniture, 3300, 4000),
  ]

  expect verdicts(household(), belongings) == [
    :no_gain(:nothing_held_back),
    :no_gain(:spent_too_little),
    :no_gain(:item_limit),
    :no_gain(:category_limit),
    none,
    :no_gain(:overall_limit),
  ]

  expect verdicts(household(), [belonging(furniture, 100, 500)]) == [:no_gain(:deductible)]
}

test "a receipt for an item at its limit helps if its excess absorbs the deductible" {
  ring = [belonging(jewelry, 1100, 2000)]
  expect verdicts(household(:before_item_limits), ring) == [:useful(400)]
  expect verdicts(household(:before_category_limits), ring) == [:no_gain(:item_limit)]
}

test "a row's things are submitted together, each under its own item limit" {
  // One chair wouldn't pass the deductible.
  expect verdicts(household(), [belonging(furniture, 100, 200, quantity: 3)]) == [:useful(100)]
  expect verdicts(household(), [belonging(furniture, 3900, 5000, quantity: 2)]) == [:useful(200)]
}

test "a receipt is useful if just one of its shares is above the worn value" {
  expect verdicts(household(), [belonging(furniture, 600, 1000, :in_hand(1800.01), 3)])
    == [:useful(0.01)]
  expect verdicts(household(), [belonging(furniture, 600, 1000, :in_hand(1800), 3)])
    == [:no_gain(:spent_too_little)]
}

fn settle_now(small: SmallPolicy, items: [SmallItem]) -> Settlement {
  settlement.settle(small.policy(), losses_now(items.map(item => item.belonging(small.coin))))
}

test "each verdict is borne out by submitting the receipt" (
  small: SmallPolicy,
  items: [SmallItem],
) {
  policy = small.policy()
  before = settle_now(small, items)
  for at, verdict in verdicts(policy, items.map(item => item.belonging(small.coin))) {
    item = items[at]
    expect (verdict is none) == item.is_submitted

    var changed = copy items
    changed[at].is_submitted = true
    after = settle_now(small, changed)
    match verdict else continue {
      :useful(gain) => expect gain > 0 and after.payment == before.payment + gain
      :no_gain(reason) => {
        expect after.payment == before.payment
        category = policy.categories[item.category]
        expect match reason {
          :nothing_held_back => item.wear == 0
          :spent_too_little => item.spent is some(spent) and spent <= item.worn
          :deductible => after.payment == 0 and policy.deductible > 0
          :item_limit => before.items[at] == policy.item_limit_in(category)
          :category_limit => before.categories[item.category].allowed == category.limit
          :overall_limit => before.totals.within_category_limits >= policy.overall_limit
        }
      }
    }
  }
}
