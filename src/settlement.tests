import ./helpers { Coins, OneOfThree, SmallPolicy, furniture, household, jewelry, loss }
import ./policy { Placement }

test "an empty claim, or one within the deductible, pays nothing" {
  policy = household(each(Placement.all))
  expect settle(policy, []).total == 0
  expect settle(policy, [loss(furniture, 200), loss(jewelry, 300)]).total == 0
  expect settle(policy, [loss(furniture, 200), loss(jewelry, 300.01)]).total == 0.01
}

test "a category's things share its limit" {
  settled = settle(household(), [loss(jewelry, 1200), loss(furniture, 700), loss(jewelry, 900)])
  expect settled.things == [1000, 700, 900]
  expect settled.categories[jewelry] == Subtotal { within_item_limits: 1900, allowed: 1500 }
  expect settled.total == 1700
}

test "the limits after the deductible absorb it" {
  // The item, category and overall limits each cut 100 from a loss of 10,300.
  losses = [
    loss(jewelry, 1100),
    loss(jewelry, 600),
    loss(furniture, 4000),
    loss(furniture, 4000),
    loss(furniture, 600),
  ]

  expect settle(household(:before_item_limits), losses).total == 9800
  expect settle(household(:before_category_limits), losses).total == 9700
  expect settle(household(:before_overall_limit), losses).total == 9600
  expect settle(household(:after_limits), losses).total == 9500
}

test "what's been paid comes off as far as the total goes" {
  (paid, taken, left) =
    each((Usd(0), Usd(0), Usd(700)), (699.99, 699.99, 0.01), (700, 700, 0), (700.01, 700, 0))

  expect taken_off(700, paid) == taken and payment(700, paid) == left
}

// A model with no formula. It passes the losses through each limit in turn, and tries every way to
// take the deductible from them, a coin at a time.
type Step = item_limits | category_limits | overall_limit | take_a_coin(Usd)

fn use_up(edit losses: List<Loss>, limit: Money?, is_covered: fn(Loss) -> Bool) {
  var room = limit else return
  for edit each_loss in losses {
    if not is_covered(each_loss) { continue }
    if each_loss.amount > room { each_loss.amount = room }
    room -= each_loss.amount
  }
}

fn best_total(policy: Policy, take losses: List<Loss>, steps: [Step]) -> Usd {
  step = steps.first() else return losses.sum(line => line.amount)
  match step {
    :item_limits => for edit line in losses {
      for limit in [policy.item_limit, policy.categories[line.category].item_limit] {
        if limit is some(most) and line.amount > most { line.amount = most }
      }
    }
    :category_limits => for at, category in policy.categories {
      use_up(edit losses, category.limit, line => line.category == at)
    }
    :overall_limit => use_up(edit losses, policy.overall_limit, _ => true)
    :take_a_coin(worth) => {
      var best = Usd(0)
      for at in 0..losses.size {
        if losses[at].amount == 0 { continue }
        var poorer = losses
        poorer[at].amount -= worth
        best = max(best, best_total(policy, poorer, steps[1..]))
      }

      return best
    }
  }

  best_total(policy, losses, steps[1..])
}

test "the total is the best that the policy's steps allow" (
  small: SmallPolicy,
  lines: [(OneOfThree, Coins); 3],
) {
  var steps: List<Step> = [:item_limits, :category_limits, :overall_limit]
  for _ in 0..small.deductible {
    steps.insert(Int(small.placement), :take_a_coin(small.coin.worth))
  }

  losses = small.losses(lines)
  expect settle(small.policy(), losses).total == best_total(small.policy(), losses, steps)
}
