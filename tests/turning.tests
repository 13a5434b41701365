// The price follows one choice of target for five offers at most.
import offers { Learner, Terms }
import ./helpers { at, must_offer }

const start = at(0)
const countless = 1_000_000_000_000_000

fn one_to_100(stock: Size, opportunities: Size, seed: Int) -> Learner {
  prices = List.filled_by(100, n => n + 1)
  Learner(Terms { prices, stock, opportunities, lifetime: 10m }, seed)
}

type Reply = yes | no | silence

// Makes this many offers, which all get the same reply, and returns their prices.
fn next_prices(edit learner: Learner, count: Size, reply: Reply = :silence) -> List<Int> {
  var prices = List<Int>()
  for _ in 0..count {
    offer = must_offer(edit learner, start)
    prices.push(offer.price)
    match reply {
      :yes => _ = learner.accept(offer, start)
      :no => learner.decline(offer, start)
      :silence => {}
    }
  }

  prices
}

test "a falling price turns upward once stock is scarce and everyone says yes" {
  var learner = one_to_100(100, 100, 2)
  expect next_prices(edit learner, 4, :no) == [59, 58, 57, 56]
  learner.set_stock(20, start)
  learner.set_opportunities(1000, start)

  // The offer of 58 chose the target, so 54 is the last to follow it.
  expect next_prices(edit learner, 20, :yes) == [55] + List.filled_by(19, n => 54 + n)
}

// The latest offer, of 99, chose a target far below. The plan has since gone back to 100.
fn heading_down(seed: Int) -> Learner {
  var learner = one_to_100(1000, countless, seed)
  expect next_prices(edit learner, 1) == [100]
  learner.set_opportunities(0, start)
  expect next_prices(edit learner, 1) == [99]
  learner.set_opportunities(countless, start)
  learner
}

test "a target is followed for five offers, counting the one that chose it" (seed: Int) {
  var learner = heading_down(seed)
  expect next_prices(edit learner, 10) == [98, 97, 96, 95, 96, 97, 98, 99, 100, 100]
}

test "a call that makes no offer neither counts toward the five nor drops the target" (seed: Int) {
  var learner = heading_down(seed)
  expect next_prices(edit learner, 1) == [98]

  learner.set_stock(3, start)
  for _ in 0..3 { expect learner.offer(start) is none }
  _ = learner.forecast(start)
  learner.set_stock(1000, start)
  expect next_prices(edit learner, 4) == [97, 96, 95, 96]
}

type Step = Int where 1 <= it <= 3
type Call = offer(Reply) | offer_with_no_stock | forecast | turn_plan
type Calls = List<Call> where it.size <= 40

// With countless opportunities or with none, nothing is left to chance, so a fresh choice of target
// is the forecast's plan. That's the top price in the first case, and far below it in the second.
test "each offer steps toward the plan as it was at most four offers ago" (
  max_step: Step,
  seed: Int,
  calls: Calls,
) {
  prices = List.filled_by(40, n => n + 1)
  terms = Terms { prices, stock: 100, opportunities: countless, lifetime: 10m, max_step }
  var learner = Learner(terms, seed), price = 40, target = 40, followed = 1
  expect next_prices(edit learner, 1) == [price]
  learner.set_opportunities(0, start)

  for call in calls {
    match call {
      :offer(reply) => {
        if price == target or followed == 5 {
          target = prices[learner.forecast(start).plan.dearer]
          followed = 0
        }

        price = target.clamp(price - max_step, price + max_step)
        followed += 1
        expect next_prices(edit learner, 1, reply) == [price]
      }
      :offer_with_no_stock => {
        learner.set_stock(learner.open() + learner.accepted(), start)
        expect learner.offer(start) is none
        learner.set_stock(100, start)
      }
      :forecast => _ = learner.forecast(start)
      :turn_plan =>
        learner.set_opportunities(if learner.opportunities == 0 { countless } else { 0 }, start)
    }
  }
}
