// An answer counts only for the very offer that it names.
import offers { Learner, NotOpen, Offer, StockPromised, Terms }
import ./helpers { at, must_offer, usual }

const start = at(0)

fn one_seat(prices: List<Int>) -> Learner {
  Learner(Terms { prices, stock: 1, opportunities: 10, lifetime: 10m })
}

test "another learner's offer can't be answered, though it has the same id" {
  var a = one_seat([50]), b = one_seat([300])
  foreign = must_offer(edit a, start)
  own = must_offer(edit b, start)
  expect foreign.id == 1 and own.id == 1

  expect b.accept(foreign, start) fails NotOpen { id: 1 }
  expect b.decline(foreign, start) fails NotOpen { id: 1 }
  expect b.open() == 1 and b.accepted() == 0
  expect b.accept(own, start) == 300
}

test "an offer from before a restart neither sells nor closes the new one, early or late" {
  var before = one_seat([50]), restarted = one_seat([50])
  stale = must_offer(edit before, start)
  own = must_offer(edit restarted, start + 1m)
  for waited in [2m, 20m] {
    expect restarted.accept(stale, start + waited) fails NotOpen { id: 1 }
    expect restarted.open() == 1
  }

  expect restarted.accept(own, start + 3m) == 50
}

test "an answer counts only if all five fields match" {
  var learner = one_seat([10, 20, 30])
  offer = must_offer(edit learner, start)
  Offer { id, level, price, made, expires } = offer
  altered = each(
    Offer { ..offer, id: id + 1 },
    Offer { ..offer, level: level + 1 },
    Offer { ..offer, price: price - 1 },
    Offer { ..offer, made: made + 1us },
    Offer { ..offer, expires: expires + 1us },
  )

  expect learner.accept(altered, start) fails NotOpen { id: altered.id }
  expect learner.decline(altered, start) fails NotOpen { id: altered.id }
  expect learner.open() == 1

  rebuilt = Offer { id, level, price, made, expires }
  expect learner.accept(rebuilt, start) == price
  expect learner.accept(rebuilt, start) fails NotOpen { id }
}

test "a change of stock that's refused still closes the offers that have expired" {
  var learner = Learner(Terms { ..usual, stock: 5 })
  first = must_offer(edit learner, at(0))
  second = must_offer(edit learner, at(8))
  expect learner.set_stock(0, at(10)) fails StockPromised { promised: 1 }
  expect learner.stock() == 5 and learner.open() == 1
  expect learner.accept(first, at(9)) fails NotOpen { id: first.id }
  expect learner.accept(second, at(10)) == 50
}
