import ./tests/helpers { must_offer, must_quote }

const start = Moment.from_seconds(1_800_000_000)

fn seats(stock: Size, opportunities: Size) -> Terms {
  Terms { prices: [10, 20, 30, 40, 50], stock, opportunities, lifetime: 10m }
}

// Records the answers of this many buyers at each level, without moving the price. The units that
// they take are added to the stock.
fn Learner.teach(edit self, yeses: [Size], buyers: Size) {
  @set_stock(@stock() + yeses.sum(), start)
  for level, count in yeses {
    for buyer in 0..buyers {
      offer = @book.add(level, @ladder.prices[level], start)
      @book.answer(offer, buyer < count, start)
    }
  }
}

// Makes this many offers that nobody answers yet, and returns their levels.
fn Learner.next_levels(edit self, count: Size) -> List<Size> {
  var levels = List<Size>()
  for _ in 0..count { levels.push(must_offer(edit self, start).level) }
  levels
}

test "an offer comes with the curve and the expected leftover" {
  var learner = Learner(seats(100, 10))
  Quote { offer, forecast } = must_quote(edit learner, start)
  expect offer.expires == start + 10m and forecast.curve[offer.level].price == offer.price
  expect forecast.curve.map(point => point.price) == [10, 20, 30, 40, 50]
  expect 90.0 < forecast.expected_leftover < 100.0
  expect forecast == learner.forecast(start) and learner.opportunities == 9
}

test "the last unit is held until its offer is declined or expires" {
  var learner = Learner(seats(1, 10))
  first = must_offer(edit learner, start)
  expect learner.offer(start + 9m) is none

  learner.decline(first, start + 9m)
  second = must_offer(edit learner, start + 9m)
  third = must_offer(edit learner, second.expires)

  // The unit has gone to the third offer, so even a clock that jumps back can't revive the second.
  expect learner.accept(second, start) fails NotOpen { id: second.id }
  expect learner.accept(third, second.expires) == third.price
  expect learner.offer(start + 24h) is none
  expect learner.forecast(start + 24h).expected_leftover == 0.0
}

test "an open offer keeps its price while later ones move away" {
  var learner = Learner(seats(1000, 100))
  early = must_offer(edit learner, start)
  var latest = early
  for _ in 0..60 {
    latest = must_offer(edit learner, start)
    if latest.price < early.price or early.price == 10 {
      _ = learner.accept(latest, start)
    } else {
      learner.decline(latest, start)
    }
  }

  expect latest.price != early.price
  expect learner.accept(early, start + 9m) == early.price
}

test "an offer that expires lowers the curve as a decline does" {
  var ignored = Learner(seats(5, 50)), declined = Learner(seats(5, 50))
  before = must_quote(edit ignored, start)
  declined.decline(must_offer(edit declined, start), start)

  after = ignored.forecast(start + 10m)
  expect after == declined.forecast(start + 10m)
  expect after.curve[before.offer.level].chance < before.forecast.curve[before.offer.level].chance
}

test "offers go on when more opportunities come than were expected" {
  var learner = Learner(seats(3, each(0, 1)))
  for _ in 0..3 { expect learner.offer(start) is not none }
  expect learner.opportunities == 0
}

test "the largest numbers and times work" {
  var learner = Learner(Terms {
    prices: [Int.min_value(), 0, Int.max_value()],
    stock: each(1, 1 << 56),
    opportunities: each(0, 1 << 56),
    lifetime: Duration.from_seconds(Int.max_value()),
    max_step: 1 << 56,
    leftover_value: each(Int.min_value(), Int.max_value()),
  })

  quote = must_quote(edit learner, start)
  expect 0.0 <= quote.forecast.expected_leftover <= F64(learner.stock())
  expect learner.accept(quote.offer, start + 1_000_000h) == quote.offer.price
}

test "the stock can change, but not to less than has been promised" {
  var learner = Learner(seats(5, 50))
  _ = learner.accept(must_offer(edit learner, start), start)
  _ = must_offer(edit learner, start)
  expect learner.set_stock(1, start) fails StockPromised { promised: 2 }
  expect learner.stock() == 5

  learner.set_stock(1, start + 10m)
  expect learner.offer(start + 10m) is none
  learner.set_stock(2, start + 10m)
  expect learner.offer(start + 10m) is not none
}

test "the plan gets dearer as stock runs down, and cheaper as time does" {
  var learner = Learner(seats(2000, 10_000))
  learner.teach([90, 75, 60, 30, 10], 100)

  learner.set_stock(learner.accepted() + 2000, start)
  expect learner.forecast(start).plan is Plan { cheaper: 3, dearer: 4, .. }
  learner.set_opportunities(4000, start)
  expect learner.forecast(start).plan is Plan { cheaper: 2, dearer: 3, .. }
  learner.set_opportunities(1000, start)
  expect learner.forecast(start).plan is Plan { cheaper: 2, dearer: 2, .. }
  expect learner.forecast(start).expected_leftover.is_near(1400.0, 20.0)

  learner.set_stock(learner.accepted() + 50, start)
  expect learner.forecast(start).plan is Plan { cheaper: 4, dearer: 4, .. }
}

test "failures say what went wrong" {
  expect "{NotOpen { id: 7 }}" == "offer 7 isn't open"
  expect "{StockPromised { promised: 3 }}".contains("less than the 3 already sold or on offer")
  expect "{BadTerms.nothing_to_gain}".contains("leftover_value")
}

test "looking at the forecast changes none of the offers that follow" {
  var watched = Learner(seats(30, 60), each(0..3)), unwatched = copy watched
  ahead = each(0m, 60m, -60m)
  for minute in 0..40 {
    now = start + minute * 1m
    _ = watched.forecast(now + ahead)
    expect must_quote(edit watched, now) == must_quote(edit unwatched, now)
  }

  expect watched.open() == 10 and watched.opportunities == 20
}

test "an offer that was seen to have expired stays closed when the clock goes back" {
  var learner = Learner(seats(5, 50))
  offer = must_offer(edit learner, start)
  if each(true, false) {
    _ = learner.offer(offer.expires)
  } else {
    learner.set_stock(5, offer.expires)
  }

  expect learner.accept(offer, start) fails NotOpen { id: offer.id }
}

test "an offer that was refused as too late can't be sold by an answer with an earlier time" {
  var learner = Learner(seats(1, 50))
  offer = must_offer(edit learner, start)
  if each(true, false) {
    expect learner.accept(offer, offer.expires) fails NotOpen { id: offer.id }
  } else {
    expect learner.decline(offer, offer.expires) fails NotOpen { id: offer.id }
  }

  expect learner.accept(offer, offer.expires - 1ms) fails NotOpen { id: offer.id }
  expect learner.accepted() == 0 and learner.open() == 0
}

// On these eight prices, 10 earns the most while the stock is plentiful, and 17 sells the slowest.
fn taught_on_long_ladder(max_step: Size) -> Learner {
  var learner =
    Learner(Terms { ..seats(100, 20), prices: List.filled_by(8, n => 10 + n), max_step })
  learner.teach([900, 600, 500, 400, 300, 200, 100, 50], 1000)
  learner
}

test "the price moves by the whole step that's allowed, up and down" {
  (max_step, up, down) = each(
    (1, [1, 2, 3, 4, 5, 6, 7], [6, 5, 4, 3, 2, 1, 0]),
    (2, [2, 4, 6, 7, 7, 7, 7], [5, 3, 1, 0, 0, 0, 0]),
    (3, [3, 6, 7, 7, 7, 7, 7], [4, 1, 0, 0, 0, 0, 0]),
    (100, [7, 7, 7, 7, 7, 7, 7], [0, 0, 0, 0, 0, 0, 0]),
  )

  var learner = taught_on_long_ladder(max_step)
  expect learner.next_levels(1) == [0]
  learner.set_opportunities(1_000_000, start)
  expect learner.next_levels(7) == up
  learner.set_opportunities(20, start)
  expect learner.next_levels(7) == down
}

test "the first offer goes straight to the level that's planned" {
  var learner = taught_on_long_ladder(1)
  learner.set_opportunities(1_000_000, start)
  expect learner.next_levels(1) == [7]
}

test "a price goes all the way to a target that's within five offers, though the plan changes" {
  var learner = taught_on_long_ladder(2)
  expect learner.next_levels(1) == [0]
  learner.set_opportunities(1_000_000, start)
  expect learner.next_levels(1) == [2]
  learner.set_opportunities(20, start)
  expect learner.next_levels(7) == [4, 6, 7, 5, 3, 1, 0]
}

test "each point's range is the middle 90% of the belief, to within a cell" {
  var learner = Learner(Terms { ..seats(5, 50), prices: [10] })
  learner.teach([50], 100)

  // These are the 5th and 95th percentiles of Beta(50.5, 50.5).
  point = learner.forecast(start).curve[0]
  expect 0.4184 - 0.008 <= point.low <= 0.4184
  expect 0.5816 <= point.high <= 0.5816 + 0.009

  // A quote's own offer is open, so these are the 5th of Beta(50.5, 51.5) and the 95th of
  // Beta(51.5, 50.5).
  quoted = must_quote(edit learner, start).forecast.curve[0]
  expect 0.4141 - 0.008 <= quoted.low <= 0.4141
  expect 0.5859 <= quoted.high <= 0.5859 + 0.009
}

// Half of the buyers pay 30, and a quarter pay 40. Of the 100 units, 40 are on offer at 30.
fn with_open_offers(opportunities: Size) -> Learner {
  var learner = Learner(Terms { ..seats(100, opportunities), prices: [30, 40] })
  learner.teach([1000, 500], 2000)
  for _ in 0..40 { _ = learner.book.add(0, 30, start) }
  learner
}

test "open offers lower the expected leftover once, by what they're still likely to take" {
  var learner = with_open_offers(20)

  // The buyers to come take 10 units, and the open offers 20 at first.
  (waited, leftover) = each((0m, 70.0), (5m, 80.0), (10m, 90.0))
  expect learner.forecast(start + waited).expected_leftover.is_near(leftover, 0.5)
}

test "open offers slow the pace once, by what they're still likely to take" {
  var learner = with_open_offers(250)

  // At first 80 units are spare, for 32% of the buyers, and that takes 28% of the offers at 30.
  (waited, cheaper_share) = each((0m, 0.28), (5m, 0.44), (10m, 0.6))
  plan = learner.forecast(start + waited).plan
  expect plan is Plan { cheaper: 0, dearer: 1, .. }
  expect plan.cheaper_share.is_near(cheaper_share, 0.03)
}

test "one offer that was made while the clock was ahead doesn't hide the silence of the rest" {
  var learner = Learner(Terms { ..seats(1000, 1000), prices: [10] })
  _ = must_offer(edit learner, start + 24h)
  for buyer in 0..100 {
    offer = must_offer(edit learner, start)
    if buyer < 20 { _ = learner.accept(offer, start) }
  }

  // There are 20 yeses, and each of the 80 silent buyers is nine tenths of a no.
  expect learner.forecast(start + 9m).curve[0].chance.is_near(20.5 / 93.0, 0.005)
}

test "offers are mixed in the plan's shares" {
  (waited, cheaper_share) = each((0m, 0.28), (5m, 0.44), (10m, 0.6))
  taught = with_open_offers(250)
  var cheaper = 0
  for seed in 0..1000 {
    var learner = Learner { ..taught, rng: random.new(seed) }
    if must_offer(edit learner, start + waited).price == 30 { cheaper += 1 }
  }

  expect (F64(cheaper) / 1000.0).is_near(cheaper_share, 0.05)
}

test "the plan weighs what a sale gains over leftover_value" {
  // 20 takes in the most. But over a value of 15, 30 gains the most, and over 30, 40 does.
  (leftover_value, price) = each((-100, 10), (0, 20), (15, 30), (30, 40), (50, 50))
  var learner = Learner(Terms { ..seats(1000, 10), leftover_value })
  learner.teach([950, 800, 450, 200, 50], 1000)
  expect must_offer(edit learner, start).price == price
}

test "no price below leftover_value is offered, though every other is refused" {
  var learner = Learner(Terms { ..seats(100, 50), leftover_value: each(11, 30, 50) }, each(0..4))
  for _ in 0..60 {
    Quote { offer, forecast } = must_quote(edit learner, start)
    expect offer.price >= learner.ladder.leftover_value
    expect forecast.curve[forecast.plan.cheaper].price >= learner.ladder.leftover_value
    learner.decline(offer, start)
  }
}

test "a margin is exact even when the prices are too large for a float" {
  base = 1 << 60
  terms = Terms { ..seats(1000, 10), prices: [base - 1, base + 1, base + 2], leftover_value: base }
  var learner = Learner(terms)
  learner.teach([900, 300, 250], 1000)
  expect must_offer(edit learner, start).price == base + 2
}

test "once the opportunities have run out, each offer is the one that the forecast plans" {
  expected = each(0, 3)
  var learner = Learner(Terms { ..seats(100, expected), max_step: 4 }, each(0..4))
  _ = learner.next_levels(expected)
  for minute in 0..30 {
    now = start + minute * 1m
    plan = learner.forecast(now).plan
    offer = must_offer(edit learner, now)
    expect offer.level == plan.cheaper and offer.level == plan.dearer
    if minute % 3 == 0 { _ = learner.accept(offer, now) }
  }
}

test "an offer is chosen by the same evidence that its forecast shows" {
  // Buyers at the top price are silent, and at some point that makes the lower one better.
  var learner = Learner(Terms { ..seats(100, 0), prices: [10, 25], lifetime: 100us })
  for _ in 0..10 { _ = learner.book.add(1, 25, start) }

  var levels = Set<Size>()
  for micros in 0..100 {
    var later = copy learner
    Quote { offer, forecast } = must_quote(edit later, start + micros * 1us)
    expect forecast == later.forecast(offer.made) and offer.level == forecast.plan.dearer
    levels.add(offer.level)
  }

  expect levels.size == 2
}

// Counts the seeds, of 400, whose next offer isn't the one that the forecast plans.
fn explorers(opportunities: Size) -> Int {
  var taught = Learner(seats(1_000_000, opportunities))
  taught.teach([4, 3, 2, 1, 1], 4)
  planned = taught.forecast(start).plan.dearer
  var count = 0
  for seed in 0..400 {
    var learner = Learner { ..taught, rng: random.new(seed) }
    if must_offer(edit learner, start).level != planned { count += 1 }
  }

  count
}

test "with the same answers, it explores less the fewer opportunities are left" {
  expect explorers(10_000) > explorers(10) > explorers(2) > explorers(0) == 0
}
