// Runs the package against simulated buyers, whose true curve it isn't told.
import offers { Learner, Quote, Terms }
import random
import ./helpers { at, must_quote, season, usual }

const seeds = 24

data Market { prices: List<Int>, chances: List<F64>, leftover_value: Int = 0 }

const gentle = Market { prices: [10, 20, 30, 40, 50, 60], chances: [0.9, 0.75, 0.6, 0.4, 0.2, 0.1] }
const cliff = Market { prices: [10, 20, 30, 40, 50, 60], chances: [0.8, 0.8, 0.8, 0.8, 0.05, 0.02] }

// The best price lies beyond a dip in earnings, four steps from a lesser peak.
const dip = Market { prices: [10, 20, 30, 40, 50, 60], chances: [0.9, 0.8, 0.4, 0.4, 0.4, 0.4] }

// Workers are paid from 1 to 5 for a task that's worth 8.
const tasks = Market {
  prices: [-5, -4, -3, -2, -1],
  chances: [0.8, 0.7, 0.45, 0.2, 0.05],
  leftover_value: -8,
}

// A sale to a market's buyers, who come evenly from minute 0 on. A buyer who accepts does so at
// once, and so does one who declines, unless noes are silent.
type Sale {
  market: Market,
  learner: Learner,
  buyers: random.Rng,
  time_between_buyers: Duration,
  has_silent_noes: Bool = false,

  // When the next buyer comes.
  now: Moment = at(0),

  // What the sales have made over `leftover_value`, and the price of each offer.
  gain: Int = 0,
  offered: List<Int> = [],
}

// The market's own prices and `leftover_value` take the place of those in `terms`.
fn Sale.new(market: Market, terms: Terms, seed: Int, time_between_buyers: Duration) -> Sale {
  priced = Terms { ..terms, prices: market.prices, leftover_value: market.leftover_value }
  Sale {
    market,
    learner: Learner(priced, seed),
    buyers: random.stream(seed, 1),
    time_between_buyers,
  }
}

fn Sale.serve_one(edit self) -> Quote? {
  now = @now
  @now += @time_between_buyers
  quote = try @learner.offer(now)
  @offered.push(quote.offer.price)

  if @buyers.chance(@market.chances[quote.offer.level]) {
    @gain += @learner.accept(quote.offer, now) - @market.leftover_value
  } else if not @has_silent_noes {
    @learner.decline(quote.offer, now)
  }

  quote
}

fn Sale.serve(edit self, buyers: Size) {
  for _ in 0..buyers { _ = @serve_one() }
}

fn Sale.leftover(self) -> Int { @learner.stock() - @learner.accepted() }

// Opens a sale with no season, to which one buyer comes each second.
fn Market.open(self, stock: Size, opportunities: Size, seed: Int) -> Sale {
  Sale(self, Terms { ..usual, stock, opportunities, lifetime: 1m, season: none }, seed, 1s)
}

// Runs such a sale to its end.
fn Market.run(self, stock: Size, opportunities: Size, seed: Int) -> Sale {
  var sale = @open(stock, opportunities, seed)
  sale.serve(opportunities)
  sale
}

// No seller can expect to gain more than this, even one who knows the curve and takes any step. It
// tries every way to share the opportunities between two levels, in whole percents.
fn Market.ideal_gain(self, stock: Size, opportunities: Size) -> F64 {
  var best = 0.0
  for dear in 0..@prices.size {
    for cheap in 0..=dear {
      for percent in 0..=100 {
        dear_demand = F64(opportunities * percent) / 100.0 * @chances[dear]
        cheap_demand = F64(opportunities * (100 - percent)) / 100.0 * @chances[cheap]
        dear_sales = min(dear_demand, F64(stock))
        cheap_sales = min(cheap_demand, F64(stock) - dear_sales)
        dear_gain = dear_sales * F64(@prices[dear] - @leftover_value)
        best = max(best, dear_gain + cheap_sales * F64(@prices[cheap] - @leftover_value))
      }
    }
  }

  best
}

fn Market.share_of_ideal(self, stock: Size, opportunities: Size) -> F64 {
  var total = 0
  for seed in 0..seeds { total += @run(stock, opportunities, seed).gain }
  F64(total) / F64(seeds) / @ideal_gain(stock, opportunities)
}

test "on average, 600 offers gain 90% of what a seller who knew the curve could" {
  set_time_limit(120s)
  expect each(gentle, cliff, dip, tasks).share_of_ideal(each(180, 600), 600) >= 0.9
}

test "scarce stock lasts nearly to the end, on a mix of two neighboring prices" {
  set_time_limit(120s)

  // A sale for 30% of the buyers lies between the 40% who pay 40 and the 20% who pay 50.
  sale = gentle.run(180, 600, each(0..seeds))
  expect sale.offered.size >= 570 and sale.leftover() <= 9
  for price in [40, 50] {
    expect sale.offered.count(offered => offered == price) >= 100
  }

  expect sale.offered.count(offered => offered is 40 | 50) >= 450
}

test "the forecast at halfway is near the leftover at the end" {
  set_time_limit(120s)
  var sale = cliff.open(each(300, 1000), 600, each(0..seeds))
  sale.serve(300)
  halfway = sale.serve_one() else panic("a unit is free")
  sale.serve(299)
  expect halfway.forecast.expected_leftover.is_near(F64(sale.leftover()), 30.0)
}

test "it explores early, and settles as time runs down" {
  set_time_limit(120s)
  offered = cliff.run(600, 600, each(0..seeds)).offered
  expect Set.of(offered[..100]).size >= 3
  expect offered[500..].all(price => price == 40)
}

test "the same seed gives the same offers, and another gives others" {
  expect gentle.run(20, 60, 1).offered == gentle.run(20, 60, 1).offered
  expect gentle.run(20, 60, 1).offered != gentle.run(20, 60, 2).offered
}

test "quick yeses and silent noes don't make a price look sure to sell" {
  // Half of the buyers accept at once, and the rest never answer.
  var learner = Learner(Terms { prices: [10], stock: 1000, opportunities: 1000, lifetime: 100s })
  for second in 0..200 {
    now = Moment.from_seconds(second)
    quote = must_quote(edit learner, now)
    if second % 2 == 0 { _ = learner.accept(quote.offer, now) }

    // The answers alone would say 1 at 100 seconds, and 2/3 at 200.
    if second >= 100 { expect 0.5 <= quote.forecast.curve[0].chance <= 0.68 }
    if second == 199 { expect quote.forecast.curve[0].chance <= 0.58 }
  }
}

// These have a season of 100 minutes, in which 600 buyers come if there's one every 10 seconds.
const seats = Terms { ..usual, stock: 180, opportunities: 600 }

test "a guess of twice or half the traffic still takes 7,400 of the ideal 7,800" {
  set_time_limit(120s)
  terms = Terms { ..seats, opportunities: each(1200, 300) }
  var takings = 0
  for seed in 0..seeds {
    var sale = Sale(gentle, terms, seed, 10s)
    sale.serve(600)
    takings += sale.gain
  }

  expect takings >= seeds * 7400
}

test "an offer is chosen as it is without a season, for one more opportunity than the count" {
  set_time_limit(120s)
  terms = Terms { ..seats, opportunities: each(1200, 300) }
  seed = each(0..3)
  var sale = Sale(gentle, terms, seed, 10s)
  var twin = Sale(gentle, Terms { ..terms, season: none }, seed, 10s)
  for _ in 0..600 {
    price = sale.serve_one()?.offer.price
    twin.learner.set_opportunities(sale.learner.opportunities + 1, twin.now)
    expect twin.serve_one()?.offer.price == price
  }
}

test "a sale that's told at 20 that it ends at 60 of 100 takes 5,200" {
  set_time_limit(120s)
  var takings = 0
  for seed in 0..seeds {
    var sale = Sale(gentle, seats, seed, 10s)
    sale.serve(120)
    expect sale.learner.move_close(at(60), at(20)) == at(60)
    sale.serve(240)
    takings += sale.gain
  }

  expect takings >= seeds * 5200
}

test "with silent noes and a quiet period to come, the forecast is within 10 of what's left" {
  set_time_limit(120s)
  terms = Terms { ..seats, season: season(0, [(30, 1), (100, 0)]) }
  var expected = 0.0, left = 0
  for seed in 0..seeds {
    var sale = Sale { ..Sale(gentle, terms, seed, 3s), has_silent_noes: true }
    sale.serve(300)
    expected += sale.learner.forecast(at(15)).expected_leftover
    sale.serve(300)
    left += sale.leftover()
  }

  expect (expected / F64(seeds)).is_near(F64(left) / F64(seeds), 10.0)
}
