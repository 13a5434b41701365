// Runs the package against simulated buyers, whose true curve it isn't told.
import offers { Forecast, Learner, Terms }
import random
import ./helpers { must_quote }

const seeds = 24

data Market { prices: List<Int>, chances: List<F64>, leftover_value: Int = 0 }

const gentle = Market { prices: [10, 20, 30, 40, 50, 60], chances: [0.9, 0.75, 0.6, 0.4, 0.2, 0.1] }
const cliff = Market { prices: [10, 20, 30, 40, 50, 60], chances: [0.8, 0.8, 0.8, 0.8, 0.05, 0.02] }

// The best price lies beyond a dip in earnings, four steps from a lesser peak.
const dip = Market { prices: [10, 20, 30, 40, 50, 60], chances: [0.9, 0.8, 0.4, 0.4, 0.4, 0.4] }

// Workers are paid from 1 to 5 for a task that's worth 8.
const tasks = Market {
  prices: [-5, -4, -3, -2, -1],
  chances: [0.8, 0.7, 0.45, 0.2, 0.05],
  leftover_value: -8,
}

data Season { gain: Int, leftover: Int, offered: List<Int>, halfway: Forecast }

// One buyer comes each second, and answers at once.
fn Market.run(self, stock: Size, opportunities: Size, seed: Int) -> Season {
  terms = Terms {
    prices: @prices,
    stock,
    opportunities,
    lifetime: 1m,
    leftover_value: @leftover_value,
  }

  var learner = Learner(terms, seed), buyers = random.stream(seed, 1)
  var gain = 0, offered = List<Int>(), halfway = learner.forecast(Moment.epoch())
  for second in 0..opportunities {
    now = Moment.from_seconds(second)
    quote = learner.offer(now) else continue
    offered.push(quote.offer.price)
    if second == opportunities / 2 { halfway = quote.forecast }

    if buyers.chance(@chances[quote.offer.level]) {
      gain += learner.accept(quote.offer, now) - @leftover_value
    } else {
      learner.decline(quote.offer, now)
    }
  }

  Season { gain, leftover: stock - learner.accepted(), offered, halfway }
}

// No seller can expect to gain more than this, even one who knows the curve and takes any step. It
// tries every way to share the opportunities between two levels, in whole percents.
fn Market.ideal_gain(self, stock: Size, opportunities: Size) -> F64 {
  var best = 0.0
  for dear in 0..@prices.size {
    for cheap in 0..=dear {
      for percent in 0..=100 {
        dear_demand = F64(opportunities * percent) / 100.0 * @chances[dear]
        cheap_demand = F64(opportunities * (100 - percent)) / 100.0 * @chances[cheap]
        dear_sales = min(dear_demand, F64(stock))
        cheap_sales = min(cheap_demand, F64(stock) - dear_sales)
        dear_gain = dear_sales * F64(@prices[dear] - @leftover_value)
        best = max(best, dear_gain + cheap_sales * F64(@prices[cheap] - @leftover_value))
      }
    }
  }

  best
}

fn Market.share_of_ideal(self, stock: Size, opportunities: Size) -> F64 {
  var total = 0
  for seed in 0..seeds { total += @run(stock, opportunities, seed).gain }
  F64(total) / F64(seeds) / @ideal_gain(stock, opportunities)
}

test "on average, 600 offers gain 90% of what a seller who knew the curve could" {
  set_time_limit(120s)
  expect each(gentle, cliff, dip, tasks).share_of_ideal(each(180, 600), 600) >= 0.9
}

test "scarce stock lasts nearly to the end, on a mix of two neighboring prices" {
  set_time_limit(120s)

  // A sale for 30% of the buyers lies between the 40% who pay 40 and the 20% who pay 50.
  season = gentle.run(180, 600, each(0..seeds))
  expect season.offered.size >= 570 and season.leftover <= 9
  for price in [40, 50] {
    expect season.offered.count(offered => offered == price) >= 100
  }

  expect season.offered.count(offered => offered is 40 | 50) >= 450
}

test "the forecast at halfway is near the leftover at the end" {
  set_time_limit(120s)
  season = cliff.run(each(300, 1000), 600, each(0..seeds))
  expect season.halfway.expected_leftover.is_near(F64(season.leftover), 30.0)
}

test "it explores early, and settles as time runs down" {
  set_time_limit(120s)
  offered = cliff.run(600, 600, each(0..seeds)).offered
  expect Set.of(offered[..100]).size >= 3
  expect offered[500..].all(price => price == 40)
}

test "the same seed gives the same offers, and another gives others" {
  expect gentle.run(20, 60, 1).offered == gentle.run(20, 60, 1).offered
  expect gentle.run(20, 60, 1).offered != gentle.run(20, 60, 2).offered
}

test "quick yeses and silent noes don't make a price look sure to sell" {
  // Half of the buyers accept at once, and the rest never answer.
  var learner = Learner(Terms { prices: [10], stock: 1000, opportunities: 1000, lifetime: 100s })
  for second in 0..200 {
    now = Moment.from_seconds(second)
    quote = must_quote(edit learner, now)
    if second % 2 == 0 { _ = learner.accept(quote.offer, now) }

    // The answers alone would say 1 at 100 seconds, and 2/3 at 200.
    if second >= 100 { expect 0.5 <= quote.forecast.curve[0].chance <= 0.68 }
    if second == 199 { expect quote.forecast.curve[0].chance <= 0.58 }
  }
}
