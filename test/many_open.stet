// Runs the package at its real size, with 100,000 offers open at once, with and without a season.
import offers { Learner, Offer, Period, Season, Terms }

const stock = 100_000
const start = Moment.from_seconds(1_800_000_000)

fn check(holds: Bool, rule: Str) {
  if not holds { panic("broken: {rule}") }
}

// Returns the time for an offer and its refusal. It's the best of several batches, so that a busy
// machine doesn't count.
fn time_per_offer(edit learner: Learner, now: Moment) -> Duration {
  var best = 1h
  for _ in 0..20 {
    began = Clock.monotonic()
    for _ in 0..100 {
      quote = learner.offer(now) else panic("a unit is free")
      learner.decline(quote.offer, now)
    }

    best = min(best, (Clock.monotonic() - began) / 100)
  }

  best
}

fn time_per_forecast(edit learner: Learner, now: Moment) -> Duration {
  var best = 1h
  for _ in 0..200 {
    began = Clock.monotonic()
    _ = learner.forecast(now)
    best = min(best, Clock.monotonic() - began)
  }

  best
}

fn run(title: Str, terms: Terms, early_close: Moment? = none) {
  var learner = Learner(terms)
  if early_close is some(closes) {
    check(learner.move_close(closes, start) == closes, "with no offer open, the close moves")
  }

  with_few = time_per_offer(edit learner, start)
  with_none = time_per_forecast(edit learner, start)

  var open = List<Offer>()
  for n in 0..stock {
    quote = learner.offer(start + n * 1ms) else panic("a unit is free")
    open.push(quote.offer)
  }

  now = start + 10m
  check(learner.offer(now) is none, "there's no offer beyond the stock")
  learner.decline(open[0], now)
  with_many = time_per_offer(edit learner, now)
  Console.print("{title}, an offer takes {with_few} with one open, and {with_many} with {stock}")
  check(with_many <= with_few * 4, "open offers don't slow the next one down")
  check(time_per_forecast(edit learner, now) <= with_none * 4, "they don't slow a forecast down")

  if terms.season is not none {
    check(learner.move_close(now, now) == open[stock - 1].expires, "no offer is cut short")
    check(learner.offer(now) is none, "there's no offer after the close")
  }

  for n in 1..stock by 2 {
    check(learner.accept(open[n], now) == open[n].price, "an open offer keeps its price")
  }

  ahead = learner.forecast(start + 2h)
  check(learner.open() == stock / 2 - 1, "a forecast closes no offer")
  learner.set_stock(stock, start + 2h)
  check(learner.forecast(start + 2h) == ahead, "a forecast counts the expired offers as noes")
  check(learner.open() == 0 and learner.accepted() == stock / 2, "the rest expire")
}

fn main() {
  terms = Terms { prices: [20, 30, 40], stock, opportunities: 2 * stock, lifetime: 1h }
  run("With no season", terms)

  // It closes after half a lifetime, so each open offer has a life of its own length.
  periods = List.filled_by(100_000, n => Period { ends: start + (n + 1) * 18ms, weight: n % 3 })
  in_season = Terms { ..terms, season: Season { opens: start, periods } }
  run("In a season", in_season)
  run("With an early close", in_season, start + 20m)
}
