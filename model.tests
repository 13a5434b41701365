// Runs generated calls on the package and on a plain list of offers, and checks the spec's rules.
import ./offers {
  Forecast, Learner, NoWeightLeft, NotOpen, Offer, Period, Quote, Season, StockPromised, Terms,
}
import ./book { Evidence }
import ./curve { Belief, Estimate }
import ./pacing { Outlook, best_plan }

type Few = Int where 0 <= it <= 5
type Prices = List<i8> where 1 <= it.size <= 8
type Buyers = Int where 0 <= it <= 20
type Step = Int where 1 <= it <= 3

// The clock can jump either way, by up to twice an offer's lifetime.
type Jump = Int where -6 <= it <= 6

// How many seconds from now a new close is.
type Ahead = Int where -6 <= it <= 12

// A season's opening in seconds, and each period's length and weight.
type Periods = List<(Step, Few)> where 1 <= it.size <= 4 and it.any(period => period.1 > 0)
data Calendar { opens: Jump, periods: Periods }

type Field = id | level | price | made | expires

// An answer names an offer by how many have been made since.
type Call =
  | offer
  | accept(Few)
  | decline(Few)
  | answer_altered(Few, Field, Jump)
  | forecast
  | wait(Jump)
  | set_stock(Few)
  | set_opportunities(Few)
  | move_close(Ahead)

type State = open | accepted | closed

// A closed offer ended when it was declined, or else when it expired.
data Entry { offer: Offer, state: State, declined: Moment? = none }

fn Calendar.season(self) -> Season {
  opens = Moment.from_seconds(@opens)
  var ends = opens, periods = List<Period>()
  for (length, weight) in @periods {
    ends += length * 2s
    periods.push(Period { ends, weight })
  }

  Season { opens, periods }
}

// A season's opening, the close that stands, and the time that its offers expire by.
data Hours { opens: Moment, closes: Moment, deadline: Moment }

fn planned_hours(terms: Terms) -> Hours? {
  season = try terms.season
  closes = try season.periods.last()?.ends
  Hours { opens: season.opens, closes, deadline: closes }
}

fn is_open(hours: Hours?, now: Moment) -> Bool {
  if hours is some(Hours { opens, closes, .. }) { opens <= now < closes } else { true }
}

// What's happened since the opportunities were last given.
data Guess { count: Int, since: Moment? = none, until: Moment? = none, visitors: Int = 0 }

// The weight of the second that starts at this time, in twelfths. Each period lasts 2, 4 or 6.
fn weight_at(season: Season, second: Moment) -> Int {
  var starts = season.opens
  for period in season.periods {
    if starts <= second < period.ends {
      return period.weight * 12 / (period.ends - starts).seconds()
    }

    starts = period.ends
  }

  0
}

// No generated season is longer than this.
fn seconds_from(opens: Moment) -> List<Moment> { List.filled_by(24, n => opens + n * 1s) }

// The seconds from now to the close that have some weight, or none if there's no season.
fn busy_seconds(terms: Terms, hours: Hours?, now: Moment) -> Int? {
  season = try terms.season
  seconds_from(season.opens).count(second => {
    second >= now and is_open(hours, second) and weight_at(season, second) > 0
  })
}

fn Guess.share_at(self, season: Season, now: Moment) -> F64 {
  covered = seconds_from(season.opens).filter(second => {
    second >= (@since else season.opens) and not (@until is some(until) and second >= until)
  })

  total = covered.sum(second => weight_at(season, second))
  passed = covered.filter(second => second < now).sum(second => weight_at(season, second))
  if total == 0 { 1.0 } else { F64(passed) / F64(total) }
}

fn Guess.count_at(self, season: Season, closes: Moment, now: Moment) -> Int {
  (s, c) = (@share_at(season, now), @share_at(season, closes))

  // The nudge rounds up a half that the floats have left just short.
  exact = (F64(@visitors) + F64(@count) / 10.0) * max(c - s, 0.0) / (s + 0.1)
  (exact + 1e-9).round().to_int() else panic("it's small")
}

fn expire(edit entries: List<Entry>, now: Moment) {
  for edit entry in entries {
    if entry.state == :open and entry.offer.expires <= now { entry.state = :closed }
  }
}

fn promised(entries: [Entry]) -> Int { entries.count(entry => entry.state != :closed) }

fn alter(offer: Offer, field: Field, change: Int) -> Offer {
  match field {
    :id => Offer { ..offer, id: offer.id + change }
    :level => Offer { ..offer, level: (offer.level + change).abs() }
    :price => Offer { ..offer, price: offer.price + change }
    :made => Offer { ..offer, made: offer.made + change * 1s }
    :expires => Offer { ..offer, expires: offer.expires + change * 1s }
  }
}

fn check_quote(quote: Quote, entries: [Entry], terms: Terms, hours: Hours?, now: Moment) {
  // A price's level is the count of different prices below it.
  level = Set.of(terms.prices.filter(price => price < quote.offer.price)).size
  expect terms.prices.has(quote.offer.price) and quote.offer.level == level
  expect quote.offer.price >= terms.leftover_value
  expect quote.offer.made == now
  expect quote.offer.expires == min(now + terms.lifetime, hours?.deadline else now + terms.lifetime)
  expect entries.all(entry => entry.offer.id != quote.offer.id)
  if entries.last() is some(previous) {
    expect (level - previous.offer.level).abs() <= terms.max_step
  }
}

fn evidence_at(price: Int, entries: [Entry], now: Moment) -> Evidence {
  here = entries.filter(entry => entry.offer.price == price)
  open = here.filter(entry => entry.state == :open)

  // The waits of equally long lives are added up first, so that the sum is rounded as the book's
  // is.
  silent = [1s, 2s, 3s].sum(life => {
    alike = open.filter(entry => entry.offer.expires - entry.offer.made == life)
    alike.sum(entry => max(now - entry.offer.made, 0s).float_seconds()) / life.float_seconds()
  })

  Evidence {
    yeses: F64(here.count(entry => entry.state == :accepted)),
    noes: F64(here.count(entry => entry.state == :closed)) + silent,
    undecided: F64(open.size) - silent,
  }
}

// Returns the fit that there would be if every open offer ended in this state.
fn fit_after(ending: State, prices: [Int], entries: [Entry], now: Moment) -> List<Estimate> {
  ended = entries.map(entry => if entry.state == :open {
    Entry { ..entry, state: ending }
  } else {
    entry
  })

  Belief(prices.map(price => evidence_at(price, ended, now))).estimates()
}

// The times that a unit can still be offered, or none if nothing limits them.
fn tries_left(entries: [Entry], terms: Terms, hours: Hours?, now: Moment) -> F64? {
  left = try busy_seconds(terms, hours, now)
  waits = entries.filter(entry => entry.state == :closed).map(entry => {
    max(((entry.declined else entry.offer.expires) - entry.offer.made).float_seconds(), 0.0)
  })

  wait = if waits.is_empty() {
    terms.lifetime.float_seconds()
  } else {
    waits.sum() / F64(waits.size)
  }

  if wait == 0.0 { return none }
  max(F64(left) / wait, 1.0)
}

// `terms` has the stock and the opportunities as they are now. The fit, the plan and the leftover
// each have a slow version in their own tests, so this checks that they're given the right facts.
fn check_forecast(forecast: Forecast, entries: [Entry], terms: Terms, hours: Hours?, now: Moment) {
  points = forecast.curve
  prices = Set.of(terms.prices).keys().sorted()
  expect points.map(point => point.price) == prices
  expect points.all(a => points.all(b => a.price >= b.price or a.chance >= b.chance))

  evidence = prices.map(price => evidence_at(price, entries, now))
  expect points.map(point => point.chance) == Belief(evidence).estimates().map(fit => fit.chance)

  if_no = fit_after(:closed, prices, entries, now)
  if_yes = fit_after(:accepted, prices, entries, now)
  for level, point in points {
    held = [
      point.chance,
      if_no[level].low,
      if_no[level].high,
      if_yes[level].low,
      if_yes[level].high,
    ]
    expect held.min() == point.low and held.max() == point.high
  }

  unsold = terms.stock - entries.count(entry => entry.state == :accepted)
  outlook = Outlook { unsold, opportunities: terms.opportunities, evidence }
  chances = points.map(point => point.chance)

  // This is given no floor, since leaving out the prices that lose should never change the plan.
  margins = prices.map(price => F64(price - terms.leftover_value))
  expect forecast.plan == best_plan(margins, chances, outlook.pace(chances))

  plan = forecast.plan
  by_demand = outlook.expected_leftover(chances, plan)
  if tries_left(entries, terms, hours, now) is some(tries) {
    chance =
      chances[plan.dearer] + plan.cheaper_share * (chances[plan.cheaper] - chances[plan.dearer])
    by_time = F64(unsold) * (1.0 - chance).pow(tries)
    expect forecast.expected_leftover.is_near(max(by_demand, by_time), 1e-12)
  } else {
    expect forecast.expected_leftover == by_demand
  }

  expect 0.0 <= forecast.expected_leftover <= F64(unsold)
}

fn check_move(
  edit learner: Learner,
  edit hours: Hours?,
  entries: [Entry],
  wanted: Moment,
  now: Moment,
) {
  edit standing = hours else {
    expect learner.move_close(wanted, now) fails :no_season
    return
  }

  if wanted > standing.closes {
    expect learner.move_close(wanted, now) fails :later_than_close
  } else if wanted <= standing.opens {
    expect learner.move_close(wanted, now) fails :not_after_opening
  } else {
    counted = if wanted < now { now } else { wanted }
    var answer = counted
    for entry in entries {
      if entry.state == :open { answer = max(answer, entry.offer.expires) }
    }

    if counted < standing.closes { standing.closes = counted }
    if answer < standing.deadline { standing.deadline = answer }
    expect learner.move_close(wanted, now) == standing.deadline
  }
}

test "any calls keep the rules" (
  prices: Prices,
  max_step: Step,
  units: Few,
  buyers: Buyers,
  leftover_value: i8,
  calendar: Calendar,
  seed: Int,
  calls: List<Call>,
) {
  terms = Terms {
    prices: prices.map(price => Int(price)),
    stock: units,
    opportunities: buyers,
    lifetime: 3s,
    max_step,
    leftover_value: min(leftover_value, prices.max() else panic("there's a price")),
  }

  check_calls(terms, seed, calls)
  check_calls(Terms { ..terms, season: calendar.season() }, seed, calls)
}

fn check_calls(take terms: Terms, seed: Int, calls: [Call]) {
  var learner = Learner(terms, seed), entries = List<Entry>(), now = Moment.epoch()
  var guess = Guess { count: terms.opportunities }
  var hours = planned_hours(terms)
  for call in calls {
    if call is :offer | :forecast and terms.season is some(season) and hours is some(standing) {
      if call is :offer and is_open(hours, now) { guess.visitors += 1 }
      terms.opportunities = guess.count_at(season, standing.closes, now)
    }

    match call {
      :offer => {
        expire(edit entries, now)
        if terms.season is none { terms.opportunities = max(terms.opportunities - 1, 0) }
        made = learner.offer(now)
        expect (made is not none) == (promised(entries) < terms.stock and is_open(hours, now))
        if made is some(quote) {
          check_quote(quote, entries, terms, hours, now)
          entries.push(Entry { offer: quote.offer, state: :open })
          check_forecast(quote.forecast, entries, terms, hours, now)
        }
      }
      :accept(back) | :decline(back) => {
        edit entry = entries.get(entries.size - 1 - back) else {
          unmade = Offer {
            id: -back,
            level: 0,
            price: terms.prices[0],
            made: now,
            expires: now + 3s,
          }

          expect learner.accept(unmade, now) fails NotOpen { .. }
          continue
        }

        offer = entry.offer
        id = offer.id
        if entry.state != :open or now >= offer.expires {
          if call is :decline(_) { expect learner.decline(offer, now) fails NotOpen { id } }
          expect learner.accept(offer, now) fails NotOpen { id }
          expect learner.decline(offer, now) fails NotOpen { id }
          if entry.state == :open { entry.state = :closed }
        } else if call is :accept(_) {
          expect learner.accept(offer, now) == offer.price
          entry.state = :accepted
        } else {
          learner.decline(offer, now)
          entry.declined = now
          entry.state = :closed
        }
      }
      :answer_altered(back, field, change) => {
        entry = entries.get(entries.size - 1 - back) else continue
        altered = alter(entry.offer, field, change)

        // A change of 0 gives a real offer, and another id can too.
        if entries.any(other => other.offer == altered) { continue }
        expect learner.accept(altered, now) fails NotOpen { id: altered.id }
        expect learner.decline(altered, now) fails NotOpen { id: altered.id }
      }
      :forecast => {
        var seen = copy entries
        expire(edit seen, now)
        check_forecast(learner.forecast(now), seen, terms, hours, now)
      }
      :wait(seconds) => now += seconds * 1s
      :set_stock(wanted) => {
        expire(edit entries, now)
        if wanted < promised(entries) {
          count = promised(entries)
          expect learner.set_stock(wanted, now) fails StockPromised { promised: count }
        } else {
          learner.set_stock(wanted, now)
          terms.stock = wanted
        }
      }
      :set_opportunities(count) => {
        if count > 0 and busy_seconds(terms, hours, now) == 0 {
          expect learner.set_opportunities(count, now) fails NoWeightLeft {}
        } else {
          learner.set_opportunities(count, now)
          terms.opportunities = count
          guess = Guess { count, since: now, until: hours?.closes }
        }
      }
      :move_close(seconds) => check_move(edit learner, edit hours, entries, now + seconds * 1s, now)
    }

    expect promised(entries) <= terms.stock
    expect learner.stock() == terms.stock and learner.opportunities == terms.opportunities
    expect learner.open() == entries.count(entry => entry.state == :open)
    expect learner.accepted() == entries.count(entry => entry.state == :accepted)
  }
}
