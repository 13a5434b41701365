// Runs generated calls on the package and on a plain list of offers, and checks the spec's rules.
import offers { Learner, NotOpen, Offer, Quote, StockPromised, Terms }

type Few = Int where 0 <= it <= 5
type Prices = List<i8> where 1 <= it.size <= 8
type Step = Int where 1 <= it <= 3

// The clock can jump either way, by up to twice an offer's lifetime.
type Jump = Int where -6 <= it <= 6

// An answer names an offer by how many have been made since.
type Call =
  | offer
  | accept(Few)
  | decline(Few)
  | forecast
  | wait(Jump)
  | set_stock(Few)
  | set_opportunities(Few)

type State = open | accepted | closed
data Entry { offer: Offer, state: State }

fn expire(edit entries: List<Entry>, now: Moment) {
  for edit entry in entries {
    if entry.state == :open and entry.offer.expires <= now { entry.state = :closed }
  }
}

fn promised(entries: [Entry]) -> Int { entries.count(entry => entry.state != :closed) }

fn check_quote(quote: Quote, entries: [Entry], terms: Terms, now: Moment) {
  // A price's level is the count of different prices below it.
  level = Set.of(terms.prices.filter(price => price < quote.offer.price)).size
  expect terms.prices.has(quote.offer.price) and quote.offer.level == level
  expect quote.offer.expires == now + terms.lifetime
  expect entries.all(entry => entry.offer.id != quote.offer.id)
  if entries.last() is some(previous) {
    expect (level - previous.offer.level).abs() <= terms.max_step
  }

  curve = quote.forecast.curve
  expect curve.map(point => point.price) == Set.of(terms.prices).keys().sorted()
  expect curve.all(a => curve.all(b => a.price >= b.price or a.chance >= b.chance))
}

test "any calls keep the rules" (
  prices: Prices,
  max_step: Step,
  units: Few,
  seed: Int,
  calls: List<Call>,
) {
  terms = Terms {
    prices: prices.map(price => Int(price)),
    stock: units,
    opportunities: 20,
    lifetime: 3s,
    max_step,
    leftover_value: -128,
  }

  var learner = Learner(terms, seed), entries = List<Entry>()
  var stock: Int = units, opportunities = 20, now = Moment.epoch()
  for call in calls {
    match call {
      :offer => {
        expire(edit entries, now)
        opportunities = max(opportunities - 1, 0)
        made = learner.offer(now)
        expect (made is not none) == (promised(entries) < stock)
        if made is some(quote) {
          check_quote(quote, entries, terms, now)
          unsold = stock - entries.count(entry => entry.state == :accepted)
          expect 0.0 <= quote.forecast.expected_leftover <= F64(unsold)
          entries.push(Entry { offer: quote.offer, state: :open })
        }
      }
      :accept(back) | :decline(back) => {
        edit entry = entries.get(entries.size - 1 - back) else {
          expect learner.accept(-back, now) fails NotOpen { .. }
          continue
        }

        id = entry.offer.id
        if entry.state != :open or now >= entry.offer.expires {
          expect learner.accept(id, now) fails NotOpen { id }
          expect learner.decline(id, now) fails NotOpen { id }
        } else if call is :accept(_) {
          expect learner.accept(id, now) == entry.offer.price
          entry.state = :accepted
        } else {
          learner.decline(id, now)
          entry.state = :closed
        }
      }
      :forecast => {
        expire(edit entries, now)
        _ = learner.forecast(now)
      }
      :wait(seconds) => now += seconds * 1s
      :set_stock(wanted) => {
        expire(edit entries, now)
        if wanted < promised(entries) {
          count = promised(entries)
          expect learner.set_stock(wanted, now) fails StockPromised { promised: count }
        } else {
          learner.set_stock(wanted, now)
          stock = wanted
        }
      }
      :set_opportunities(count) => {
        learner.set_opportunities(count)
        opportunities = count
      }
    }

    expect promised(entries) <= stock
    expect learner.stock() == stock and learner.opportunities == opportunities
    expect learner.open() == entries.count(entry => entry.state == :open)
    expect learner.accepted() == entries.count(entry => entry.state == :accepted)
  }
}
