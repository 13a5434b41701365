// Learns what price or incentive to offer from yes-or-no answers, and paces a limited stock.
//
//     terms = Terms { prices: [20, 30, 40], stock: 50, opportunities: 400, lifetime: 10m }
//     var seats = Learner(terms)
//     quote = seats.offer(now) else return  // There's none if no seat is free.
//     price = seats.accept(quote.offer, now)
//
// An incentive is a negative price. The package uses no clock: each call is told the time.

pub module

import random
import ./book { Book, Snapshot }
import ./course { Course, choose_target }
import ./curve { Belief, Estimate, estimates_from }
import ./forecasting { describes, just_holds, make_forecast }
import ./ladder { Ladder }
import ./pacing { Outlook, keeps_to }
import ./schedule { Schedule }
import ./terms { can_work, check_terms }
import ./traffic { Traffic }

pub type Terms = terms.Terms
pub type BadTerms = terms.BadTerms
pub type Chance = curve.Chance
pub type Count = traffic.Count
pub type Offer = book.Offer
pub type NotOpen = book.NotOpen
pub type StockPromised = book.StockPromised
pub type NoWeightLeft = traffic.NoWeightLeft
pub type BadClose = schedule.BadClose
pub type Point = forecasting.Point
pub type Forecast = forecasting.Forecast
pub type Plan = pacing.Plan
pub type Period = schedule.Period
pub type Season = schedule.Season

// An offer, and the forecast just after it was made.
pub data Quote { offer: Offer, forecast: Forecast }

pub type Learner {
  ladder: Ladder,
  book: Book,
  rng: random.Rng,
  traffic: Traffic?,

  // There's none until the first offer.
  course: Course? = none,

  // With a season, each request for an offer or a forecast works this out afresh.
  pub readonly opportunities: Count,
}
  claim @book.levels() == @ladder.prices.size

  // A sale with a season has four times that mark its end. They're all the same at first.
  // - `ends` is the end of the last period. It never moves.
  // - `closes` is the close, when offers and visitors stop. `move_close` brings it forward.
  // - `deadline` is the time that every offer expires by, which `move_close` returns. An open offer
  //   can hold it past the close.
  // - `until` is the end of the time that the guess covers, which was the close when it was given.
  claim if @traffic is some(traffic) {
    periods = traffic.schedule.season.periods
    (ends, closes) = (periods[periods.size - 1].ends, traffic.schedule.closes)
    @deadline() is some(deadline) and closes <= deadline <= ends and closes <= traffic.until <= ends
  } else {
    @deadline() is none
  }

  claim @ladder.can_offer(@ladder.prices.size - 1)
  claim if @course is some(course) {
    @ladder.can_offer(course.level) and @ladder.can_offer(course.target)
  }
  claim every _, offer in @book.open {
    @ladder.can_offer(offer.level) and offer.price == @ladder.prices[offer.level]
  }
  claim every pub method {
    @ladder == old @ladder
      and @book.lifespan.lifetime == old @book.lifespan.lifetime
      and @season() == old @season()
  }

  // Only `offer` makes an offer, moves the price or draws a random number.
  claim every pub method except [offer] {
    @book.last_id == old @book.last_id and @course == old @course and identical(@rng, old @rng)
  }
  claim every pub method except [offer, forecast, set_opportunities, move_close] {
    @opportunities == old @opportunities and identical(@traffic, old @traffic)
  }

  // Only these may close an offer, or change the stock or what's been learned.
  claim every pub method except [offer, accept, decline, set_stock, move_close] {
    identical(@book, old @book)
  }
  claim every pub method except [accept] { @accepted() == old @accepted() }
  claim every pub method except [set_stock] { @stock() == old @stock() }
  claim every pub method except [move_close] {
    @close() == old @close() and @deadline() == old @deadline()
  }

  // No call alters an open offer, and no id is used again once its offer has closed.
  claim every pub method {
    @book.last_id >= old @book.last_id and every id, offer in @book.open {
      id > old @book.last_id or (old @book.open).get(id) == offer
    }
  }

// Starts a learner that has had no answers. The same terms, seed and calls always give the same
// offers.
pub fn Learner.new(terms: Terms, seed: Int = 0) -> Learner fails BadTerms {
  claim succeeds == can_work(terms)
  claim if succeeds {
    result.ladder.prices.all(price => terms.prices.has(price))
      and terms.prices.all(price => result.ladder.prices.has(price))
      and result.ladder.max_step == terms.max_step
      and result.book.lifespan.lifetime == terms.lifetime
      and result.ladder.leftover_value == terms.leftover_value
      and result.season() == terms.season
      and result.close() == terms.season?.periods.last()?.ends
      and result.deadline() == result.close()
      and result.opportunities == terms.opportunities
      and result.stock() == terms.stock
      and result.open() == 0
      and result.accepted() == 0
      and result.course is none
  }

  claim if succeeds and result.traffic is some(traffic) {
    traffic.guess == terms.opportunities
      and traffic.visitors == 0
      and traffic.since == traffic.schedule.season.opens
      and traffic.until == result.close()
  }

  check_terms(terms)
  ladder = Ladder(terms.prices, terms.max_step, terms.leftover_value)
  traffic = terms.season.map(season => Traffic(Schedule(season), terms.opportunities))
  deadline = traffic?.schedule.closes
  Learner {
    book: Book(terms.stock, ladder.prices.size, terms.lifetime, deadline),
    ladder,
    rng: random.new(seed),
    traffic,
    opportunities: terms.opportunities,
  }
}

// Makes an offer and holds a unit for it, or returns none if every unit is sold or held or the
// season isn't open. Either way, it uses up one opportunity, or with a season, counts them afresh.
pub fn Learner.offer(edit self, now: Moment) -> Quote? {
  claim if result is some(Quote { offer, forecast }) {
    seen = @book.snapshot(now)
    offer.price == @ladder.prices[offer.level]
      and @course?.level == offer.level
      and offer.id == old @book.last_id + 1
      and offer.id == @book.last_id
      and @book.open.get(offer.id) == offer
      and offer.made == now
      and offer.expires
        == min(now + @book.lifespan.lifetime, @deadline() else now + @book.lifespan.lifetime)
      and describes(forecast.curve, @ladder)
      and just_holds(
        forecast.curve,
        estimates_from(seen.if_declined),
        estimates_from(seen.if_accepted),
      )
      and keeps_to(forecast.plan, @ladder)
  } else {
    @course == old @course
      and @book.last_id == old @book.last_id
      and (@open() + @accepted() == @stock() or @is_out_of_season(now))
  }

  claim if @is_out_of_season(now) { result is none }

  // Nothing is ever offered at a loss, not even on the way to another price.
  claim if result is some(quote) { quote.offer.price >= @ladder.leftover_value }

  claim if result is some(quote) and old @course is some(before) {
    (quote.offer.level - before.level).abs() <= @ladder.max_step
  }

  // The price heads for its target by whole steps. It keeps that target until it gets there or has
  // followed it for five offers, and then the next offer chooses afresh. The comment on
  // `max_offers_on_target` says why this spells out the 5.
  claim if result is not none and @course is some(after) {
    after.is_step_from((old @course)?.level, @ladder.max_step)
  }

  claim if result is not none and @course is some(after) {
    if old @course is some(before) and before.level != before.target and before.offers != 5 {
      after.target == before.target and after.offers == before.offers + 1
    } else {
      after.offers == 1 and any choose_target returned chosen { after.target == chosen }
    }
  }

  claim if @season() is none { @opportunities == max(old @opportunities - 1, 0) }
  claim @counts_request(old self, now, if @is_out_of_season(now) { 0 } else { 1 })
  claim @closes_just_the_expired(old self, now)

  // Only an offer that's still running keeps a unit from the next buyer.
  claim if result is none {
    every _, offer in @book.open { now < offer.expires }
  }

  @book.expire(now)
  opportunities = @count_request(now)
  if @book.free() == 0 or not @is_open(now) { return none }

  evidence = @book.snapshot(now).evidence
  belief = Belief(evidence)
  estimates = belief.estimates()
  course = if @course is some(kept) and not kept.needs_target() {
    kept.next(@ladder)
  } else {
    outlook = Outlook { unsold: @book.unsold(), opportunities, evidence }
    target = choose_target(@ladder, outlook, belief, estimates, @book.last_id, edit @rng)
    Course(@ladder, @course?.level, target)
  }

  @course = course
  offer = @book.add(course.level, @ladder.prices[course.level], now)
  Quote { offer, forecast: @forecast_from(estimates, @book.snapshot(now), now) }
}

// Records a yes, and returns the price that was offered. Every field has to match an open offer, or
// nothing changes. If it matches but it's too late, the offer closes as a no.
pub fn Learner.accept(edit self, offer: Offer, now: Moment) -> Int fails NotOpen {
  spec was_open = (old @book.open).get(offer.id) == offer

  claim succeeds == (was_open and now < offer.expires)

  // Whatever a buyer is told is final, so no later call can sell this offer.
  claim if was_open { not @book.open.has(offer.id) } else { identical(self, old self) }

  // A buyer pays the price that they were shown.
  claim if succeeds { result == offer.price }

  // Nothing is sold at or after the deadline, which is never later than the season's end.
  claim if succeeds and @deadline() is some(deadline) { now < deadline }

  claim @accepted() == old @accepted() + if succeeds { 1 } else { 0 }
  claim every other: Int {
    other == offer.id or @book.open.get(other) == (old @book.open).get(other)
  }

  @book.answer(offer, true, now)
  offer.price
}

// Records a no, which frees the offer's unit. An offer that's left to expire counts as a no too.
pub fn Learner.decline(edit self, offer: Offer, now: Moment) fails NotOpen {
  spec was_open = (old @book.open).get(offer.id) == offer

  claim succeeds == (was_open and now < offer.expires)
  claim if was_open { not @book.open.has(offer.id) } else { identical(self, old self) }
  claim every other: Int {
    other == offer.id or @book.open.get(other) == (old @book.open).get(other)
  }

  @book.answer(offer, false, now)
}

// Returns the forecast for any time, in which an offer that has expired by then counts as a no. It
// closes no offer and uses no opportunity. With a season, it first counts the opportunities afresh.
pub fn Learner.forecast(edit self, now: Moment) -> Forecast {
  claim describes(result.curve, @ladder) and keeps_to(result.plan, @ladder)
  claim just_holds(
    result.curve,
    estimates_from(@book.snapshot(now).if_declined),
    estimates_from(@book.snapshot(now).if_accepted),
  )
  claim if @season() is none { @opportunities == old @opportunities }
  claim identical(self, Learner { ..old self, opportunities: @opportunities })
  claim @counts_request(old self, now, 0)

  if @traffic is some(traffic) { @opportunities = traffic.opportunities_at(now) }
  seen = @book.snapshot(now)
  @forecast_from(estimates_from(seen.evidence), seen, now)
}

// Changes how many more times you expect to call `offer`. With a season, it's a fresh guess for the
// weight from `now` to the close, and the visitors so far are forgotten. If there's no such weight,
// a guess above 0 is refused.
pub fn Learner.set_opportunities(edit self, opportunities: Size, now: Moment) fails NoWeightLeft {
  claim fails
    == (opportunities > 0
      and old @traffic is some(before)
      and not before.schedule.has_weight_left(now))
  claim if fails { identical(self, old self) } else { @opportunities == opportunities }
  claim if succeeds and @traffic is some(after) {
    after.guess == opportunities
      and after.visitors == 0
      and after.since == now
      and after.until == @close()
  }

  // A guess that's taken isn't lost: it's the count for the present time.
  claim if succeeds and @traffic is some(after) { after.opportunities_at(now) == opportunities }

  if edit @traffic is some(traffic) { traffic.revise(opportunities, now) }
  @opportunities = opportunities
}

// Changes the stock, which includes the units that have been sold. What's been learned is kept.
pub fn Learner.set_stock(edit self, stock: Size, now: Moment) fails StockPromised {
  claim fails == (stock < @open() + @accepted())
  claim @stock() == if succeeds { stock } else { old @stock() }
  claim @closes_just_the_expired(old self, now)

  @book.expire(now)
  @book.set_stock(stock)
}

// Brings the season's close forward, and returns the deadline, which every offer expires by. That's
// later than `closes` if an open offer expires later, since its buyer was promised the price until
// then. A close that's past counts as `now`, but neither the close nor the deadline ever moves
// later.
pub fn Learner.move_close(edit self, closes: Moment, now: Moment) -> Moment fails BadClose {
  // Whether the seller can close never depends on the clock.
  claim if @season() is some(season) and old @close() is some(stood) {
    if closes > stood {
      fails :later_than_close
    } else if closes <= season.opens {
      fails :not_after_opening
    } else {
      succeeds
    }
  } else {
    fails :no_season
  }

  // The sale ends when the seller said, whatever is open. `offer` and the count go by this close.
  claim if succeeds {
    old @close() is some(stood) and @close() == min(max(closes, now), stood)
  }

  claim if fails { identical(self, old self) }

  // No buyer loses an offer or any of its time, and only that can hold the deadline back.
  claim identical(@book.open, old @book.open)
  claim if succeeds and old @deadline() is some(before) {
    earliest = min(max(closes, now), before)
    @deadline() == result
      and earliest <= result <= before
      and (every _, offer in @book.open { offer.expires <= result })
      and (result == earliest or any _, offer in @book.open { offer.expires == result })
  }

  // It's no visitor and leaves the count as it reads, and the guess covers the time that it did.
  claim @opportunities == old @opportunities
  claim if @traffic is some(after) and old @traffic is some(before) {
    after.guess == before.guess
      and after.visitors == before.visitors
      and after.since == before.since
      and after.until == before.until
  }

  edit traffic = @traffic else fail :no_season
  traffic.move_close(closes, now)
  @book.move_deadline(max(closes, now))
}

pub fn Learner.stock(self) -> Size { @book.stock }

// The count of offers that have been accepted.
pub fn Learner.accepted(self) -> Size { @book.accepted }

// The count of open offers. One that has expired is counted until it's answered, or until the next
// `offer` or `set_stock`.
pub fn Learner.open(self) -> Size { @book.open.size }

// Without a season, a sale is always open.
fn Learner.is_open(self, now: Moment) -> Bool { @traffic?.schedule.is_open(now) else true }

// Leaves `opportunities` as the count after this request for an offer. Returns the count before it,
// which is what its offer is chosen for.
fn Learner.count_request(edit self, now: Moment) -> Count {
  if edit @traffic is some(traffic) {
    @opportunities = traffic.visit(now)
    return @opportunities + 1
  }

  // More opportunities may come than were expected.
  expected = @opportunities
  if expected > 0 { @opportunities -= 1 }
  expected
}

fn Learner.forecast_from(self, estimates: [Estimate], seen: Snapshot, now: Moment) -> Forecast {
  proved require estimates.size == seen.evidence.size

  outlook = Outlook {
    unsold: @book.unsold(),
    opportunities: @opportunities,
    evidence: seen.evidence,
  }

  make_forecast(@ladder, estimates, seen, outlook, @traffic?.schedule.busy_time_left(now))
}

spec fn Learner.season(self) -> Season? { @traffic?.schedule.season }

spec fn Learner.close(self) -> Moment? { @traffic?.schedule.closes }

spec fn Learner.deadline(self) -> Moment? { @book.lifespan.deadline }

// There's a season, and it's before its opening, or at or after the close that stands.
spec fn Learner.is_out_of_season(self, now: Moment) -> Bool {
  @season() is some(season) and @close() is some(closes) and (now < season.opens or closes <= now)
}

// With a season, a request adds this many visitors and keeps the guess, and then the count is the
// one for its time.
spec fn Learner.counts_request(self, earlier: Learner, now: Moment, visitors: Int) -> Bool {
  after = @traffic else return true
  before = earlier.traffic else return false
  after.visitors == before.visitors + visitors
    and after.guess == before.guess
    and after.since == before.since
    and after.until == before.until
    and @opportunities == after.opportunities_at(now)
}

// Of the offers that were open before, those that have expired are closed, and the rest are just as
// they were.
spec fn Learner.closes_just_the_expired(self, before: Learner, now: Moment) -> Bool {
  every id, offer in before.book.open {
    if now < offer.expires { @book.open.get(id) == offer } else { not @book.open.has(id) }
  }
}
