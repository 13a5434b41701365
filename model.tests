// Runs generated calls on the package and on a plain list of offers, and checks the spec's rules.
import ./offers {
  Forecast, Learner, NoWeightLeft, NotOpen, Offer, Period, Point, Season, StockPromised, Terms,
}
import ./book { Evidence }
import ./curve { Belief, Estimate }
import ./pacing { Outlook, best_plan }

// Every generated time is a whole second, so an offer lives for 1, 2 or all 3 of these.
const lifetime_seconds = 3

type Few = Int where 0 <= it <= 5
type Prices = List<i8> where 1 <= it.size <= 8
type Buyers = Int where 0 <= it <= 20
type MaxStep = Int where 1 <= it <= 3

// The clock can jump either way, by up to twice an offer's lifetime.
type Jump = Int where -2 * lifetime_seconds <= it <= 2 * lifetime_seconds

// How many seconds from now a new close is.
type Ahead = Int where -6 <= it <= 12

// A period's length, in units of two seconds.
type Length = Int where 1 <= it <= 3

// A season's opening in seconds, and each period's length and weight.
type Periods = List<(Length, Few)> where 1 <= it.size <= 4 and it.any(period => period.1 > 0)
data Calendar { opens: Jump, periods: Periods }

type Field = id | level | price | made | expires

// An answer names an offer by how many have been made since.
type Call =
  | offer
  | accept(Few)
  | decline(Few)
  | answer_altered(Few, Field, Jump)
  | forecast
  | wait(Jump)
  | set_stock(Few)
  | set_opportunities(Few)
  | move_close(Ahead)

type State = open | accepted | closed

// A closed offer ended when it was declined, or else when it expired.
data Entry { offer: Offer, state: State, declined: Moment? = none }

fn Calendar.season(self) -> Season {
  opens = Moment.from_seconds(@opens)
  var ends = opens, periods = List<Period>()
  for (length, weight) in @periods {
    ends += length * 2s
    periods.push(Period { ends, weight })
  }

  Season { opens, periods }
}

// A season's opening, its close, and the deadline that its offers expire by.
data Hours { opens: Moment, closes: Moment, deadline: Moment }

fn planned_hours(terms: Terms) -> Hours? {
  season = try terms.season
  closes = try season.periods.last()?.ends
  Hours { opens: season.opens, closes, deadline: closes }
}

// What's happened since the opportunities were last given.
data Guess { count: Int, since: Moment? = none, until: Moment? = none, visitors: Int = 0 }

// The weight of the second that starts at this time, in twelfths. Each period lasts 2, 4 or 6.
fn weight_at(season: Season, second: Moment) -> Int {
  var starts = season.opens
  for period in season.periods {
    if starts <= second < period.ends {
      return period.weight * 12 / (period.ends - starts).seconds()
    }

    starts = period.ends
  }

  0
}

// No generated season is longer than this.
fn seconds_from(opens: Moment) -> List<Moment> { List.filled_by(24, n => opens + n * 1s) }

fn Guess.share_at(self, season: Season, now: Moment) -> F64 {
  covered = seconds_from(season.opens).filter(second => {
    second >= (@since else season.opens) and not (@until is some(until) and second >= until)
  })

  total = covered.sum(second => weight_at(season, second))
  passed = covered.filter(second => second < now).sum(second => weight_at(season, second))
  if total == 0 { 1.0 } else { F64(passed) / F64(total) }
}

fn Guess.count_at(self, season: Season, closes: Moment, now: Moment) -> Int {
  (s, c) = (@share_at(season, now), @share_at(season, closes))

  // The nudge rounds up a half that the floats have left just short.
  exact = (F64(@visitors) + F64(@count) / 10.0) * max(c - s, 0.0) / (s + 0.1)
  (exact + 1e-9).round().to_int() else panic("it's small")
}

fn alter(offer: Offer, field: Field, change: Int) -> Offer {
  match field {
    :id => Offer { ..offer, id: offer.id + change }
    :level => Offer { ..offer, level: (offer.level + change).abs() }
    :price => Offer { ..offer, price: offer.price + change }
    :made => Offer { ..offer, made: offer.made + change * 1s }
    :expires => Offer { ..offer, expires: offer.expires + change * 1s }
  }
}

// All that the learner should know, kept in the plainest way.
type Model {
  terms: Terms,
  stock: Size,
  opportunities: Int,
  guess: Guess,
  hours: Hours?,
  entries: List<Entry> = [],
  now: Moment = Moment.epoch(),
}

fn Model.new(terms: Terms) -> Model {
  Model {
    terms,
    stock: terms.stock,
    opportunities: terms.opportunities,
    guess: Guess { count: terms.opportunities },
    hours: planned_hours(terms),
  }
}

fn Model.count(self, state: State) -> Int { @entries.count(entry => entry.state == state) }

fn Model.promised(self) -> Int { @count(:open) + @count(:accepted) }

fn Model.is_open(self, time: Moment) -> Bool {
  if @hours is some(Hours { opens, closes, .. }) { opens <= time < closes } else { true }
}

// The seconds from now to the close that have some weight, or none if there's no season.
fn Model.busy_seconds(self) -> Int? {
  season = try @terms.season
  seconds_from(season.opens).count(second => {
    second >= @now and @is_open(second) and weight_at(season, second) > 0
  })
}

fn Model.expire(edit self) {
  now = @now
  for edit entry in @entries {
    if entry.state == :open and entry.offer.expires <= now { entry.state = :closed }
  }
}

// In a season, works out the opportunities for the present time.
fn Model.count_afresh(edit self) {
  if @terms.season is some(season) and @hours is some(hours) {
    @opportunities = @guess.count_at(season, hours.closes, @now)
  }
}

fn Model.prices(self) -> List<Int> { Set.of(@terms.prices).keys().sorted() }

fn Model.evidence_at(self, price: Int) -> Evidence {
  here = @entries.filter(entry => entry.offer.price == price)
  open = here.filter(entry => entry.state == :open)

  // The waits of equally long lives are added up first, so that the sum is rounded as the book's
  // is.
  lives = List.filled_by(lifetime_seconds, n => (n + 1) * 1s)
  silent = lives.sum(life => {
    alike = open.filter(entry => entry.offer.expires - entry.offer.made == life)
    alike.sum(entry => max(@now - entry.offer.made, 0s).float_seconds()) / life.float_seconds()
  })

  Evidence {
    yeses: F64(here.count(entry => entry.state == :accepted)),
    noes: F64(here.count(entry => entry.state == :closed)) + silent,
    undecided: F64(open.size) - silent,
  }
}

fn Model.evidence(self) -> List<Evidence> { @prices().map(price => @evidence_at(price)) }

// Returns the fit that there would be if every open offer ended in this state.
fn Model.fit_after(self, ending: State) -> List<Estimate> {
  entries = @entries.map(entry => if entry.state == :open {
    Entry { ..entry, state: ending }
  } else {
    entry
  })

  Belief(Model { ..self, entries }.evidence()).estimates()
}

// The times that a unit can still be offered, or none if nothing limits them.
fn Model.tries_left(self) -> F64? {
  left = try @busy_seconds()
  waits = @entries.filter(entry => entry.state == :closed).map(entry => {
    max(((entry.declined else entry.offer.expires) - entry.offer.made).float_seconds(), 0.0)
  })

  wait = if waits.is_empty() {
    @terms.lifetime.float_seconds()
  } else {
    waits.sum() / F64(waits.size)
  }

  if wait == 0.0 { return none }
  max(F64(left) / wait, 1.0)
}

fn Model.check_new_offer(self, offer: Offer) {
  // A price's level is the count of different prices below it.
  level = @prices().count(price => price < offer.price)
  expect @terms.prices.has(offer.price) and offer.level == level
  expect offer.price >= @terms.leftover_value
  expect offer.made == @now

  full_life_ends = @now + @terms.lifetime
  expect offer.expires == min(full_life_ends, @hours?.deadline else full_life_ends)
  expect @entries.all(entry => entry.offer.id != offer.id)
  if @entries.last() is some(previous) {
    expect (level - previous.offer.level).abs() <= @terms.max_step
  }
}

// The fit, the plan and the leftover each have a slow version in their own tests, so this checks
// that they're given the right facts.
fn Model.check_forecast(self, forecast: Forecast) {
  @check_curve(forecast.curve)

  unsold = @stock - @count(:accepted)
  outlook = Outlook { unsold, opportunities: @opportunities, evidence: @evidence() }
  chances = forecast.curve.map(point => point.chance)

  // This is given no floor, since leaving out the prices that lose should never change the plan.
  margins = @prices().map(price => F64(price - @terms.leftover_value))
  plan = forecast.plan
  expect plan == best_plan(margins, chances, outlook.pace(chances))

  by_demand = outlook.expected_leftover(chances, plan)
  if @tries_left() is some(tries) {
    chance =
      chances[plan.dearer] + plan.cheaper_share * (chances[plan.cheaper] - chances[plan.dearer])
    by_time = F64(unsold) * (1.0 - chance).pow(tries)
    expect forecast.expected_leftover.is_near(max(by_demand, by_time), 1e-12)
  } else {
    expect forecast.expected_leftover == by_demand
  }

  expect 0.0 <= forecast.expected_leftover <= F64(unsold)
}

fn Model.check_curve(self, points: [Point]) {
  expect points.map(point => point.price) == @prices()
  expect points.all(a => points.all(b => a.price >= b.price or a.chance >= b.chance))
  expect points.map(point => point.chance) == Belief(@evidence()).estimates().map(fit => fit.chance)

  (if_no, if_yes) = (@fit_after(:closed), @fit_after(:accepted))
  for level, point in points {
    (no, yes) = (if_no[level], if_yes[level])
    held = [point.chance, no.low, no.high, yes.low, yes.high]
    expect held.min() == point.low and held.max() == point.high
  }
}

fn Model.check_counts(self, learner: Learner) {
  expect @promised() <= @stock
  expect learner.stock() == @stock and learner.opportunities == @opportunities
  expect learner.open() == @count(:open) and learner.accepted() == @count(:accepted)
}

// Makes the call on both the model and the learner, and expects the same result. So does each
// method that this calls.
fn Model.run(edit self, edit learner: Learner, call: Call) {
  match call {
    :offer => @offer(edit learner)
    :accept(back) => @answer(edit learner, back, is_yes: true)
    :decline(back) => @answer(edit learner, back, is_yes: false)
    :answer_altered(back, field, change) => @answer_altered(edit learner, back, field, change)
    :forecast => @forecast(edit learner)
    :wait(seconds) => @now += seconds * 1s
    :set_stock(stock) => @set_stock(edit learner, stock)
    :set_opportunities(count) => @set_opportunities(edit learner, count)
    :move_close(seconds) => @move_close(edit learner, @now + seconds * 1s)
  }
}

fn Model.offer(edit self, edit learner: Learner) {
  @expire()
  if @terms.season is none {
    @opportunities = max(@opportunities - 1, 0)
  } else {
    if @is_open(@now) { @guess.visitors += 1 }
    @count_afresh()
  }

  made = learner.offer(@now)
  expect (made is not none) == (@promised() < @stock and @is_open(@now))
  if made is some(quote) {
    @check_new_offer(quote.offer)
    @entries.push(Entry { offer: quote.offer, state: :open })
    @check_forecast(quote.forecast)
  }
}

fn Model.answer(edit self, edit learner: Learner, back: Few, is_yes: Bool) {
  now = @now
  edit entry = @entries.get(@entries.size - 1 - back) else {
    expires = now + @terms.lifetime
    unmade = Offer { id: -back, level: 0, price: @terms.prices[0], made: now, expires }
    expect learner.accept(unmade, now) fails NotOpen { .. }
    return
  }

  offer = entry.offer
  id = offer.id
  if entry.state != :open or now >= offer.expires {
    if not is_yes { expect learner.decline(offer, now) fails NotOpen { id } }
    expect learner.accept(offer, now) fails NotOpen { id }
    expect learner.decline(offer, now) fails NotOpen { id }
    if entry.state == :open { entry.state = :closed }
  } else if is_yes {
    expect learner.accept(offer, now) == offer.price
    entry.state = :accepted
  } else {
    learner.decline(offer, now)
    entry.declined = now
    entry.state = :closed
  }
}

fn Model.answer_altered(self, edit learner: Learner, back: Few, field: Field, change: Jump) {
  entry = @entries.get(@entries.size - 1 - back) else return
  altered = alter(entry.offer, field, change)

  // A change of 0 gives a real offer, and another id can too.
  if @entries.any(other => other.offer == altered) { return }
  expect learner.accept(altered, @now) fails NotOpen { id: altered.id }
  expect learner.decline(altered, @now) fails NotOpen { id: altered.id }
}

fn Model.forecast(edit self, edit learner: Learner) {
  @count_afresh()

  // A forecast sees the expired offers as closed, but leaves them open.
  var seen = copy self
  seen.expire()
  seen.check_forecast(learner.forecast(@now))
}

fn Model.set_stock(edit self, edit learner: Learner, stock: Size) {
  @expire()
  promised = @promised()
  if stock < promised {
    expect learner.set_stock(stock, @now) fails StockPromised { promised }
  } else {
    learner.set_stock(stock, @now)
    @stock = stock
  }
}

fn Model.set_opportunities(edit self, edit learner: Learner, count: Size) {
  if count > 0 and @busy_seconds() == 0 {
    expect learner.set_opportunities(count, @now) fails NoWeightLeft {}
  } else {
    learner.set_opportunities(count, @now)
    @opportunities = count
    @guess = Guess { count, since: @now, until: @hours?.closes }
  }
}

fn Model.move_close(edit self, edit learner: Learner, wanted: Moment) {
  edit hours = @hours else {
    expect learner.move_close(wanted, @now) fails :no_season
    return
  }

  if wanted > hours.closes {
    expect learner.move_close(wanted, @now) fails :later_than_close
  } else if wanted <= hours.opens {
    expect learner.move_close(wanted, @now) fails :not_after_opening
  } else {
    closes = if wanted < @now { @now } else { wanted }
    var deadline = closes
    for entry in @entries {
      if entry.state == :open { deadline = max(deadline, entry.offer.expires) }
    }

    if closes < hours.closes { hours.closes = closes }
    if deadline < hours.deadline { hours.deadline = deadline }
    expect learner.move_close(wanted, @now) == hours.deadline
  }
}

fn check_calls(terms: Terms, seed: Int, calls: [Call]) {
  var learner = Learner(terms, seed), model = Model(terms)
  for call in calls {
    model.run(edit learner, call)
    model.check_counts(learner)
  }
}

test "any calls keep the rules" (
  prices: Prices,
  max_step: MaxStep,
  units: Few,
  buyers: Buyers,
  leftover_value: i8,
  calendar: Calendar,
  seed: Int,
  calls: List<Call>,
) {
  terms = Terms {
    prices: prices.map(price => Int(price)),
    stock: units,
    opportunities: buyers,
    lifetime: lifetime_seconds * 1s,
    max_step,
    leftover_value: min(leftover_value, prices.max() else panic("there's a price")),
  }

  check_calls(terms, seed, calls)
  check_calls(Terms { ..terms, season: calendar.season() }, seed, calls)
}
