// When a sale is open, and how its traffic is spread over that time.
part schedule_proofs

import big { Integer }

// A period starts where the one before it ends. Its weight is its share of the season's traffic,
// which is spread evenly over it.
pub data Period { ends: Moment, weight: Size }

// The first period starts at `opens`, and the last one's end is the close, unless that's moved.
pub data Season { opens: Moment, periods: List<Period> }

fn Season.start_of(self, index: Size) -> Moment {
  if index == 0 { @opens } else { @periods[index - 1].ends }
}

fn Season.ends(self) -> Moment { @periods[@periods.size - 1].ends }

// Time is busy if it's in a period with a weight above 0. This returns the busy time that's left in
// a period that hasn't ended.
fn Season.busy_time_in(self, index: Size, now: Moment) -> Duration {
  period = @periods[index]
  if period.weight == 0 { 0s } else { period.ends - max(now, @start_of(index)) }
}

pub fn times_rise(season: Season) -> Bool {
  every index, period in season.periods { season.start_of(index) < period.ends }
}

pub type BadClose = no_season | later_than_close | not_after_opening

pub BadClose is Shown {
  fn text(self) -> Text {
    match self {
      :no_season => "there's no season, so there's no close to move"
      :later_than_close => "the new close can't be later than the one that stands"
      :not_after_opening => "the new close has to be after the opening"
    }
  }
}

// An exact amount of weight, which may include part of a period's.
data Weight { numerator: Integer, denominator: Int }

// The whole weight of a stretch of time, the part that has passed, and the part that's left before
// the close. Any more is lost. They share a denominator, so only their ratios mean anything.
pub data Split { whole: Integer, passed: Integer, left: Integer }

// The total weight and the total busy time of all the periods after some period.
data Later { weight: i128 = 0, busy_time: Duration = 0s }

// A season that has been checked.
pub type Schedule {
  pub readonly season: Season,

  // The close that stands. Bringing it forward leaves the periods and their weights as they were.
  pub readonly closes: Moment,

  // The totals after each period, so that a call needn't visit the later ones.
  later: List<Later>,
}
  claim @season.periods.size >= 1 and times_rise(@season)
  claim @season.opens < @closes <= @season.ends()
  claim every high in 0..@season.periods.size {
    every low in 0..high { @season.periods[low].ends < @season.periods[high].ends }
  }
  claim @later.size == @season.periods.size and every index, later in @later {
    later.weight == @season.weight_from(index + 1) and totals_busy_time(@later, @season, index)
  }

pub fn Schedule.new(season: Season) -> Schedule {
  require season.periods.size >= 1, times_rise(season)

  claim result.season == season and result.closes == season.ends()

  var later = List.filled(season.periods.size, Later {})
  for index in reverse 1..season.periods.size {
    invariant every done in index - 1..season.periods.size {
      later[done].weight == season.weight_from(done + 1) and totals_busy_time(later, season, done)
    }

    later[index - 1] = Later {
      weight: later[index].weight + season.periods[index].weight,
      busy_time: later[index].busy_time + season.busy_time_in(index, season.opens),
    }
  }

  Schedule { season, closes: season.ends(), later }
}

// A close that's past counts as `now`, but the close never moves later. Each refusal goes by the
// time that was asked for, so that it doesn't depend on the clock.
pub fn Schedule.move_close(edit self, closes: Moment, now: Moment) fails BadClose {
  if closes > @closes { fail :later_than_close }
  if closes <= @season.opens { fail :not_after_opening }
  @closes = min(max(closes, now), @closes)
}

pub fn Schedule.is_open(self, now: Moment) -> Bool { @season.opens <= now < @closes }

// Returns the busy time from `now` to the close.
pub fn Schedule.busy_time_left(self, now: Moment) -> Duration {
  if now >= @closes { 0s } else { @busy_time_after(now) - @busy_time_after(@closes) }
}

// Some weight is left before the close just when some busy time is.
pub fn Schedule.has_weight_left(self, now: Moment) -> Bool {
  // There's more weight after `now` than after the close.
  claim result == not @weight_after(@closes).is_at_least(@weight_after(now))

  proof weight_never_grows(self, min(now, @closes), max(now, @closes))
  @busy_time_left(now) > 0s
}

// Splits the weight from `since` to `until` at the two times between them. The part from `since` to
// `now` has passed, and the part from `now` to `closes` is left.
pub fn Schedule.split(self, since: Moment, now: Moment, closes: Moment, until: Moment) -> Split {
  proved require since <= now <= closes <= until

  spec denominator = @weight_after(since).denominator * @weight_after(now).denominator
    * @weight_after(closes).denominator * @weight_after(until).denominator

  claim @weighs(since, until, result.whole.value(), denominator)
  claim @weighs(since, now, result.passed.value(), denominator)
  claim @weighs(now, closes, result.left.value(), denominator)

  claim result.passed.value() >= 0 and 0 <= result.left.value() <= result.whole.value()

  proof weight_never_grows(self, since, now)
  proof weight_never_grows(self, now, closes)
  proof weight_never_grows(self, closes, until)
  split_between(
    @weight_after(since),
    @weight_after(now),
    @weight_after(closes),
    @weight_after(until),
  )
}

// Takes the weight that's still to come at each of `split`'s four times. The weight between two
// times is the difference of theirs, which is exact over the product of all four denominators.
fn split_between(since: Weight, now: Weight, closes: Weight, until: Weight) -> Split {
  proved require since.denominator > 0, now.denominator > 0
  proved require closes.denominator > 0, until.denominator > 0
  proved require since.is_at_least(now), now.is_at_least(closes), closes.is_at_least(until)

  spec denominator = since.denominator * now.denominator * closes.denominator * until.denominator

  claim since.exceeds_by(until, result.whole.value(), denominator)
  claim since.exceeds_by(now, result.passed.value(), denominator)
  claim now.exceeds_by(closes, result.left.value(), denominator)

  claim result.passed.value() >= 0 and 0 <= result.left.value() <= result.whole.value()

  after_since = since.scaled_by(now, closes, until)
  after_now = now.scaled_by(since, closes, until)
  after_close = closes.scaled_by(since, now, until)
  after_until = until.scaled_by(since, now, closes)
  Split {
    whole: after_since.sub(after_until),
    passed: after_since.sub(after_now),
    left: after_now.sub(after_close),
  }
}

// Returns this weight's numerator over the product of all four denominators.
fn Weight.scaled_by(self, x: Weight, y: Weight, z: Weight) -> Integer {
  @numerator.mul_int(x.denominator).mul_int(y.denominator).mul_int(z.denominator)
}

// Returns the weight that's still to come, even after a close that was brought forward: all of it
// until the opening, and none from the last period's end.
fn Schedule.weight_after(self, now: Moment) -> Weight {
  claim result.numerator.value() >= 0 and result.denominator > 0
  claim if now >= @season.ends() { result.numerator.value() == 0 }

  // It's the weight of the later periods, and the present one's by the share of it that's left.
  claim every at, present in @season.periods {
    from = max(now, @season.opens)
    if @season.start_of(at) <= from < present.ends {
      result.denominator == (present.ends - @season.start_of(at)).micros()
        and result.numerator.value()
          == @season.weight_from(at + 1) * result.denominator
            + present.weight * (present.ends - from).micros()
    }
  }

  index = @periods_ended(now)
  period = @season.periods.get(index)
    else return Weight { numerator: Integer.from_int(0), denominator: 1 }

  starts = @season.start_of(index)
  length = (period.ends - starts).micros()
  left = (period.ends - max(now, starts)).micros()
  later = Integer.from_i128(@later[index].weight).mul_int(length)
  Weight {
    numerator: later.add(Integer.from_int(period.weight).mul_int(left)),
    denominator: length,
  }
}

// Returns the busy time that's still to come, even after a close that was brought forward.
fn Schedule.busy_time_after(self, now: Moment) -> Duration {
  index = @periods_ended(now)
  if index == @season.periods.size { return 0s }
  @season.busy_time_in(index, now) + @later[index].busy_time
}

fn Schedule.periods_ended(self, now: Moment) -> Size {
  claim result <= @season.periods.size
  claim every index, period in @season.periods { (index < result) == (period.ends <= now) }

  @season.periods.partition_point(period => period.ends <= now)
}

// The total weight of this period and those after it.
spec fn Season.weight_from(self, index: Int) -> Int {
  @periods[index..].sum(period => period.weight)
}

// The busy time after a period is the next period's own plus what's after that. It fits in the rest
// of the season, so the sum is never clamped.
spec fn totals_busy_time(later: [Later], season: Season, index: Int) -> Bool {
  total = later[index].busy_time
  next = index + 1
  if next == later.size { return total == 0s }
  0s <= total <= season.ends() - season.periods[index].ends
    and total == later[next].busy_time + season.busy_time_in(next, season.opens)
}

// The weight after `from`, less the weight after `to`, is exactly this fraction.
spec fn Schedule.weighs(self, from: Moment, to: Moment, numerator: Int, denominator: Int) -> Bool {
  @weight_after(from).exceeds_by(@weight_after(to), numerator, denominator)
}

spec fn Weight.exceeds_by(self, other: Weight, numerator: Int, denominator: Int) -> Bool {
  excess = @numerator.value() * other.denominator - other.numerator.value() * @denominator
  numerator * @denominator * other.denominator == excess * denominator
}

spec fn Weight.is_at_least(self, other: Weight) -> Bool {
  other.numerator.value() * @denominator <= @numerator.value() * other.denominator
}
