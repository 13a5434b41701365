// When a sale is open, and how its traffic is spread over that time.
import big { Integer }

// A period starts where the one before it ends. Its weight is its share of the season's traffic,
// which is spread evenly over it.
pub data Period { ends: Moment, weight: Size }

// The first period starts at `opens`, and the last one's end is the close, unless that's moved.
pub data Season { opens: Moment, periods: List<Period> }

fn Season.start_of(self, index: Size) -> Moment {
  if index == 0 { @opens } else { @periods[index - 1].ends }
}

fn Season.ends(self) -> Moment { @periods[@periods.size - 1].ends }

// The time that's left in a period that hasn't ended, or 0 if it has no weight.
fn Season.busy_time_in(self, index: Size, now: Moment) -> Duration {
  period = @periods[index]
  if period.weight == 0 { 0s } else { period.ends - max(now, @start_of(index)) }
}

pub fn times_rise(season: Season) -> Bool {
  every index, period in season.periods { season.start_of(index) < period.ends }
}

pub type BadClose = no_season | later_than_close | not_after_opening

pub BadClose is Shown {
  fn text(self) -> Text {
    match self {
      :no_season => "there's no season, so there's no close to move"
      :later_than_close => "the new close can't be later than the one that stands"
      :not_after_opening => "the new close has to be after the opening"
    }
  }
}

// An exact amount of weight, which may include part of a period's.
data Weight { numerator: Integer, denominator: Int }

// The whole weight of a stretch of time, the part that has passed, and the part that's left before
// the close. Any more is lost. They share a denominator, so only their ratios mean anything.
pub data Split { whole: Integer, passed: Integer, left: Integer }

// A season that has been checked.
pub type Schedule {
  pub readonly season: Season,

  // The close that stands. Bringing it forward leaves the periods and their weights as they were.
  pub readonly closes: Moment,

  // For each period, the total weight of those after it, and the total length of those of them that
  // have any, so that a call needn't visit them.
  later_weights: List<i128>,
  later_busy_times: List<Duration>,
}
  claim @season.periods.size >= 1 and times_rise(@season)
  claim @season.opens < @closes <= @season.ends()
  claim every high in 0..@season.periods.size {
    every low in 0..high { @season.periods[low].ends < @season.periods[high].ends }
  }
  claim @later_busy_times.size == @season.periods.size
  claim @later_weights.size == @season.periods.size
    and every index, total in @later_weights { total == @season.weight_from(index + 1) }

pub fn Schedule.new(season: Season) -> Schedule {
  require season.periods.size >= 1, times_rise(season)

  claim result.season == season and result.closes == season.ends()

  var later_weights = List.filled(season.periods.size, i128(0))
  var later_busy_times = List.filled(season.periods.size, 0s)
  for index in reverse 1..season.periods.size {
    invariant every done in index - 1..season.periods.size {
      later_weights[done] == season.weight_from(done + 1)
    }

    later_weights[index - 1] = later_weights[index] + season.periods[index].weight
    later_busy_times[index - 1] = later_busy_times[index] + season.busy_time_in(index, season.opens)
  }

  Schedule { season, closes: season.ends(), later_weights, later_busy_times }
}

// A close that's past counts as `now`, but the close never moves later. Each refusal goes by the
// time that was asked for, so that it doesn't depend on the clock.
pub fn Schedule.move_close(edit self, closes: Moment, now: Moment) fails BadClose {
  if closes > @closes { fail :later_than_close }
  if closes <= @season.opens { fail :not_after_opening }
  @closes = min(max(closes, now), @closes)
}

pub fn Schedule.is_open(self, now: Moment) -> Bool { @season.opens <= now < @closes }

// Returns the open time that's left in periods of weight above 0.
pub fn Schedule.busy_time_left(self, now: Moment) -> Duration {
  if now >= @closes { 0s } else { @busy_time_after(now) - @busy_time_after(@closes) }
}

pub fn Schedule.has_weight_left(self, now: Moment) -> Bool {
  // There's more weight after `now` than after the close.
  claim result == not @weight_after(@closes).is_at_least(@weight_after(now))

  if now >= @closes {
    proof weight_never_grows(self, @closes, now)
    return false
  }

  whole = @split(now, now, @closes, @closes).whole
  proof gap_shows_order(@weight_after(now), @weight_after(@closes), whole.value())
  not whole.is_zero()
}

// Splits the weight from `since` to `until` at the two times between them.
pub fn Schedule.split(self, since: Moment, now: Moment, closes: Moment, until: Moment) -> Split {
  proved require since <= now <= closes <= until

  spec denominator = @weight_after(since).denominator * @weight_after(now).denominator
    * @weight_after(closes).denominator * @weight_after(until).denominator

  claim @weighs(since, until, result.whole.value(), denominator)
  claim @weighs(since, now, result.passed.value(), denominator)
  claim @weighs(now, closes, result.left.value(), denominator)

  claim result.passed.value() >= 0 and 0 <= result.left.value() <= result.whole.value()

  proof weight_never_grows(self, since, now)
  proof weight_never_grows(self, now, closes)
  proof weight_never_grows(self, closes, until)
  differences(@weight_after(since), @weight_after(now), @weight_after(closes), @weight_after(until))
}

// Returns a − d, a − b and b − c.
fn differences(a: Weight, b: Weight, c: Weight, d: Weight) -> Split {
  proved require a.denominator > 0, b.denominator > 0, c.denominator > 0, d.denominator > 0
  proved require a.is_at_least(b), b.is_at_least(c), c.is_at_least(d)

  spec denominator = a.denominator * b.denominator * c.denominator * d.denominator

  claim a.exceeds_by(d, result.whole.value(), denominator)
  claim a.exceeds_by(b, result.passed.value(), denominator)
  claim b.exceeds_by(c, result.left.value(), denominator)

  claim result.passed.value() >= 0 and 0 <= result.left.value() <= result.whole.value()

  (first, second) = (a.scaled_by(b, c, d), b.scaled_by(a, c, d))
  (third, fourth) = (c.scaled_by(a, b, d), d.scaled_by(a, b, c))
  Split { whole: first.sub(fourth), passed: first.sub(second), left: second.sub(third) }
}

// Returns this weight's numerator over the product of all four denominators.
fn Weight.scaled_by(self, x: Weight, y: Weight, z: Weight) -> Integer {
  @numerator.mul_int(x.denominator).mul_int(y.denominator).mul_int(z.denominator)
}

// Returns the weight that's still to come, even after a close that was brought forward: all of it
// until the opening, and none from the last period's end.
fn Schedule.weight_after(self, now: Moment) -> Weight {
  claim result.numerator.value() >= 0 and result.denominator > 0
  claim if now >= @season.ends() { result.numerator.value() == 0 }

  // It's the weight of the later periods, and the present one's by the share of it that's left.
  claim every at, present in @season.periods {
    from = max(now, @season.opens)
    if @season.start_of(at) <= from < present.ends {
      result.denominator == (present.ends - @season.start_of(at)).micros()
        and result.numerator.value()
          == @season.weight_from(at + 1) * result.denominator
            + present.weight * (present.ends - from).micros()
    }
  }

  index = @periods_ended(now)
  period = @season.periods.get(index)
    else return Weight { numerator: Integer.from_int(0), denominator: 1 }

  starts = @season.start_of(index)
  length = (period.ends - starts).micros()
  left = (period.ends - max(now, starts)).micros()
  later = Integer.from_i128(@later_weights[index]).mul_int(length)
  Weight {
    numerator: later.add(Integer.from_int(period.weight).mul_int(left)),
    denominator: length,
  }
}

// Returns the time that's still to come in periods of weight above 0, even after a close that was
// brought forward.
fn Schedule.busy_time_after(self, now: Moment) -> Duration {
  index = @periods_ended(now)
  if index == @season.periods.size { return 0s }
  @season.busy_time_in(index, now) + @later_busy_times[index]
}

fn Schedule.periods_ended(self, now: Moment) -> Size {
  claim result <= @season.periods.size
  claim every index, period in @season.periods { (index < result) == (period.ends <= now) }

  @season.periods.partition_point(period => period.ends <= now)
}

// The total weight of this period and those after it.
spec fn Season.weight_from(self, index: Int) -> Int {
  @periods[index..].sum(period => period.weight)
}

// The weight after `from`, less the weight after `to`, is exactly this fraction.
spec fn Schedule.weighs(self, from: Moment, to: Moment, numerator: Int, denominator: Int) -> Bool {
  @weight_after(from).exceeds_by(@weight_after(to), numerator, denominator)
}

spec fn Weight.exceeds_by(self, other: Weight, numerator: Int, denominator: Int) -> Bool {
  excess = @numerator.value() * other.denominator - other.numerator.value() * @denominator
  numerator * @denominator * other.denominator == excess * denominator
}

spec fn Weight.is_at_least(self, other: Weight) -> Bool {
  other.numerator.value() * @denominator <= @numerator.value() * other.denominator
}

// The weight that's still to come never grows with time.
pub proof fn weight_never_grows(schedule: Schedule, early: Moment, late: Moment) {
  require early <= late

  spec before = schedule.weight_after(early)
  spec after = schedule.weight_after(late)

  claim before.is_at_least(after)

  (first, second) = (schedule.periods_ended(early), schedule.periods_ended(late))
  if second == schedule.season.periods.size { return }
  if first == second {
    prove after.denominator == before.denominator
    prove after.numerator.value() <= before.numerator.value()
    return
  }

  // The weight from the start of the later period lies between the two.
  between = schedule.season.weight_from(second)
  prove between * before.denominator <= before.numerator.value()

  // What's left of that period weighs no more than all of it.
  period = schedule.season.periods[second]
  left = (period.ends - late).micros()
  later = schedule.season.weight_from(second + 1)
  prove between == period.weight + later

  // The weight after `late` is that of the later periods, and of the part of this one that's left.
  prove after.numerator.value() == later * after.denominator + period.weight * left
  prove after.numerator.value() <= between * after.denominator
}

// One weight is above another just when the gap that `split` finds between them isn't 0.
proof fn gap_shows_order(a: Weight, b: Weight, gap: Int) {
  require a.denominator > 0, b.denominator > 0, gap >= 0
  require a.exceeds_by(b, gap, a.denominator * a.denominator * b.denominator * b.denominator)

  claim (gap == 0) == b.is_at_least(a)
}
