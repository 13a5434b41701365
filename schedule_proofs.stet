// The lemmas behind the schedule's claims. None of this runs.
part of schedule

// The weight that's still to come never grows with time, and it falls just when some busy time
// passes.
proof fn weight_never_grows(schedule: Schedule, early: Moment, late: Moment) {
  require early <= late

  spec before = schedule.weight_after(early)
  spec after = schedule.weight_after(late)

  claim before.is_at_least(after)
  claim schedule.busy_time_after(early) >= schedule.busy_time_after(late)
  claim after.is_at_least(before)
    == (schedule.busy_time_after(early) == schedule.busy_time_after(late))

  (first, second) = (schedule.periods_ended(early), schedule.periods_ended(late))
  if first == schedule.season.periods.size { return }
  if first == second {
    prove after.denominator == before.denominator
    prove after.numerator.value() <= before.numerator.value()
    prove (after.numerator.value() == before.numerator.value())
      == (schedule.busy_time_after(early) == schedule.busy_time_after(late))
    return
  }

  // It holds to the end of the first period, over the whole ones between, and into the second. Each
  // of those three lemmas claims the same as this one, for its own stretch of time.
  holds_to_end_of_period(schedule, early)
  holds_over_whole_periods(schedule, first, second - 1)
  holds_from_start_of_period(schedule, late)
  joins_up(before, schedule.later[first].weight, schedule.later[second - 1].weight, after)
}

proof fn holds_to_end_of_period(schedule: Schedule, now: Moment) {
  require schedule.periods_ended(now) < schedule.later.size

  spec at_end = schedule.later[schedule.periods_ended(now)]
  spec weight = schedule.weight_after(now)

  claim weight.excess_over(at_end.weight) >= 0 and schedule.busy_time_after(now) >= at_end.busy_time
  claim (weight.excess_over(at_end.weight) == 0)
    == (schedule.busy_time_after(now) == at_end.busy_time)
}

proof fn holds_over_whole_periods(schedule: Schedule, first: Int, last: Int) {
  require 0 <= first <= last < schedule.later.size

  spec before = schedule.later[first]
  spec after = schedule.later[last]

  claim before.weight >= after.weight and before.busy_time >= after.busy_time
  claim (before.weight == after.weight) == (before.busy_time == after.busy_time)

  if first == last { return }
  holds_over_whole_periods(schedule, first + 1, last)

  // The first of those periods adds to both totals, or to neither.
  (period, rest) = (schedule.season.periods[first + 1], schedule.later[first + 1])
  prove before.weight == rest.weight + period.weight
  prove totals_busy_time(schedule.later, schedule.season, first)
  prove totals_busy_time(schedule.later, schedule.season, first + 1)
  prove before.busy_time >= rest.busy_time
  prove (before.busy_time == rest.busy_time) == (period.weight == 0)
}

proof fn holds_from_start_of_period(schedule: Schedule, now: Moment) {
  require schedule.periods_ended(now) > 0

  spec index = schedule.periods_ended(now)
  spec at_start = schedule.later[index - 1]
  spec weight = schedule.weight_after(now)

  claim weight.excess_over(at_start.weight) <= 0
    and schedule.busy_time_after(now) <= at_start.busy_time
  claim (weight.excess_over(at_start.weight) == 0)
    == (schedule.busy_time_after(now) == at_start.busy_time)

  period = schedule.season.periods.get(index) else return

  // The two weights differ by the part of this period that has passed.
  later = schedule.season.weight_from(index + 1)
  left = (period.ends - now).micros()
  passed = (now - schedule.season.start_of(index)).micros()
  prove at_start.weight == period.weight + later
  prove weight.denominator == passed + left
  prove weight.numerator.value() == later * weight.denominator + period.weight * left
  prove weight.excess_over(at_start.weight) == -period.weight * passed
  prove passed >= 0
  prove weight.excess_over(at_start.weight) <= 0
  prove (weight.excess_over(at_start.weight) == 0) == (period.weight == 0 or passed == 0)

  // So do the busy times, if it has any weight.
  prove totals_busy_time(schedule.later, schedule.season, index)
  prove totals_busy_time(schedule.later, schedule.season, index - 1)
  prove at_start.busy_time.micros() - schedule.busy_time_after(now).micros()
    == if period.weight == 0 { 0 } else { passed }
}

// If before ≥ high ≥ low ≥ after, then the outer two are equal just when all four are.
proof fn joins_up(before: Weight, high: Int, low: Int, after: Weight) {
  require before.denominator > 0, after.denominator > 0
  require before.excess_over(high) >= 0, high >= low, after.excess_over(low) <= 0

  claim before.is_at_least(after)
  claim after.is_at_least(before)
    == (before.excess_over(high) == 0 and high == low and after.excess_over(low) == 0)
}

// A guess that's revised at `now` covers the time from then to the close, so its count comes from
// this split. All of that weight is left, and there's some just when `has_weight_left` says so.
pub proof fn fresh_guess_is_all_left(schedule: Schedule, now: Moment) {
  claim if now < schedule.closes {
    parts = schedule.split(now, now, schedule.closes, schedule.closes)
    parts.passed.value() == 0
      and parts.left.value() == parts.whole.value()
      and (parts.whole.value() > 0) == schedule.has_weight_left(now)
  } else {
    not schedule.has_weight_left(now)
  }

  if now >= schedule.closes { return }
  parts = schedule.split(now, now, schedule.closes, schedule.closes)
  gap_shows_order(
    schedule.weight_after(now),
    schedule.weight_after(schedule.closes),
    parts.whole.value(),
  )
}

// One weight is above another just when the gap that `split` finds between them isn't 0.
proof fn gap_shows_order(a: Weight, b: Weight, gap: Int) {
  require a.denominator > 0, b.denominator > 0, gap >= 0
  require a.exceeds_by(b, gap, a.denominator * a.denominator * b.denominator * b.denominator)

  claim (gap == 0) == b.is_at_least(a)
}

// How far this is above a whole weight, over its own denominator.
spec fn Weight.excess_over(self, whole: Int) -> Int { @numerator.value() - whole * @denominator }
