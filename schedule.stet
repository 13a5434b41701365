// When a sale is open, and how its traffic is spread over that time.
import big { Integer }

// A period starts where the one before it ends. Its weight is its share of the season's traffic,
// which is spread evenly over it.
pub data Period { ends: Moment, weight: Size }

// The first period starts at `opens`, and the last one's end is the close.
pub data Season { opens: Moment, periods: List<Period> }

fn Season.start_of(self, index: Size) -> Moment {
  if index == 0 { @opens } else { @periods[index - 1].ends }
}

pub fn times_rise(season: Season) -> Bool {
  every index, period in season.periods { season.start_of(index) < period.ends }
}

// An exact amount of weight, which may include part of a period's.
pub data Weight { numerator: Integer, denominator: Int }

// A season that has been checked.
pub type Schedule {
  pub readonly season: Season,

  // For each period, the total weight of those after it, so that a call needn't visit them.
  later_weights: List<i128>,
}
  claim @season.periods.size >= 1 and times_rise(@season)

pub fn Schedule.new(season: Season) -> Schedule {
  require season.periods.size >= 1, times_rise(season)

  claim result.season == season

  var later_weights = List.filled(season.periods.size, i128(0))
  for index in reverse 1..season.periods.size {
    later_weights[index - 1] = later_weights[index] + season.periods[index].weight
  }

  Schedule { season, later_weights }
}

pub fn Schedule.closes(self) -> Moment { @season.periods[@season.periods.size - 1].ends }

pub fn Schedule.is_open(self, now: Moment) -> Bool { @season.opens <= now < @closes() }

pub fn Schedule.open_time_left(self, now: Moment) -> Duration {
  max(@closes() - max(now, @season.opens), 0s)
}

// Returns the weight that's still to come: all of it until the opening, and none from the close.
pub fn Schedule.weight_after(self, now: Moment) -> Weight {
  index = @season.periods.partition_point(period => period.ends <= now)
  period = @season.periods.get(index)
    else return Weight { numerator: Integer.from_int(0), denominator: 1 }

  starts = @season.start_of(index)
  length = (period.ends - starts).micros()
  left = (period.ends - max(now, starts)).micros()
  later = Integer.from_i128(@later_weights[index]).mul_int(length)
  Weight {
    numerator: later.add(Integer.from_int(period.weight).mul_int(left)),
    denominator: length,
  }
}
