// When a sale is open, and how its traffic is spread over that time.

// A period starts where the one before it ends. Its weight is its share of the season's traffic,
// which is spread evenly over it.
pub data Period { ends: Moment, weight: Size }

// The first period starts at `opens`, and the last one's end is the close.
pub data Season { opens: Moment, periods: List<Period> }

fn Season.start_of(self, index: Size) -> Moment {
  if index == 0 { @opens } else { @periods[index - 1].ends }
}

pub fn times_rise(season: Season) -> Bool {
  every index, period in season.periods { season.start_of(index) < period.ends }
}

// A season that has been checked.
pub type Schedule { pub readonly season: Season }
  claim @season.periods.size >= 1 and times_rise(@season)

pub fn Schedule.new(season: Season) -> Schedule {
  require season.periods.size >= 1, times_rise(season)

  claim result.season == season

  Schedule { season }
}

pub fn Schedule.closes(self) -> Moment { @season.periods[@season.periods.size - 1].ends }

pub fn Schedule.is_open(self, now: Moment) -> Bool { @season.opens <= now < @closes() }
