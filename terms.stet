// The terms that a seller gives, and why some can't work.
import ./schedule { Season, times_rise }

pub data Terms {
  // The ladder, in any order and any unit. To pay a reward of 5, use a price of -5.
  prices: List<Int>,

  // How many offers can be accepted in all.
  stock: Size,

  // How many more times you expect to call `offer`. With a season, it's a guess for all of it.
  opportunities: Size,

  // How long an offer stays open if it isn't answered, unless the season's deadline comes first.
  lifetime: Duration,

  // How many levels of the ladder an offer may be from the one before it.
  max_step: Size = 1,

  // What a unit is worth if it's left over. If a task that's left undone costs you 9, this is -9.
  leftover_value: Int = 0,

  // When the sale opens and closes, and how its traffic is spread over that time.
  season: Season? = none,
}

pub type BadTerms =
  | no_prices
  | no_lifetime
  | no_step
  | nothing_to_gain
  | no_periods
  | times_not_rising
  | no_weight

pub BadTerms is Shown {
  fn text(self) -> Text {
    match self {
      :no_prices => "the ladder needs at least one price"
      :no_lifetime => "an offer's lifetime has to be more than 0"
      :no_step => "max_step has to be at least 1"
      :nothing_to_gain => "every price is below leftover_value, so every sale would be a loss"
      :no_periods => "a season needs at least one period"
      :times_not_rising => "each period has to end after the opening and the period before it"
      :no_weight => "at least one period needs a weight above 0"
    }
  }
}

// Fails with the first fault that the terms have.
pub fn check_terms(terms: Terms) fails BadTerms {
  claim succeeds == can_work(terms)

  if terms.prices.is_empty() { fail :no_prices }
  if terms.lifetime <= 0s { fail :no_lifetime }

  // With no step, every offer would be stuck at the first guess.
  if terms.max_step < 1 { fail :no_step }

  // This is most likely a ladder of incentives whose leftover_value was forgotten.
  if terms.prices.all(price => price < terms.leftover_value) { fail :nothing_to_gain }

  if terms.season is some(season) {
    if season.periods.is_empty() { fail :no_periods }
    if not times_rise(season) { fail :times_not_rising }
    if season.periods.all(period => period.weight == 0) { fail :no_weight }
  }
}

pub spec fn can_work(terms: Terms) -> Bool {
  terms.lifetime > 0s
    and terms.max_step >= 1
    and terms.prices.any(price => price >= terms.leftover_value)
    and if terms.season is some(season) { season_can_work(season) }
}

// The season has a period with some weight, and its times strictly rise.
spec fn season_can_work(season: Season) -> Bool {
  season.periods.any(period => period.weight > 0)
    and season.opens < season.periods[0].ends
    and every index in 1..season.periods.size {
      season.periods[index - 1].ends < season.periods[index].ends
    }
}
