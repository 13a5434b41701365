// The terms and the helpers that the tests share. Times are in minutes.
import offers { Learner, Offer, Period, Quote, Season, Terms }

pub fn at(minutes: Int) -> Moment { Moment.epoch() + minutes * 1m }

// Each period is given as its end and its weight.
pub fn season(opens: Int, periods: [(Int, Size)]) -> Season {
  Season {
    opens: at(opens),
    periods: periods.map(((ends, weight)) => Period { ends: at(ends), weight }),
  }
}

pub const usual = Terms {
  prices: [50],
  stock: 1000,
  opportunities: 1000,
  lifetime: 10m,
  season: season(0, [(100, 1)]),
}

pub fn must_quote(edit learner: Learner, now: Moment) -> Quote {
  learner.offer(now) else panic("the sale is open and a unit is free")
}

pub fn must_offer(edit learner: Learner, now: Moment) -> Offer {
  must_quote(edit learner, now).offer
}

// This many people ask for an offer, and none of them answers.
pub fn visit(edit learner: Learner, visitors: Size, minute: Int) {
  for _ in 0..visitors { _ = learner.offer(at(minute)) }
}

// What the count reads after a forecast at each of these times in turn.
pub fn counts_at(edit learner: Learner, minutes: [Int]) -> List<Int> {
  var counts = List<Int>()
  for minute in minutes {
    _ = learner.forecast(at(minute))
    counts.push(learner.opportunities)
  }

  counts
}

// The estimate for the lowest price, to two places.
pub fn estimate_at(edit learner: Learner, minute: Int) -> Text {
  learner.forecast(at(minute)).curve[0].chance.to_fixed(2)
}

pub fn leftover_at(edit learner: Learner, minute: Int) -> Text {
  learner.forecast(at(minute)).expected_leftover.to_fixed(2)
}
