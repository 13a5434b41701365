// A sale with an opening and a close. Times are in minutes.
import offers { BadTerms, Learner, Offer, Period, Season, Terms }

fn at(minutes: Int) -> Moment { Moment.epoch() + minutes * 1m }

// Each period is given as its end and its weight.
fn season(opens: Int, periods: [(Int, Size)]) -> Season {
  Season {
    opens: at(opens),
    periods: periods.map(((ends, weight)) => Period { ends: at(ends), weight }),
  }
}

const usual = Terms {
  prices: [50],
  stock: 1000,
  opportunities: 1000,
  lifetime: 10m,
  season: season(0, [(100, 1)]),
}

fn must_offer(edit learner: Learner, now: Moment) -> Offer {
  learner.offer(now)?.offer else panic("the season is open and a unit is free")
}

test "a season that can't work is refused, and each fault has its own message" {
  expect Learner(Terms { ..usual, season: season(0, []) }) fails :no_periods
  expect Learner(Terms { ..usual, season: season(10, [(each(10, 9), 1)]) }) fails :times_not_rising
  expect Learner(Terms {
    ..usual,
    season: season(0, [(50, 1), (each(50, 49), 1), (100, 1)]),
  }) fails :times_not_rising

  expect Learner(Terms { ..usual, season: season(0, [(50, 0), (100, 0)]) }) fails :no_weight
  expect Set.of(BadTerms.all.map(fault => "{fault}")).size == BadTerms.all.size
}

test "offers are made from the opening until just before the close, however the clock moves" {
  var learner = Learner(Terms { ..usual, season: season(10, [(100, 1)]) })
  for _ in 0..2 {
    expect learner.offer(at(10) - 1us) is none
    expect learner.offer(at(10)) is not none
    expect learner.offer(at(100) - 1us) is not none
    expect learner.offer(at(100)) is none
  }
}

test "a visitor gets an offer in a period of weight 0" {
  var learner =
    Learner(Terms { ..usual, stock: 1, season: season(0, [(10, 6), (70, 0), (100, 4)]) })
  expect learner.offer(at(40)) is not none
}

test "a request outside the season closes the offers that have expired, for good" {
  var learner = Learner(usual)
  offer = must_offer(edit learner, at(0))
  expect learner.offer(at(200)) is none
  expect learner.open() == 0
  expect learner.accept(offer, at(1)) fails _
}
