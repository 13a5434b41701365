// A sale with an opening and a close. Times are in minutes.
import offers { BadTerms, Learner, NotOpen, Offer, Period, Season, Terms }

fn at(minutes: Int) -> Moment { Moment.epoch() + minutes * 1m }

// Each period is given as its end and its weight.
fn season(opens: Int, periods: [(Int, Size)]) -> Season {
  Season {
    opens: at(opens),
    periods: periods.map(((ends, weight)) => Period { ends: at(ends), weight }),
  }
}

const usual = Terms {
  prices: [50],
  stock: 1000,
  opportunities: 1000,
  lifetime: 10m,
  season: season(0, [(100, 1)]),
}

fn must_offer(edit learner: Learner, now: Moment) -> Offer {
  learner.offer(now)?.offer else panic("the season is open and a unit is free")
}

test "a season that can't work is refused, and each fault has its own message" {
  expect Learner(Terms { ..usual, season: season(0, []) }) fails :no_periods
  expect Learner(Terms { ..usual, season: season(10, [(each(10, 9), 1)]) }) fails :times_not_rising
  expect Learner(Terms {
    ..usual,
    season: season(0, [(50, 1), (each(50, 49), 1), (100, 1)]),
  }) fails :times_not_rising

  expect Learner(Terms { ..usual, season: season(0, [(50, 0), (100, 0)]) }) fails :no_weight
  expect Set.of(BadTerms.all.map(fault => "{fault}")).size == BadTerms.all.size
}

test "offers are made from the opening until just before the close, however the clock moves" {
  var learner = Learner(Terms { ..usual, season: season(10, [(100, 1)]) })
  for _ in 0..2 {
    expect learner.offer(at(10) - 1us) is none
    expect learner.offer(at(10)) is not none
    expect learner.offer(at(100) - 1us) is not none
    expect learner.offer(at(100)) is none
  }
}

test "a visitor gets an offer in a period of weight 0" {
  var learner =
    Learner(Terms { ..usual, stock: 1, season: season(0, [(10, 6), (70, 0), (100, 4)]) })
  expect learner.offer(at(40)) is not none
}

test "a request outside the season closes the offers that have expired, for good" {
  var learner = Learner(usual)
  offer = must_offer(edit learner, at(0))
  expect learner.offer(at(200)) is none
  expect learner.open() == 0
  expect learner.accept(offer, at(1)) fails NotOpen { id: offer.id }
}

test "an offer expires after its lifetime or at the close, whichever is first" {
  var learner = Learner(Terms { ..usual, stock: 5, season: season(10, [(100, 1)]) })
  expect learner.offer(at(9)) is none
  expect must_offer(edit learner, at(10)).expires == at(20)

  first = must_offer(edit learner, at(95))
  second = must_offer(edit learner, at(95))
  expect first.expires == at(100) and second.expires == at(100)
  expect learner.accept(first, at(100) - 1us) == 50
  expect learner.accept(second, at(100)) fails NotOpen { id: second.id }
  expect learner.offer(at(100)) is none
}

test "a silent offer near the close turns into a no sooner" {
  var learner = Learner(Terms { ..usual, lifetime: 30m })
  for _ in 0..10 { _ = learner.accept(must_offer(edit learner, at(0)), at(0)) }
  for minute in [65, 80, 88] {
    for _ in 0..30 { _ = must_offer(edit learner, at(minute)) }
  }

  point = learner.forecast(at(90)).curve[0]
  expect [point.chance, point.low, point.high].map(x => x.to_fixed(2)) == ["0.19", "0.06", "1.00"]
}
