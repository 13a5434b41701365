// Which terms are taken, and why the rest are refused.
import offers { BadTerms, Learner, Terms }
import ./helpers { at, must_quote, season, usual }

test "terms that can't work are refused" {
  terms = Terms { ..usual, season: none }
  expect Learner(Terms { ..terms, prices: [] }) fails :no_prices
  expect Learner(Terms { ..terms, lifetime: each(0s, -1s) }) fails :no_lifetime
  expect Learner(Terms { ..terms, max_step: 0 }) fails :no_step
  expect Learner(Terms { ..terms, prices: [-1, -2] }) fails :nothing_to_gain
  expect Learner(Terms { ..terms, prices: [-1, -2], leftover_value: -3 }) succeeds
}

test "a season that can't work is refused, and each fault has its own message" {
  expect Learner(Terms { ..usual, season: season(0, []) }) fails :no_periods
  expect Learner(Terms { ..usual, season: season(10, [(each(10, 9), 1)]) }) fails :times_not_rising
  expect Learner(Terms {
    ..usual,
    season: season(0, [(50, 1), (each(50, 49), 1), (100, 1)]),
  }) fails :times_not_rising

  expect Learner(Terms { ..usual, season: season(0, [(50, 0), (100, 0)]) }) fails :no_weight
  expect Set.of(BadTerms.all.map(fault => "{fault}")).size == BadTerms.all.size
}

test "terms with two faults are refused for the first" {
  expect Learner(Terms { ..usual, prices: [], lifetime: 0s }) fails :no_prices
  expect Learner(Terms { ..usual, lifetime: 0s, max_step: 0 }) fails :no_lifetime
  expect Learner(Terms { ..usual, max_step: 0, prices: [-1] }) fails :no_step
  expect Learner(Terms { ..usual, prices: [-1], season: season(0, []) }) fails :nothing_to_gain
  expect Learner(Terms { ..usual, season: season(0, [(50, 0), (50, 0)]) }) fails :times_not_rising
}

test "a ladder of incentives with a free level is taken, and only that level is offered" {
  var learner = Learner(Terms { ..usual, prices: [0, -1, -2, -3], season: none })
  for _ in 0..50 {
    quote = must_quote(edit learner, at(0))
    expect quote.offer.price == 0 and quote.forecast.curve.size == 4
    learner.decline(quote.offer, at(0))
  }
}
