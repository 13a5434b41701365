// When a season is open, and what its end does to an offer.
import offers { Learner, NotOpen, Terms }
import ./helpers { at, must_offer, season, usual }

test "offers are made from the opening until just before the close, however the clock moves" {
  var learner = Learner(Terms { ..usual, season: season(10, [(100, 1)]) })
  for _ in 0..2 {
    expect learner.offer(at(10) - 1us) is none
    expect learner.offer(at(10)) is not none
    expect learner.offer(at(100) - 1us) is not none
    expect learner.offer(at(100)) is none
  }
}

test "a visitor gets an offer in a period of weight 0" {
  var learner =
    Learner(Terms { ..usual, stock: 1, season: season(0, [(10, 6), (70, 0), (100, 4)]) })
  expect learner.offer(at(40)) is not none
}

test "a request outside the season closes the offers that have expired, for good" {
  var learner = Learner(usual)
  offer = must_offer(edit learner, at(0))
  expect learner.offer(at(200)) is none
  expect learner.open() == 0
  expect learner.accept(offer, at(1)) fails NotOpen { id: offer.id }
}

test "an offer expires after its lifetime or at the deadline, whichever is first" {
  var learner = Learner(Terms { ..usual, stock: 5, season: season(10, [(100, 1)]) })
  expect learner.offer(at(9)) is none
  expect learner.opportunities == 1000
  expect must_offer(edit learner, at(10)).expires == at(20)

  first = must_offer(edit learner, at(95))
  second = must_offer(edit learner, at(95))
  expect first.expires == at(100) and second.expires == at(100)
  expect learner.accept(first, at(100) - 1us) == 50
  expect learner.accept(second, at(100)) fails NotOpen { id: second.id }
  expect learner.offer(at(100)) is none
  expect learner.opportunities == 0
  expect learner.forecast(at(100)).expected_leftover == 4.0
}

test "a silent offer near the deadline turns into a no sooner" {
  var learner = Learner(Terms { ..usual, lifetime: 30m })
  for _ in 0..10 { _ = learner.accept(must_offer(edit learner, at(0)), at(0)) }
  for minute in [65, 80, 88] {
    for _ in 0..30 { _ = must_offer(edit learner, at(minute)) }
  }

  point = learner.forecast(at(90)).curve[0]
  expect [point.chance, point.low, point.high].map(x => x.to_fixed(2)) == ["0.19", "0.06", "1.00"]
}
