// The count of opportunities in a season, which follows the weights, the visitors and the close.
import offers { Learner, NoWeightLeft, Period, Season, Terms }
import ./helpers { at, counts_at, must_offer, season, usual, visit }

test "the count follows the visitors and the clock, even backward" {
  var learner = Learner(usual)
  expect learner.opportunities == 1000 and counts_at(edit learner, [0]) == [1000]
  visit(edit learner, 50, 10)
  expect learner.opportunities == 675
  expect counts_at(edit learner, [10, 50, 10, 100]) == [675, 125, 675, 0]
}

test "the count goes by the weights, and includes visitors who get no offer" {
  var learner =
    Learner(Terms { ..usual, stock: 0, season: season(0, [(10, 6), (70, 0), (100, 4)]) })
  for _ in 0..250 { expect learner.offer(at(9)) is none }
  expect counts_at(edit learner, [10, 40, 70, 85]) == [200, 200, 200, 78]
}

test "visitors in a period of weight 0 are counted" {
  var learner = Learner(Terms { ..usual, season: season(0, [(50, 0), (100, 1)]) })
  for _ in 0..10 { expect learner.offer(at(20)) is not none }
  expect counts_at(edit learner, [20, 50, 75]) == [1100, 1100, 92]
}

test "a request outside the season is no visitor" {
  var learner = Learner(usual)
  visit(edit learner, 50, each(-1, 100))
  expect counts_at(edit learner, [0]) == [1000]
}

test "a count of exactly a half is rounded up" {
  // A tenth of the way in, the count is 0.45 of the guess.
  (opportunities, count) = each((10, 5), (30, 14), (70, 32), (9, 4))
  var learner = Learner(Terms { ..usual, opportunities })
  expect counts_at(edit learner, [10]) == [count]
}

test "the count is exact for the largest guess, weights and times" {
  opens = Moment.from_seconds(-576_460_752_303)
  periods = List.filled_by(4000, n => {
    Period { ends: opens + (n + 1) * 288_230_376s, weight: 1 << 56 }
  })

  var learner = Learner(Terms {
    ..usual,
    opportunities: 1 << 56,
    lifetime: Duration.from_seconds(Int.max_value()),
    season: Season { opens, periods },
  })

  offer = must_offer(edit learner, opens)
  expect offer.expires == periods[3999].ends
  expect learner.opportunities == (1 << 56) + 10
  _ = learner.forecast(periods[1999].ends)
  expect learner.opportunities == ((1 << 56) + 10) / 12

  learner.decline(offer, opens)
  expect learner.move_close(periods[2999].ends, opens) == periods[2999].ends
  _ = learner.forecast(periods[1999].ends)
  expect learner.opportunities == ((1 << 56) + 10) / 24
}

test "the traffic after a moved close is lost, from the next request on" {
  var learner = Learner(usual)
  for _ in 0..50 { learner.decline(must_offer(edit learner, at(10)), at(10)) }
  expect counts_at(edit learner, [10]) == [675]
  expect learner.move_close(at(60), at(10)) == at(60)
  expect learner.opportunities == 675
  expect counts_at(edit learner, [10, 40, 60, 80]) == [375, 60, 0, 0]
}

test "the periods keep their weights, even if a moved close loses all that's to come" {
  var learner =
    Learner(Terms { ..usual, stock: 0, season: season(0, [(10, 6), (70, 0), (100, 4)]) })
  visit(edit learner, 250, 9)
  expect counts_at(edit learner, [10]) == [200]
  _ = learner.move_close(at(85), at(10))
  expect counts_at(edit learner, [10]) == [100]
  _ = learner.move_close(at(40), at(10))
  expect counts_at(edit learner, [10, 5]) == [0, 263]

  learner.set_stock(1, at(35))
  expect must_offer(edit learner, at(35)).expires == at(40)
}

test "the close can be moved to before any weight" {
  var learner = Learner(Terms { ..usual, season: season(0, [(50, 0), (100, 1)]) })
  expect learner.move_close(at(40), at(0)) == at(40)
  expect learner.offer(at(0)) is not none and learner.opportunities == 0
  expect learner.set_opportunities(300, at(0)) fails NoWeightLeft {}
  expect counts_at(edit learner, [0, 20]) == [0, 0]
}
