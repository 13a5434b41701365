// Revising the guess of how many people will come.
import offers { Learner, NoWeightLeft, Terms }
import ./helpers { at, counts_at, must_offer, season, usual, visit }

test "a revised guess is for the time after the one that it's given" {
  var learner = Learner(usual)
  visit(edit learner, 50, 10)
  expect counts_at(edit learner, [10, 50]) == [675, 125]

  learner.set_opportunities(300, at(50))
  expect learner.opportunities == 300 and counts_at(edit learner, [50]) == [300]
  expect learner.open() == 50
  visit(edit learner, 60, 75)
  expect counts_at(edit learner, [75, 20]) == [75, 900]

  // The clock has gone back.
  learner.set_opportunities(1200, at(20))
  expect counts_at(edit learner, [20, 60]) == [1200, 100]
}

test "a guess that's revised by the opening is for the whole season" {
  var learner = Learner(usual)
  learner.set_stock(500, at(50))
  learner.set_opportunities(1200, at(each(-10, 0)))
  expect counts_at(edit learner, [-5, 0, 50]) == [1200, 1200, 100]
}

test "without a season, the time of a revision doesn't matter" {
  var learner = Learner(Terms { ..usual, season: none })
  learner.set_opportunities(500, at(each(-5, 40, 200)))
  expect learner.opportunities == 500 and counts_at(edit learner, [10]) == [500]
}

test "a guess for a time with no weight leaves the old guess standing" {
  var learner = Learner(Terms { ..usual, season: season(0, [(30, 1), (100, 0)]) })
  expect counts_at(edit learner, [10, 40]) == [154, 0]
  expect learner.set_opportunities(500, at(each(30, 40, 100, 200))) fails NoWeightLeft {}
  expect learner.opportunities == 0 and counts_at(edit learner, [10]) == [154]
  expect "{NoWeightLeft {}}".contains("no period with a weight above 0 is left before the close")

  learner.set_opportunities(500, at(30) - 1us)
  expect counts_at(edit learner, [10]) == [500]
}

test "a guess of 0 with no weight to come leaves no opportunities, at any time" {
  var learner = Learner(Terms { ..usual, season: season(0, [(30, 1), (100, 0)]) })
  learner.set_opportunities(0, at(each(30, 40, 100, 200)))
  expect learner.opportunities == 0
  expect counts_at(edit learner, [-5, 10, 70]) == [0, 0, 0]
  expect learner.offer(at(20)) is not none and learner.opportunities == 0
}

test "a revised guess is the count for the present time, though the last request was long ago" {
  var learner = Learner(usual)
  _ = learner.forecast(at(10))
  _ = learner.move_close(at(60), at(50))
  learner.set_opportunities(200, at(50))
  expect counts_at(edit learner, [50]) == [200]
  for _ in 0..40 { learner.decline(must_offer(edit learner, at(55)), at(55)) }
  expect counts_at(edit learner, [55]) == [50]
}

test "a revised guess covers the weight up to the close that stands then" {
  var learner = Learner(usual)
  for _ in 0..50 { learner.decline(must_offer(edit learner, at(10)), at(10)) }
  _ = learner.move_close(at(60), at(10))
  expect counts_at(edit learner, [10, 40]) == [375, 60]

  learner.set_opportunities(200, at(40))
  expect counts_at(edit learner, [40]) == [200]
  for _ in 0..40 { learner.decline(must_offer(edit learner, at(45)), at(45)) }
  expect counts_at(edit learner, [45]) == [129]
  expect learner.move_close(at(55), at(45)) == at(55)
  expect counts_at(edit learner, [45]) == [86]
}

test "a revised guess doesn't start from the time when the close was moved" {
  var learner = Learner(usual)
  _ = learner.move_close(at(60), at(30))
  learner.set_opportunities(1200, at(0))
  expect counts_at(edit learner, [0, 30]) == [1200, 100]
}

test "a close that's moved to before the time that a guess is from leaves no opportunities" {
  var learner = Learner(usual)
  from = at(each(60, 80))
  learner.set_opportunities(300, from)
  _ = learner.move_close(at(60), at(20))
  expect counts_at(edit learner, [-5, 20, 70, 90]) == [0, 0, 0, 0]

  expect learner.set_opportunities(300, from) fails NoWeightLeft {}
  expect counts_at(edit learner, [-5, 20, 70, 90]) == [0, 0, 0, 0]
  expect learner.offer(at(20)) is not none
}
