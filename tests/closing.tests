// Moving the close, and the deadline that it returns.
import offers { BadClose, Learner, NoWeightLeft, NotOpen, Terms }
import ./helpers { at, counts_at, estimate_at, leftover_at, must_offer, season, usual, visit }

test "offers end at a close that was brought forward" {
  var learner = Learner(Terms { ..usual, stock: 5 })
  early = must_offer(edit learner, at(20))
  expect learner.move_close(at(60), at(25)) == at(60)
  expect learner.accept(early, at(28)) == 50

  first = must_offer(edit learner, at(55))
  second = must_offer(edit learner, at(55))
  expect first.expires == at(60) and second.expires == at(60)
  expect learner.accept(first, at(60) - 1us) == 50
  expect learner.accept(second, at(60)) fails NotOpen { id: second.id }
  expect learner.offer(at(60)) is none
  expect learner.forecast(at(60)).expected_leftover == 3.0
}

test "a close that can't be moved is refused, and each fault has its own message" {
  var learner = Learner(usual)
  expect learner.move_close(at(100), at(20)) == at(100)
  expect learner.move_close(at(101), at(20)) fails :later_than_close
  expect learner.move_close(at(0), at(20)) fails :not_after_opening
  expect counts_at(edit learner, [20]) == [267]
  expect learner.move_close(at(60), at(20)) == at(60)
  expect learner.move_close(at(80), at(each(20, 90))) fails :later_than_close

  var endless = Learner(Terms { ..usual, season: none })
  expect endless.move_close(at(60), at(each(20, 90))) fails :no_season
  expect Set.of(BadClose.all.map(fault => "{fault}")).size == BadClose.all.size
}

test "a close that's moved before the opening turns silent offers near it into noes sooner" {
  var learner = Learner(Terms { ..usual, lifetime: 30m, season: season(0, [(200, 1)]) })
  expect learner.move_close(at(100), at(-5)) == at(100)
  for _ in 0..10 { _ = learner.accept(must_offer(edit learner, at(0)), at(0)) }
  for minute in [65, 80, 88] { visit(edit learner, 30, minute) }

  chance = learner.forecast(at(90)).curve[0].chance
  expect chance.to_fixed(2) == "0.19"

  var answered = Learner(usual)
  for _ in 0..10 { _ = answered.accept(must_offer(edit answered, at(0)), at(0)) }
  for _ in 0..25 + 15 + 5 { answered.decline(must_offer(edit answered, at(0)), at(0)) }
  expect chance == answered.forecast(at(0)).curve[0].chance
}

test "the deadline is no earlier than the last open offer's expiry" {
  var learner = Learner(usual)
  last = must_offer(edit learner, at(55))
  _ = must_offer(edit learner, at(52))
  closes = at(each(56, 60, 65))
  expect learner.move_close(closes, at(56)) == at(65)

  late = must_offer(edit learner, closes - 1us)
  expect late.expires == at(65)
  expect learner.accept(last, at(65) - 1us) == 50
  expect learner.accept(late, at(65)) fails NotOpen { id: late.id }
  expect learner.offer(at(65)) is none
}

test "an offer that runs to the close holds the deadline there until it's answered" {
  var learner = Learner(usual)
  offer = must_offer(edit learner, at(95))
  now = at(each(96, 20))
  expect learner.move_close(now, now) == at(100)
  if each(true, false) { _ = learner.accept(offer, at(95)) } else { learner.decline(offer, at(95)) }
  expect learner.move_close(now, now) == now
}

test "an offer that has expired unseen doesn't hold the deadline back" {
  var learner = Learner(usual)
  _ = must_offer(edit learner, at(20))
  now = at(each(30, 40))
  expect learner.move_close(now, now) == now
  expect learner.open() == 1
}

test "newcomers get no offer from the close that I asked for, though an open offer runs past it" {
  var learner = Learner(usual)
  offer = must_offer(edit learner, at(59))
  expect learner.move_close(at(60), at(60)) == at(69)
  expect learner.offer(at(60)) is none and learner.opportunities == 0
  expect learner.offer(at(each(65, 68))) is none
  expect learner.accept(offer, at(66)) == 50
  expect learner.move_close(at(67), at(67)) fails :later_than_close
}

test "the count and the refusals go by my close, and offers expire by the deadline" {
  var learner = Learner(Terms { ..usual, lifetime: 60m })
  first = must_offer(edit learner, at(49))
  expect learner.move_close(at(60), at(50)) == at(100)
  expect counts_at(edit learner, [50]) == [17]

  second = must_offer(edit learner, at(55))
  expect second.expires == at(100)
  expect learner.move_close(at(70), at(55)) fails :later_than_close
  expect learner.offer(at(60)) is none
  expect learner.accept(first, at(99)) == 50 and learner.accept(second, at(99)) == 50
}

test "between the close and the deadline, an open offer ages but nobody is expected" {
  var learner = Learner(Terms { ..usual, stock: 5, lifetime: 60m })
  offer = must_offer(edit learner, at(40))
  expect learner.move_close(at(60), at(50)) == at(100)

  // The offer counts as half a no.
  expect estimate_at(edit learner, 70) == "0.34" and leftover_at(edit learner, 70) == "4.83"
  expect learner.opportunities == 0
  expect learner.set_opportunities(10, at(70)) fails NoWeightLeft {}
  expect learner.set_opportunities(0, at(70)) succeeds

  expect learner.accept(offer, at(70)) == 50
  expect estimate_at(edit learner, 70) == "0.75" and leftover_at(edit learner, 70) == "4.00"
}

test "a close that's past counts as the present time, but never moves later" {
  var learner = Learner(usual)
  closes = each(at(19), at(20) - 1us)
  expect learner.move_close(closes, at(20)) == at(20)
  expect learner.offer(at(20)) is none
  expect learner.move_close(closes, at(30)) == at(20)
  expect learner.move_close(at(0), at(30)) fails :not_after_opening
  expect learner.move_close(at(21), at(30)) fails :later_than_close
}

test "a close that's past counts as the present time even if the clock then goes back" {
  var learner = Learner(usual)
  expect learner.move_close(at(10), at(60)) == at(60)
  expect counts_at(edit learner, [10]) == [250]
  expect learner.move_close(at(60), at(each(70, 200))) == at(60)
  expect must_offer(edit learner, at(55)).expires == at(60)
}

test "asking again for a close that's past brings the deadline forward, and leaves the close" {
  var learner = Learner(usual)
  offer = must_offer(edit learner, at(59))
  expect learner.move_close(at(60), at(60)) == at(69)
  expect learner.accept(offer, at(66)) == 50
  expect learner.move_close(at(60), at(67)) == at(67)
  expect learner.move_close(at(67), at(67)) fails :later_than_close
  expect learner.offer(at(60)) is none
}
