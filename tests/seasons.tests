// A sale with an opening and a close. Times are in minutes.
import offers { BadClose, BadTerms, Learner, NoWeightLeft, NotOpen, Offer, Period, Season, Terms }
import ./helpers { at, counts_at, estimate_at, leftover_at, must_offer, season, usual, visit }

test "a season that can't work is refused, and each fault has its own message" {
  expect Learner(Terms { ..usual, season: season(0, []) }) fails :no_periods
  expect Learner(Terms { ..usual, season: season(10, [(each(10, 9), 1)]) }) fails :times_not_rising
  expect Learner(Terms {
    ..usual,
    season: season(0, [(50, 1), (each(50, 49), 1), (100, 1)]),
  }) fails :times_not_rising

  expect Learner(Terms { ..usual, season: season(0, [(50, 0), (100, 0)]) }) fails :no_weight
  expect Set.of(BadTerms.all.map(fault => "{fault}")).size == BadTerms.all.size
}

test "offers are made from the opening until just before the close, however the clock moves" {
  var learner = Learner(Terms { ..usual, season: season(10, [(100, 1)]) })
  for _ in 0..2 {
    expect learner.offer(at(10) - 1us) is none
    expect learner.offer(at(10)) is not none
    expect learner.offer(at(100) - 1us) is not none
    expect learner.offer(at(100)) is none
  }
}

test "a visitor gets an offer in a period of weight 0" {
  var learner =
    Learner(Terms { ..usual, stock: 1, season: season(0, [(10, 6), (70, 0), (100, 4)]) })
  expect learner.offer(at(40)) is not none
}

test "a request outside the season closes the offers that have expired, for good" {
  var learner = Learner(usual)
  offer = must_offer(edit learner, at(0))
  expect learner.offer(at(200)) is none
  expect learner.open() == 0
  expect learner.accept(offer, at(1)) fails NotOpen { id: offer.id }
}

test "an offer expires after its lifetime or at the close, whichever is first" {
  var learner = Learner(Terms { ..usual, stock: 5, season: season(10, [(100, 1)]) })
  expect learner.offer(at(9)) is none
  expect learner.opportunities == 1000
  expect must_offer(edit learner, at(10)).expires == at(20)

  first = must_offer(edit learner, at(95))
  second = must_offer(edit learner, at(95))
  expect first.expires == at(100) and second.expires == at(100)
  expect learner.accept(first, at(100) - 1us) == 50
  expect learner.accept(second, at(100)) fails NotOpen { id: second.id }
  expect learner.offer(at(100)) is none
  expect learner.opportunities == 0
  expect learner.forecast(at(100)).expected_leftover == 4.0
}

test "a silent offer near the close turns into a no sooner" {
  var learner = Learner(Terms { ..usual, lifetime: 30m })
  for _ in 0..10 { _ = learner.accept(must_offer(edit learner, at(0)), at(0)) }
  for minute in [65, 80, 88] {
    for _ in 0..30 { _ = must_offer(edit learner, at(minute)) }
  }

  point = learner.forecast(at(90)).curve[0]
  expect [point.chance, point.low, point.high].map(x => x.to_fixed(2)) == ["0.19", "0.06", "1.00"]
}

test "the count follows the visitors and the clock, even backward" {
  var learner = Learner(usual)
  expect learner.opportunities == 1000 and counts_at(edit learner, [0]) == [1000]
  visit(edit learner, 50, 10)
  expect learner.opportunities == 675
  expect counts_at(edit learner, [10, 50, 10, 100]) == [675, 125, 675, 0]
}

test "a revised guess is for the time after the one that it's given" {
  var learner = Learner(usual)
  visit(edit learner, 50, 10)
  expect counts_at(edit learner, [10, 50]) == [675, 125]

  learner.set_opportunities(300, at(50))
  expect learner.opportunities == 300 and counts_at(edit learner, [50]) == [300]
  expect learner.open() == 50
  visit(edit learner, 60, 75)
  expect counts_at(edit learner, [75, 20]) == [75, 900]

  // The clock has gone back.
  learner.set_opportunities(1200, at(20))
  expect counts_at(edit learner, [20, 60]) == [1200, 100]
}

test "a forecast for a later time doesn't move the start of a revised guess" {
  var learner = Learner(usual)
  _ = learner.forecast(at(90))
  learner.set_opportunities(200, at(50))
  expect counts_at(edit learner, [50, 75]) == [200, 17]
}

test "a revised guess is the count for the present time, though the last request was long ago" {
  var learner = Learner(usual)
  _ = learner.forecast(at(10))
  _ = learner.move_close(at(60), at(50))
  learner.set_opportunities(200, at(50))
  expect counts_at(edit learner, [50]) == [200]
  for _ in 0..40 { learner.decline(must_offer(edit learner, at(55)), at(55)) }
  expect counts_at(edit learner, [55]) == [50]
}

test "a guess for a time with no weight leaves the old guess standing" {
  var learner = Learner(Terms { ..usual, season: season(0, [(30, 1), (100, 0)]) })
  expect counts_at(edit learner, [10, 40]) == [154, 0]
  expect learner.set_opportunities(500, at(each(30, 40, 100, 200))) fails NoWeightLeft {}
  expect learner.opportunities == 0 and counts_at(edit learner, [10]) == [154]
  expect "{NoWeightLeft {}}".contains("no period with a weight above 0 is left before the close")

  learner.set_opportunities(500, at(30) - 1us)
  expect counts_at(edit learner, [10]) == [500]
}

test "without a season, the time of a revision doesn't matter" {
  var learner = Learner(Terms { ..usual, season: none })
  learner.set_opportunities(500, at(each(-5, 40, 200)))
  expect learner.opportunities == 500 and counts_at(edit learner, [10]) == [500]
}

test "a guess that's revised by the opening is for the whole season" {
  var learner = Learner(usual)
  learner.set_stock(500, at(50))
  learner.set_opportunities(1200, at(each(-10, 0)))
  expect counts_at(edit learner, [-5, 0, 50]) == [1200, 1200, 100]
}

test "a guess of 0 with no weight to come leaves no opportunities, at any time" {
  var learner = Learner(Terms { ..usual, season: season(0, [(30, 1), (100, 0)]) })
  learner.set_opportunities(0, at(each(30, 40, 100, 200)))
  expect learner.opportunities == 0
  expect counts_at(edit learner, [-5, 10, 70]) == [0, 0, 0]
  expect learner.offer(at(20)) is not none and learner.opportunities == 0
}

test "the count goes by the weights, and includes visitors who get no offer" {
  var learner =
    Learner(Terms { ..usual, stock: 0, season: season(0, [(10, 6), (70, 0), (100, 4)]) })
  for _ in 0..250 { expect learner.offer(at(9)) is none }
  expect counts_at(edit learner, [10, 40, 70, 85]) == [200, 200, 200, 78]
}

test "a request outside the season is no visitor" {
  var learner = Learner(usual)
  visit(edit learner, 50, each(-1, 100))
  expect counts_at(edit learner, [0]) == [1000]
}

test "a count of exactly a half is rounded up" {
  // A tenth of the way in, the count is 0.45 of the guess.
  (opportunities, count) = each((10, 5), (30, 14), (70, 32), (9, 4))
  var learner = Learner(Terms { ..usual, opportunities })
  expect counts_at(edit learner, [10]) == [count]
}

test "the count is exact for the largest guess, weights and times" {
  opens = Moment.from_seconds(-576_460_752_303)
  periods = List.filled_by(4000, n => {
    Period { ends: opens + (n + 1) * 288_230_376s, weight: 1 << 56 }
  })

  var learner = Learner(Terms {
    ..usual,
    opportunities: 1 << 56,
    lifetime: Duration.from_seconds(Int.max_value()),
    season: Season { opens, periods },
  })

  offer = must_offer(edit learner, opens)
  expect offer.expires == periods[3999].ends
  expect learner.opportunities == (1 << 56) + 10
  _ = learner.forecast(periods[1999].ends)
  expect learner.opportunities == ((1 << 56) + 10) / 12

  learner.decline(offer, opens)
  expect learner.move_close(periods[2999].ends, opens) == periods[2999].ends
  _ = learner.forecast(periods[1999].ends)
  expect learner.opportunities == ((1 << 56) + 10) / 24
}

const crowded = Terms { ..usual, stock: 20, opportunities: 1_000_000 }

// Twenty offers are made at 0, and two are accepted at once. Returns the other eighteen.
fn sell_two_of_twenty(edit learner: Learner) -> List<Offer> {
  var made = List<Offer>()
  for _ in 0..20 { made.push(must_offer(edit learner, at(0))) }
  for offer in made[..2] { _ = learner.accept(offer, at(0)) }
  made[2..]
}

test "the leftover allows for the time that each no holds a unit" {
  var learner = Learner(crowded)
  for offer in sell_two_of_twenty(edit learner)[..9] { learner.decline(offer, at(4)) }
  expect leftover_at(edit learner, 30) == "5.07"
  expect leftover_at(edit learner, 97) == "15.86"
}

test "the tries leave out the periods of weight 0" {
  var learner = Learner(Terms { ..crowded, season: season(0, [(44, 1), (86, 0), (100, 1)]) })
  for offer in sell_two_of_twenty(edit learner)[..9] { learner.decline(offer, at(4)) }
  expect leftover_at(edit learner, 30) == "10.84"
  expect leftover_at(edit learner, 50) == "13.97"
  expect learner.move_close(at(93), at(30)) == at(93)
  expect leftover_at(edit learner, 30) == "12.31"
}

type Tens = Int where 0 <= it <= 9
type Weight = Int where 1 <= it <= 5

// A period with some weight, and the quiet time after it. Each lasts some tens of minutes.
data Stretch { busy: Tens, weight: Weight, quiet: Tens }

test "quiet periods change no forecast, wherever they are" (first: Stretch, rest: List<Stretch>) {
  stretches = [first] + rest
  var packed = List<(Int, Size)>(), spread = List<(Int, Size)>(), times = List<(Int, Int)>()
  var busy_time = 0, all_time = 0
  for Stretch { busy, weight, quiet } in stretches {
    times.push((busy_time + 5, all_time + 5))
    busy_time += 10 + 10 * busy
    all_time += 10 + 10 * busy
    packed.push((busy_time, weight))
    spread.push((all_time, weight))
    if quiet > 0 {
      times.push((busy_time, all_time + 5))
      all_time += 10 * quiet
      spread.push((all_time, 0))
    }
  }

  var without = Learner(Terms { ..crowded, season: season(0, packed) })
  var among = Learner(Terms { ..crowded, season: season(0, spread) })
  for offer in sell_two_of_twenty(edit without) { without.decline(offer, at(9)) }
  for offer in sell_two_of_twenty(edit among) { among.decline(offer, at(9)) }
  for (early, late) in times {
    expect among.forecast(at(late)) == without.forecast(at(early))
  }
}

test "noes that take no time leave nothing over in a crowd" {
  var learner = Learner(crowded)
  for offer in sell_two_of_twenty(edit learner) { learner.decline(offer, at(0)) }
  expect leftover_at(edit learner, 30) == "0.00"
  expect leftover_at(edit learner, 97) == "0.00"
}

test "until the first no, each try takes a lifetime, and only open time counts" {
  // With no answers the chance is a half, and there's time for two tries.
  var learner = Learner(Terms { ..crowded, season: season(80, [(90, 1), (100, 3)]) })
  expect leftover_at(edit learner, each(0, 80)) == "5.00"

  var quiet = Learner(Terms { ..crowded, season: season(80, [(90, 1), (100, 0)]) })
  expect leftover_at(edit quiet, 0) == "10.00"
}

test "a forecast for a later time counts expired offers as noes, but leaves them open" {
  var learner = Learner(Terms { ..usual, stock: 10 })
  made = List.filled_by(10, _ => must_offer(edit learner, at(0)))
  expect estimate_at(edit learner, 60) == "0.05"
  expect leftover_at(edit learner, 60) == "8.30"
  expect learner.open() == 10

  expect learner.accept(made[0], at(1)) == 50
  expect estimate_at(edit learner, 60) == "0.14"
  expect leftover_at(edit learner, 60) == "5.01"

  expect learner.offer(at(10)) is not none and learner.open() == 1
  expect learner.accept(made[1], at(9)) fails NotOpen { id: 2 }
}

test "offers end at a close that was brought forward" {
  var learner = Learner(Terms { ..usual, stock: 5 })
  early = must_offer(edit learner, at(20))
  expect learner.move_close(at(60), at(25)) == at(60)
  expect learner.accept(early, at(28)) == 50

  first = must_offer(edit learner, at(55))
  second = must_offer(edit learner, at(55))
  expect first.expires == at(60) and second.expires == at(60)
  expect learner.accept(first, at(60) - 1us) == 50
  expect learner.accept(second, at(60)) fails NotOpen { id: second.id }
  expect learner.offer(at(60)) is none
  expect learner.forecast(at(60)).expected_leftover == 3.0
}

test "a close that's moved before the opening turns silent offers near it into noes sooner" {
  var learner = Learner(Terms { ..usual, lifetime: 30m, season: season(0, [(200, 1)]) })
  expect learner.move_close(at(100), at(-5)) == at(100)
  for _ in 0..10 { _ = learner.accept(must_offer(edit learner, at(0)), at(0)) }
  for minute in [65, 80, 88] { visit(edit learner, 30, minute) }

  chance = learner.forecast(at(90)).curve[0].chance
  expect chance.to_fixed(2) == "0.19"

  var answered = Learner(usual)
  for _ in 0..10 { _ = answered.accept(must_offer(edit answered, at(0)), at(0)) }
  for _ in 0..25 + 15 + 5 { answered.decline(must_offer(edit answered, at(0)), at(0)) }
  expect chance == answered.forecast(at(0)).curve[0].chance
}

test "a close that can't be moved is refused, and each fault has its own message" {
  var learner = Learner(usual)
  expect learner.move_close(at(100), at(20)) == at(100)
  expect learner.move_close(at(101), at(20)) fails :later_than_close
  expect learner.move_close(at(0), at(20)) fails :not_after_opening
  expect counts_at(edit learner, [20]) == [267]
  expect learner.move_close(at(60), at(20)) == at(60)
  expect learner.move_close(at(80), at(each(20, 90))) fails :later_than_close

  var endless = Learner(Terms { ..usual, season: none })
  expect endless.move_close(at(60), at(each(20, 90))) fails :no_season
  expect Set.of(BadClose.all.map(fault => "{fault}")).size == BadClose.all.size
}

test "the answer is no earlier than the last open offer's expiry" {
  var learner = Learner(usual)
  last = must_offer(edit learner, at(55))
  _ = must_offer(edit learner, at(52))
  closes = at(each(56, 60, 65))
  expect learner.move_close(closes, at(56)) == at(65)

  late = must_offer(edit learner, closes - 1us)
  expect late.expires == at(65)
  expect learner.accept(last, at(65) - 1us) == 50
  expect learner.accept(late, at(65)) fails NotOpen { id: late.id }
  expect learner.offer(at(65)) is none
}

test "newcomers get no offer from the close that I asked for, though an open offer runs past it" {
  var learner = Learner(usual)
  offer = must_offer(edit learner, at(59))
  expect learner.move_close(at(60), at(60)) == at(69)
  expect learner.offer(at(60)) is none and learner.opportunities == 0
  expect learner.offer(at(each(65, 68))) is none
  expect learner.accept(offer, at(66)) == 50
  expect learner.move_close(at(67), at(67)) fails :later_than_close
}

test "the count and the refusals go by my close, and offers expire by the answer" {
  var learner = Learner(Terms { ..usual, lifetime: 60m })
  first = must_offer(edit learner, at(49))
  expect learner.move_close(at(60), at(50)) == at(100)
  expect counts_at(edit learner, [50]) == [17]

  second = must_offer(edit learner, at(55))
  expect second.expires == at(100)
  expect learner.move_close(at(70), at(55)) fails :later_than_close
  expect learner.offer(at(60)) is none
  expect learner.accept(first, at(99)) == 50 and learner.accept(second, at(99)) == 50
}

test "a close that's past counts as the present time, but never moves later" {
  var learner = Learner(usual)
  closes = each(at(19), at(20) - 1us)
  expect learner.move_close(closes, at(20)) == at(20)
  expect learner.offer(at(20)) is none
  expect learner.move_close(closes, at(30)) == at(20)
  expect learner.move_close(at(0), at(30)) fails :not_after_opening
  expect learner.move_close(at(21), at(30)) fails :later_than_close
}

test "a close that's past counts as the present time even if the clock then goes back" {
  var learner = Learner(usual)
  expect learner.move_close(at(10), at(60)) == at(60)
  expect counts_at(edit learner, [10]) == [250]
  expect learner.move_close(at(60), at(each(70, 200))) == at(60)
  expect must_offer(edit learner, at(55)).expires == at(60)
}

test "asking again for a close that's past brings the answer forward, and leaves the close" {
  var learner = Learner(usual)
  offer = must_offer(edit learner, at(59))
  expect learner.move_close(at(60), at(60)) == at(69)
  expect learner.accept(offer, at(66)) == 50
  expect learner.move_close(at(60), at(67)) == at(67)
  expect learner.move_close(at(67), at(67)) fails :later_than_close
  expect learner.offer(at(60)) is none
}

test "an offer that runs to the close holds the answer there until it's answered" {
  var learner = Learner(usual)
  offer = must_offer(edit learner, at(95))
  now = at(each(96, 20))
  expect learner.move_close(now, now) == at(100)
  if each(true, false) { _ = learner.accept(offer, at(95)) } else { learner.decline(offer, at(95)) }
  expect learner.move_close(now, now) == now
}

test "an offer that has expired unseen doesn't hold the answer back" {
  var learner = Learner(usual)
  _ = must_offer(edit learner, at(20))
  now = at(each(30, 40))
  expect learner.move_close(now, now) == now
  expect learner.open() == 1
}

test "the traffic after a moved close is lost, from the next request on" {
  var learner = Learner(usual)
  for _ in 0..50 { learner.decline(must_offer(edit learner, at(10)), at(10)) }
  expect counts_at(edit learner, [10]) == [675]
  expect learner.move_close(at(60), at(10)) == at(60)
  expect learner.opportunities == 675
  expect counts_at(edit learner, [10, 40, 60, 80]) == [375, 60, 0, 0]
}

test "a revised guess covers the weight up to the close that stands then" {
  var learner = Learner(usual)
  for _ in 0..50 { learner.decline(must_offer(edit learner, at(10)), at(10)) }
  _ = learner.move_close(at(60), at(10))
  expect counts_at(edit learner, [10, 40]) == [375, 60]

  learner.set_opportunities(200, at(40))
  expect counts_at(edit learner, [40]) == [200]
  for _ in 0..40 { learner.decline(must_offer(edit learner, at(45)), at(45)) }
  expect counts_at(edit learner, [45]) == [129]
  expect learner.move_close(at(55), at(45)) == at(55)
  expect counts_at(edit learner, [45]) == [86]
}

test "a revised guess doesn't start from the time when the close was moved" {
  var learner = Learner(usual)
  _ = learner.move_close(at(60), at(30))
  learner.set_opportunities(1200, at(0))
  expect counts_at(edit learner, [0, 30]) == [1200, 100]
}

test "a close that's moved to before the time that a guess is from leaves no opportunities" {
  var learner = Learner(usual)
  from = at(each(60, 80))
  learner.set_opportunities(300, from)
  _ = learner.move_close(at(60), at(20))
  expect counts_at(edit learner, [-5, 20, 70, 90]) == [0, 0, 0, 0]

  expect learner.set_opportunities(300, from) fails NoWeightLeft {}
  expect counts_at(edit learner, [-5, 20, 70, 90]) == [0, 0, 0, 0]
  expect learner.offer(at(20)) is not none
}

test "the periods keep their weights, even if a moved close loses all that's to come" {
  var learner =
    Learner(Terms { ..usual, stock: 0, season: season(0, [(10, 6), (70, 0), (100, 4)]) })
  visit(edit learner, 250, 9)
  expect counts_at(edit learner, [10]) == [200]
  _ = learner.move_close(at(85), at(10))
  expect counts_at(edit learner, [10]) == [100]
  _ = learner.move_close(at(40), at(10))
  expect counts_at(edit learner, [10, 5]) == [0, 263]

  learner.set_stock(1, at(35))
  expect must_offer(edit learner, at(35)).expires == at(40)
}

test "the close can be moved to before any weight" {
  var learner = Learner(Terms { ..usual, season: season(0, [(50, 0), (100, 1)]) })
  expect learner.move_close(at(40), at(0)) == at(40)
  expect learner.offer(at(0)) is not none and learner.opportunities == 0
  expect learner.set_opportunities(300, at(0)) fails NoWeightLeft {}
  expect counts_at(edit learner, [0, 20]) == [0, 0]
}

test "the leftover counts its tries up to a moved close" {
  var learner = Learner(crowded)
  for offer in sell_two_of_twenty(edit learner)[..9] { learner.decline(offer, at(4)) }
  expect leftover_at(edit learner, 30) == "5.07"
  expect learner.move_close(at(65), at(30)) == at(65)
  expect leftover_at(edit learner, 30) == "9.55"
  expect learner.move_close(at(30), at(30)) == at(30)
  expect learner.offer(at(30)) is none
  expect learner.forecast(at(30)).expected_leftover == 18.0
}

test "between the close and the deadline, an open offer ages but nobody is expected" {
  var learner = Learner(Terms { ..usual, stock: 5, lifetime: 60m })
  offer = must_offer(edit learner, at(40))
  expect learner.move_close(at(60), at(50)) == at(100)

  // The offer counts as half a no.
  expect estimate_at(edit learner, 70) == "0.34" and leftover_at(edit learner, 70) == "4.83"
  expect learner.opportunities == 0
  expect learner.set_opportunities(10, at(70)) fails NoWeightLeft {}
  expect learner.set_opportunities(0, at(70)) succeeds

  expect learner.accept(offer, at(70)) == 50
  expect estimate_at(edit learner, 70) == "0.75" and leftover_at(edit learner, 70) == "4.00"
}

test "visitors in a period of weight 0 are counted" {
  var learner = Learner(Terms { ..usual, season: season(0, [(50, 0), (100, 1)]) })
  for _ in 0..10 { expect learner.offer(at(20)) is not none }
  expect counts_at(edit learner, [20, 50, 75]) == [1100, 1100, 92]
}
