fn at(seconds: Int) -> Moment { Moment.from_seconds(seconds) }

test "an accepted offer keeps its unit, and a declined one frees it" {
  var book = Book(2, 3, 60s)
  first = book.add(0, 10, at(0))
  second = book.add(2, 30, at(0))
  expect book.free() == 0

  expect book.answer(first, true, at(1)) succeeds
  expect book.answer(second, false, at(1)) succeeds
  expect book.free() == 1
  expect book.tallies == [Tally { accepted: 1 }, Tally {}, Tally { declined: 1 }]
}

test "an offer is answered only once" {
  var book = Book(2, 1, 60s)
  offer = book.add(0, 10, at(0))
  book.answer(offer, each(true, false), at(1))
  expect book.answer(offer, each(true, false), at(2)) fails NotOpen { id: offer.id }
}

test "an offer can be accepted up to its expiry, but not at it" {
  var book = Book(2, 1, 60s)
  late = book.add(0, 10, at(0))
  in_time = book.add(0, 10, at(0))
  expect book.answer(late, true, at(60)) fails NotOpen { id: late.id }
  expect book.answer(in_time, true, at(60) - 1us) succeeds
  expect book.tallies == [Tally { accepted: 1, declined: 1 }]
}

test "an offer with a distant expiry doesn't keep later offers from expiring" {
  var book = Book(3, 1, 60s)
  distant = book.add(0, 10, at(9_000_000_000))
  _ = book.add(0, 10, at(0))
  _ = book.add(0, 10, at(0))
  book.expire(at(60))
  expect book.open.values() == [distant]
  expect book.evidence(at(60)) == [Evidence { noes: 2.0, undecided: 1.0 }]
}

test "an open offer turns into a no as its time passes, until it's answered" {
  var book = Book(2, 1, 60s)
  first = book.add(0, 10, at(100))
  expect book.evidence(at(100)) == [Evidence { undecided: 1.0 }]

  _ = book.add(0, 10, at(130))
  expect book.evidence(at(145)) == [Evidence { noes: 1.0, undecided: 1.0 }]

  book.answer(first, true, at(145))
  expect book.evidence(at(145)) == [Evidence { yeses: 1.0, noes: 0.25, undecided: 0.75 }]
}

test "however the clock jumps, an open offer is from none to all of a no" {
  var book = Book(1, 1, 60s)
  _ = book.add(0, 10, at(100))
  expect book.evidence(at(each(99, -9_000_000_000))) == [Evidence { undecided: 1.0 }]
  expect book.evidence(at(each(161, 9_000_000_000))) == [Evidence { noes: 1.0 }]
}

type Level = Int where 0 <= it <= 2

// The times are in any order, and no offer has expired by `now`.
test "each open offer is as much evidence among others as it is alone" (
  offers: List<(Level, i8)>,
  now: i8,
) {
  lifetime = each(256s, Duration.from_seconds(Int.max_value()))
  var book = Book(offers.size, 3, lifetime), noes = [0.0; 3], undecided = [0.0; 3]
  for (level, made) in offers {
    var alone = Book(1, 1, lifetime)
    _ = alone.add(0, 10, at(made))
    own = alone.evidence(at(now))[0]
    noes[level] += own.noes
    undecided[level] += own.undecided
    _ = book.add(level, 10, at(made))
  }

  for level, seen in book.evidence(at(now)) {
    expect seen.noes.is_near(noes[level], noes[level] * 1e-9)
    expect seen.undecided.is_near(undecided[level], undecided[level] * 1e-9)
  }
}
