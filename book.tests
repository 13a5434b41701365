fn at_second(seconds: Int) -> Moment { Moment.from_seconds(seconds) }

test "an accepted offer keeps its unit, and a declined one frees it" {
  var book = Book(2, 3, 60s)
  first = book.add(0, 10, at_second(0))
  second = book.add(2, 30, at_second(0))
  expect book.free() == 0

  expect book.answer(first, true, at_second(1)) succeeds
  expect book.answer(second, false, at_second(1)) succeeds
  expect book.free() == 1
  expect book.tallies
    == [Tally { accepted: 1 }, Tally {}, Tally { declined: 1, wait_total: 1_000_000 }]
}

test "an offer is answered only once" {
  var book = Book(2, 1, 60s)
  offer = book.add(0, 10, at_second(0))
  book.answer(offer, each(true, false), at_second(1))
  expect book.answer(offer, each(true, false), at_second(2)) fails NotOpen { id: offer.id }
}

test "an offer can be accepted up to its expiry, but not at it" {
  var book = Book(2, 1, 60s)
  late = book.add(0, 10, at_second(0))
  in_time = book.add(0, 10, at_second(0))
  expect book.answer(late, true, at_second(60)) fails NotOpen { id: late.id }
  expect book.answer(in_time, true, at_second(60) - 1us) succeeds
  expect book.tallies == [Tally { accepted: 1, declined: 1, wait_total: 60_000_000 }]
}

test "an offer with a distant expiry doesn't keep later offers from expiring" {
  var book = Book(3, 1, 60s)
  distant = book.add(0, 10, at_second(9_000_000_000))
  _ = book.add(0, 10, at_second(0))
  _ = book.add(0, 10, at_second(0))
  book.expire(at_second(60))
  expect book.open.values() == [distant]
  expect book.snapshot(at_second(60)).evidence == [Evidence { noes: 2.0, undecided: 1.0 }]
}

test "an open offer turns into a no as its time passes, until it's answered" {
  var book = Book(2, 1, 60s)
  first = book.add(0, 10, at_second(100))
  expect book.snapshot(at_second(100)).evidence == [Evidence { undecided: 1.0 }]

  _ = book.add(0, 10, at_second(130))
  expect book.snapshot(at_second(145)).evidence == [Evidence { noes: 1.0, undecided: 1.0 }]

  book.answer(first, true, at_second(145))
  expect book.snapshot(at_second(145)).evidence
    == [Evidence { yeses: 1.0, noes: 0.25, undecided: 0.75 }]
}

test "however the clock jumps, an open offer is from none to all of a no" {
  var book = Book(1, 1, 60s)
  _ = book.add(0, 10, at_second(100))
  expect book.snapshot(at_second(each(99, -9_000_000_000))).evidence
    == [Evidence { undecided: 1.0 }]
  expect book.snapshot(at_second(each(161, 9_000_000_000))).evidence == [Evidence { noes: 1.0 }]
}

type Level = Int where 0 <= it <= 2

// The times are in any order, and no offer has expired by `now`.
test "each open offer is as much evidence among others as it is alone" (
  offers: List<(Level, i8)>,
  now: i8,
) {
  lifetime = each(256s, Duration.from_seconds(Int.max_value()))
  var book = Book(offers.size, 3, lifetime), noes = [0.0; 3], undecided = [0.0; 3]
  for (level, made) in offers {
    var alone = Book(1, 1, lifetime)
    _ = alone.add(0, 10, at_second(made))
    own = alone.snapshot(at_second(now)).evidence[0]
    noes[level] += own.noes
    undecided[level] += own.undecided
    _ = book.add(level, 10, at_second(made))
  }

  for level, seen in book.snapshot(at_second(now)).evidence {
    expect seen.noes.is_near(noes[level], noes[level] * 1e-9)
    expect seen.undecided.is_near(undecided[level], undecided[level] * 1e-9)
  }
}

test "offers that the deadline cuts short each count by the share of their own life" {
  var book = Book(90, 1, 30s, at_second(100))
  for made in [65, 80, 88] {
    for _ in 0..30 { _ = book.add(0, 10, at_second(made)) }
  }

  expect book.snapshot(at_second(90)).evidence
    == [Evidence { noes: 25.0 + 15.0 + 5.0, undecided: 45.0 }]
  expect book.snapshot(at_second(80)).evidence == [Evidence { noes: 15.0, undecided: 75.0 }]
  expect book.snapshot(at_second(each(65, -9_000_000_000))).evidence
    == [Evidence { undecided: 90.0 }]
  expect book.snapshot(at_second(each(100, 9_000_000_000))).evidence == [Evidence { noes: 90.0 }]
}

test "offers with the shortest life leave no trace on one with the longest" {
  deadline = at_second(500_000_000_000)
  var book = Book(2, 1, Duration.from_seconds(Int.max_value()), deadline)
  _ = book.add(0, 10, at_second(-500_000_000_000))
  for life in 1..100 {
    book.answer(book.add(0, 10, deadline - life * 1us), false, at_second(0))
  }

  expect book.snapshot(at_second(0)).evidence[0].undecided.is_near(0.5, 1e-8)
}

// The times are in any order, and the deadline cuts short each offer that's made after 28 seconds.
test "the open offers count as the sum of the shares of their lives that have passed" (
  offers: List<(Level, i8, Bool)>,
  now: i8,
) {
  var book = Book(offers.size, 3, 100s, at_second(128))
  made = offers.map(((level, second, _)) => book.add(level, 10, at_second(second)))
  for index, offer in made {
    if offers[index].2 { book.answer(offer, true, offer.made) }
  }

  book.expire(at_second(now))
  for level, seen in book.snapshot(at_second(now)).evidence {
    open = book.open.values().filter(offer => offer.level == level)
    passed = open.sum(offer => {
      max(at_second(now) - offer.made, 0s).float_seconds()
        / (offer.expires - offer.made).float_seconds()
    })

    expect seen.noes.is_near(F64(book.tallies[level].declined) + passed, 1e-9)
    expect seen.undecided.is_near(F64(open.size) - passed, 1e-9)
  }
}

test "a no's wait runs to its decline or its expiry, and is never below 0" {
  var book = Book(5, 2, 60s, at_second(100))
  book.answer(book.add(0, 10, at_second(0)), true, at_second(7))
  expect book.snapshot(at_second(0)).mean_wait == 60e6

  book.answer(book.add(0, 10, at_second(0)), false, at_second(20))
  expect book.snapshot(at_second(0)).mean_wait == 20e6
  book.answer(book.add(1, 20, at_second(50)), false, at_second(0))
  expect book.snapshot(at_second(0)).mean_wait == 10e6

  // These two are cut short by the deadline, and are seen to have expired long after it.
  expect book.answer(
    book.add(0, 10, at_second(60)),
    each(true, false),
    at_second(500),
  ) fails NotOpen { .. }
  _ = book.add(1, 20, at_second(96))
  expect book.snapshot(at_second(99)).mean_wait == 20e6
    and book.snapshot(at_second(500)).mean_wait == 16e6
  book.expire(at_second(500))
  expect book.snapshot(at_second(99)).mean_wait == 16e6
}
