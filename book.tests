fn at(seconds: Int) -> Moment { Moment.from_seconds(seconds) }

test "an accepted offer keeps its unit, and a declined one frees it" {
  var book = Book(2, 3)
  first = book.add(0, 10, at(60))
  second = book.add(2, 30, at(60))
  expect book.free() == 0

  expect book.answer(first.id, true, at(1)).price == 10
  expect book.answer(second.id, false, at(1)).price == 30
  expect book.free() == 1
  expect book.tallies == [Tally { accepted: 1 }, Tally {}, Tally { declined: 1 }]
}

test "an offer is answered only once" {
  var book = Book(2, 1)
  offer = book.add(0, 10, at(60))
  _ = book.answer(offer.id, each(true, false), at(1))
  expect book.answer(offer.id, each(true, false), at(2)) fails NotOpen { id: offer.id }
}

test "an offer can be accepted up to its expiry, but not at it" {
  var book = Book(1, 1)
  offer = book.add(0, 10, at(60))
  expect book.answer(offer.id, true, at(60)) fails NotOpen { id: offer.id }
  expect book.answer(offer.id, true, at(60) - 1us) == offer
}

test "an offer with a distant expiry doesn't keep later offers from expiring" {
  var book = Book(3, 1)
  distant = book.add(0, 10, at(9_000_000_000))
  _ = book.add(0, 10, at(60))
  _ = book.add(0, 10, at(60))
  book.expire(at(60))
  expect book.open.values() == [distant]
  expect book.tallies == [Tally { open: 1, declined: 2 }]
}
