// The stock, the offers that hold part of it, and the answers that each level has had.
import sorted { SortedMap }
import ./aging { Lifespan, OpenOffers, aging_rate }

// An offer of one unit. It can be accepted before `expires`, but not at that moment.
pub data Offer { id: Int, level: Size, price: Int, made: Moment, expires: Moment }

// What became of the offers at one level. One that expired counts as declined.
type Tally {
  accepted: Size = 0,
  declined: Size = 0,
  open: OpenOffers = OpenOffers(),

  // The sum of the times that the noes took, in microseconds.
  wait_total: i128 = 0,
}

// What the offers at one level have shown. An open offer is partly a no and partly undecided.
pub data Evidence { yeses: F64 = 0.0, noes: F64 = 0.0, undecided: F64 = 0.0 }

// What the book shows at one time, with each offer that has expired by then as a no.
pub data Snapshot {
  // Each level's evidence, and what it would be if every open offer got the same answer now.
  evidence: List<Evidence>,
  if_declined: List<Evidence>,
  if_accepted: List<Evidence>,

  // The mean time that a no has held its unit, in microseconds. Until the first no, it's the
  // lifetime.
  mean_wait: F64,
} where if_declined.size == evidence.size and if_accepted.size == evidence.size

// The offer has expired or been answered, or this learner never made it.
pub data NotOpen { id: Int }

pub NotOpen is Shown {
  fn text(self) -> Text { "offer {@id} isn't open" }
}

// The stock can't be lowered below the units that open and accepted offers have.
pub data StockPromised { promised: Int }

pub StockPromised is Shown {
  fn text(self) -> Text {
    "the stock can't be less than the {@promised} already sold or on offer"
  }
}

pub type Book {
  pub readonly lifespan: Lifespan,
  pub readonly stock: Size,
  pub readonly accepted: Size = 0,
  pub readonly open: Map<Int, Offer> = Map(),
  pub readonly last_id: Int = 0,
  tallies: List<Tally>,

  // The open offers by (made, id), so that finding the oldest or the newest doesn't visit the rest.
  // All have one lifetime and one deadline, so they expire in this order too.
  timeline: SortedMap<(Moment, Int), ()> = SortedMap.new(),
}
  claim @lifespan.lifetime > 0s
  claim @open.size + @accepted <= @stock
  claim every id, offer in @open {
    id == offer.id and id <= @last_id and offer.level < @tallies.size
  }
  claim every _, offer in @open {
    offer.expires == @lifespan.expiry(offer.made) and @lifespan.is_before_deadline(offer.made)
  }
  claim @timeline.is_valid()
  claim every id, offer in @open { @timeline.has((offer.made, id)) }
  claim every entry in @timeline.entries() {
    @open.get(entry.key.1) is some(offer) and offer.made == entry.key.0
  }
  claim every method {
    @tallies.size == old @tallies.size and @lifespan.lifetime == old @lifespan.lifetime
  }
  claim every method except [move_deadline] { @lifespan.deadline == old @lifespan.deadline }

  // The curve is fitted to the tallies alone, so they have to agree with the offers.
  claim every level, tally in @tallies {
    tally.open.count == @open.values().count(offer => offer.level == level)
  }
  claim every level, tally in @tallies {
    tally.open.made_total == @open.values().sum(offer => {
      is_counted = offer.level == level and not @lifespan.cuts_short(offer)
      if is_counted { offer.made.micros() } else { 0 }
    })
  }
  claim every level, tally in @tallies {
    tally.open.cut_short
      == @open.values().count(offer => offer.level == level and @lifespan.cuts_short(offer))
  }
  claim every level, tally in @tallies {
    tally.open.rate_total == @open.values().sum(offer => {
      is_counted = offer.level == level and @lifespan.cuts_short(offer)
      if is_counted { aging_rate(offer) } else { 0 }
    })
  }
  claim @tallies.sum(tally => tally.accepted) == @accepted

  // An offer stays counted at its level, so one that closes without a yes becomes a no there.
  claim every method except [add] {
    every level, tally in @tallies { tally.offers() == (old @tallies)[level].offers() }
  }
  claim every method except [answer, close] {
    every level, tally in @tallies { tally.accepted == (old @tallies)[level].accepted }
  }

pub fn Book.new(stock: Size, levels: Size, lifetime: Duration, deadline: Moment? = none) -> Book {
  proved require lifetime > 0s

  claim every tally in result.tallies { tally.offers() == 0 }

  lifespan = Lifespan { lifetime, deadline }
  Book { lifespan, stock, tallies: List.filled(levels, Tally {}) }
}

pub fn Book.levels(self) -> Size { @tallies.size }

pub fn Book.unsold(self) -> Size { @stock - @accepted }

// The units that are neither sold nor held for an open offer.
pub fn Book.free(self) -> Int { @stock - @accepted - @open.size }

pub fn Book.set_stock(edit self, stock: Size) fails StockPromised {
  claim fails == (stock < @open.size + @accepted)
  claim @stock == if succeeds { stock } else { old @stock }

  promised = @open.size + @accepted
  if stock < promised { fail StockPromised { promised } }
  @stock = stock
}

// Brings the deadline as near to `wanted` as it can come without moving later or cutting an open
// offer short, and returns it. So each open offer keeps its expiry, and its place in the tallies.
pub fn Book.move_deadline(edit self, wanted: Moment) -> Moment {
  proved require @lifespan.deadline is not none

  claim @lifespan.deadline == result
  claim every _, offer in @open { offer.expires <= result }
  claim if old @lifespan.deadline is some(before) {
    earliest = min(wanted, before)
    earliest <= result <= before
      and (result == earliest or any _, offer in @open { offer.expires == result })
  }

  claim identical(self, Book { ..old self, lifespan: @lifespan })

  var deadline = @lifespan.by_deadline(wanted)
  if @timeline.last() is some(newest) { deadline = max(deadline, @offer_at(newest.key).expires) }
  @lifespan.deadline = deadline
  deadline
}

// Holds a unit for a new offer.
pub fn Book.add(edit self, level: Size, price: Int, now: Moment) -> Offer {
  require @free() > 0, level < @levels(), @lifespan.is_before_deadline(now)

  claim result == Offer { id: @last_id, level, price, made: now, expires: @lifespan.expiry(now) }
  claim @last_id == old @last_id + 1
  claim @open.get(result.id) == result
  claim every other: Int {
    other == result.id or @open.get(other) == (old @open).get(other)
  }

  claim @accepted == old @accepted and @stock == old @stock
  claim every at, tally in @tallies {
    tally.offers() == (old @tallies)[at].offers() + if at == level { 1 } else { 0 }
  }

  @last_id += 1
  offer = Offer { id: @last_id, level, price, made: now, expires: @lifespan.expiry(now) }

  @open[offer.id] = offer
  _ = @timeline.put((offer.made, offer.id), ())
  @tallies[level].open.add(offer, @lifespan)
  offer
}

// Closes an offer with its answer. An answer that's too late fails, and closes it as a no, since
// the next answer might come with an earlier time.
pub fn Book.answer(edit self, offer: Offer, is_accepted: Bool, now: Moment) fails NotOpen {
  spec was_open = (old @open).get(offer.id) == offer

  claim succeeds == (was_open and now < offer.expires)
  claim if was_open { not @open.has(offer.id) } else { identical(self, old self) }
  claim every other: Int {
    other == offer.id or @open.get(other) == (old @open).get(other)
  }

  claim @accepted == old @accepted + if succeeds and is_accepted { 1 } else { 0 }
  claim @stock == old @stock and @last_id == old @last_id
  claim every level, tally in @tallies {
    is_yes = succeeds and is_accepted and level == offer.level
    tally.accepted == (old @tallies)[level].accepted + if is_yes { 1 } else { 0 }
  }

  // Every book counts its ids from 1, so the id alone could be that of another book's offer.
  if @open.get(offer.id) != offer { fail NotOpen { id: offer.id } }
  if offer.has_expired(now) {
    @close(offer, now, is_accepted: false)
    fail NotOpen { id: offer.id }
  }

  @close(offer, now, is_accepted)
}

// Closes the offers whose time is up, which frees their units.
pub fn Book.expire(edit self, now: Moment) {
  claim terminates
  claim only_expired(old @open, @open, now)
  claim every _, offer in @open { now < offer.expires }
  claim @accepted == old @accepted and @stock == old @stock and @last_id == old @last_id

  while @timeline.first() is some(oldest) {
    decreases @open.size

    offer = @offer_at(oldest.key)
    if not offer.has_expired(now) { return }
    @close(offer, now, is_accepted: false)
  }
}

pub fn Book.snapshot(self, now: Moment) -> Snapshot {
  claim result.evidence.size == @levels()

  tallies = @tallies_at(now)
  noes = tallies.sum(tally => tally.declined)
  waited = tallies.sum(tally => tally.wait_total)
  Snapshot {
    evidence: @evidence_from(tallies, now),
    if_declined: tallies.map(tally => tally.if_declined()),
    if_accepted: tallies.map(tally => tally.if_accepted()),
    mean_wait: if noes == 0 { F64(@lifespan.lifetime.micros()) } else { F64(waited) / F64(noes) },
  }
}

// Returns the tallies that `expire` would leave, but closes no offer. Of the offers that are still
// running, it visits only the oldest.
fn Book.tallies_at(self, now: Moment) -> List<Tally> {
  claim result.size == @levels()

  var tallies = copy @tallies
  for entry in @timeline.iter() {
    offer = @offer_at(entry.key)
    if not offer.has_expired(now) { break }
    tallies[offer.level].close(offer, @lifespan, now, is_accepted: false)
  }

  tallies
}

// Returns each level's evidence. A yes often comes at once and a no only by expiry, so the answers
// alone would make every price look too good. An open offer therefore counts as a no by the share
// of its own life that has passed.
fn Book.evidence_from(self, tallies: [Tally], now: Moment) -> List<Evidence> {
  claim result.size == tallies.size

  // If the clock has gone back, some offers were made after `now`. They haven't waited at all, so
  // this takes them out of the sums.
  var waiting = tallies.map(tally => tally.open)
  for entry in @timeline.iter().greater_than((now, Int.max_value())) {
    offer = @offer_at(entry.key)
    waiting[offer.level].remove(offer, @lifespan)
  }

  List.filled_by(tallies.size, level => {
    tally = tallies[level]
    silent = min(waiting[level].lives_passed(now, @lifespan), F64(tally.open.count))
    Evidence {
      yeses: F64(tally.accepted),
      noes: F64(tally.declined) + silent,
      undecided: F64(tally.open.count) - silent,
    }
  })
}

// Returns the open offer that has this place on the timeline.
fn Book.offer_at(self, key: (Moment, Int)) -> Offer {
  @open.get(key.1) else panic("only open offers are on the timeline")
}

fn Book.close(edit self, offer: Offer, now: Moment, is_accepted: Bool) {
  proved require @open.get(offer.id) == offer

  @open.swap_remove(offer.id)
  _ = @timeline.remove((offer.made, offer.id))
  @tallies[offer.level].close(offer, @lifespan, now, is_accepted)
  if is_accepted { @accepted += 1 }
}

fn Offer.has_expired(self, now: Moment) -> Bool { now >= @expires }

fn Tally.if_declined(self) -> Evidence {
  Evidence { yeses: F64(@accepted), noes: F64(@declined + @open.count) }
}

fn Tally.if_accepted(self) -> Evidence {
  Evidence { yeses: F64(@accepted + @open.count), noes: F64(@declined) }
}

fn Tally.close(edit self, offer: Offer, lifespan: Lifespan, now: Moment, is_accepted: Bool) {
  @open.remove(offer, lifespan)
  if is_accepted {
    @accepted += 1
  } else {
    @declined += 1
    @wait_total += max(min(now, offer.expires) - offer.made, 0s).micros()
  }
}

spec fn Tally.offers(self) -> Int { @accepted + @declined + @open.count }

// No offer has been added or altered, and any that's gone had run out of time.
spec fn only_expired(before: Map<Int, Offer>, after: Map<Int, Offer>, now: Moment) -> Bool {
  every id: Int {
    after.get(id) == before.get(id)
      or (not after.has(id) and before.get(id) is some(offer) and offer.expires <= now)
  }
}
