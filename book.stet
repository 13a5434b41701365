// The stock, the offers that hold part of it, and the answers that each level has had.
import sorted { SortedMap }

// An offer of one unit. It can be accepted before `expires`, but not at that moment.
pub data Offer { id: Int, level: Size, price: Int, made: Moment, expires: Moment }

// A whole life, in the fixed point that shares of a life are counted in. With floats, each offer
// would leave a rounding error in a running total long after it had closed. This is fine enough for
// the longest life, of 2^60 microseconds, and leaves an i128 room for 2^38 open offers.
const whole_life: i128 = 0x100_0000_0000_0000_0000_0000

// What became of the offers at one level. One that expired counts as declined.
type Tally {
  accepted: Size = 0,
  declined: Size = 0,
  open: Size = 0,

  // The sum of the times that the noes took, in microseconds.
  wait_total: i128 = 0,

  // The sum of the times when the open offers with a full lifetime were made, in microseconds.
  made_total: i128 = 0,

  // The open offers that the deadline cuts short, and the sum of their aging rates.
  cut_short: Size = 0,
  rate_total: i128 = 0,
}

// What the offers at one level have shown. An open offer is partly a no and partly undecided.
pub data Evidence { yeses: F64 = 0.0, noes: F64 = 0.0, undecided: F64 = 0.0 }

// The offer has expired or been answered, or this learner never made it.
pub data NotOpen { id: Int }

pub NotOpen is Shown {
  fn text(self) -> Text { "offer {@id} isn't open" }
}

// The stock can't be lowered below the units that open and accepted offers have.
pub data StockPromised { promised: Int }

pub StockPromised is Shown {
  fn text(self) -> Text {
    "the stock can't be less than the {@promised} already sold or on offer"
  }
}

pub type Book {
  pub readonly lifetime: Duration,

  // In a season, every offer expires by this time. It's the close, or later if an open offer ran
  // past a close that was brought forward.
  pub readonly deadline: Moment?,

  pub readonly stock: Size,
  pub readonly accepted: Size = 0,
  pub readonly open: Map<Int, Offer> = Map(),
  pub readonly last_id: Int = 0,
  tallies: List<Tally>,

  // The open offers by (made, id), so that finding the oldest or the newest doesn't visit the rest.
  // All have one lifetime and one deadline, so they expire in this order too.
  timeline: SortedMap<(Moment, Int), ()> = SortedMap.new(),
}
  claim @lifetime > 0s
  claim @open.size + @accepted <= @stock
  claim every id, offer in @open {
    id == offer.id and id <= @last_id and offer.level < @tallies.size
  }
  claim every _, offer in @open {
    offer.expires == expiry(offer.made, @lifetime, @deadline) and is_before(offer.made, @deadline)
  }
  claim @timeline.is_valid()
  claim every id, offer in @open { @timeline.has((offer.made, id)) }
  claim every entry in @timeline.entries() {
    @open.get(entry.key.1) is some(offer) and offer.made == entry.key.0
  }
  claim every method {
    @tallies.size == old @tallies.size and @lifetime == old @lifetime
  }
  claim every method except [move_deadline] { @deadline == old @deadline }

  // The curve is fitted to the tallies alone, so they have to agree with the offers.
  claim every level, tally in @tallies {
    tally.open == @open.values().count(offer => offer.level == level)
  }
  claim every level, tally in @tallies {
    tally.made_total == @open.values().sum(offer => {
      is_counted = offer.level == level and not offer.is_cut_short(@lifetime, @deadline)
      if is_counted { offer.made.micros() } else { 0 }
    })
  }
  claim every level, tally in @tallies {
    tally.cut_short == @open.values()
      .count(offer => offer.level == level and offer.is_cut_short(@lifetime, @deadline))
  }
  claim every level, tally in @tallies {
    tally.rate_total == @open.values().sum(offer => {
      is_counted = offer.level == level and offer.is_cut_short(@lifetime, @deadline)
      if is_counted { offer.aging_rate() } else { 0 }
    })
  }
  claim @tallies.sum(tally => tally.accepted) == @accepted

  // An offer stays counted at its level, so one that closes without a yes becomes a no there.
  claim every method except [add] {
    every level, tally in @tallies { tally.offers() == (old @tallies)[level].offers() }
  }
  claim every method except [answer, close] {
    every level, tally in @tallies { tally.accepted == (old @tallies)[level].accepted }
  }

pub fn Book.new(stock: Size, levels: Size, lifetime: Duration, deadline: Moment? = none) -> Book {
  proved require lifetime > 0s

  claim every tally in result.tallies { tally.offers() == 0 }

  Book { lifetime, deadline, stock, tallies: List.filled(levels, Tally {}) }
}

pub fn Book.levels(self) -> Size { @tallies.size }

// The units that are neither sold nor held for an open offer.
pub fn Book.free(self) -> Int { @stock - @accepted - @open.size }

pub fn Book.set_stock(edit self, stock: Size) fails StockPromised {
  claim fails == (stock < @open.size + @accepted)
  claim @stock == if succeeds { stock } else { old @stock }

  promised = @open.size + @accepted
  if stock < promised { fail StockPromised { promised } }
  @stock = stock
}

// Brings the deadline as near to `wanted` as it can come without cutting an open offer short, and
// returns it. So each open offer keeps its expiry, and its place in the tallies.
pub fn Book.move_deadline(edit self, wanted: Moment) -> Moment {
  proved require @deadline is some(end) and wanted <= end

  claim @deadline == result and old @deadline is some(before) and wanted <= result <= before
  claim every _, offer in @open { offer.expires <= result }
  claim result == wanted or any _, offer in @open { offer.expires == result }
  claim identical(self, Book { ..old self, deadline: @deadline })

  var deadline = wanted
  if @timeline.last() is some(newest) {
    offer = @open.get(newest.key.1) else panic("only open offers are on the timeline")
    deadline = max(wanted, offer.expires)
  }

  @deadline = deadline
  deadline
}

// Holds a unit for a new offer.
pub fn Book.add(edit self, level: Size, price: Int, now: Moment) -> Offer {
  require @free() > 0, level < @levels(), is_before(now, @deadline)

  claim result
    == Offer { id: @last_id, level, price, made: now, expires: expiry(now, @lifetime, @deadline) }
  claim @last_id == old @last_id + 1
  claim @open.get(result.id) == result
  claim every other: Int {
    other == result.id or @open.get(other) == (old @open).get(other)
  }

  claim @accepted == old @accepted and @stock == old @stock
  claim every at, tally in @tallies {
    tally.offers() == (old @tallies)[at].offers() + if at == level { 1 } else { 0 }
  }

  @last_id += 1
  offer = Offer {
    id: @last_id,
    level,
    price,
    made: now,
    expires: expiry(now, @lifetime, @deadline),
  }

  @open[offer.id] = offer
  _ = @timeline.put((offer.made, offer.id), ())
  @tallies[level].add_open(offer, offer.is_cut_short(@lifetime, @deadline))
  offer
}

// Closes an offer with its answer. An answer that's too late fails, and closes it as a no, since
// the next answer might come with an earlier time.
pub fn Book.answer(edit self, offer: Offer, is_accepted: Bool, now: Moment) fails NotOpen {
  spec was_open = (old @open).get(offer.id) == offer

  claim succeeds == (was_open and now < offer.expires)
  claim if was_open { not @open.has(offer.id) } else { identical(self, old self) }
  claim every other: Int {
    other == offer.id or @open.get(other) == (old @open).get(other)
  }

  claim @accepted == old @accepted + if succeeds and is_accepted { 1 } else { 0 }
  claim @stock == old @stock and @last_id == old @last_id
  claim every level, tally in @tallies {
    is_yes = succeeds and is_accepted and level == offer.level
    tally.accepted == (old @tallies)[level].accepted + if is_yes { 1 } else { 0 }
  }

  // Every book counts its ids from 1, so the id alone could be that of another book's offer.
  if @open.get(offer.id) != offer { fail NotOpen { id: offer.id } }
  if offer.has_expired(now) {
    @close(offer, false, now)
    fail NotOpen { id: offer.id }
  }

  @close(offer, is_accepted, now)
}

// Closes the offers whose time is up, which frees their units.
pub fn Book.expire(edit self, now: Moment) {
  claim terminates
  claim only_expired(old @open, @open, now)
  claim every _, offer in @open { now < offer.expires }
  claim @accepted == old @accepted and @stock == old @stock and @last_id == old @last_id

  while @timeline.first() is some(oldest) {
    decreases @open.size

    offer = @open.get(oldest.key.1) else panic("only open offers are on the timeline")
    if not offer.has_expired(now) { return }
    @close(offer, false, now)
  }
}

// Returns the tallies that `expire` would leave, but closes no offer. Of the offers that are still
// running, it visits only the oldest.
fn Book.tallies_at(self, now: Moment) -> List<Tally> {
  claim result.size == @levels()

  var tallies = copy @tallies
  for entry in @timeline.iter() {
    offer = @open.get(entry.key.1) else panic("only open offers are on the timeline")
    if not offer.has_expired(now) { break }
    tallies[offer.level].close(offer, offer.is_cut_short(@lifetime, @deadline), false, now)
  }

  tallies
}

// Returns each level's evidence. A yes often comes at once and a no only by expiry, so the answers
// alone would make every price look too good. An open offer therefore counts as a no by the share
// of its own life that has passed.
pub fn Book.evidence(self, now: Moment) -> List<Evidence> {
  claim result.size == @levels()

  tallies = @tallies_at(now)

  // If the clock has gone back, some offers were made after `now`. They haven't waited at all, so
  // this takes them out of the sums.
  var waiting = copy tallies
  for entry in @timeline.iter().greater_than((now, Int.max_value())) {
    offer = @open.get(entry.key.1) else panic("only open offers are on the timeline")
    waiting[offer.level].remove_open(offer, offer.is_cut_short(@lifetime, @deadline))
  }

  List.filled_by(tallies.size, level => {
    tally = tallies[level]
    silent = min(waiting[level].lives_passed(now, @lifetime, @deadline), F64(tally.open))
    Evidence {
      yeses: F64(tally.accepted),
      noes: F64(tally.declined) + silent,
      undecided: F64(tally.open) - silent,
    }
  })
}

// Returns the evidence that each level would have if every open offer got this answer now. It's too
// late for one that has expired, which is a no either way.
pub fn Book.evidence_after(self, is_accepted: Bool, now: Moment) -> List<Evidence> {
  claim result.size == @levels()

  @tallies_at(now).map(tally => {
    if is_accepted {
      Evidence { yeses: F64(tally.accepted + tally.open), noes: F64(tally.declined) }
    } else {
      Evidence { yeses: F64(tally.accepted), noes: F64(tally.declined + tally.open) }
    }
  })
}

// Returns the mean time that a no has held its unit, in microseconds. Until the first no, it's the
// lifetime.
pub fn Book.mean_wait(self, now: Moment) -> F64 {
  tallies = @tallies_at(now)
  noes = tallies.sum(tally => tally.declined)
  waited = tallies.sum(tally => tally.wait_total)
  if noes == 0 { F64(@lifetime.micros()) } else { F64(waited) / F64(noes) }
}

fn is_before(now: Moment, deadline: Moment?) -> Bool {
  if deadline is some(end) { now < end } else { true }
}

fn expiry(made: Moment, lifetime: Duration, deadline: Moment?) -> Moment {
  if deadline is some(end) { min(made + lifetime, end) } else { made + lifetime }
}

fn Offer.has_expired(self, now: Moment) -> Bool { now >= @expires }

fn Offer.is_cut_short(self, lifetime: Duration, deadline: Moment?) -> Bool {
  deadline is some(end) and end - @made < lifetime
}

// The share of its life that passes in each microsecond, out of `whole_life`. It's rounded up, so
// that an offer that has just been made counts as exactly none of a no.
fn Offer.aging_rate(self) -> i128 {
  life = (@expires - @made).micros()
  (whole_life + life - 1) / life
}

fn Tally.add_open(edit self, offer: Offer, is_cut_short: Bool) {
  @open += 1
  if is_cut_short {
    @cut_short += 1
    @rate_total += offer.aging_rate()
  } else {
    @made_total += offer.made.micros()
  }
}

fn Tally.remove_open(edit self, offer: Offer, is_cut_short: Bool) {
  @open -= 1
  if is_cut_short {
    @cut_short -= 1
    @rate_total -= offer.aging_rate()
  } else {
    @made_total -= offer.made.micros()
  }
}

fn Tally.close(edit self, offer: Offer, is_cut_short: Bool, is_accepted: Bool, now: Moment) {
  @remove_open(offer, is_cut_short)
  if is_accepted {
    @accepted += 1
  } else {
    @declined += 1
    @wait_total += max(min(now, offer.expires) - offer.made, 0s).micros()
  }
}

// Adds up the share of each open offer's life that has passed. None may have been made after `now`.
fn Tally.lives_passed(self, now: Moment, lifetime: Duration, deadline: Moment?) -> F64 {
  waited = i128(@open - @cut_short) * now.micros() - @made_total
  of_full_lives = F64(waited) / F64(lifetime.micros())
  end = deadline else return of_full_lives

  // Those that are cut short all have the same time left, so one product gives what's left of all
  // their lives.
  left = @rate_total * max(end - now, 0s).micros()
  of_full_lives + F64(max(whole_life * @cut_short - left, 0)) / F64(whole_life)
}

fn Book.close(edit self, offer: Offer, is_accepted: Bool, now: Moment) {
  proved require @open.get(offer.id) == offer

  @open.swap_remove(offer.id)
  _ = @timeline.remove((offer.made, offer.id))
  @tallies[offer.level].close(offer, offer.is_cut_short(@lifetime, @deadline), is_accepted, now)
  if is_accepted { @accepted += 1 }
}

spec fn Tally.offers(self) -> Int { @accepted + @declined + @open }

// No offer has been added or altered, and any that's gone had run out of time.
spec fn only_expired(before: Map<Int, Offer>, after: Map<Int, Offer>, now: Moment) -> Bool {
  every id: Int {
    after.get(id) == before.get(id)
      or (not after.has(id) and before.get(id) is some(offer) and offer.expires <= now)
  }
}
