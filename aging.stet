// How long an offer lives, and how much of their lives the open offers have used up.
import ./book { Offer }

// A whole life, in the fixed point that shares of a life are counted in. With floats, each offer
// would leave a rounding error in a running total long after it had closed. This is fine enough for
// the longest life, of 2^60 microseconds, and leaves an i128 room for 2^38 open offers.
const whole_life: i128 = 0x100_0000_0000_0000_0000_0000

// An offer expires after the lifetime or at the deadline, whichever is first. Only a season has a
// deadline.
pub data Lifespan { lifetime: Duration, deadline: Moment? = none }

// Returns this time, or the deadline if that's earlier.
pub fn Lifespan.by_deadline(self, time: Moment) -> Moment {
  if @deadline is some(deadline) { min(time, deadline) } else { time }
}

pub fn Lifespan.expiry(self, made: Moment) -> Moment { @by_deadline(made + @lifetime) }

pub fn Lifespan.is_before_deadline(self, now: Moment) -> Bool {
  if @deadline is some(deadline) { now < deadline } else { true }
}

pub fn Lifespan.cuts_short(self, offer: Offer) -> Bool {
  @deadline is some(deadline) and deadline - offer.made < @lifetime
}

// The share of its life that passes in each microsecond, out of `whole_life`. It's rounded up, so
// that an offer that has just been made counts as exactly none of a no.
pub fn aging_rate(offer: Offer) -> i128 {
  life = (offer.expires - offer.made).micros()
  (whole_life + life - 1) / life
}

// Running totals over some open offers, which tell how far they've aged without visiting them.
pub type OpenOffers {
  pub readonly count: Size = 0,

  // The sum of the times when those with a full lifetime were made, in microseconds.
  pub readonly made_total: i128 = 0,

  // Those that the deadline cuts short, and the sum of their aging rates.
  pub readonly cut_short: Size = 0,
  pub readonly rate_total: i128 = 0,
}

pub fn OpenOffers.new() -> OpenOffers { OpenOffers {} }

pub fn OpenOffers.add(edit self, offer: Offer, lifespan: Lifespan) {
  @count += 1
  if lifespan.cuts_short(offer) {
    @cut_short += 1
    @rate_total += aging_rate(offer)
  } else {
    @made_total += offer.made.micros()
  }
}

pub fn OpenOffers.remove(edit self, offer: Offer, lifespan: Lifespan) {
  @count -= 1
  if lifespan.cuts_short(offer) {
    @cut_short -= 1
    @rate_total -= aging_rate(offer)
  } else {
    @made_total -= offer.made.micros()
  }
}

// Adds up the share of each one's life that has passed. None may have been made after `now`.
pub fn OpenOffers.lives_passed(self, now: Moment, lifespan: Lifespan) -> F64 {
  waited = i128(@count - @cut_short) * now.micros() - @made_total
  of_full_lives = F64(waited) / F64(lifespan.lifetime.micros())
  deadline = lifespan.deadline else return of_full_lives

  // Those that are cut short all have the same time left, so one product gives what's left of all
  // their lives.
  left = @rate_total * max(deadline - now, 0s).micros()
  of_full_lives + F64(max(whole_life * @cut_short - left, 0)) / F64(whole_life)
}
