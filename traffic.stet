// Learns how many more people will come in a season, from a guess and from those who have come.
import big { Integer }
import ./schedule { Schedule, weight_never_grows }

// A count of opportunities. With the visitors added to the largest guess, it can outgrow a Size.
pub type Count = Int where it >= 0

pub type Traffic {
  pub readonly schedule: Schedule,

  // The guess is for the weight after `since`, and these visitors have come since it was given.
  pub readonly guess: Size,
  pub readonly since: Moment,
  pub readonly visitors: Size = 0,

  // The time of the last request for an offer or a forecast, or the opening if there's been none.
  pub readonly last_request: Moment,
}

pub fn Traffic.new(take schedule: Schedule, guess: Size) -> Traffic {
  opens = schedule.season.opens
  Traffic { schedule, guess, since: opens, last_request: opens }
}

// Records a request for an offer, and returns the opportunities that are left after it.
pub fn Traffic.visit(edit self, now: Moment) -> Count {
  if @schedule.is_open(now) { @visitors += 1 }
  @look(now)
}

// Records a request that brings no visitor, and returns the opportunities that are left.
pub fn Traffic.look(edit self, now: Moment) -> Count {
  @last_request = now
  @opportunities_at(now)
}

// Starts again from a guess for the rest of the season.
pub fn Traffic.revise(edit self, guess: Size) {
  @guess = guess
  @since = @last_request
  @visitors = 0
}

pub fn Traffic.move_close(edit self, closes: Moment) {
  proved require @schedule.season.opens < closes <= @schedule.closes

  @schedule.move_close(closes)
}

pub fn Traffic.opportunities_at(self, now: Moment) -> Count {
  // Nobody is expected once the sale has closed, and no count is above the one for s = 0.
  claim if now >= @schedule.closes { result == 0 }
  claim result <= 10 * @visitors + @guess

  // s is 1 if the guess covers no weight, and otherwise it's 0 until the time that it's from.
  spec covered = @schedule.weight_after(@since)
  spec to_come = @schedule.weight_after(if now < @since { @since } else { now })

  claim if covered.numerator.value() == 0 {
    result == 0
  } else {
    follows_formula(
      result,
      @visitors,
      @guess,
      to_come.numerator.value() * covered.denominator,
      covered.numerator.value() * to_come.denominator,
    )
  }

  whole = @schedule.weight_after(@since)
  if whole.numerator.is_zero() { return 0 }

  left = @schedule.weight_after(max(now, @since))
  proof weight_never_grows(@schedule, @since, max(now, @since))
  opportunities_left(
    @visitors,
    @guess,
    left.numerator.mul_int(whole.denominator),
    whole.numerator.mul_int(left.denominator),
  )
}

// Returns (visitors + guess / 10) × (1 − s) / (s + 1/10) to the nearest whole number, where s is
// the share of the `whole` weight that isn't `left`. So the guess counts as much as the visitors in
// a tenth of the season. Floats could round a half either way, and would alter a very large guess.
fn opportunities_left(visitors: Size, guess: Size, left: Integer, whole: Integer) -> Count {
  proved require 0 <= left.value() <= whole.value() and whole.value() > 0

  claim follows_formula(result, visitors, guess, left.value(), whole.value())

  dividend = left.mul_int(10 * visitors + guess)
  divisor = whole.sub(left).mul_int(10).add(whole)
  nearest = dividend.div_rounded(divisor, :half_up) else panic("the whole weight is above 0")
  nearest.to_int() else panic("no more than the whole weight is left")
}

// The count is within a half of that formula, whose top and bottom are multiplied here by ten times
// the whole weight.
spec fn follows_formula(count: Int, visitors: Int, guess: Int, left: Int, whole: Int) -> Bool {
  top = (10 * visitors + guess) * left
  bottom = 10 * (whole - left) + whole
  (2 * count - 1) * bottom <= 2 * top < (2 * count + 1) * bottom
}
