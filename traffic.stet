// Learns how many more people will come in a season, from a guess and from those who have come.
import ./schedule { BadClose, Schedule, Split, fresh_guess_is_all_left }

// A count of opportunities. With the visitors added to the largest guess, it can outgrow a Size.
pub type Count = Int where it >= 0

// The season has no weight from now to its close, so a guess above 0 would count for nothing.
pub data NoWeightLeft {}

pub NoWeightLeft is Shown {
  fn text(self) -> Text {
    "the guess has to be 0, since no period with a weight above 0 is left before the close"
  }
}

pub type Traffic {
  pub readonly schedule: Schedule,

  // The guess is for the weight from `since` to `until`, which is the close that stood when it was
  // given. These visitors have come since it was given.
  pub readonly guess: Size,
  pub readonly since: Moment,
  pub readonly until: Moment,
  pub readonly visitors: Size = 0,
}
  claim @schedule.closes <= @until

pub fn Traffic.new(take schedule: Schedule, guess: Size) -> Traffic {
  (opens, closes) = (schedule.season.opens, schedule.closes)
  Traffic { schedule, guess, since: opens, until: closes }
}

// Records a request for an offer, and returns the opportunities that are left after it.
pub fn Traffic.visit(edit self, now: Moment) -> Count {
  if @schedule.is_open(now) { @visitors += 1 }
  @opportunities_at(now)
}

// Starts again from a guess for the rest of the season.
pub fn Traffic.revise(edit self, guess: Size, now: Moment) fails NoWeightLeft {
  if guess > 0 and not @schedule.has_weight_left(now) { fail NoWeightLeft {} }
  @guess = guess
  @since = now
  @until = @schedule.closes
  @visitors = 0
  proof fresh_guess_is_all_left(@schedule, now)
}

// People come no faster for an early close, so the guess still covers the time that it did.
pub fn Traffic.move_close(edit self, closes: Moment, now: Moment) fails BadClose {
  @schedule.move_close(closes, now)
}

pub fn Traffic.opportunities_at(self, now: Moment) -> Count {
  // Nobody is expected once the sale has closed, and no count is above the one for s = 0 and c = 1.
  claim if now >= @schedule.closes { result == 0 }
  claim result <= 10 * @visitors + @guess

  // s is 1 if the guess covers no weight, and otherwise it's 0 until the time that it's from. So s
  // has reached c if that time or the present one is at or after the close.
  claim if max(now, @since) >= @schedule.closes {
    result == 0
  } else {
    parts = @schedule.split(@since, max(now, @since), @schedule.closes, @until)
    if parts.whole.value() == 0 {
      result == 0
    } else {
      follows_formula(result, @visitors, @guess, parts)
    }
  }

  from = max(now, @since)
  if from >= @schedule.closes { return 0 }

  weight = @schedule.split(@since, from, @schedule.closes, @until)
  if weight.whole.is_zero() { 0 } else { opportunities_left(@visitors, @guess, weight) }
}

// Returns (visitors + guess / 10) × (c − s) / (s + 1/10) to the nearest whole number, where s is
// the share of the weight that has passed, and c − s the share that's left. So the guess counts as
// much as the visitors in a tenth of the season. Floats could round a half either way, and would
// alter a very large guess.
fn opportunities_left(visitors: Size, guess: Size, weight: Split) -> Count {
  proved require weight.passed.value() >= 0 and weight.whole.value() > 0
  proved require 0 <= weight.left.value() <= weight.whole.value()

  claim follows_formula(result, visitors, guess, weight)

  dividend = weight.left.mul_int(10 * visitors + guess)
  divisor = weight.passed.mul_int(10).add(weight.whole)
  nearest = dividend.div_rounded(divisor, :half_up) else panic("the whole weight is above 0")
  nearest.to_int() else panic("no more than the whole weight is left")
}

// The count is within a half of that formula, whose top and bottom are multiplied here by ten times
// the whole weight.
spec fn follows_formula(count: Int, visitors: Int, guess: Int, weight: Split) -> Bool {
  top = (10 * visitors + guess) * weight.left.value()
  bottom = 10 * weight.passed.value() + weight.whole.value()
  (2 * count - 1) * bottom <= 2 * top < (2 * count + 1) * bottom
}
