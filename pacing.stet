// Decides what to offer for a given acceptance curve, so that the stock lasts and earns the most.
import math { tau }
import ./book { Evidence }
import ./curve { Chance }
import ./ladder { Ladder }
import ./traffic { Count }

// Offer the level `cheaper` with the chance `cheaper_share`, and otherwise `dearer`. They're either
// neighbors or the same level.
pub data Plan { cheaper: Size, dearer: Size, cheaper_share: Chance }
  where 0 <= dearer - cheaper <= 1

fn Plan.only(level: Size) -> Plan { Plan { cheaper: level, dearer: level, cheaper_share: 0.0 } }

// The average, over the plan's offers, of a value that depends on the level.
fn Plan.average(self, value: fn(Size) -> F64) -> F64 {
  @cheaper_share * value(@cheaper) + (1.0 - @cheaper_share) * value(@dearer)
}

// What's left to sell, and to whom. The unsold units include those that open offers hold.
pub data Outlook { unsold: Size, opportunities: Count, evidence: List<Evidence> }

// Returns the sales for each opportunity that would just use up the stock. An open offer counts for
// the part of a unit that it's likely to take.
pub fn Outlook.pace(self, chances: [Chance]) -> F64 {
  var spare = F64(@unsold)
  for level, seen in @evidence { spare -= seen.undecided * chances[level] }

  // Any opportunity that comes after the expected ones is treated as the last.
  spare / F64(max(@opportunities, 1))
}

// Returns the best plan for this ladder, if these are its chances.
pub fn Outlook.plan(self, ladder: Ladder, chances: [Chance]) -> Plan {
  claim keeps_to(result, ladder)

  margins = ladder.prices.map(price => F64(i128(price) - ladder.leftover_value))

  // A level that loses could only come out best if its chance were 0. The floor rules it out
  // whatever the chances are.
  floor = ladder.prices.find_where(price => price >= ladder.leftover_value)
    else panic("the top price is no loss")

  best_plan(margins, chances, @pace(chances), floor)
}

// Returns the plan that earns the most without selling faster than `pace`, or the top level if even
// that's too fast. The chances mustn't rise with the level. A level's margin is what a sale there
// gains over keeping the unit. No level below `floor` is used.
pub fn best_plan(margins: [F64], chances: [Chance], pace: F64, floor: Size = 0) -> Plan {
  require margins.size == chances.size, floor < chances.size

  claim floor <= result.cheaper and result.dearer < chances.size
  claim if (every high in 0..chances.size {
    every low in 0..high { chances[high] <= chances[low] }
  }) {
    chances[result.dearer] <= pace or result == Plan.only(chances.size - 1)
  }

  top = Plan.only(chances.size - 1)
  first_slow = max(floor, chances.find_where(chance => chance <= pace) else return top)
  var best = Plan.only(first_slow)
  for level in first_slow + 1..chances.size {
    if earning(Plan.only(level), margins, chances) > earning(best, margins, chances) {
      best = Plan.only(level)
    }
  }

  if first_slow == floor { return best }

  // The level below sells too fast alone, but some share of it meets the pace exactly.
  (fast, slow) = (chances[first_slow - 1], chances[first_slow])
  cheaper_share = (pace - slow) / (fast - slow)
  mix = Plan { cheaper: first_slow - 1, dearer: first_slow, cheaper_share }
  if earning(mix, margins, chances) > earning(best, margins, chances) { mix } else { best }
}

fn earning(plan: Plan, margins: [F64], chances: [Chance]) -> F64 {
  plan.average(level => margins[level] * chances[level])
}

// Returns the units that are left on average, if the curve is right and the plan is kept to the
// end.
pub fn Outlook.expected_leftover(self, chances: [Chance], plan: Plan) -> F64 {
  rate = plan.average(level => chances[level])
  var sales = F64(@opportunities) * rate
  var variance = sales * (1.0 - rate)
  for level, seen in @evidence {
    held_sales = seen.undecided * chances[level]
    sales += held_sales
    variance += held_sales * (1.0 - chances[level])
  }

  // The normal curve has a tail of negative sales, which could leave more than there is.
  min(mean_positive_part(F64(@unsold) - sales, variance.sqrt()), F64(@unsold))
}

// Returns the units that are left on average, if each can be offered only this many times.
pub fn Outlook.leftover_after_tries(self, chances: [Chance], plan: Plan, tries: F64) -> F64 {
  F64(@unsold) * (1.0 - plan.average(level => chances[level])).pow(tries)
}

// Returns the mean of max(x, 0) for a normally distributed x. Bad luck leaves units over and good
// luck can't sell more than there are, so even a plan that's exactly on pace expects some leftover.
fn mean_positive_part(mean: F64, deviation: F64) -> F64 {
  if deviation <= 0.0 { return max(mean, 0.0) }
  z = mean / deviation
  chance_positive = (-z / 2.0.sqrt()).erfc() / 2.0
  density = (-z * z / 2.0).exp() / tau.sqrt()

  // Far out in the tail the two terms cancel, and rounding could leave their sum below 0.
  max(mean * chance_positive + deviation * density, 0.0)
}

// Both of the plan's levels can be offered.
pub spec fn keeps_to(plan: Plan, ladder: Ladder) -> Bool {
  ladder.can_offer(plan.cheaper) and ladder.can_offer(plan.dearer)
}
