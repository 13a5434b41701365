// Builds a forecast: the curve with its ranges, the plan and the expected leftover.
import ./book { Snapshot }
import ./curve { Chance, Estimate, estimates_from }
import ./ladder { Ladder }
import ./pacing { Outlook, Plan }

// The chance that an offer at this price is accepted. The range is the narrowest that holds that
// estimate, the 90% range if every open offer were declined, and the one if each that hasn't
// expired were accepted.
pub data Point { price: Int, chance: Chance, low: Chance, high: Chance }

pub data Forecast {
  // A point for each level, from the lowest price up.
  curve: List<Point>,

  // The best levels to offer from here on, if the curve is right.
  plan: Plan,

  // The units that this plan leaves over, on average. With a season, it allows for the time that
  // each no holds a unit.
  expected_leftover: F64,
}

// `busy_time_left` is the time before the close in which people are expected, or none if there's
// no season.
pub fn make_forecast(
  ladder: Ladder,
  estimates: [Estimate],
  seen: Snapshot,
  outlook: Outlook,
  busy_time_left: Duration?,
) -> Forecast {
  proved require estimates.size == seen.evidence.size

  claim result.curve.size == estimates.size
  claim every level, point in result.curve { point.chance == estimates[level].chance }
  claim just_holds(result.curve, estimates_from(seen.if_declined), estimates_from(seen.if_accepted))

  chances = estimates.map(estimate => estimate.chance)
  plan = outlook.plan(ladder, chances)

  // Nobody can know how the open offers will end, so each range allows for both extremes.
  if_declined = estimates_from(seen.if_declined)
  if_accepted = estimates_from(seen.if_accepted)
  points = List.filled_by(estimates.size, level => {
    chance = chances[level]
    low = min(chance, min(if_declined[level].low, if_accepted[level].low))
    high = max(chance, max(if_declined[level].high, if_accepted[level].high))
    Point { price: ladder.prices[level], chance, low, high }
  })

  var expected_leftover = outlook.expected_leftover(chances, plan)
  if tries_left(busy_time_left, seen.mean_wait) is some(tries) {
    expected_leftover = max(expected_leftover, outlook.leftover_after_tries(chances, plan, tries))
  }

  Forecast { curve: points, plan, expected_leftover }
}

// Each no ties up its unit for a while, so however many people come, a unit can be offered only so
// many times before the close, and not while nobody is expected. There's no such limit without a
// season, or if noes take no time.
fn tries_left(busy_time_left: Duration?, mean_wait: F64) -> F64? {
  time_left = try busy_time_left
  if mean_wait == 0.0 { none } else { max(F64(time_left.micros()) / mean_wait, 1.0) }
}

// The curve has a point for each price on the ladder, each range holds its estimate, and acceptance
// never rises with price.
pub spec fn describes(points: [Point], ladder: Ladder) -> Bool {
  points.size == ladder.prices.size
    and (every level, point in points { point.price == ladder.prices[level] })
    and (every point in points { point.low <= point.chance <= point.high })
    and every a in points {
      every b in points {
        if a.price < b.price { a.chance >= b.chance }
      }
    }
}

// Each point's range is the narrowest that holds its estimate and both of these ranges.
pub spec fn just_holds(points: [Point], first: [Estimate], second: [Estimate]) -> Bool {
  points.size == first.size and points.size == second.size and every level, point in points {
    (a, b) = (first[level], second[level])
    point.low <= point.chance <= point.high
      and point.low <= a.low
      and a.high <= point.high
      and point.low <= b.low
      and b.high <= point.high
      and (point.low == point.chance or point.low == a.low or point.low == b.low)
      and (point.high == point.chance or point.high == a.high or point.high == b.high)
  }
}
