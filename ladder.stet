// The prices that may be offered, and how far one offer may be from the one before it.

// A level is a position in `prices`, so level 0 is the cheapest.
pub type Ladder {
  pub readonly prices: List<Int>,
  pub readonly max_step: Size,

  // A sale below this price is a loss.
  pub readonly leftover_value: Int,
}
  claim @prices.size >= 1 and @max_step >= 1
  claim every high in 0..@prices.size {
    every low in 0..high { @prices[low] < @prices[high] }
  }

// The prices may be in any order, and a repeated one counts once.
pub fn Ladder.new(prices: [Int], max_step: Size, leftover_value: Int = 0) -> Ladder {
  require prices.size >= 1, max_step >= 1

  claim every price in result.prices { prices.has(price) }
  claim every price in prices { result.prices.has(price) }
  claim result.max_step == max_step and result.leftover_value == leftover_value

  var rising = prices.sorted()
  rising.dedup()
  Ladder { prices: rising, max_step, leftover_value }
}

// Returns the level that's nearest to `target`, of those that one step can reach.
pub fn Ladder.step_toward(self, from: Size, target: Size) -> Size {
  claim (result - from).abs() <= @max_step
  claim min(from, target) <= result <= max(from, target)
  claim result == target or (result - from).abs() == @max_step

  target.clamp(from - @max_step, from + @max_step)
}

// The level is on the ladder, and a sale there is no loss.
pub spec fn Ladder.can_offer(self, level: Int) -> Bool {
  0 <= level < @prices.size and @prices[level] >= @leftover_value
}
