// The prices that may be offered, and how far one offer may be from the one before it.

// A level is a position in `prices`, so level 0 is the cheapest.
pub type Ladder { pub readonly prices: List<Int>, pub readonly max_step: Size }
  claim @prices.size >= 1 and @max_step >= 1
  claim every high in 0..@prices.size {
    every low in 0..high { @prices[low] < @prices[high] }
  }

// The prices may be in any order, and a repeated one counts once.
pub fn Ladder.new(prices: [Int], max_step: Size) -> Ladder {
  require prices.size >= 1, max_step >= 1

  claim every price in result.prices { prices.has(price) }
  claim every price in prices { result.prices.has(price) }
  claim result.max_step == max_step

  var rising = prices.sorted()
  rising.dedup()
  Ladder { prices: rising, max_step }
}

// Returns the level that's nearest to `target`, of those that one step can reach.
pub fn Ladder.step_toward(self, from: Size, target: Size) -> Size {
  claim (result - from).abs() <= @max_step
  claim min(from, target) <= result <= max(from, target)
  claim result == target or (result - from).abs() == @max_step

  target.clamp(from - @max_step, from + @max_step)
}
