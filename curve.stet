// What the answers so far say about the chance of acceptance at each level.
//
// Chances are kept on a grid of cells. A possible curve gives each level a cell, and from one level
// to the next it either stays in its cell or drops. No other shape is assumed. Bayes' rule weighs
// all of those curves at once, which is how levels share evidence: a yes also speaks for the
// cheaper levels, and a no against the dearer ones.
import math { pi }
import random { Rng }
import ./book { Evidence }

const cell_count = 256

// Before any answers, a curve on a long ladder is expected to drop about this many times. If it
// were expected to drop at every level, it would take many answers to learn of a cliff or a flat
// stretch. In simulated markets, 6 earned a little more than 4 or 10.
const usual_drops = 6.0

// The share of the belief that lies below an estimate's `low`, and the share above its `high`.
const tail = 0.05

pub type Chance = F64 where 0.0 <= it <= 1.0

// The chance that an offer at one level is accepted, and a range that holds it with a belief of at
// least 90%.
pub data Estimate { chance: Chance, low: Chance, high: Chance }

data Cell { low: Chance, middle: Chance, high: Chance, log_yes: F64, log_no: F64, log_prior: F64 }

const cells: List<Cell> = List.filled_by(cell_count, make_cell)

// The cells narrow toward 0, so that a chance of 1 in 10,000 can be told from twice that.
fn make_cell(index: Int) -> Cell {
  low = (F64(index) / F64(cell_count)).powi(3)
  high = (F64(index + 1) / F64(cell_count)).powi(3)
  middle = (low + high) / 2.0

  // This is Jeffreys' prior, which finds a very low chance more plausible than a uniform one does.
  prior = (high.sqrt().asin() - low.sqrt().asin()) * 2.0 / pi
  Cell { low, middle, high, log_yes: middle.ln(), log_no: (-middle).log1p(), log_prior: prior.ln() }
}

// How a curve goes on at one level and cell, given all the answers. If the level before was in this
// cell, it stays with the chance `stay`. Otherwise it drops, passing down through the cells from
// this one, and lands in each with that cell's chance `land`. The first level drops from the top.
data Move { stay: F64, land: F64 }

pub type Belief { moves: List<[Move; cell_count]> }

// Takes the evidence for each level, from the cheapest up.
pub fn Belief.new(evidence: [Evidence]) -> Belief {
  claim result.levels() == evidence.size

  var moves = List.filled(evidence.size, [Move { stay: 0.0, land: 1.0 }; cell_count])
  log_drop = (usual_drops * usual_drops / F64(evidence.size)).ln()

  // How well the answers at the dearer levels fit, if this level is in each cell. These weights are
  // logarithms, since answers that disagree can make all of them too small for a float.
  var onward = [0.0; cell_count]
  for level, seen in reverse evidence {
    var landing = -F64.infinity()
    for index, cell in cells {
      here = onward[index] + seen.yeses * cell.log_yes + seen.noes * cell.log_no
      (at_or_below, land) = add_logs(here + cell.log_prior, landing)
      (either_way, stay) = add_logs(here, at_or_below + log_drop)
      moves[level][index] = Move { stay, land }
      landing = at_or_below
      onward[index] = either_way
    }
  }

  Belief { moves }
}

// Adds two weights that are given as logarithms. Returns the sum's logarithm, and the first
// weight's share of the sum.
fn add_logs(first: F64, second: F64) -> (F64, F64) {
  // Most pairs are so far apart that the smaller weight would be lost in rounding.
  if first - second > 40.0 { return (first, 1.0) }
  if second - first > 40.0 { return (second, 0.0) }

  ratio = (-(first - second).abs()).exp()
  share = (if first >= second { 1.0 } else { ratio }) / (1.0 + ratio)
  (max(first, second) + (1.0 + ratio).ln(), share)
}

pub fn Belief.levels(self) -> Size { @moves.size }

// Returns an estimate for each level, from the cheapest up.
pub fn Belief.estimates(self) -> List<Estimate> {
  claim result.size == @levels()
  claim never_rises(result)
  claim every estimate in result { estimate.low <= estimate.chance <= estimate.high }

  var estimates = List<Estimate>(), weights = [0.0; cell_count], ceiling: Chance = 1.0
  for level, moves in @moves {
    invariant never_rises(estimates) and estimates.all(estimate => estimate.chance >= ceiling)
    invariant estimates.all(estimate => estimate.low <= estimate.chance <= estimate.high)

    var dropping = if level == 0 { 1.0 } else { 0.0 }, mean = 0.0
    for index, move in reverse moves {
      dropping += weights[index] * (1.0 - move.stay)
      weights[index] = weights[index] * move.stay + dropping * move.land
      dropping *= 1.0 - move.land
      mean += weights[index] * cells[index].middle
    }

    // The mean of falling curves falls too, so this only takes out rounding errors.
    ceiling = min(ceiling, mean)

    // A lopsided belief can have its mean in a tail, and then the range stretches to hold it.
    low = min(cells[quantile(weights, tail)].low, ceiling)
    high = max(cells[quantile(weights, 1.0 - tail)].high, ceiling)
    estimates.push(Estimate { chance: ceiling, low, high })
  }

  estimates
}

// Draws one curve, each as often as it's believed. Draws differ most where the answers say least.
pub fn Belief.draw(self, edit rng: Rng) -> List<Chance> {
  claim result.size == @levels()

  var chances = List<Chance>(), index = cell_count - 1
  for level, moves in @moves {
    if level == 0 or not rng.chance(moves[index].stay) {
      while index > 0 and not rng.chance(moves[index].land) { index -= 1 }
    }

    chances.push(cells[index].middle)
  }

  chances
}

// Returns the estimates that this evidence leads to.
pub fn estimates_from(evidence: [Evidence]) -> List<Estimate> {
  claim result.size == evidence.size

  Belief(evidence).estimates()
}

// Returns the first cell at which the weights, which add up to 1, have reached this share.
fn quantile(weights: [F64; cell_count], share: F64) -> Size {
  var total = 0.0
  for index, weight in weights {
    total += weight
    if total >= share { return index }
  }

  panic("a level's weights add up to 1")
}

pub spec fn never_rises(curve: [Estimate]) -> Bool {
  every high in 0..curve.size {
    every low in 0..high { curve[high].chance <= curve[low].chance }
  }
}
