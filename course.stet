// Chooses a level to aim for, and takes the price there a step at a time.
import random { Rng }
import ./curve { Belief, Chance, Estimate }
import ./ladder { Ladder }
import ./pacing { Outlook }

// A target is kept for a few offers. If each offer chose anew, the usual choice would keep pulling
// the price back, and a promising level that's several steps away would never be tried. If it were
// always kept until it's reached, the price could move away from the plan for a whole sale.
//
// Sellers are promised five, so the claims say 5 and not this name. A change here then fails the
// proof, where it would otherwise change the promise too.
const max_offers_on_target = 5

// Where the price is, and where it's heading.
pub type Course {
  // The level of the latest offer, and the level that it was a step toward.
  pub readonly level: Size,
  pub readonly target: Size,

  // The offers that have been made since that target was chosen, with the one that chose it.
  pub readonly offers: Size,
}
  claim @offers <= 5

// Takes the first step toward a fresh target. A sale's first offer has no level to step from, so it
// goes straight there.
pub fn Course.new(ladder: Ladder, from: Size?, target: Size) -> Course {
  Course { level: ladder.step_toward(from else target, target), target, offers: 1 }
}

pub fn Course.needs_target(self) -> Bool { @level == @target or @offers >= max_offers_on_target }

// Returns the course after one more step toward the same target.
pub fn Course.next(self, ladder: Ladder) -> Course {
  proved require not @needs_target()

  Course { level: ladder.step_toward(@level, @target), target: @target, offers: @offers + 1 }
}

// Plans for a curve that's drawn from the belief (Thompson sampling), so a level is tried for as
// long as it might be the best. What's learned late has little time to pay off, so the drawn curve
// gives way to the estimated one as the opportunities run down.
pub fn choose_target(
  ladder: Ladder,
  outlook: Outlook,
  belief: Belief,
  estimates: [Estimate],
  offers_made: Int,
  edit rng: Rng,
) -> Size {
  claim ladder.can_offer(result)

  drawn = belief.draw(edit rng)
  share_ahead = F64(outlook.opportunities) / (F64(outlook.opportunities) + F64(offers_made) + 1.0)
  chances: List<Chance> = List.filled_by(drawn.size, level => {
    share_ahead * drawn[level] + (1.0 - share_ahead) * estimates[level].chance
  })

  plan = outlook.plan(ladder, chances)
  if rng.chance(plan.cheaper_share) { plan.cheaper } else { plan.dearer }
}

// The level is the target if that's in reach, as any is for the first offer. Otherwise it's a whole
// step nearer.
pub spec fn Course.is_step_from(self, previous: Size?, max_step: Size) -> Bool {
  from = previous else return @level == @target
  if (@target - from).abs() <= max_step {
    @level == @target
  } else {
    @level == from + (@target - from).sign() * max_step
  }
}
