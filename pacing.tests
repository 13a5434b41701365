const margins = [10.0, 20.0, 30.0, 40.0]
const chances: [Chance; 4] = [0.875, 0.625, 0.25, 0.125]

test "plenty of stock gets the level that earns the most" {
  expect best_plan(margins, chances, each(0.625, 0.9, 50.0)) == Plan.only(1)
}

test "scarce stock gets the mix of neighbors that just uses it up" {
  expect best_plan(margins, chances, 0.4375) == Plan { cheaper: 1, dearer: 2, cheaper_share: 0.5 }
  expect best_plan(margins, chances, 0.15625) == Plan { cheaper: 2, dearer: 3, cheaper_share: 0.25 }
}

test "stock that can't last gets the top level" {
  expect best_plan(margins, chances, each(0.0, 0.1)) == Plan.only(3)
}

test "stock is left over if selling it all would earn less" {
  expect best_plan([1.0, 2.0, 100.0], [0.9, 0.4, 0.1], 0.5) == Plan.only(2)
}

test "a level that loses on each sale isn't mixed in" {
  expect best_plan([-5.0, 5.0], [0.9, 0.1], 0.5) == Plan.only(1)
}

test "no level below the floor is planned, alone or in a mix" {
  expect best_plan(margins, chances, each(0.4375, 0.9), floor: 2) == Plan.only(2)
  expect best_plan([-5.0, 5.0], [0.0, 0.0], 0.5, floor: 1) == Plan.only(1)
}

test "open offers slow the pace by what they're likely to take" {
  evidence = [0.0, 8.0, 4.0, 0.0].map(undecided => Evidence { undecided })
  expect Outlook { unsold: 16, opportunities: 40, evidence }.pace(chances) == 0.25
  expect Outlook { unsold: 16, opportunities: 0, evidence }.pace(chances) == 10.0
}

test "no other mix of neighbors keeps the pace and earns more" (levels: List<(i8, u8)>, speed: u8) {
  if levels.is_empty() { return }
  gains = levels.map(level => F64(level.0)).sorted_by(gain => gain)
  curve: List<Chance> = levels.map(level => level.1).sorted().reversed().map(n => F64(n) / 255.0)
  pace = F64(speed) / 255.0

  plan = best_plan(gains, curve, pace)
  if curve.all(chance => chance > pace) {
    expect plan == Plan.only(levels.size - 1)
    return
  }

  outcome = mix_outcome(gains, curve, plan)
  expect outcome.0 <= pace + 1e-12
  for cheaper in 0..levels.size {
    for percent in 0..=100 {
      dearer = min(cheaper + 1, levels.size - 1)
      other =
        mix_outcome(gains, curve, Plan { cheaper, dearer, cheaper_share: F64(percent) / 100.0 })

      if other.0 <= pace { expect other.1 <= outcome.1 + 1e-9 }
    }
  }
}

// Returns a plan's sales and its earnings, for each offer.
fn mix_outcome(gains: [F64], curve: [Chance], plan: Plan) -> (F64, F64) {
  cheap_sales = plan.cheaper_share * curve[plan.cheaper]
  dear_sales = (1.0 - plan.cheaper_share) * curve[plan.dearer]
  (cheap_sales + dear_sales, cheap_sales * gains[plan.cheaper] + dear_sales * gains[plan.dearer])
}

// Follows the chance of each count of unsold units through offers with these chances.
fn exact_leftover(unsold: Size, offers: [F64]) -> F64 {
  var left = List.filled(unsold + 1, 0.0)
  left[unsold] = 1.0
  for chance in offers {
    for count in 1..=unsold {
      left[count - 1] += left[count] * chance
      left[count] *= 1.0 - chance
    }
  }

  var mean = 0.0
  for count, weight in left { mean += F64(count) * weight }
  mean
}

test "the expected leftover is within a seventh of a unit of the exact one" {
  for unsold in [0, 1, 2, 5, 20, 100] {
    for opportunities in [0, 1, 2, 3, 10, 40, 200] {
      for chance in [0.0, 0.01, 0.1, 0.3, 0.5, 0.9, 1.0] {
        for open in [0, unsold / 2, unsold] {
          evidence = [Evidence { undecided: F64(open) }, Evidence {}]
          outlook = Outlook { unsold, opportunities, evidence }
          plan = Plan { cheaper: 0, dearer: 1, cheaper_share: 0.75 }
          offers = List.filled(open, chance) + List.filled(opportunities, chance * 0.875)
          leftover = outlook.expected_leftover([chance, chance / 2.0], plan)
          expect leftover.is_near(exact_leftover(unsold, offers), 1.0 / 7.0)
        }
      }
    }
  }
}

test "an open offer takes from the leftover by the chance at its own level" {
  evidence = [0.0, 8.0, 4.0, 16.0].map(undecided => Evidence { undecided })
  outlook = Outlook { unsold: 100, opportunities: 8, evidence }

  // The open offers take 5, 1 and 2 units, and the buyers to come take 7.
  expect outlook.expected_leftover(chances, Plan.only(0)).is_near(85.0, 1e-9)
}

test "the expected leftover is never below 0, however far demand is beyond the stock" {
  for opportunities in 0..3000 {
    outlook = Outlook { unsold: 10, opportunities, evidence: [] }
    expect 0.0 <= outlook.expected_leftover(chances, Plan.only(1)) <= 10.0
  }
}

test "a unit is left over if each of its tries gets a no, at the plan's average chance" {
  outlook = Outlook { unsold: 16, opportunities: 1000, evidence: [] }
  plan = Plan { cheaper: 0, dearer: 1, cheaper_share: 0.5 }
  expect outlook.leftover_after_tries(chances, plan, 2.0) == 1.0
}
