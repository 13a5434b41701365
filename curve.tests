import random

// Each pair is a level's count of yeses and of noes.
fn believe(answers: [(Size, Size)]) -> Belief {
  Belief(answers.map(((yeses, noes)) => Evidence { yeses: F64(yeses), noes: F64(noes) }))
}

fn fit(answers: [(Size, Size)]) -> List<Estimate> { believe(answers).estimates() }

test "a single level gets the textbook estimate for Jeffreys' prior" {
  (yeses, noes) = each((0, 0), (3, 7), (40, 10), (0, 500), (10, 100_000))
  expected = (F64(yeses) + 0.5) / (F64(yeses + noes) + 1.0)
  expect fit([(yeses, noes)])[0].chance.is_near(expected, expected * 0.01)
}

test "the range is the middle 90% of the belief, to within a cell" {
  // These are the 5th and 95th percentiles of Beta(50.5, 50.5).
  estimate = fit([(50, 50)])[0]
  expect 0.4184 - 0.008 <= estimate.low <= 0.4184
  expect 0.5816 <= estimate.high <= 0.5816 + 0.009
}

test "a level that was never offered learns from its neighbors" {
  between = fit([(600, 400), (0, 0), (400, 600)])[1]
  expect between.chance.is_near(0.5, 0.01)
  expect between.low > 0.36 and between.high < 0.64

  expect fit([(0, 0), (90, 10)])[0].low > 0.8
  expect fit([(10, 90), (0, 0)])[1].high < 0.2
}

test "levels whose answers rise with price are pooled, however strongly they disagree" {
  scale = each(100, 1_000_000, 1_000_000_000_000)
  estimates = fit([(scale, 9 * scale), (7 * scale, 3 * scale)])
  expect estimates.all(estimate => estimate.chance.is_near(0.4, 0.01))
}

test "a long ladder learns of a cliff from a few answers" {
  var answers = List<(Size, Size)>.filled(200, (0, 0))
  answers[100] = (20, 0)
  answers[101] = (0, 20)
  estimates = fit(answers)
  expect estimates[100].chance > 0.9 and estimates[101].chance < 0.1
}

// Weighs every falling curve over three levels, one at a time, and returns each level's mean.
fn means_of_every_curve(answers: [(u8, u8); 3]) -> List<F64> {
  fits = answers.map(((yeses, noes)) => cells.map(cell => {
    cell.middle.powi(Int(yeses)) * (1.0 - cell.middle).powi(Int(noes))
  }))

  priors = cells.map(cell => cell.log_prior.exp())
  drop = usual_drops * usual_drops / 3.0
  var total = 0.0, sums = [0.0; 3]
  for a in 0..cell_count {
    for b in 0..=a {
      two = priors[a] * fits[0][a] * (drop * priors[b] + if b == a { 1.0 } else { 0.0 })
        * fits[1][b]
      for c in 0..=b {
        weight = two * (drop * priors[c] + if c == b { 1.0 } else { 0.0 }) * fits[2][c]
        total += weight
        sums[0] += weight * cells[a].middle
        sums[1] += weight * cells[b].middle
        sums[2] += weight * cells[c].middle
      }
    }
  }

  sums.map(sum => sum / total)
}

test "the fit agrees with weighing every curve" {
  answers: [(u8, u8); 3] = each(
    [(0, 0), (0, 0), (0, 0)],
    [(9, 1), (4, 6), (1, 30)],
    [(2, 20), (0, 0), (25, 3)],
    [(0, 0), (1, 200), (0, 0)],
  )

  estimates = fit(answers.map(((yeses, noes)) => (Size(yeses), Size(noes))))
  for level, mean in means_of_every_curve(answers) {
    expect estimates[level].chance.is_near(mean, 1e-9)
  }
}

test "any answers give ranges that never rise with price" (answers: List<(Size, Size)>) {
  estimates = fit(answers)
  for level, estimate in estimates {
    expect estimate.low <= estimate.chance <= estimate.high
    if level > 0 {
      expect estimate.low <= estimates[level - 1].low and estimate.high <= estimates[level - 1].high
    }
  }
}

test "a range holds its estimate even when the belief is lopsided" {
  var answers = List<(Size, Size)>.filled(36, (0, 0))
  answers[11] = (0, 4)
  answers[27] = (0, 47_174)
  expect fit(answers).all(estimate => estimate.low <= estimate.chance <= estimate.high)
}

test "drawn curves never rise, and average out to the estimates" {
  belief = believe([(3, 1), (0, 0), (2, 6), (5, 5), (0, 0)])
  var rng = random.new(1)
  draws = List.filled_by(5000, _ => belief.draw(edit rng))
  expect draws.all(drawn => drawn.reversed().is_sorted())

  for level, estimate in belief.estimates() {
    var total = 0.0
    for drawn in draws { total += drawn[level] }
    expect (total / 5000.0).is_near(estimate.chance, 0.01)
    expect 4400 < draws.count(drawn => estimate.low <= drawn[level] <= estimate.high) < 4700
  }
}

test "with very many answers, an estimate is only off by what the grid loses" {
  for yeses in 0..=2000 {
    truth = F64(yeses) / 2000.0
    estimate = fit([(yeses * 1_000_000, (2000 - yeses) * 1_000_000)])[0]

    // Half of the widest cell is under 0.006. But near 1, the cell that fits the answers best may
    // not be the nearest, and a chance of 0.9894 is off by 0.0068.
    expect estimate.chance.is_near(truth, if truth <= 0.96 { 0.006 } else { 0.007 })
    expect 0.0 < estimate.chance <= 0.995
  }
}
