// Sells seats and hands out paid tasks to simulated people, and prints what was learned.
import offers { Forecast, Learner, Terms }
import random

// `truth` is the real chance of a yes at each level, which the learner is never told.
fn run(title: Str, terms: Terms, truth: [F64]) {
  Console.print("{title}: {terms.stock} in stock, for {terms.opportunities} people")
  Console.print("person  offer  unsold  expected leftover")

  var learner = Learner(terms), people = random.new(2), now = Moment.epoch(), total = 0
  for person in 0..terms.opportunities {
    now += 1m
    quote = learner.offer(now) else continue
    if person % (terms.opportunities / 8) == 0 {
      unsold = learner.stock() - learner.accepted()
      leftover = quote.forecast.expected_leftover.to_fixed(1)
      cells = [
        "{person + 1}".pad_start(6),
        "{quote.offer.price}".pad_start(5),
        "{unsold}".pad_start(6),
      ]
      Console.print("{cells.join("  ")}  {leftover.pad_start(17)}")
    }

    if people.chance(truth[quote.offer.level]) {
      total += learner.accept(quote.offer, now)
    } else {
      learner.decline(quote.offer, now)
    }
  }

  Console.print("{learner.accepted()} accepted, for a total of {total}\n")
  print_curve(learner.forecast(now), truth)
}

fn print_curve(forecast: Forecast, truth: [F64]) {
  Console.print("price  truth  estimate  range")
  for level, point in forecast.curve {
    price = "{point.price}".pad_start(5)
    range = "{point.low.to_fixed(2)} to {point.high.to_fixed(2)}"
    Console.print("{price}   {truth[level].to_fixed(2)}      {point.chance.to_fixed(2)}  {range}")
  }
}

fn main() {
  seats = Terms { prices: [10, 20, 30, 40, 50, 60], stock: 240, opportunities: 800, lifetime: 10m }
  run("Seats", seats, [0.9, 0.75, 0.6, 0.4, 0.2, 0.1])
  Console.print("")

  // A reward is a negative price, and each task that's left undone costs 9.
  tasks = Terms {
    prices: [-6, -5, -4, -3, -2, -1],
    stock: 200,
    opportunities: 800,
    lifetime: 10m,
    leftover_value: -9,
  }

  run("Paid tasks", tasks, [0.8, 0.7, 0.55, 0.35, 0.15, 0.05])
}
